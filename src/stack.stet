// The days of one pointing, cleaned and folded on both timescales.
import time
import ./archive { Archive, are_in_order }
import ./cleaning { Cleaned, clean }
import ./days { Day }
import ./dips { drop_dips }
import ./equipment { Change, has_no_tied_moves, is_pointing_at }
import ./flags { Flag, is_flagged }
import ./pointing { Pointing }
import ./runs { Run, all_runs, cover }
import ./sample { Sample }
import ./sweep { Sweep }
import ./tally { Tally }
import ./timescale { BinIndex, Site, Timescale, bin_count }

// `samples` includes those that are `flagged`. `total` is the sum of the others' levels, and
// `spikes` says how many of those were replaced.
pub data Bin { samples: Int = 0, flagged: Int = 0, spikes: Int = 0, total: Int = 0 }

fn Bin.add(edit self, sample: Cleaned) {
  @samples += 1
  @total += sample.level
  if sample.was_spike { @spikes += 1 }
}

fn Bin.add_flagged(edit self) {
  @samples += 1
  @flagged += 1
}

// Returns the mean level in the receiver's unit, or none for a bin with no unflagged samples.
pub fn Bin.mean(self) -> F64? {
  count = @samples - @flagged
  if count == 0 { none } else { F64(@total) / F64(count) / 1000.0 }
}

spec fn Bin.has_levels_of(self, other: Bin) -> Bool {
  @samples - @flagged == other.samples - other.flagged
    and @spikes == other.spikes
    and @total == other.total
}

pub type Stack {
  pub readonly pointing: Pointing,
  pub readonly site: Site,
  pub readonly samples: Int = 0,
  pub readonly flagged: Int = 0,
  pub readonly by_flag: List<Int> = [],  // how many each flag covers, in the order they were given
  pub readonly star: List<Bin> = List.filled(bin_count, Bin {}),
  pub readonly clock: List<Bin> = List.filled(bin_count, Bin {}),
  pub readonly days: List<Day> = [],  // for the search, so without their daily dips
  pub readonly folded: ProofOnly<List<Sample>> = proof_only([]),  // what went into it
  pub readonly left_out: ProofOnly<List<Sample>> = proof_only([]),  // what's only counted
}
  claim @star.size == bin_count and @clock.size == bin_count
  claim @star.sum(bin => bin.samples) == @samples and @clock.sum(bin => bin.samples) == @samples
  claim @star.sum(bin => bin.flagged) == @flagged and @clock.sum(bin => bin.flagged) == @flagged
  // On each timescale, a sample is counted in the bin for its time, and in no other.
  claim @samples == @folded.size + @left_out.size and @flagged == @left_out.size
  claim every index: BinIndex {
    @star[index].samples == count_in(@folded, @site, :star, index) + @star[index].flagged
      and @clock[index].samples == count_in(@folded, @site, :clock, index) + @clock[index].flagged
  }
  claim every index: BinIndex {
    @star[index].flagged == count_in(@left_out, @site, :star, index)
      and @clock[index].flagged == count_in(@left_out, @site, :clock, index)
  }
  claim are_timed_by(@days, @folded)

// The time of each cell is that of an unflagged sample.
spec fn are_timed_by(days: [Day], samples: [Sample]) -> Bool {
  every day in days {
    every cell in day.cells {
      any sample in samples { sample.at == cell.at }
    }
  }
}

// Between two of its unflagged samples, the stars gain more than this on a steady clock.
pub spec fn Stack.drifts_more_than(self, seconds: Int) -> Bool {
  any first in @folded {
    any last in @folded {
      (last.at.seconds() - first.at.seconds()) * 236_556 > seconds * 86_400_000
    }
  }
}

fn Stack.add_run(edit self, date: time.Date, setup: Int, run: [Sample]) {
  claim @folded == old @folded + run and @left_out == old @left_out
  claim @pointing == old @pointing and identical(@site, old @site)
  claim @samples == old @samples + run.size
  claim every index: BinIndex {
    @star[index].samples == (old @star)[index].samples + count_in(run, @site, :star, index)
      and @clock[index].samples == (old @clock)[index].samples + count_in(run, @site, :clock, index)
  }

  if run.is_empty() { return }
  steady_offset = @days.first()?.steady_offset else @site.utc_offset(@site.start_of_day(date))
  if @days.last()?.date != date { @days.push(Day { date, steady_offset, setup }) }
  for done, sample in clean(run) {
    invariant every index: BinIndex {
      @star[index].samples
          == (old @star)[index].samples + count_in(run[..done], @site, :star, index)
        and @clock[index].samples
          == (old @clock)[index].samples + count_in(run[..done], @site, :clock, index)
    }

    invariant are_timed_by(@days, @folded + run)

    prove sample.at == run[done].at
    (star, clock) = (@site.bin(:star, sample.at), @site.bin(:clock, sample.at))
    @samples += 1
    @star[star].add(sample)
    @clock[clock].add(sample)
    @days[@days.size - 1].add(sample, star, clock)
  }

  @folded = proof_only(@folded + run)
}

fn Stack.count_flagged(edit self, samples: [Sample]) {
  claim @left_out == old @left_out + samples and @folded == old @folded
  claim @pointing == old @pointing and identical(@site, old @site)

  // They change no level and no count of spikes, nor the days, which are all that bumps come from.
  claim identical(@days, old @days)
  claim every index: BinIndex {
    @star[index].has_levels_of((old @star)[index])
      and @clock[index].has_levels_of((old @clock)[index])
  }

  for done, sample in samples {
    invariant every index: BinIndex {
      @star[index].has_levels_of((old @star)[index])
        and @clock[index].has_levels_of((old @clock)[index])
    }

    invariant every index: BinIndex {
      @star[index].flagged
          == (old @star)[index].flagged + count_in(samples[..done], @site, :star, index)
        and @clock[index].flagged
          == (old @clock)[index].flagged + count_in(samples[..done], @site, :clock, index)
    }

    @samples += 1
    @flagged += 1
    @star[@site.bin(:star, sample.at)].add_flagged()
    @clock[@site.bin(:clock, sample.at)].add_flagged()
  }

  @left_out = proof_only(@left_out + samples)
}

fn Stack.drop_dips(edit self) {
  claim identical(self, Stack { ..old self, days: @days })

  drop_dips(edit @days)
}

pub spec fn count_in(samples: [Sample], site: Site, timescale: Timescale, index: Int) -> Int {
  samples.count(sample => site.bin(timescale, sample.at) == index)
}

// Both dates are local, and are included.
pub data Selection { pointing: Pointing, from: time.Date? = none, to: time.Date? = none }

fn Selection.has_date(self, date: time.Date) -> Bool {
  // The claims below call this too, so only this one would notice a slip in it.
  spec is_early = @from is some(first) and date.is_before(first)
  spec is_late = @to is some(last) and last.is_before(date)
  claim result == not (is_early or is_late)

  (@from else date) <= date <= (@to else date)
}

// The stack has each stored sample of that pointing and those dates once, and no others. Those that
// are flagged are left out, and the rest are folded.
pub spec fn Stack.is_of(
  self,
  archive: Archive,
  changes: [Change],
  flags: [Flag],
  selection: Selection,
) -> Bool {
  // A run is selected by the date on which it starts.
  dates_apply = @site.has_dates_in_order() or (selection.from is none and selection.to is none)
  misses_none = every sample: Sample {
    if archive.holds(sample)
        and is_pointing_at(changes, sample.at, @pointing)
        and selection.has_date(@site.date(sample.at)) {
      @folded.has(sample) or @left_out.has(sample)
    }
  }

  @pointing == selection.pointing
    and selection.admits(@folded, archive, changes, @site)
    and selection.admits(@left_out, archive, changes, @site)
    and (every sample in @folded { not is_flagged(flags, @site, sample.at) })
    and (every sample in @left_out { is_flagged(flags, @site, sample.at) })
    and (if archive.is_valid() and has_no_tied_moves(changes) and dates_apply { misses_none })
}

// How many of its samples the flag covers, whether they were folded or left out.
pub spec fn Stack.covered_by(self, flag: Flag) -> Int {
  flag.count_among(@folded, @site) + flag.count_among(@left_out, @site)
}

// Each is a stored sample of that pointing and those dates, and none is there twice.
spec fn Selection.admits(
  self,
  samples: [Sample],
  archive: Archive,
  changes: [Change],
  site: Site,
) -> Bool {
  has_one_pointing = every sample in samples { is_pointing_at(changes, sample.at, @pointing) }
  has_each_once = are_in_order(samples) and every sample in samples { archive.holds(sample) }
  dates_apply = site.has_dates_in_order() or (@from is none and @to is none)
  has_no_other_date = every sample in samples { @has_date(site.date(sample.at)) }

  has_one_pointing
    and (if archive.is_valid() { has_each_once })
    and (if dates_apply { has_no_other_date })
}

pub fn stack_of(
  archive: Archive,
  changes: [Change],
  flags: [Flag],
  site: Site,
  selection: Selection,
) -> Stack {
  claim identical(result.site, site) and result.is_of(archive, changes, flags, selection)
  claim result.by_flag.size == flags.size
    and every index in 0..flags.size { result.by_flag[index] == result.covered_by(flags[index]) }

  // Whatever is stacked was received while the antenna had the selected pointing.
  claim before Stack.add_run(run: stacked) {
    every sample in stacked { is_pointing_at(changes, sample.at, selection.pointing) }
  }

  // No flagged sample is among those that a run's spikes, baseline and levels come from.
  claim before Stack.add_run(run: stacked) {
    every sample in stacked { not is_flagged(flags, site, sample.at) }
  }

  spec dates_apply = site.has_dates_in_order() or (selection.from is none and selection.to is none)
  runs = all_runs(archive, changes, flags, site)
  var stack = Stack { pointing: selection.pointing, site }, sweep = Sweep(flags, site)
  var tally = Tally(flags, site)
  for done, run in runs {
    invariant tally.week.samples == stack.left_out
    invariant precede(stack.folded, runs[done..]) and precede(stack.left_out, runs[done..])
    invariant selection.admits(stack.folded, archive, changes, site)
    invariant selection.admits(stack.left_out, archive, changes, site)
    invariant every sample in stack.folded { not is_flagged(flags, site, sample.at) }
    invariant every sample in stack.left_out { is_flagged(flags, site, sample.at) }
    invariant if archive.is_valid() and has_no_tied_moves(changes) and dates_apply {
      every sample: Sample {
        if archive.holds(sample)
            and is_pointing_at(changes, sample.at, selection.pointing)
            and selection.has_date(site.date(sample.at)) {
          stack.folded.has(sample) or stack.left_out.has(sample) or cover(runs[done..], sample.at)
        }
      }
    }

    date = site.date(run.start)
    if run.pointing == selection.pointing and selection.has_date(date) {
      parted = sweep.part(archive.between(run.start, run.end))
      stack.add_run(date, changes.count(change => change.at <= run.start), parted.unflagged)
      stack.count_flagged(parted.flagged)
      tally.add(parted.flagged)
    }
  }

  stack.drop_dips()
  stack.by_flag = tally.counts()
  stack
}

spec fn precede(samples: [Sample], runs: [Run]) -> Bool {
  every sample in samples {
    every run in runs { sample.at < run.start }
  }
}
