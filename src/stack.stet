// The days of one pointing, cleaned and folded on both timescales.
import time
import ./archive { Archive }
import ./cleaning { Cleaned, clean }
import ./days { Day }
import ./equipment { Change, is_pointing_at }
import ./pointing { Pointing }
import ./runs { all_runs }
import ./sample { Sample }
import ./timescale { BinIndex, Site, Timescale, bin_count }

// `total` is the sum of the samples' levels, and `spikes` says how many of them were replaced.
pub data Bin { samples: Int = 0, spikes: Int = 0, total: Int = 0 }

fn Bin.add(edit self, sample: Cleaned) {
  @samples += 1
  @total += sample.level
  if sample.was_spike { @spikes += 1 }
}

// Returns the mean level in the receiver's unit, or none for an empty bin.
pub fn Bin.mean(self) -> F64? {
  if @samples == 0 { none } else { F64(@total) / F64(@samples) / 1000.0 }
}

pub type Stack {
  pub readonly samples: Int = 0,
  pub readonly star: List<Bin> = List.filled(bin_count, Bin {}),
  pub readonly clock: List<Bin> = List.filled(bin_count, Bin {}),
  pub readonly days: List<Day> = [],
}
  claim @star.size == bin_count and @clock.size == bin_count
  claim @star.sum(bin => bin.samples) == @samples and @clock.sum(bin => bin.samples) == @samples

fn Stack.add_run(edit self, site: Site, date: time.Date, run: [Sample]) {
  spec times = run.map(sample => sample.at)

  // On each timescale, a sample is counted in the bin for its time, and in no other.
  claim @samples == old @samples + run.size
  claim every index: BinIndex {
    @star[index].samples == (old @star)[index].samples + count_in(times, site, :star, index)
      and @clock[index].samples
        == (old @clock)[index].samples + count_in(times, site, :clock, index)
  }

  steady_offset = @days.first()?.steady_offset else site.utc_offset(site.start_of_day(date))
  if @days.last()?.date != date { @days.push(Day { date, steady_offset }) }
  for done, sample in clean(run) {
    invariant every index: BinIndex {
      @star[index].samples
          == (old @star)[index].samples + count_in(times[..done], site, :star, index)
        and @clock[index].samples
          == (old @clock)[index].samples + count_in(times[..done], site, :clock, index)
    }

    (star, clock) = (site.bin(:star, sample.at), site.bin(:clock, sample.at))
    @samples += 1
    @star[star].add(sample)
    @clock[clock].add(sample)
    @days[@days.size - 1].add(sample, star, clock)
  }
}

spec fn count_in(times: [Moment], site: Site, timescale: Timescale, index: Int) -> Int {
  times.count(at => site.bin(timescale, at) == index)
}

// Both dates are local, and are included.
pub data Selection { pointing: Pointing, from: time.Date? = none, to: time.Date? = none }

fn Selection.has_date(self, date: time.Date) -> Bool {
  (@from else date) <= date <= (@to else date)
}

pub fn stack_of(archive: Archive, changes: [Change], site: Site, selection: Selection) -> Stack {
  // Whatever is stacked was received while the antenna had the selected pointing.
  claim before Stack.add_run(run: stacked) {
    every sample in stacked { is_pointing_at(changes, sample.at, selection.pointing) }
  }

  var stack = Stack {}
  for run in all_runs(archive, changes, site) {
    date = site.date(run.start)
    if run.pointing == selection.pointing and selection.has_date(date) {
      stack.add_run(site, date, archive.between(run.start, run.end))
    }
  }

  stack
}
