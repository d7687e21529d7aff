// Cuts the archive into runs. A run is within one day and has no equipment change in it, so it has
// one pointing and one baseline.
import ./archive { Archive }
import ./equipment { Change, is_pointing_at, pointing_at, unchanged_until }
import ./flags { Flag }
import ./pointing { Pointing }
import ./sample { Sample }
import ./sweep { Sweep }
import ./timescale { Site }

// `start` is the time of its first sample, and `end` isn't part of it.
pub data Run { pointing: Pointing, start: Moment, end: Moment }

pub spec fn Run.keeps_its_pointing(self, changes: [Change]) -> Bool {
  every moment: Moment {
    if @start <= moment < @end { is_pointing_at(changes, moment, @pointing) }
  }
}

pub spec fn Run.keeps_its_date(self, site: Site) -> Bool {
  every moment: Moment {
    if @start <= moment < @end { site.date(moment) == site.date(@start) }
  }
}

pub spec fn are_apart(runs: [Run]) -> Bool {
  every later in 0..runs.size {
    every earlier in 0..later { runs[earlier].end <= runs[later].start }
  }
}

pub spec fn cover(runs: [Run], at: Moment) -> Bool {
  any run in runs { run.start <= at < run.end }
}

// Returns the runs in order of time.
pub fn all_runs(archive: Archive, changes: [Change], flags: [Flag], site: Site) -> List<Run> {
  claim every run in result { run.keeps_its_pointing(changes) }
  claim if site.has_dates_in_order() {
    every run in result { run.keeps_its_date(site) }
  }

  // Every stored sample is in exactly one run.
  claim are_apart(result)
  claim if archive.is_valid() {
    every sample: Sample {
      if archive.holds(sample) { cover(result, sample.at) }
    }
  }

  var runs = List<Run>(), done = Moment.epoch(), sweep = Sweep(flags, site)
  while archive.first_from(done) is some(start) {
    invariant are_apart(runs) and every run in runs { run.end <= done }
    invariant if archive.is_valid() {
      every sample: Sample {
        if archive.holds(sample) and sample.at < done { cover(runs, sample.at) }
      }
    }

    // Each run ends later than the last, and no Moment is later than this.
    decreases (1 << 59) - done.micros()

    var run = run_from(start, changes, site)

    // If the clocks go back across midnight, a run's date and its end depend on which sample is its
    // first. A flagged one mustn't decide that, so those at the start get a run to themselves.
    if site.utc_offset(run.end) < site.utc_offset(start)
        and sweep.first_unflagged(archive.between(start, run.end)) is some(first)
        and first > start {
      run.end = first
    }

    done = run.end
    runs.push(run)
  }

  runs
}

fn run_from(start: Moment, changes: [Change], site: Site) -> Run {
  claim result.start == start and result.end > start
  claim result.keeps_its_pointing(changes)
  claim if site.has_dates_in_order() { result.keeps_its_date(site) }

  end = unchanged_until(changes, start, site.next_midnight(start))
  Run { pointing: pointing_at(changes, start), start, end }
}
