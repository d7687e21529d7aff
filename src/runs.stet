// Cuts the archive into runs. A run is within one day and has no equipment change in it, so it has
// one pointing and one baseline.
import ./archive { Archive }
import ./equipment { Change, is_pointing_at, pointing_at, unchanged_until }
import ./pointing { Pointing }
import ./timescale { Site }

// `start` is the time of its first sample, and `end` isn't part of it.
pub data Run { pointing: Pointing, start: Moment, end: Moment }

pub spec fn Run.keeps_its_pointing(self, changes: [Change]) -> Bool {
  every moment: Moment {
    if @start <= moment < @end { is_pointing_at(changes, moment, @pointing) }
  }
}

// Returns the runs in order of time.
pub fn all_runs(archive: Archive, changes: [Change], site: Site) -> List<Run> {
  claim every run in result { run.keeps_its_pointing(changes) }

  var runs = List<Run>()
  while archive.first_from(runs.last()?.end else Moment.epoch()) is some(start) {
    runs.push(run_from(start, changes, site))
  }

  runs
}

fn run_from(start: Moment, changes: [Change], site: Site) -> Run {
  claim result.keeps_its_pointing(changes)

  end = unchanged_until(changes, start, site.next_midnight(start))
  Run { pointing: pointing_at(changes, start), start, end }
}
