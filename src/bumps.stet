// Finds the bumps in a stack, and judges each with the others out of the way.
import ./candidate { Candidate }
import ./clear_days { are_picked_from, clear_days_if_outshone, daily_glare, narrowed_to }
import ./days { Day, are_among, have_same_cells }
import ./neighbors { clear_of }
import ./search { Search, pick, search_of }
import ./timescale { Site, bin_seconds, seconds_per_day }
import ./verdict { Evidence, Verdict, judge }

pub type Bump {
  pub readonly center_seconds: Int,  // into the day of its timescale
  pub readonly height: F64,
  pub readonly evidence: Evidence,
  pub readonly verdict: Verdict,
  // What it was measured on: all of the days or just its clear ones, without the other bumps.
  pub readonly days: ProofOnly<List<Day>>,
  candidate: ProofOnly<Candidate>,
}
  // No bump is decided before the timescales have drifted apart by more than its width.
  claim @verdict is :undecided(_) or @evidence.spans_its_width()
  // Its width is that of a peak of those days' curve.
  claim @candidate.is_measured_on(@days) and @candidate.is_described_by(@evidence)
  // Each sighting is a time at which one of those days had samples under that peak.
  claim @candidate.is_passed_at_each(@evidence.sightings, @days)

// Returns the bumps, tallest first.
pub fn find_bumps(days: [Day], site: Site) -> List<Bump> {
  claim every bump in result { are_among(bump.days, days) }
  claim terminates

  var search = search_of(days), bumps = List<Bump>()
  for id in search.ids_where(_ => true) {
    candidate = search.measure_afresh(search.put_back(id)) else continue
    if bump_of(candidate, search, days, site) is some(bump) { bumps.push(bump) }
    search.remove(candidate)
  }

  bumps.sorted_by(bump => -bump.height)
}

fn judged(candidate: Candidate, take evidence: Evidence, days: [Day]) -> Bump {
  proved require candidate.is_measured_on(days) and candidate.is_described_by(evidence)
  proved require candidate.is_passed_at_each(evidence.sightings, days)

  peak = candidate.peak
  var center = (peak.left + peak.right + 1) * bin_seconds / 2

  // Steady time isn't served, so say what the clocks showed when the bump was last seen.
  if candidate.rhythm is :steady and evidence.sightings.last() is some(latest) {
    center += latest.utc_offset - days[0].steady_offset
  }

  center_seconds = center.floor_mod(seconds_per_day)
  Bump {
    center_seconds,
    height: peak.height,
    verdict: judge(evidence),
    evidence,
    days: proof_only(days),
    candidate: proof_only(candidate),
  }
}

// Judges a candidate that's been put back. `received` is the search's days with nothing subtracted.
// Returns none if no day shows it, since it isn't real.
// allow(deep-input): each call has fewer days, and a stack's days are between 2000 and today
fn bump_of(candidate: Candidate, search: Search, received: [Day], site: Site) -> Bump? {
  proved require candidate.is_measured_on(search.days) and have_same_cells(search.days, received)

  claim if result is some(bump) { are_among(bump.days, received) }

  // If it's ever outshone, only its clear days can make it sky.
  claim if result is some(bump)
      and bump.verdict is :sky
      and clear_days_if_outshone(
        daily_glare(candidate, search),
        candidate.peak.height,
      ) returns some(clear) {
    are_picked_from(bump.days, received, clear)
  }

  claim terminates
  decreases (search.days.size, 1)

  var is_outshone = false
  if candidate.rhythm is :star
      and clear_days_if_outshone(daily_glare(candidate, search), candidate.peak.height)
        is some(clear) {
    is_outshone = true
    when_clear = bump_on_clear_days(candidate, search, received, clear, site)
    if when_clear is some(bump) and bump.verdict is :sky { return bump }
  }

  peak = clear_of(candidate.peak, search.neighbors_in(candidate.rhythm))
  apart = Candidate { ..candidate, peak }
  evidence = Evidence { ..apart.evidence(received, search.days, site), is_outshone }
  if evidence.sightings.is_empty() { return none }
  judged(apart, evidence, search.days)
}

// Measures and judges the candidate again, on just the days with those numbers.
fn bump_on_clear_days(
  candidate: Candidate,
  search: Search,
  received: [Day],
  clear: [Int],
  site: Site,
) -> Bump? {
  proved require clear.size < search.days.size and have_same_cells(search.days, received)

  claim if result is some(bump) { are_among(bump.days, received) }
  claim if result is some(bump) { are_picked_from(bump.days, received, clear) }
  claim terminates
  decreases (search.days.size, 0)

  narrowed = narrowed_to(clear, candidate, search)
  bump_of(try narrowed.measure_afresh(candidate), narrowed, pick(received, clear), site)
}
