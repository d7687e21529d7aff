// Finds the bumps in a stack, and judges each with the others out of the way.
import ./candidate { Candidate }
import ./days { Day, are_among, have_same_cells }
import ./neighbors { clear_of }
import ./search { Search, pick, search_of }
import ./timescale { Site, bin_seconds, seconds_per_day }
import ./verdict { Evidence, Verdict, judge }

pub type Bump {
  pub readonly center_seconds: Int,  // into the day of its timescale
  pub readonly height: F64,
  pub readonly evidence: Evidence,
  pub readonly verdict: Verdict,
  // What it was measured on: all of the days or just its clear ones, without the other bumps.
  pub readonly days: ProofOnly<List<Day>>,
  candidate: ProofOnly<Candidate>,
}
  // No bump is decided before the timescales have drifted apart by more than its width.
  claim @verdict is :undecided(_) or @evidence.spans_its_width()
  // Its width is that of a peak of those days' curve.
  claim @candidate.is_measured_on(@days) and @candidate.is_described_by(@evidence)
  // Each sighting is a time at which one of those days had samples under that peak.
  claim @candidate.is_passed_at_each(@evidence.sightings, @days)

// Returns the bumps, tallest first.
pub fn find_bumps(days: [Day], site: Site) -> List<Bump> {
  claim every bump in result { are_among(bump.days, days) }
  claim terminates

  var search = search_of(days), bumps = List<Bump>()
  for id in search.ids_where(_ => true) {
    candidate = search.measure_afresh(search.put_back(id)) else continue
    if bump_of(candidate, search, days, site) is some(bump) { bumps.push(bump) }
    search.remove(candidate)
  }

  bumps.sorted_by(bump => -bump.height)
}

fn judged(candidate: Candidate, take evidence: Evidence, days: [Day]) -> Bump {
  proved require candidate.is_measured_on(days) and candidate.is_described_by(evidence)
  proved require candidate.is_passed_at_each(evidence.sightings, days)

  peak = candidate.peak
  var center = (peak.left + peak.right + 1) * bin_seconds / 2

  // Steady time isn't served, so say what the clocks showed when the bump was last seen.
  if candidate.rhythm is :steady and evidence.sightings.last() is some(latest) {
    center += latest.utc_offset - days[0].steady_offset
  }

  center_seconds = center.floor_mod(seconds_per_day)
  Bump {
    center_seconds,
    height: peak.height,
    verdict: judge(evidence),
    evidence,
    days: proof_only(days),
    candidate: proof_only(candidate),
  }
}

// Judges a candidate that's been put back. `received` is the search's days with nothing subtracted.
// Returns none if no day shows it, since it isn't real.
// allow(deep-input): each call has fewer days, and a stack's days are between 2000 and today
fn bump_of(candidate: Candidate, search: Search, received: [Day], site: Site) -> Bump? {
  proved require candidate.is_measured_on(search.days) and have_same_cells(search.days, received)

  claim if result is some(bump) { are_among(bump.days, received) }

  // If it's ever outshone, only its clear days can make it sky.
  claim if result is some(bump)
      and bump.verdict is :sky
      and clear_days_if_outshone(
        daily_glare(candidate, search),
        candidate.peak.height,
      ) returns some(clear) {
    are_picked_from(bump.days, received, clear)
  }

  claim terminates
  decreases (search.days.size, 1)

  apart = Candidate {
    ..candidate,
    peak: clear_of(candidate.peak, search.neighbors_in(candidate.rhythm)),
  }

  var evidence = apart.evidence(received, search.days, site)
  if candidate.rhythm is :star
      and clear_days_if_outshone(daily_glare(candidate, search), candidate.peak.height)
        is some(clear) {
    if bump_on_clear_days(candidate, search, received, clear, site) is some(bump)
        and bump.verdict is :sky {
      return bump
    }

    evidence.is_outshone = true
  }

  if evidence.sightings.is_empty() { return none }
  judged(apart, evidence, search.days)
}

// The Sun grows, fades and wanders with the seasons, so subtracting one shape from every day leaves
// some of it behind, and that can keep star time for months. It's seldom over an eighth of the Sun.
const outshining_ratio = 4.0

// If a peak of the star curve is ever under a daily source whose changes could have made it,
// returns the numbers of the days when the glare is no taller than it.
fn clear_days_if_outshone(glare: [F64], height: F64) -> List<Int>? {
  proved require height > 0.0

  claim (result is not none) == any day in glare { day > 4.0 * height }
  claim if result is some(clear) {
    every number in 0..glare.size { clear.has(number) == (glare[number] <= height) }
  }

  // The day on which it's outshone isn't clear, which is why the search ends.
  claim if result is some(clear) { clear.size < glare.size }

  outshone = try glare.find_where(day => day > outshining_ratio * height)
  numbers = List.filled_by(glare.size, number => number)
  prove outshining_ratio * height >= height
  prove numbers[outshone] == outshone and not (glare[outshone] <= height)
  numbers.filter(number => glare[number] <= height)
}

// For each day, the most that the daily sources add anywhere between the candidate's feet.
fn daily_glare(candidate: Candidate, search: Search) -> List<F64> {
  claim result.size == search.days.size

  daily = search.removals.filter(removal => removal.candidate.rhythm is not :star)
  List.filled_by(search.days.size, number => {
    var glare = 0.0
    for (cell, _) in candidate.cells_under(search.days[number]) {
      glare = max(glare, daily.sum(removal => removal.taken_from(number, cell)))
    }

    glare
  })
}

// Measures and judges the candidate again, on just the days with those numbers.
fn bump_on_clear_days(
  candidate: Candidate,
  search: Search,
  received: [Day],
  clear: [Int],
  site: Site,
) -> Bump? {
  proved require clear.size < search.days.size and have_same_cells(search.days, received)

  claim if result is some(bump) { are_among(bump.days, received) }
  claim if result is some(bump) { are_picked_from(bump.days, received, clear) }
  claim terminates
  decreases (search.days.size, 0)

  narrowed = narrowed_to(clear, candidate, search)
  bump_of(try narrowed.measure_afresh(candidate), narrowed, pick(received, clear), site)
}

// Returns the search on just the candidate's clear days.
fn narrowed_to(clear: [Int], candidate: Candidate, search: Search) -> Search {
  claim have_same_cells(result.days, pick(search.days, clear))

  var narrowed = search.on_days(clear)

  // A taller star was measured under the glare too, so what it left here could pass for another.
  taller_stars = search.ids_where(other => {
    other.candidate.rhythm is :star and other.candidate.peak.height >= candidate.peak.height
  })

  for id in taller_stars { narrowed.remeasure(id) }
  narrowed
}

spec fn are_picked_from(days: [Day], received: [Day], numbers: [Int]) -> Bool {
  every day in days {
    any number in numbers {
      received.get(number) is some(picked) and day.has_cells_of(picked)
    }
  }
}
