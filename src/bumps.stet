// Finds the bumps in a stack. Whatever keeps to one rhythm leaves a smear on the others, which
// mustn't be reported as a bump of its own. So, as in radio astronomy's CLEAN, the search subtracts
// the tallest bump from every day, and looks for the next in what's left.
import ./candidate { Candidate }
import ./curve_cache { CurveCache }
import ./curves { Point, curve_of }
import ./days { Cell, Day, are_among, have_same_cells }
import ./neighbors { Neighbors, clear_of, is_buried, yielding_to }
import ./peaks { Peak, measure, significance }
import ./residue { residue_in }
import ./timescale { Rhythm, Site, bin_count, bin_seconds, seconds_per_day }
import ./verdict { Evidence, Verdict, judge }

pub type Bump {
  pub readonly center_seconds: Int,  // into the day of its timescale
  pub readonly height: F64,
  pub readonly evidence: Evidence,
  pub readonly verdict: Verdict,
  // What it was measured on: all of the days or just its clear ones, without the other bumps.
  pub readonly days: ProofOnly<List<Day>>,
  candidate: ProofOnly<Candidate>,
}
  // No bump is decided before the timescales have drifted apart by more than its width.
  claim @verdict is :undecided(_) or @evidence.spans_its_width()
  // Its width is that of a peak of those days' curve.
  claim @candidate.is_measured_on(@days) and @candidate.is_described_by(@evidence)
  // Each sighting is a time at which one of those days had samples under that peak.
  claim @candidate.is_passed_at_each(@evidence.sightings, @days)

// Returns the bumps, tallest first.
pub fn find_bumps(days: [Day], site: Site) -> List<Bump> {
  claim every bump in result { are_among(bump.days, days) }
  claim terminates

  var search = Search { received: days, days, rhythms: distinct_rhythms(days) }
  while search.next_candidate() is some(candidate) {
    decreases 3 * bin_count - search.taken.size

    search.accept(candidate)
    proof has_room_for_each_bin(search.taken)
  }

  search.drop_buried()

  // Each is judged with all of the others out of the way.
  var bumps = List<Bump>()
  for id in search.ids_where(_ => true) {
    candidate = search.measure_afresh(search.put_back(id)) else continue
    if search.bump_of(candidate, site) is some(bump) { bumps.push(bump) }
    search.remove(candidate)
  }

  bumps.sorted_by(bump => -bump.height)
}

// Until the clocks change, steady time is clock time.
fn distinct_rhythms(days: [Day]) -> List<Rhythm> {
  clocks_changed = days.any(day => day.cells.any(cell => cell.steady != cell.clock))
  Rhythm.all.filter(rhythm => clocks_changed or rhythm is not :steady)
}

fn judged(candidate: Candidate, take evidence: Evidence, days: [Day]) -> Bump {
  proved require candidate.is_measured_on(days) and candidate.is_described_by(evidence)
  proved require candidate.is_passed_at_each(evidence.sightings, days)

  peak = candidate.peak
  var center = (peak.left + peak.right + 1) * bin_seconds / 2

  // Steady time isn't served, so say what the clocks showed when the bump was last seen.
  if candidate.rhythm is :steady and evidence.sightings.last() is some(latest) {
    center += latest.utc_offset - days[0].steady_offset
  }

  center_seconds = center.floor_mod(seconds_per_day)
  Bump {
    center_seconds,
    height: peak.height,
    verdict: judge(evidence),
    evidence,
    days: proof_only(days),
    candidate: proof_only(candidate),
  }
}

// A bump that has been subtracted, and how much of it each day gave up. Its `id` lasts until it's
// put back, whatever happens to the others.
data Removal { id: Int, candidate: Candidate, scales: List<F64> }

fn Removal.taken_from(self, day_number: Int, cell: Cell) -> F64 {
  if @candidate.shape_at(cell) is some(shape) { @scales[day_number] * shape } else { 0.0 }
}

type Search {
  received: [Day],
  days: List<Day>,                    // with the removals subtracted
  curves: CurveCache = CurveCache(),  // of `days`
  rhythms: List<Rhythm>,
  removals: List<Removal> = [],  // in the order that they were made
  last_id: Int = 0,
  // A bin that's inside a bump can't be the top of a new one, so the search ends.
  taken: Set<(Rhythm, Int)> = Set(),
}
  claim have_same_cells(@days, @received)
  claim every bin in @taken { 0 <= bin.1 < bin_count }
  claim every method { identical(@received, old @received) }

spec fn can_take(taken: Set<(Rhythm, Int)>, candidate: Candidate) -> Bool {
  top = Int(candidate.peak.top)
  candidate.peak.contains(top) and not taken.has((candidate.rhythm, top))
}

proof fn has_room_for_each_bin(taken: Set<(Rhythm, Int)>) {
  require every bin in taken { 0 <= bin.1 < bin_count }

  claim taken.size <= 3 * bin_count

  pigeonhole_in_range(taken.keys(), ((rhythm, index)) => Int(rhythm) * 360 + index, 0, 1080)
}

// Several bumps can pile up into a smear that's taller than any of them, and a wide one is as tall
// in the wrong rhythm as in its own. So the one whose rhythm beats the most others goes first.
fn Search.next_candidate(edit self) -> Candidate? {
  claim if result is some(found) { can_take(@taken, found) }

  var candidates = List<Candidate>()
  for rhythm in copy @rhythms {
    curve = @curves.get(@days, rhythm)
    tallest = @tallest_on(rhythm, curve, index => not @taken.has((rhythm, index))) else continue
    candidates.push(tallest)
  }

  copy candidates.max_by(candidate => {
    beaten = @rhythms.count(rival => rival != candidate.rhythm and candidate.beats(rival, @days))
    (beaten, candidate.peak.height)
  })
}

fn Search.tallest_on(
  self,
  rhythm: Rhythm,
  take curve: List<Point?>,
  may_be_top: fn(Int) -> Bool,
) -> Candidate? {
  claim if result is some(found) {
    identical(found.curve, old curve) and found.peak.is_measured_on(found.curve)
  }

  claim if result is some(found) {
    found.rhythm == rhythm and found.peak.contains(found.peak.top) and may_be_top(found.peak.top)
  }

  var tops = List<(Int, F64)>()
  for index, bin in curve {
    point = bin else continue
    if point.height > significance * point.noise and may_be_top(index) {
      tops.push((index, point.height))
    }
  }

  // A bin's residue takes a pass over the days, so the tallest are tried first.
  removed = Rhythm.all.map(own => @neighbors_in(own).heights_without_tails())
  (top, _) = try tops.sorted_by(((_, height)) => -height).first_where(((index, height)) => {
    height > residue_in(@days, rhythm, index, removed).possible_height()
  })

  Candidate { rhythm, peak: measure(curve, top), curve }
}

// The bumps of the other rhythms were measured with this one's smear in them, and took part of it
// with them. Left like that, the holes would make false bumps, so they and it are measured again.
fn Search.accept(edit self, candidate: Candidate) {
  claim if can_take(old @taken, candidate) { @taken.size > old @taken.size }

  for index in 0..bin_count {
    invariant @taken.size >= old @taken.size
    invariant if can_take(old @taken, candidate) and @taken.size == old @taken.size {
      index <= candidate.peak.top and can_take(@taken, candidate)
    }

    if candidate.peak.contains(index) { @taken.add((candidate.rhythm, index)) }
  }

  @remove(candidate)
  for _ in 0..2 {
    // The latest removal is this bump's, unless the first round dropped it.
    latest = @removals.last()?.id
    due = @ids_where(other => other.candidate.rhythm != candidate.rhythm or other.id == latest)
    for id in due { @remeasure(id) }
  }
}

fn Search.ids_where(self, is_wanted: fn(Removal) -> Bool) -> List<Int> {
  @removals.filter_map(removal => if is_wanted(removal) { removal.id } else { none })
}

// Each day gives up as much of the bump as it had, so a day off isn't left with a hole.
fn Search.remove(edit self, candidate: Candidate) {
  scales = @days.map(day => candidate.pass_on(day)?.scale else 1.0)
  subtract(edit @days, edit @curves, candidate, scales)
  @last_id += 1
  @removals.push(Removal { id: @last_id, candidate, scales })
}

// Undoes a removal, and returns the bump as it was measured before.
fn Search.put_back(edit self, id: Int) -> Candidate {
  position = @removals.find_where(removal => removal.id == id) else panic("it's put back only once")
  Removal { candidate, scales, .. } = @removals.remove(position)
  subtract(edit @days, edit @curves, candidate, scales.map(scale => -scale))
  candidate
}

// Measures a removal again, and replaces it with a new one. It's dropped if it no longer stands
// out.
fn Search.remeasure(edit self, id: Int) {
  earlier = @put_back(id)
  curve = @curves.get(@days, earlier.rhythm)
  found = @tallest_on(earlier.rhythm, curve, index => earlier.peak.contains(index)) else return
  peak = yielding_to(found.peak, @neighbors_in(earlier.rhythm), earlier.peak)
  @remove(Candidate { ..found, peak })
}

// Bumps that overlap can leave some of their height behind as ground, which then passes for a wider
// bump under them. Putting that back returns it to them.
fn Search.drop_buried(edit self) {
  for position in reverse 0..@removals.size {
    Removal { id, candidate, .. } = @removals[position]
    if is_buried(candidate.peak, @neighbors_in(candidate.rhythm)) { _ = @put_back(id) }
  }
}

// What's served is measured on the days themselves, so that its proof doesn't rest on `curves`.
// Returns none if the bump no longer stands out.
fn Search.measure_afresh(self, earlier: Candidate) -> Candidate? {
  claim if result is some(found) { found.is_measured_on(@days) }

  curve = curve_of(@days, earlier.rhythm)
  @tallest_on(earlier.rhythm, curve, index => earlier.peak.contains(index))
}

fn subtract(edit days: List<Day>, edit curves: CurveCache, candidate: Candidate, scales: [F64]) {
  claim have_same_cells(days, old days)

  for number, scale in scales {
    range = candidate.range_on(days[number])
    for edit cell in days[number].cells[range.start..range.end] {
      shape = candidate.shape_at(cell) else continue
      cell.lower(scale * shape)
      curves.note_change(cell)
    }
  }
}

// Judges a candidate that's been put back. Returns none if no day shows it, since it isn't real.
// allow(deep-input): each call has fewer days, and a stack's days are between 2000 and today
fn Search.bump_of(self, candidate: Candidate, site: Site) -> Bump? {
  proved require candidate.is_measured_on(@days)

  claim if result is some(bump) { are_among(bump.days, @received) }

  // If it's ever outshone, only its clear days can make it sky.
  claim if result is some(bump)
      and bump.verdict is :sky
      and clear_days_if_outshone(@daily_glare(candidate), candidate.peak.height) returns some(
        clear
      ) {
    are_picked_from(bump.days, @received, clear)
  }

  claim terminates
  decreases (@days.size, 1)

  apart = Candidate { ..candidate, peak: clear_of(candidate.peak, @neighbors_in(candidate.rhythm)) }
  var evidence = apart.evidence(@received, @days, site)
  if candidate.rhythm is :star
      and clear_days_if_outshone(@daily_glare(candidate), candidate.peak.height) is some(clear) {
    if @on_clear_days(candidate, clear, site) is some(bump) and bump.verdict is :sky { return bump }
    evidence.is_outshone = true
  }

  if evidence.sightings.is_empty() { return none }
  judged(apart, evidence, @days)
}

// The Sun grows, fades and wanders with the seasons, so subtracting one shape from every day leaves
// some of it behind, and that can keep star time for months. It's seldom over an eighth of the Sun.
const outshining_ratio = 4.0

// If a peak of the star curve is ever under a daily source whose changes could have made it,
// returns the numbers of the days when the glare is no taller than it.
fn clear_days_if_outshone(glare: [F64], height: F64) -> List<Int>? {
  proved require height > 0.0

  claim (result is not none) == any day in glare { day > 4.0 * height }
  claim if result is some(clear) {
    every number in 0..glare.size { clear.has(number) == (glare[number] <= height) }
  }

  // The day on which it's outshone isn't clear, which is why the search ends.
  claim if result is some(clear) { clear.size < glare.size }

  outshone = try glare.find_where(day => day > outshining_ratio * height)
  numbers = List.filled_by(glare.size, number => number)
  prove outshining_ratio * height >= height
  prove numbers[outshone] == outshone and not (glare[outshone] <= height)
  numbers.filter(number => glare[number] <= height)
}

// For each day, the most that the daily sources add anywhere between the candidate's feet.
fn Search.daily_glare(self, candidate: Candidate) -> List<F64> {
  claim result.size == @days.size

  daily = @removals.filter(removal => removal.candidate.rhythm is not :star)
  List.filled_by(@days.size, number => {
    var glare = 0.0
    for (cell, _) in candidate.cells_under(@days[number]) {
      glare = max(glare, daily.sum(removal => removal.taken_from(number, cell)))
    }

    glare
  })
}

// Measures and judges the candidate again, on just the days with those numbers.
fn Search.on_clear_days(self, candidate: Candidate, clear: [Int], site: Site) -> Bump? {
  proved require clear.size < @days.size

  claim if result is some(bump) { are_among(bump.days, @received) }
  claim if result is some(bump) { are_picked_from(bump.days, @received, clear) }
  claim terminates
  decreases (@days.size, 0)

  received = pick(@received, clear)
  var search = Search {
    ..self,
    received,
    days: pick(@days, clear),
    curves: CurveCache(),
    removals: @removals.map(removal => Removal { ..removal, scales: pick(removal.scales, clear) }),
  }

  // A taller star was measured under the glare too, so what it left here could pass for another.
  taller_stars = @ids_where(other => {
    other.candidate.rhythm is :star and other.candidate.peak.height >= candidate.peak.height
  })

  for id in taller_stars { search.remeasure(id) }

  remeasured = try search.measure_afresh(candidate)
  search.bump_of(remeasured, site)
}

spec fn are_picked_from(days: [Day], received: [Day], numbers: [Int]) -> Bool {
  every day in days {
    any number in numbers {
      received.get(number) is some(picked) and day.has_cells_of(picked)
    }
  }
}

fn pick<T: Copy>(items: [T], positions: [Int]) -> List<T> {
  positions.map(position => copy items[position])
}

// The bumps of that rhythm that are subtracted now.
fn Search.neighbors_in(self, rhythm: Rhythm) -> Neighbors {
  var peaks = List<read Peak>()
  for removal in @removals {
    if removal.candidate.rhythm == rhythm { peaks.push(removal.candidate.peak) }
  }

  Neighbors { peaks }
}
