// The search for bumps. Whatever keeps to one rhythm leaves a smear on the others, which mustn't be
// reported as a bump of its own. So, as in radio astronomy's CLEAN, the search subtracts the
// tallest bump from every day, and looks for the next in what's left.
import ./candidate { Candidate }
import ./curve_cache { CurveCache }
import ./curves { Point, curve_of }
import ./days { Cell, Day, have_same_cells }
import ./neighbors { Neighbors, is_buried, yielding_to }
import ./peaks { Peak, measure, significance }
import ./residue { residue_in }
import ./timescale { Rhythm, bin_count }

// A bump that has been subtracted, and how much of it each day gave up. Its `id` lasts until it's
// put back, whatever happens to the others.
pub data Removal { id: Int, candidate: Candidate, scales: List<F64> }

pub fn Removal.taken_from(self, day_number: Int, cell: Cell) -> F64 {
  if @candidate.shape_at(cell) is some(shape) { @scales[day_number] * shape } else { 0.0 }
}

pub type Search {
  pub readonly days: List<Day>,               // with the removals subtracted
  pub readonly removals: List<Removal> = [],  // in the order that they were made
  last_id: Int = 0,
  curves: CurveCache = CurveCache(),  // of `days`
  rhythms: List<Rhythm>,
  // A bin that's inside a bump can't be the top of a new one, so the search ends.
  taken: Set<(Rhythm, Int)> = Set(),
}
  claim every bin in @taken { 0 <= bin.1 < bin_count }
  claim every method { have_same_cells(@days, old @days) }

// Returns a finished search, in which every bump has been subtracted.
pub fn search_of(days: [Day]) -> Search {
  claim have_same_cells(result.days, days)
  claim terminates

  var search = Search { days, rhythms: distinct_rhythms(days) }
  while search.next_candidate() is some(candidate) {
    decreases 3 * bin_count - search.taken.size

    search.accept(candidate)
    proof has_room_for_each_bin(search.taken)
  }

  search.drop_buried()
  search
}

// Until the clocks change, steady time is clock time.
fn distinct_rhythms(days: [Day]) -> List<Rhythm> {
  clocks_changed = days.any(day => day.cells.any(cell => cell.steady != cell.clock))
  Rhythm.all.filter(rhythm => clocks_changed or rhythm is not :steady)
}

spec fn can_take(taken: Set<(Rhythm, Int)>, candidate: Candidate) -> Bool {
  top = Int(candidate.peak.top)
  candidate.peak.contains(top) and not taken.has((candidate.rhythm, top))
}

proof fn has_room_for_each_bin(taken: Set<(Rhythm, Int)>) {
  require every bin in taken { 0 <= bin.1 < bin_count }

  claim taken.size <= 3 * bin_count

  pigeonhole_in_range(taken.keys(), ((rhythm, index)) => Int(rhythm) * 360 + index, 0, 1080)
}

// Several bumps can pile up into a smear that's taller than any of them, and a wide one is as tall
// in the wrong rhythm as in its own. So the one whose rhythm beats the most others goes first.
fn Search.next_candidate(edit self) -> Candidate? {
  claim if result is some(found) { can_take(@taken, found) }

  var candidates = List<Candidate>()
  for rhythm in copy @rhythms {
    curve = @curves.get(@days, rhythm)
    tallest = @tallest_on(rhythm, curve, index => not @taken.has((rhythm, index))) else continue
    candidates.push(tallest)
  }

  copy candidates.max_by(candidate => {
    beaten = @rhythms.count(rival => rival != candidate.rhythm and candidate.beats(rival, @days))
    (beaten, candidate.peak.height)
  })
}

fn Search.tallest_on(
  self,
  rhythm: Rhythm,
  take curve: List<Point?>,
  may_be_top: fn(Int) -> Bool,
) -> Candidate? {
  claim if result is some(found) {
    identical(found.curve, old curve) and found.peak.is_measured_on(found.curve)
  }

  claim if result is some(found) {
    found.rhythm == rhythm and found.peak.contains(found.peak.top) and may_be_top(found.peak.top)
  }

  var tops = List<(Int, F64)>()
  for index, bin in curve {
    point = bin else continue
    if point.height > significance * point.noise and may_be_top(index) {
      tops.push((index, point.height))
    }
  }

  // A bin's residue takes a pass over the days, so the tallest are tried first.
  removed = Rhythm.all.map(own => @neighbors_in(own).heights_without_tails())
  (top, _) = try tops.sorted_by(((_, height)) => -height).first_where(((index, height)) => {
    height > residue_in(@days, rhythm, index, removed).possible_height()
  })

  Candidate { rhythm, peak: measure(curve, top), curve }
}

// The bumps of the other rhythms were measured with this one's smear in them, and took part of it
// with them. Left like that, the holes would make false bumps, so they and it are measured again.
fn Search.accept(edit self, candidate: Candidate) {
  claim if can_take(old @taken, candidate) { @taken.size > old @taken.size }

  for index in 0..bin_count {
    invariant @taken.size >= old @taken.size
    invariant if can_take(old @taken, candidate) and @taken.size == old @taken.size {
      index <= candidate.peak.top and can_take(@taken, candidate)
    }

    if candidate.peak.contains(index) { @taken.add((candidate.rhythm, index)) }
  }

  @remove(candidate)
  for _ in 0..2 {
    // The latest removal is this bump's, unless the first round dropped it.
    latest = @removals.last()?.id
    due = @ids_where(other => other.candidate.rhythm != candidate.rhythm or other.id == latest)
    for id in due { @remeasure(id) }
  }
}

pub fn Search.ids_where(self, is_wanted: fn(Removal) -> Bool) -> List<Int> {
  @removals.filter_map(removal => if is_wanted(removal) { removal.id } else { none })
}

// The bumps of that rhythm that are subtracted now.
pub fn Search.neighbors_in(self, rhythm: Rhythm) -> Neighbors {
  var peaks = List<read Peak>()
  for removal in @removals {
    if removal.candidate.rhythm == rhythm { peaks.push(removal.candidate.peak) }
  }

  Neighbors { peaks }
}

// Each day gives up as much of the bump as it had, so a day off isn't left with a hole.
pub fn Search.remove(edit self, candidate: Candidate) {
  scales = @days.map(day => candidate.pass_on(day)?.scale else 1.0)
  subtract(edit @days, edit @curves, candidate, scales)
  @last_id += 1
  @removals.push(Removal { id: @last_id, candidate, scales })
}

// Undoes a removal, and returns the bump as it was measured before.
pub fn Search.put_back(edit self, id: Int) -> Candidate {
  position = @removals.find_where(removal => removal.id == id) else panic("it's put back only once")
  Removal { candidate, scales, .. } = @removals.remove(position)
  subtract(edit @days, edit @curves, candidate, scales.map(scale => -scale))
  candidate
}

// Measures a removal again, and replaces it with a new one. It's dropped if it no longer stands
// out.
pub fn Search.remeasure(edit self, id: Int) {
  earlier = @put_back(id)
  curve = @curves.get(@days, earlier.rhythm)
  found = @tallest_on(earlier.rhythm, curve, index => earlier.peak.contains(index)) else return
  peak = yielding_to(found.peak, @neighbors_in(earlier.rhythm), earlier.peak)
  @remove(Candidate { ..found, peak })
}

// Bumps that overlap can leave some of their height behind as ground, which then passes for a wider
// bump under them. Putting that back returns it to them.
fn Search.drop_buried(edit self) {
  for position in reverse 0..@removals.size {
    Removal { id, candidate, .. } = @removals[position]
    if is_buried(candidate.peak, @neighbors_in(candidate.rhythm)) { _ = @put_back(id) }
  }
}

// What's served is measured on the days themselves, so that its proof doesn't rest on `curves`.
// Returns none if the bump no longer stands out.
pub fn Search.measure_afresh(self, earlier: Candidate) -> Candidate? {
  claim if result is some(found) { found.is_measured_on(@days) }

  curve = curve_of(@days, earlier.rhythm)
  @tallest_on(earlier.rhythm, curve, index => earlier.peak.contains(index))
}

fn subtract(edit days: List<Day>, edit curves: CurveCache, candidate: Candidate, scales: [F64]) {
  claim have_same_cells(days, old days)

  for number, scale in scales {
    range = candidate.range_on(days[number])
    for edit cell in days[number].cells[range.start..range.end] {
      shape = candidate.shape_at(cell) else continue
      cell.lower(scale * shape)
      curves.note_change(cell)
    }
  }
}

// The search as it stands, but with just the days that have those numbers.
pub fn Search.on_days(self, numbers: [Int]) -> Search {
  claim identical(result.days, pick(@days, numbers))

  Search {
    ..self,
    days: pick(@days, numbers),
    removals: @removals.map(removal => Removal {
      ..removal,
      scales: pick(removal.scales, numbers),
    }),
    curves: CurveCache(),
  }
}

pub fn pick<T: Copy>(items: [T], positions: [Int]) -> List<T> {
  positions.map(position => copy items[position])
}
