// Finds the bumps in a stack. Whatever keeps to one timescale leaves a smear on the other, which
// mustn't be reported as a bump of its own. So, as in radio astronomy's CLEAN, the search subtracts
// the tallest bump from every day, and looks for the next in what's left.
import ./candidate { Candidate }
import ./days { Day, Mean, curve_of, fold }
import ./peaks { measure, significance }
import ./timescale { Site, Timescale, bin_count, bin_seconds, seconds_per_day }
import ./verdict { Evidence, Verdict, judge }

pub type Bump {
  pub readonly center_seconds: Int,  // into the day of its timescale
  pub readonly height: F64,
  pub readonly evidence: Evidence,
  pub readonly verdict: Verdict,
}
  // No bump is decided before the timescales have drifted apart by more than its width.
  claim @verdict is :undecided(_) or @evidence.spans_its_width()

// Returns the bumps, tallest first.
pub fn find_bumps(days: [Day], site: Site) -> List<Bump> {
  var search = Search { days }
  while search.next_candidate() is some(candidate) { search.accept(candidate) }

  // Each is judged with all of the others out of the way. One that no day shows isn't real.
  var bumps = List<Bump>()
  for _ in 0..search.removals.size {
    candidate = search.put_back(0) else continue
    evidence = candidate.evidence(days, search.days, site)
    if not evidence.sightings.is_empty() { bumps.push(judged(candidate, evidence)) }
    search.remove(candidate)
  }

  bumps.sorted_by(bump => -bump.height)
}

fn judged(candidate: Candidate, take evidence: Evidence) -> Bump {
  peak = candidate.peak
  center_seconds = ((peak.left + peak.right + 1) * bin_seconds / 2).floor_mod(seconds_per_day)
  Bump { center_seconds, height: peak.height, verdict: judge(evidence), evidence }
}

// A bump that has been subtracted, and how much of it each day gave up.
data Removal { candidate: Candidate, scales: List<F64> }

type Search {
  days: List<Day>,
  removals: List<Removal> = [],
  // A bin that's inside a bump can't be the top of a new one, so the search ends.
  taken: Set<(Timescale, Int)> = Set(),
}

// Several bumps can pile up into a smear that's taller than any of them, so one that lines up on
// its timescale goes first.
fn Search.next_candidate(self) -> Candidate? {
  candidates = Timescale.all.filter_map(timescale => {
    @tallest_on(timescale, index => not @taken.has((timescale, index)))
  })

  copy candidates.max_by(candidate => (candidate.lines_up(@days), candidate.peak.height))
}

fn Search.tallest_on(self, timescale: Timescale, may_be_top: fn(Int) -> Bool) -> Candidate? {
  curve = curve_of(@days, timescale)
  residues = @residues(timescale)
  var tops = List<(Int, F64)>()
  for index, bin in curve {
    point = bin else continue
    stands_out = point.height > max(significance * point.noise, residues[index].possible_height())
    if stands_out and may_be_top(index) { tops.push((index, point.height)) }
  }

  (top, _) = try tops.max_by(((_, height)) => height)
  Candidate { timescale, peak: measure(curve, top), curve }
}

// The bumps on the other timescale were measured with this one's smear in them, and took part of it
// with them. Left like that, the holes would make false bumps, so they and it are measured again.
fn Search.accept(edit self, candidate: Candidate) {
  for index in 0..bin_count {
    if candidate.peak.contains(index) { @taken.add((candidate.timescale, index)) }
  }

  @remove(candidate)
  for _ in 0..2 {
    var position = 0
    for remaining in reverse 0..@removals.size {
      // A bump that's measured again moves to the end, so the new one is last in each round.
      if remaining > 0 and @removals[position].candidate.timescale == candidate.timescale {
        position += 1
      } else if @put_back(position) is some(remeasured) {
        @remove(remeasured)
      }
    }
  }
}

// Each day gives up as much of the bump as it had, so a day off isn't left with a hole.
fn Search.remove(edit self, candidate: Candidate) {
  scales = @days.map(day => candidate.pass_on(day)?.scale else 1.0)
  subtract(edit @days, candidate, scales)
  @removals.push(Removal { candidate, scales })
}

// Undoes a removal, and measures the bump afresh. Returns none if it no longer stands out.
fn Search.put_back(edit self, position: Int) -> Candidate? {
  Removal { candidate, scales } = @removals.remove(position)
  subtract(edit @days, candidate, scales.map(scale => -scale))
  @tallest_on(candidate.timescale, index => candidate.peak.contains(index))
}

fn subtract(edit days: List<Day>, candidate: Candidate, scales: [F64]) {
  for number, scale in scales {
    for edit cell in days[number].cells {
      if candidate.shape_at(cell) is some(shape) { cell.lower(scale * shape) }
    }
  }
}

// How much has been subtracted from each bin by the bumps of its own timescale.
fn Search.removed_from(self, timescale: Timescale) -> List<F64> {
  var heights = List.filled(bin_count, 0.0)
  for removal in @removals {
    if removal.candidate.timescale != timescale { continue }
    peak = removal.candidate.peak
    for index, bin in peak.shape {
      if bin is some(height) and height > 0.02 * peak.height { heights[index] += height }
    }
  }

  heights
}

// What the subtractions did to one bin, over the days that have samples in it.
data Residue {
  days: F64 = 0.0,
  removed: F64 = 0.0,
  most_removed: F64 = 0.0,
  squares_left: F64 = 0.0,
}

fn Residue.add_day(edit self, removed: F64, level_left: F64) {
  @days += 1.0
  @removed += removed
  @most_removed = max(@most_removed, removed)
  if removed > 0.0 { @squares_left += level_left.powi(2) }
}

// A subtraction is never exact, so a new bump has to be taller than what it may have left behind.
// Binning a shape can leave a few percent of it, or half on a day that catches its edge, and a
// shape that varies leaves levels that can add up by chance.
fn Residue.possible_height(self) -> F64 {
  from_binning = 0.03 * @removed + 0.5 * @most_removed
  max(from_binning, 3.0 * @squares_left.sqrt()) / @days
}

fn Search.residues(self, timescale: Timescale) -> List<Residue> {
  (from_star, from_clock) = (@removed_from(:star), @removed_from(:clock))
  var residues = List.filled(bin_count, Residue {})
  for day in @days {
    var removed = [0.0; bin_count]
    for cell in day.cells {
      index = cell.bin(timescale)
      removed[index] = max(removed[index], from_star[cell.star] + from_clock[cell.clock])
    }

    for index, bin in fold(day.cells, timescale) {
      if not bin.is_empty() { residues[index].add_day(removed[index], bin.value()) }
    }
  }

  residues
}
