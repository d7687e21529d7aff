// Finds the bumps in a stack. Whatever keeps to one timescale leaves a smear on the other, which
// mustn't be reported as a bump of its own. So, as in radio astronomy's CLEAN, the search judges
// the tallest bump, subtracts it from every day, and stacks what's left.
import ./candidate { Candidate }
import ./days { Day, Mean, curve_of, fold }
import ./peaks { measure, significance, wrap }
import ./timescale { Site, Timescale, bin_count, bin_seconds, seconds_per_day }
import ./verdict { Evidence, Verdict, judge }

pub type Bump {
  pub readonly center_seconds: Int,  // into the day of its timescale
  pub readonly height: F64,
  pub readonly evidence: Evidence,
  pub readonly verdict: Verdict,
}
  // No bump is decided before the timescales have drifted apart by more than its width.
  claim @verdict is :undecided(_) or @evidence.spans_its_width()

pub fn find_bumps(days: [Day], site: Site) -> List<Bump> {
  var search = Search { days }, bumps = List<Bump>()
  while search.next_candidate() is some(candidate) {
    peak = candidate.peak
    center_seconds = ((peak.left + peak.right + 1) * bin_seconds / 2).floor_mod(seconds_per_day)
    evidence = candidate.evidence(search.days, site)
    bumps.push(Bump { center_seconds, height: peak.height, verdict: judge(evidence), evidence })
    search.remove(candidate)
  }

  bumps
}

// A bin that's inside a bump is `taken`, and can't be the top of another, so the search ends.
type Search { days: List<Day>, taken: Set<(Timescale, Int)> = Set() }

// Several bumps can pile up into a smear that's taller than any of them, so one that lines up on
// its timescale goes first.
fn Search.next_candidate(self) -> Candidate? {
  candidates = Timescale.all.filter_map(timescale => @tallest_on(timescale))
  copy candidates.max_by(candidate => (candidate.lines_up(@days), candidate.peak.height))
}

fn Search.tallest_on(self, timescale: Timescale) -> Candidate? {
  curve = curve_of(@days, timescale)
  residue = possible_residue(@days, timescale)
  var tops = List<(Int, F64)>()
  for index, bin in curve {
    point = bin else continue
    stands_out = point.height > max(significance * point.noise, residue[index])
    if stands_out and not @taken.has((timescale, index)) { tops.push((index, point.height)) }
  }

  (top, _) = try tops.max_by(((_, height)) => height)
  Candidate { timescale, peak: measure(curve, top), curve }
}

// Each day gives up as much of the bump as it had, so a day off isn't left with a hole.
fn Search.remove(edit self, candidate: Candidate) {
  for position in candidate.peak.left + 1..candidate.peak.right {
    @taken.add((candidate.timescale, wrap(position)))
  }

  for edit day in @days {
    scale = candidate.pass_on(day)?.scale else 1.0
    for edit cell in day.cells {
      shape = candidate.shape_at(cell) else continue
      cell.lower(scale * shape)
      if shape > 0.02 * candidate.peak.height { cell.removed += shape }
    }
  }
}

// A subtraction is never exact, since a bump's shape is binned and varies from day to day. This
// returns, for each bin, the height that what it left behind could reach: 3% of what was removed,
// or three times what the affected days would add up to by chance.
fn possible_residue(days: [Day], timescale: Timescale) -> List<F64> {
  var removed = List.filled(bin_count, Mean {}), squares = List.filled(bin_count, Mean {})
  for day in days {
    var is_affected = [false; bin_count]
    for cell in day.cells {
      removed[cell.bin(timescale)].add(cell.removed, cell.level.weight)
      if cell.removed > 0.0 { is_affected[cell.bin(timescale)] = true }
    }

    for index, bin in fold(day.cells, timescale) {
      if not bin.is_empty() {
        squares[index].add(if is_affected[index] { bin.value().powi(2) } else { 0.0 })
      }
    }
  }

  List.filled_by(bin_count, index => {
    if removed[index].is_empty() { return 0.0 }
    max(
      0.03 * removed[index].value(),
      3.0 * (squares[index].value() / squares[index].weight).sqrt(),
    )
  })
}
