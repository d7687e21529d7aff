// The rule of clear days. If a strong daily source ever outshines a peak of the star curve, only
// the days when the peak is clear of it can make it sky.
import ./candidate { Candidate }
import ./days { Day, have_same_cells }
import ./search { Search, pick }

// The Sun grows, fades and wanders with the seasons, so subtracting one shape from every day leaves
// some of it behind, and that can keep star time for months. It's seldom over an eighth of the Sun.
const outshining_ratio = 4.0

// If a peak of the star curve is ever under a daily source whose changes could have made it,
// returns the numbers of the days when the glare is no taller than it.
pub fn clear_days_if_outshone(glare: [F64], height: F64) -> List<Int>? {
  proved require height > 0.0

  claim (result is not none) == any day in glare { day > 4.0 * height }
  claim if result is some(clear) {
    every number in 0..glare.size { clear.has(number) == (glare[number] <= height) }
  }

  // The day on which it's outshone isn't clear, which is why the search ends.
  claim if result is some(clear) { clear.size < glare.size }

  outshone = try glare.find_where(day => day > outshining_ratio * height)
  numbers = List.filled_by(glare.size, number => number)
  prove outshining_ratio * height >= height
  prove numbers[outshone] == outshone and not (glare[outshone] <= height)
  numbers.filter(number => glare[number] <= height)
}

// For each day, the most that the daily sources add anywhere between the candidate's feet.
pub fn daily_glare(candidate: Candidate, search: Search) -> List<F64> {
  claim result.size == search.days.size

  daily = search.removals.filter(removal => removal.candidate.rhythm is not :star)
  List.filled_by(search.days.size, number => {
    var glare = 0.0
    for (cell, _) in candidate.cells_under(search.days[number]) {
      glare = max(glare, daily.sum(removal => removal.taken_from(number, cell)))
    }

    glare
  })
}

// Returns the search on just the candidate's clear days.
pub fn narrowed_to(clear: [Int], candidate: Candidate, search: Search) -> Search {
  claim have_same_cells(result.days, pick(search.days, clear))

  var narrowed = search.on_days(clear)

  // A taller star was measured under the glare too, so what it left here could pass for another.
  taller_stars = search.ids_where(other => {
    other.candidate.rhythm is :star and other.candidate.peak.height >= candidate.peak.height
  })

  for id in taller_stars { narrowed.remeasure(id) }
  narrowed
}

pub spec fn are_picked_from(days: [Day], received: [Day], numbers: [Int]) -> Bool {
  every day in days {
    any number in numbers {
      received.get(number) is some(picked) and day.has_cells_of(picked)
    }
  }
}
