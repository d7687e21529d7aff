import random
import ./fake_sky { Sky }
import ./skies { across_a_clock_change, cygnus, random_daily_source }

test "at each step of a search, its kept curves are just those of its days" (seed: u64) {
  set_time_limit(120s)
  var rng = random.new(seed)
  sources = List.filled_by(3, _ => random_daily_source(edit rng)) + [cygnus]
  sky = Sky { ..across_a_clock_change(edit rng, 12, sources), hours_a_day: [24, 12][rng.below(2)] }
  days = sky.stack().days
  var search = Search { days, rhythms: distinct_rhythms(days) }
  while search.next_candidate() is some(candidate) {
    search.accept(candidate)
    for rhythm in Rhythm.all {
      expect search.curves.get(search.days, rhythm) == curve_of(search.days, rhythm)
    }
  }
}
