// What the club relies on: each star is found, and nothing else is called sky.
import ./bumps { Bump, find_bumps }
import ./fake_sky { Sky, Source }
import ./helpers { moment }

const the_star = Source { timescale: :star, hour: 5.0, minutes: 60.0 }

fn from_may(days: Int, sources: [Source]) -> Sky {
  start = moment("2024-05-01T00:00:00-04:00")
  Sky { days, sources, start, spike: 0.0, baseline_scatter: 0.0 }
}

// Each star has a `sky` bump within 8 minutes of it, and within 15% of its average height. No other
// bump is `sky`. Returns all of the bumps.
fn expect_just_its_stars(sky: Sky) -> List<Bump> {
  bumps = find_bumps(sky.stack().days, sky.site)
  found = bumps.filter(bump => bump.verdict is :sky)
  stars = sky.sources.filter(source => source.timescale is :star)
  expect found.size == stars.size
  for star in stars {
    height = star.height
    expect found.any(bump => {
      star.minutes_from(bump.center_seconds) <= 8.0 and (bump.height / height - 1.0).abs() <= 0.15
    })
  }

  bumps
}

test "two neighboring stars make no third" {
  (days, hour, noise) = each((60, 6.5, 0.1), (60, 6.5, 0.0), (365, 6.5, 0.1), (60, 7.0, 0.1))
  sky = Sky { ..from_may(days, [the_star, Source { ..the_star, hour }]), noise }
  expect expect_just_its_stars(sky).size == 2
}

test "a star beside a stronger one is found" {
  sources = [Source { ..the_star, height: each(10.0, 5.0) }, Source { ..the_star, hour: 7.0 }]
  expect expect_just_its_stars(from_may(120, sources)).size == 2
}
