// What the search finds in a made-up sky, and the checks on it that the tests of verdicts share.
import ./bumps { Bump, find_bumps }
import ./fake_sky { Sky, Source }
import ./statistics { mean }
import ./verdict { Verdict }

pub const too_soon = Verdict.undecided(:too_little_drift)

pub fn bumps_of(sky: Sky) -> List<Bump> { find_bumps(sky.stack().days, sky.site) }

pub fn verdicts_of(sky: Sky) -> List<Verdict> { bumps_of(sky).map(bump => bump.verdict) }

pub fn called_sky(bumps: [Bump]) -> List<Bump> { bumps.filter(bump => bump.verdict is :sky) }

// What a reader would have been told at the end of each of the first `count` days.
pub fn daily_reports(sky: Sky, count: Int = 90) -> List<List<Bump>> {
  days = sky.stack().days
  List.filled_by(count, last => find_bumps(days[..last + 1], sky.site))
}

// A source that keeps to UTC has a clock time for each setting of the clocks.
pub fn is_within(minutes: F64, source: Source, bump: Bump) -> Bool {
  bump.evidence.sightings.any(sighting => {
    offset = if source.is_utc { sighting.utc_offset } else { 0 }
    source.minutes_from((bump.center_seconds - offset).floor_mod(86_400)) <= minutes
  })
}

// Each star has a `sky` bump within 8 minutes of it, and within 15% of its average height. No other
// bump is `sky`. Returns all of the bumps.
pub fn expect_just_its_stars(sky: Sky) -> List<Bump> {
  bumps = bumps_of(sky)
  found = called_sky(bumps)
  stars = sky.sources.filter(source => source.timescale is :star)
  gain = mean(List.filled_by(sky.days, day => sky.star_gain(24h * day + 12h)))
  expect found.size == stars.size
  for star in stars {
    height = star.height * gain
    expect found.any(bump => {
      star.minutes_from(bump.center_seconds) <= 8.0 and (bump.height / height - 1.0).abs() <= 0.15
    })
  }

  bumps
}
