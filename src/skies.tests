// The sources and skies that the tests of verdicts share. A verdict is statistical, so most tests
// that draw a sky at random do so from fixed seeds.
import random
import ./fake_sky { Sky, Source, Timer, between, spell }
import ./helpers { known_site, moment }

pub const the_star = Source { timescale: :star, hour: 5.0, minutes: 60.0 }
pub const cygnus = Source { timescale: :star, hour: 20.0, minutes: 60.0 }
pub const sun = Source { timescale: :clock, is_utc: true, hour: 17.0, minutes: 180.0, height: 4.0 }
pub const calibration = between("03:00", "03:15", -10.0)

pub const microwave = Source {
  timescale: :clock,
  hour: 12.0,
  minutes: 30.0,
  height: 3.0,
  is_square: true,
  schedule: :weekdays,
}

pub fn from_may(days: Int, sources: [Source]) -> Sky {
  start = moment("2024-05-01T00:00:00-04:00")
  Sky { days, sources, start, spike: 0.0, baseline_scatter: 0.0 }
}

// A change is logged, and from then on the stars are `gain` times as high.
pub fn with_amplifier(sky: Sky, delay: Duration, gain: F64) -> Sky {
  Sky { ..sky, changes_after: [delay], star_gains: [(delay, gain)] }
}

// Its days are 24 hours each, so it takes 91 to cover 90 local ones when the clocks go back.
pub fn autumn_term(sources: [Source]) -> Sky {
  Sky {
    days: 91,
    sources,
    start: moment("2024-10-07T00:00:00-04:00"),
    gap: 2m,
    noise: 0.0,
    spike: 0.0,
    baseline_scatter: 0.0,
  }
}

pub fn in_any_season(edit rng: random.Rng, days: Int, sources: [Source]) -> Sky {
  Sky {
    days,
    sources,
    start: moment("2024-01-01T05:00:00Z") + 24h * rng.below(366),
    noise: [0.0, 0.02, 0.1][rng.below(3)],
    seed: u64(rng.below(1_000_000)),
  }
}

// Each has its longitude, its zone and its changes of the clocks in 2024. Lord Howe's are half an
// hour, and Troll's are two.
pub const observatories: List<(F64, Text, List<Text>)> = [
  (-74.0, "America/New_York", ["03-10T07:00", "11-03T06:00"]),
  (0.0, "Europe/London", ["03-31T01:00", "10-27T01:00"]),
  (151.2, "Australia/Sydney", ["04-06T16:00", "10-05T16:00"]),
  (138.6, "Australia/Adelaide", ["04-06T16:30", "10-05T16:30"]),
  (159.1, "Australia/Lord_Howe", ["04-06T15:00", "10-05T15:30"]),
  (2.5, "Antarctica/Troll", ["03-31T01:00", "10-27T01:00"]),
]

pub fn across_a_clock_change(edit rng: random.Rng, days: Int, sources: [Source]) -> Sky {
  (longitude, zone_name, changes) = observatories[rng.below(observatories.size)]
  Sky {
    days,
    sources,
    site: known_site(longitude, zone_name),
    start: moment("2024-{changes[rng.below(2)]}:00Z") - 1h * rng.below(24 * days),
    gap: [2m, 5m, 1s * rng.between(120, 700)][rng.below(3)],
    noise: [0.0, 0.0, 0.02, 0.1, 0.5][rng.below(5)],
    seed: u64(rng.below(1_000_000)),
  }
}

// From 8 minutes to 16 hours wide.
pub fn random_daily_source(edit rng: random.Rng) -> Source {
  Source {
    timescale: :clock,
    is_utc: rng.chance(0.75),
    hour: 24.0 * rng.float(),
    minutes: 8.0 * 120.0.pow(rng.float()),
    height: 0.3 * 100.0.pow(rng.float()),
    is_square: rng.chance(0.5),
  }
}

// It's from a third to three, and often at either end.
pub fn random_gain(edit rng: random.Rng) -> F64 {
  3.0.pow([-1.0, 1.0, 2.0 * rng.float() - 1.0][rng.below(3)])
}

// It may follow the clocks or not, and may take the weekends off.
pub fn random_dip(edit rng: random.Rng) -> Source {
  minutes = [rng.between(5, 60), 60][rng.below(2)]
  Source {
    ..spell(rng.below(1440), minutes, -0.5 * 60.0.pow(rng.float())),
    is_utc: rng.chance(0.3),
    schedule: if rng.chance(0.3) { :weekdays } else { :daily },
  }
}

// It comes on every 12 minutes to an hour, and gains or loses up to ten seconds a day.
pub fn random_timer(edit rng: random.Rng) -> Timer {
  seconds = [720.0, 1200.0, 1800.0, 2400.0, 3600.0][rng.below(5)]
  drift = [-10.0, 10.0, 20.0 * rng.float() - 10.0][rng.below(3)]
  Timer {
    period: seconds * (1.0 + drift / 86_400.0),
    on: seconds * (0.2 + 0.2 * rng.float()),
    height: 0.5 + 2.0 * rng.float(),
  }
}
