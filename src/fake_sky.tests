// Makes up what a telescope would receive.
import math { tau }
import random
import ./archive { Archive }
import ./equipment { Change }
import ./helpers { clock_time, moment, new_york }
import ./pointing { straight_up }
import ./sample { Sample, to_thousandths }
import ./stack { Selection, Stack, stack_of }
import ./timescale { Site, Timescale }

pub type Schedule = daily | weekdays | tuesdays | between_days(Int, Int)

// It's centered on `hour` of its timescale, and is `minutes` wide at half its height.
pub data Source {
  timescale: Timescale,
  hour: F64,
  minutes: F64,
  height: F64 = 1.0,
  is_square: Bool = false,
  schedule: Schedule = :daily,
  is_utc: Bool = false,  // Its `hour` ignores daylight saving, as the Sun's does.
} where not is_utc or timescale is :clock

// It adds `height` for that many minutes, from that minute of the clock's day.
pub fn spell(first_minute: Int, minutes: Int, height: F64) -> Source {
  // It's half a second early, so that it has the reading at its start and not the one at its end.
  hour = (F64(120 * first_minute + 60 * minutes - 1) / 7200.0) % 24.0
  Source { timescale: :clock, hour, minutes: F64(minutes), height, is_square: true }
}

// It adds `height` from one time of the clock, such as "07:30", up to but not including the other.
pub fn between(from: Str, up_to: Str, height: F64) -> Source {
  (first, end) = (clock_time(from).minute, clock_time(up_to).minute)
  spell(first, (end - first).floor_mod(1440), height)
}

pub fn Source.earlier_by(self, minutes: F64) -> Source {
  Source { ..self, hour: (@hour + 24.0 - minutes / 60.0) % 24.0 }
}

// The source as it is up to that day, and the other from then on.
pub fn replaced(source: Source, day: Int, other: Source) -> List<Source> {
  [
    Source { ..source, schedule: :between_days(0, day - 1) },
    Source { ..other, schedule: :between_days(day, 999) },
  ]
}

fn Source.strength(self, site: Site, at: Moment, day: Int) -> F64 {
  is_on = match @schedule {
    :daily => true
    :weekdays => site.date(at).weekday() <= 5
    :tuesdays => site.date(at).weekday() == 2
    :between_days(first, last) => first <= day <= last
  }

  if not is_on { return 0.0 }
  second_of_day = if @is_utc { at.seconds() % 86_400 } else { site.time_of_day(@timescale, at) }
  widths = @minutes_from(second_of_day) / @minutes
  if @is_square {
    return if widths < 0.5 { @height } else { 0.0 }
  }

  @height * 0.5.pow(4.0 * widths * widths)
}

pub fn Source.minutes_from(self, second_of_day: Int) -> F64 {
  apart = (F64(second_of_day) / 60.0 - @hour * 60.0).abs()
  min(apart, 1440.0 - apart)
}

// The Sun as it really comes through a beam. It grows and fades over weeks, and its noon wanders.
// Angles are in degrees.
pub data SunInBeam {
  // The longitude that the beam's center is over. Facing south, that's the site's own.
  meridian: F64,
  declination: F64,
  width: F64,
  power: F64 = 5.0,  // at the beam's center, as a multiple of the receiver's own
}

fn SunInBeam.strength(self, at: Moment) -> F64 {
  days = F64(at.seconds() - 946_728_000) / 86_400.0
  anomaly = (357.529 + 0.98560028 * days).to_radians()
  mean_longitude = 280.459 + 0.98564736 * days
  longitude = (mean_longitude + 1.915 * anomaly.sin() + 0.020 * (2.0 * anomaly).sin()).to_radians()
  tilt = 23.439.to_radians()

  // The dot product of the Sun's direction and the beam's, on axes that are fixed to the stars.
  turn = (280.46061837 + 360.98564736629 * days + @meridian).to_radians()
  declination = @declination.to_radians()
  along_equator = turn.cos() * longitude.cos() + turn.sin() * tilt.cos() * longitude.sin()
  cosine = declination.cos() * along_equator + declination.sin() * tilt.sin() * longitude.sin()

  widths = cosine.clamp(-1.0, 1.0).acos() / @width.to_radians()
  10.0 * (1.0 + @power * 0.5.pow(4.0 * widths * widths)).log10()
}

// It's on for the first `on` seconds of every `period`, counted from the Unix epoch.
pub data Timer { period: F64, on: F64, height: F64 }

fn Timer.strength(self, at: Moment) -> F64 {
  if F64(at.seconds()) % @period < @on { @height } else { 0.0 }
}

pub data Sky {
  days: Int,
  sources: List<Source> = [],
  sun: SunInBeam? = none,
  timer: Timer? = none,
  site: Site = new_york(),
  start: Moment = moment("2026-11-09T00:00:00-05:00"),
  gap: Duration = 1m,
  burst: Int = 1,  // how many readings it takes after each gap, a second apart
  hours_a_day: Int = 24,
  noise: F64 = 0.1,
  wander: F64 = 0.0,            // slow changes of gain, which keep to neither timescale
  spike: F64 = 50.0,            // is added to one reading in 300
  baseline_scatter: F64 = 3.0,  // from day to day
  is_whole: Bool = false,       // It rounds each reading to a whole decibel.
  changes_after: List<Duration> = [],
  // From each delay on, the stars are that many times their height. They're in order of time.
  star_gains: List<(Duration, F64)> = [],
  seed: u64 = 1,
}

pub fn Sky.star_gain(self, delay: Duration) -> F64 {
  @star_gains.last_where(((from, _)) => from <= delay)?.1 else 1.0
}

pub fn Sky.readings(self) -> List<(Moment, F64)> {
  var rng = random.new(@seed), readings = List<(Moment, F64)>()
  var at = @start, midnight = @start, baseline = 0.0
  while at < @start + 24h * @days {
    if at >= midnight {
      (midnight, baseline) = (@site.next_midnight(at), -70.0 + @baseline_scatter * rng.normal())
    }

    seconds = (at - @start).seconds()
    if seconds / 3600 % 24 < @hours_a_day {
      signal = @sources.sum(source => {
        gain = if source.timescale is :star { @star_gain(at - @start) } else { 1.0 }
        gain * source.strength(@site, at, seconds / 86_400)
      })

      sunshine = @sun?.strength(at) else 0.0
      hum = @timer?.strength(at) else 0.0
      wander = @wander * (tau * F64(seconds) / 33_000.0).sin()
      spike = if rng.below(300) == 0 { @spike } else { 0.0 }
      for count in 0..@burst {
        strength = baseline + signal + sunshine + hum + wander + spike + @noise * rng.normal()
        readings.push((at + 1s * count, if @is_whole { strength.round() } else { strength }))
      }
    }

    at += @gap
  }

  readings
}

// `extra` says how much to add to each reading, by its number.
pub fn Sky.stack_with(self, extra: fn(Int) -> F64) -> Stack {
  var archive = Archive()
  for number, (at, strength) in @readings() {
    _ = archive.add(Sample { at, strength: to_thousandths(strength + extra(number)) })
  }

  changes = @changes_after.map(delay => Change {
    at: @start + delay,
    moved_to: none,
    note: "cable",
    by: "ann",
  })

  stack_of(archive, changes, [], @site, Selection { pointing: straight_up })
}

pub fn Sky.stack(self) -> Stack { @stack_with(_ => 0.0) }
