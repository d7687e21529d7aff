import random
import time
import zone
import ./archive { Archive }
import ./equipment { Change }
import ./flags { ClockTime, Flag, Weekday, Weekly }
import ./pointing { Pointing, straight_up }
import ./sample { Sample }
import ./timescale { Longitude, Site, site_at }

pub fn moment(text: Str) -> Moment { time.parse(text) else panic("that's a time") }

pub fn known_site(longitude: Longitude, zone_name: Str) -> Site {
  site_at(longitude, zone_name) else panic("that's a zone")
}

pub fn new_york() -> Site { known_site(-74.0, "America/New_York") }
pub fn sydney() -> Site { known_site(151.2, "Australia/Sydney") }

pub const south = Pointing { azimuth: 180, elevation: 45 }

pub fn samples_from(start: Moment, count: Int, gap: Duration = 1m) -> List<Sample> {
  List.filled_by(count, number => Sample { at: start + gap * number, strength: 0 })
}

// A few instants around a clock change. There are so few that samples and changes often share one,
// or share a minute.
pub data Instant { hour: Int, is_half_minute: Bool } where 0 <= hour < 60

fn Instant.at(self) -> Moment {
  moment("2026-10-31T20:00:00-04:00") + 1h * @hour + if @is_half_minute { 30s } else { 0s }
}

pub type Action = repair | point_up | point_south

// What was posted, in any order.
pub data History { readings: List<Instant>, actions: List<(Instant, Action)> }

fn Instant.sample(self) -> Sample { Sample { at: @at(), strength: @hour * @hour } }

// The distinct samples, in order.
pub fn History.samples(self) -> List<Sample> {
  var samples = @readings.map(instant => instant.sample()).sorted_by(sample => sample.at)
  samples.dedup()
  samples
}

pub fn History.archive(self) -> Archive {
  var archive = Archive()
  for instant in @readings { _ = archive.add(instant.sample()) }
  archive
}

// As in the store, an instant has at most one move.
pub fn History.changes(self) -> List<Change> {
  var changes = List<Change>()
  for (instant, action) in @actions {
    at = instant.at()
    if changes.any(change => change.at == at and change.moved_to is not none) { continue }
    moved_to: Pointing? = match action {
      :repair => none
      :point_up => straight_up
      :point_south => south
    }

    changes.push(Change { at, moved_to, note: action.name, by: "ann" })
  }

  changes
}

// Each site with an instant at which its clocks changed. Newfoundland's went back across midnight,
// Cuba's skip it, and Samoa's skipped a whole day.
pub fn clock_changes() -> List<(Site, Moment)> {
  [
    (new_york(), moment("2024-03-10T07:00:00Z")),
    (new_york(), moment("2024-11-03T06:00:00Z")),
    (sydney(), moment("2024-04-06T16:00:00Z")),
    (known_site(-52.7, "America/St_Johns"), moment("2010-11-07T02:31:00Z")),
    (known_site(-82.4, "America/Havana"), moment("2024-03-10T05:00:00Z")),
    (known_site(-171.8, "Pacific/Apia"), moment("2011-12-30T10:00:00Z")),
  ]
}

pub fn weekly_flag(days: [Weekday], from: Str, to: Str) -> Flag {
  weekly = Weekly { days, from: clock_time(from), to: clock_time(to) }
  Flag { start: moment("2000-01-01T00:00:00Z"), end: none, weekly, note: "school", by: "ann" }
}

pub fn clock_time(text: Str) -> ClockTime {
  ClockTime.read(text) else panic("that's a time of day")
}

// It starts within four days of `near`. Its times are on the half hour, so that they often meet
// those of other flags and of samples.
pub fn random_flag(edit rng: random.Rng, near: Moment) -> Flag {
  start = near + 30m * rng.between(-192, 192)
  end = start + 30m * rng.between(1, [4, 200][rng.below(2)])
  times = List.filled_by(2, _ => ClockTime { minute: 30 * rng.below([4, 48][rng.below(2)]) })
  days = List.filled_by(rng.between(1, 8), _ => Weekday.all[rng.below(7)])
  Flag {
    start,
    end: if rng.chance(0.7) { end } else { none },
    weekly: if rng.chance(0.7) { Weekly { days, from: times[0], to: times[1] } } else { none },
    note: "bad",
    by: "ann",
  }
}

// A plain model, which reads the date and the time off the local clock.
pub fn plainly_flagged(flags: [Flag], site: Site, at: Moment) -> Bool {
  flags.any(flag => {
    if at < flag.start or (flag.end is some(end) and at >= end) { return false }
    weekly = flag.weekly else return true
    shown = at + 1s * site.utc_offset(at)
    (today, yesterday) = (zone.format("%a", shown), zone.format("%a", shown - 24h))
    (now, from, to) = (zone.format("%H:%M", shown), "{weekly.from}", "{weekly.to}")
    began_today = weekly.days.any(day => day.name == today.lower_ascii()) and from <= now
    if from < to { return began_today and now < to }
    began_today or (weekly.days.any(day => day.name == yesterday.lower_ascii()) and now < to)
  })
}
