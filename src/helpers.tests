import time
import ./archive { Archive }
import ./equipment { Change }
import ./pointing { Pointing, straight_up }
import ./sample { Sample }
import ./timescale { Longitude, Site, site_at }

pub fn moment(text: Str) -> Moment { time.parse(text) else panic("that's a time") }

pub fn known_site(longitude: Longitude, zone_name: Str) -> Site {
  site_at(longitude, zone_name) else panic("that's a zone")
}

pub fn new_york() -> Site { known_site(-74.0, "America/New_York") }
pub fn sydney() -> Site { known_site(151.2, "Australia/Sydney") }

pub const south = Pointing { azimuth: 180, elevation: 45 }

// A few instants around a clock change. There are so few that samples and changes often share one,
// or share a minute.
pub data Instant { hour: Int, is_half_minute: Bool } where 0 <= hour < 60

fn Instant.at(self) -> Moment {
  moment("2026-10-31T20:00:00-04:00") + 1h * @hour + if @is_half_minute { 30s } else { 0s }
}

pub type Action = repair | point_up | point_south

// What was posted, in any order.
pub data History { readings: List<Instant>, actions: List<(Instant, Action)> }

fn Instant.sample(self) -> Sample { Sample { at: @at(), strength: @hour * @hour } }

// The distinct samples, in order.
pub fn History.samples(self) -> List<Sample> {
  var samples = @readings.map(instant => instant.sample()).sorted_by(sample => sample.at)
  samples.dedup()
  samples
}

pub fn History.archive(self) -> Archive {
  var archive = Archive()
  for instant in @readings { _ = archive.add(instant.sample()) }
  archive
}

// As in the store, an instant has at most one move.
pub fn History.changes(self) -> List<Change> {
  var changes = List<Change>()
  for (instant, action) in @actions {
    at = instant.at()
    if changes.any(change => change.at == at and change.moved_to is not none) { continue }
    moved_to: Pointing? = match action {
      :repair => none
      :point_up => straight_up
      :point_south => south
    }

    changes.push(Change { at, moved_to, note: action.name, by: "ann" })
  }

  changes
}
