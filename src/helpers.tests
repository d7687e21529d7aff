import time
import ./timescale { Site, site_at }

pub fn moment(text: Str) -> Moment { time.parse(text) else panic("that's a time") }

pub fn new_york() -> Site {
  site_at(-74.0, "America/New_York") else panic("that's a zone")
}
