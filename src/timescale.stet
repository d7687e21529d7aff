// The two ways of telling the time of day at the telescope, and the bins that each day is cut into.
import settings
import time
import tzdata
import zone

pub type Timescale = star | clock

// What a source can keep time with, and the timescale that it's reported on. The school follows
// the clocks when they change. The Sun and a timer that nobody resets stay `steady`, at 24 hours.
pub table Rhythm | timescale: Timescale {
  star           | :star
  clock          | :clock
  steady         | :clock
}

pub const seconds_per_day = 86_400
pub const minutes_per_day = 1440
pub const minutes_per_week = 7 * minutes_per_day

// A bin is four minutes, which is about how far the timescales drift apart in a day.
pub const bin_seconds = 240
pub const bin_count = 360
pub type BinIndex = Int where 0 <= it < bin_count

type SecondOfDay = Int where 0 <= it < seconds_per_day
pub type MinuteOfWeek = Int where 0 <= it < minutes_per_week

// Degrees east of Greenwich.
pub type Longitude = F64 where -180.0 <= it <= 180.0

pub type Site { seconds_east: Int, zone: zone.Zone }

// Returns none if there's no such time zone.
pub fn site_at(longitude: Longitude, zone_name: Str) -> Site? {
  seconds_east = (longitude * 240.0).round().to_int() else panic("a longitude is finite")
  Site { seconds_east, zone: try tzdata.load(zone_name) }
}

pub fn site_from_settings() -> Site {
  longitude = settings.float("LONGITUDE", -180.0, 180.0)
    else fail settings.invalid("LONGITUDE", "is required")
  settings.parsed("TIME_ZONE", name => site_at(longitude, name), "a zone such as America/Chicago")
    else fail settings.invalid("TIME_ZONE", "is required")
}

// How many seconds star time gains on a steady clock while `seconds` pass.
pub fn star_gain(seconds: Int) -> Int { (seconds * 2_737_909).floor_div(1_000_000_000) }

// At noon UTC on 2000-01-01, mean sidereal time at Greenwich was 18:41:51.
const j2000_seconds = 946_728_000
const j2000_star_time = 67_311

// Star time is local mean sidereal time, to within two seconds. Clock time is what the school's
// clocks show, with daylight saving.
pub fn Site.time_of_day(self, timescale: Timescale, at: Moment) -> SecondOfDay {
  since_j2000 = at.seconds() - j2000_seconds
  seconds = match timescale {
    :star => j2000_star_time + since_j2000 + star_gain(since_j2000) + @seconds_east
    :clock => at.seconds() + @utc_offset(at)
  }

  seconds.floor_mod(seconds_per_day)
}

pub fn Site.bin(self, timescale: Timescale, at: Moment) -> BinIndex {
  // A moment is in the one bin whose four minutes contain it.
  claim result * 240 <= @time_of_day(timescale, at) < (result + 1) * 240

  @time_of_day(timescale, at) / bin_seconds
}

// By the local clock, from the start of Monday. 1970 began on a Thursday.
pub fn Site.minute_of_week(self, at: Moment) -> MinuteOfWeek {
  ((at.seconds() + @utc_offset(at)).floor_div(60) + 3 * minutes_per_day).floor_mod(minutes_per_week)
}

// The bin of a clock that's left at one offset all year.
pub fn steady_bin(at: Moment, utc_offset: zone.OffsetSeconds) -> BinIndex {
  (at.seconds() + utc_offset).floor_mod(seconds_per_day) / bin_seconds
}

pub fn Site.utc_offset(self, at: Moment) -> zone.OffsetSeconds { @zone.offset_at(at).seconds }

pub fn Site.date(self, at: Moment) -> time.Date { @zone.to_local(at).date }

pub fn Site.start_of_day(self, date: time.Date) -> Moment { @zone.start_of_day(date) }

// False where the clocks have gone back across midnight, as Newfoundland's did until 2010.
pub spec fn Site.has_dates_in_order(self) -> Bool {
  every earlier: Moment {
    every later: Moment {
      if earlier <= later { @date(earlier) <= @date(later) }
    }
  }
}

pub fn Site.next_midnight(self, at: Moment) -> Moment {
  require 1 <= @date(at).year <= 9997

  claim result > at
  claim if @has_dates_in_order() {
    every moment: Moment {
      if at <= moment < result { @date(moment) == @date(at) }
    }
  }

  tomorrow = @date(at).plus_days(1) else panic("a sample isn't from the calendar's last day")
  midnight = @start_of_day(tomorrow)
  prove @date(at) < tomorrow and tomorrow <= @date(midnight)
  if midnight > at { return midnight }

  // The clocks went back across midnight, so it comes a second time.
  prove not @has_dates_in_order()
  at.round_down(1s) + 1s * (seconds_per_day - @time_of_day(:clock, at))
}
