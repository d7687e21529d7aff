import ./helpers { known_site, moment, new_york }

fn star_time(longitude: F64, at: Str) -> Int {
  site = site_at(longitude, "UTC") else panic("that's a zone")
  site.time_of_day(:star, moment(at))
}

fn hms(hours: Int, minutes: Int, seconds: Int) -> Int { (hours * 60 + minutes) * 60 + seconds }

test "star time matches examples 12.a and 12.b of Meeus's Astronomical Algorithms" {
  expect (star_time(0.0, "1987-04-10T00:00:00Z") - hms(13, 10, 46)).abs() <= 2
  expect (star_time(0.0, "1987-04-10T19:21:00Z") - hms(8, 34, 57)).abs() <= 2
  expect (star_time(-75.0, "1987-04-10T19:21:00Z") - hms(3, 34, 57)).abs() <= 2
}

test "a star returns 3 minutes 56 seconds earlier each day" (seconds: u32) {
  site = new_york()
  at = Moment.from_seconds(seconds)
  gained = site.time_of_day(:star, at + 24h) - site.time_of_day(:star, at)
  expect gained.floor_mod(86_400) is 236 | 237
}

test "clock time follows daylight saving" {
  noon = moment(each("2027-01-15T17:00:00Z", "2027-07-15T16:00:00Z"))
  expect new_york().bin(:clock, noon) == 180 and new_york().bin(:clock, noon - 1us) == 179
}

test "a day ends at local midnight, however long it is" {
  spring = moment("2027-03-14T00:00:00-05:00")
  autumn = moment("2026-11-01T00:00:00-04:00")
  expect new_york().next_midnight(spring) == spring + 23h
  expect new_york().next_midnight(autumn) == autumn + 25h

  // Newfoundland used to go back from 00:01 to 23:01.
  st_johns = site_at(-52.7, "America/St_Johns") else panic("that's a zone")
  expect st_johns.next_midnight(moment("2010-11-06T23:30:00-03:30"))
    == moment("2010-11-07T00:00:00-03:30")
}

// Between changes of the clocks, local time only goes forward.
fn date_ever_goes_back(zone_name: Str) -> Bool {
  site = known_site(0.0, zone_name)
  var at = moment("1800-01-01T00:00:00Z")
  while site.zone.next_change(at) is some(change) and change < moment("2100-01-01T00:00:00Z") {
    if site.date(change) < site.date(change - 1us) { return true }
    at = change
  }

  false
}

test "usual zones meet the condition of the claims about dates, even if they change at midnight" {
  usual = each("America/New_York", "Europe/London", "Australia/Sydney", "America/Santiago")
  expect not date_ever_goes_back(usual) and date_ever_goes_back("America/St_Johns")
}
