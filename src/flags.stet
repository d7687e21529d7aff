// The stretches of time whose readings members know to be bad.
import json { Json }
import time
import ./equipment { Note }
import ./sample { Sample }
import ./timescale { MinuteOfWeek, Site, minutes_per_day, minutes_per_week }

// It covers `start` but not `end`, at any pointing. With no `end`, it goes on for good.
pub data Flag { start: Moment, end: Moment?, weekly: Weekly?, note: Note, by: Text }

// In microseconds, since a flag may go on for longer than any Moment.
pub fn end_of(flag: Flag) -> Int { flag.end?.micros() else Int.max_value() }

pub spec fn Flag.covers(self, site: Site, at: Moment) -> Bool {
  has_ended = @end is some(end) and end <= at
  @start <= at and not has_ended and @has_minute(site.minute_of_week(at))
}

pub spec fn Flag.has_minute(self, minute_of_week: Int) -> Bool {
  weekly = @weekly else return true
  any day in weekly.days { weekly.runs_from(day, minute_of_week) }
}

// The minute is among the hours that begin on that day.
spec fn Weekly.runs_from(self, day: Weekday, minute_of_week: Int) -> Bool {
  (today, now) = (minute_of_week / 1440, minute_of_week % 1440)
  (from, to) = (@from.minute, @to.minute)
  began_today = Int(day) == today and from <= now
  began_yesterday = (Int(day) + 1) % 7 == today
  if from < to { began_today and now < to } else { began_today or (began_yesterday and now < to) }
}

pub spec fn is_flagged(flags: [Flag], site: Site, at: Moment) -> Bool {
  any flag in flags { flag.covers(site, at) }
}

pub spec fn Flag.count_among(self, samples: [Sample], site: Site) -> Int {
  samples.count(sample => @covers(site, sample.at))
}

// Hours by the local clock, which begin on each of `days`. If `to` isn't after `from`, they run on
// into the next day.
pub data Weekly is Json { days: Weekdays, from: ClockTime, to: ClockTime }

pub type Weekday = mon | tue | wed | thu | fri | sat | sun
pub type Weekdays = List<Weekday> where not it.is_empty(), "needs at least one day"

// Minutes of the week. `end` isn't part of it.
pub data Span { start: Int, end: Int }

pub spec fn include(spans: [Span], minute: Int) -> Bool {
  any span in spans { span.start <= minute < span.end }
}

pub spec fn are_disjoint(spans: [Span]) -> Bool {
  every later in 0..spans.size {
    every earlier in 0..later {
      spans[earlier].end <= spans[later].start or spans[later].end <= spans[earlier].start
    }
  }
}

// Returns the parts of each week that it covers between its start and its end.
pub fn Flag.spans(self) -> List<Span> {
  claim every minute: MinuteOfWeek { include(result, minute) == @has_minute(minute) }
  claim are_disjoint(result)

  weekly = @weekly else return [Span { start: 0, end: minutes_per_week }]
  (from, to) = (weekly.from.minute, weekly.to.minute)
  var spans = List<Span>()
  for done, day in Weekday.all {
    invariant every minute: MinuteOfWeek {
      include(spans, minute)
        == any earlier in weekly.days { Int(earlier) < done and weekly.runs_from(earlier, minute) }
    }

    invariant are_disjoint(spans)

    if not weekly.days.has(day) { continue }
    midnight = Int(day) * minutes_per_day
    if from < to {
      spans.push(Span { start: midnight + from, end: midnight + to })
    } else {
      next_midnight = (midnight + minutes_per_day) % minutes_per_week
      spans.push(Span { start: midnight + from, end: midnight + minutes_per_day })
      spans.push(Span { start: next_midnight, end: next_midnight + to })
    }
  }

  spans
}

pub data ClockTime { minute: Int } where 0 <= minute < minutes_per_day

pub ClockTime is Shown {
  fn text(self) -> Text { "{(@minute / 60).zero_pad(2)}:{(@minute % 60).zero_pad(2)}" }
}

pub ClockTime is FromText {
  misfit = "must be a time from 00:00 to 23:59"

  fn read(text: Str) -> ClockTime? {
    if text.size != "HH:MM".size { return none }
    parsed = try time.TimeOfDay.parse(text)
    ClockTime { minute: Int(parsed.hour) * 60 + parsed.minute }
  }
}
