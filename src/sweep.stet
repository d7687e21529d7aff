// Tells which samples are flagged. It goes through them in order of time, and notes how long each
// minute of the week stays flagged, so that a sample costs the same however many flags there are.
import ./flags { Flag, end_of, include, is_flagged }
import ./sample { Sample }
import ./timescale { MinuteOfWeek, Site, minutes_per_week }

// Times here are in microseconds, since a flag may go on for longer than any Moment.
pub type Sweep {
  pub readonly flags: [Flag],
  pub readonly site: read Site,
  // The flags that start by this time have begun, and no other starts before `next_start`.
  reached: Int = Int.min_value(),
  next_start: Int = Int.min_value(),
  // The latest end among the flags that have begun, and among those that cover each minute.
  last_end: Int = Int.min_value(),
  ends: List<Int> = List.filled(minutes_per_week, Int.min_value()),
}
  claim every flag in @flags {
    flag.start.micros() <= @reached or flag.start.micros() >= @next_start
  }
  claim every flag in @flags {
    if flag.start.micros() <= @reached { end_of(flag) <= @last_end }
  }
  claim @ends.size == minutes_per_week and are_latest(@ends, @flags, @reached)
  claim @reached <= @next_start
  claim every method {
    identical(@flags, old @flags) and identical(@site, old @site)
  }

spec fn are_latest(ends: [Int], flags: [Flag], reached: Int) -> Bool {
  every minute in 0..ends.size { is_latest(ends[minute], minute, flags, reached) }
}

spec fn is_latest(end: Int, minute: Int, flags: [Flag], reached: Int) -> Bool {
  none_is_later = every flag in flags {
    if flag.start.micros() <= reached and flag.has_minute(minute) { end_of(flag) <= end }
  }

  none_is_later and is_an_end(end, minute, flags, reached)
}

spec fn is_an_end(end: Int, minute: Int, flags: [Flag], reached: Int) -> Bool {
  end == Int.min_value() or any flag in flags {
    flag.start.micros() <= reached and flag.has_minute(minute) and end_of(flag) == end
  }
}

pub fn Sweep.new(flags: [Flag], site: Site) -> Sweep { Sweep { flags, site } }

pub data Parted { unflagged: List<Sample> = [], flagged: List<Sample> = [] }

// The samples are in order of time, and are later than any that it was given before.
pub fn Sweep.part(edit self, take samples: List<Sample>) -> Parted {
  claim result.flagged == (old samples).filter(sample => is_flagged(@flags, @site, sample.at))
  claim result.unflagged == (old samples).filter(sample => not is_flagged(@flags, @site, sample.at))

  if samples.all(sample => @last_end <= sample.at.micros() < @next_start) {
    return Parted { unflagged: samples }
  }

  var parted = Parted {}
  for sample in samples {
    if @covers(sample.at) { parted.flagged.push(sample) } else { parted.unflagged.push(sample) }
  }

  parted
}

// Returns its time. The sweep goes no further than that.
pub fn Sweep.first_unflagged(edit self, samples: [Sample]) -> Moment? {
  claim if result is some(first) {
    any sample in samples { sample.at == first }
  }

  for sample in samples {
    if not @covers(sample.at) { return sample.at }
  }

  none
}

fn Sweep.covers(edit self, at: Moment) -> Bool {
  require at.micros() >= @reached

  claim result == is_flagged(@flags, @site, at)

  if at.micros() >= @next_start { @advance_to(at.micros()) }
  at.micros() < @ends[@site.minute_of_week(at)]
}

fn Sweep.advance_to(edit self, now: Int) {
  proved require @reached <= now < Int.max_value()

  claim @reached == now and now < @next_start

  @next_start = Int.max_value()
  for done, flag in @flags {
    invariant every minute in 0..@ends.size {
      every begun in @flags[..done] {
        if begun.start.micros() <= now and begun.has_minute(minute) {
          end_of(begun) <= @ends[minute]
        }
      }
    }

    invariant every minute in 0..@ends.size {
      (old @ends)[minute] <= @ends[minute] and is_an_end(@ends[minute], minute, @flags, now)
    }

    start = flag.start.micros()
    if start > now {
      @next_start = min(@next_start, start)
    } else if start > @reached {
      @last_end = max(@last_end, end_of(flag))
      extend(edit @ends, flag)
    }
  }

  @reached = now
}

fn extend(edit ends: List<Int>, flag: Flag) {
  proved require ends.size == minutes_per_week

  claim ends.size == minutes_per_week and every minute: MinuteOfWeek {
    ends[minute]
      == if flag.has_minute(minute) {
        max((old ends)[minute], end_of(flag))
      } else {
        (old ends)[minute]
      }
  }

  end = end_of(flag)
  spans = flag.spans()
  for done, span in spans {
    invariant every minute: MinuteOfWeek {
      ends[minute]
        == if include(spans[..done], minute) {
          max((old ends)[minute], end)
        } else {
          (old ends)[minute]
        }
    }

    for edit latest in ends[span.start..span.end] { latest = max(latest, end) }
  }
}
