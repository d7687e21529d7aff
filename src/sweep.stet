// Tells which samples are flagged. It goes through them in order of time, and notes how long each
// minute of the week stays flagged, so that a sample costs the same however many flags there are.
import ./flags { Flag }
import ./sample { Sample }
import ./timescale { Site, minutes_per_week }

// Times here are in microseconds, since a flag may go on for longer than any Moment.
pub type Sweep {
  pub readonly flags: [Flag],
  pub readonly site: read Site,
  // The flags that start by this time have begun, and no other starts before `next_start`.
  reached: Int = Int.min_value(),
  next_start: Int = Int.min_value(),
  // The latest end among the flags that have begun, and among those that cover each minute.
  last_end: Int = Int.min_value(),
  ends: List<Int> = List.filled(minutes_per_week, Int.min_value()),
}

pub fn Sweep.new(flags: [Flag], site: Site) -> Sweep { Sweep { flags, site } }

pub data Parted { unflagged: List<Sample> = [], flagged: List<Sample> = [] }

// The samples are in order of time, and are later than any that it was given before.
pub fn Sweep.part(edit self, take samples: List<Sample>) -> Parted {
  if samples.all(sample => @last_end <= sample.at.micros() < @next_start) {
    return Parted { unflagged: samples }
  }

  var parted = Parted {}
  for sample in samples {
    if @covers(sample.at) { parted.flagged.push(sample) } else { parted.unflagged.push(sample) }
  }

  parted
}

// Returns its time. The sweep goes no further than that.
pub fn Sweep.first_unflagged(edit self, samples: [Sample]) -> Moment? {
  for sample in samples {
    if not @covers(sample.at) { return sample.at }
  }

  none
}

fn Sweep.covers(edit self, at: Moment) -> Bool {
  require at.micros() >= @reached

  if at.micros() >= @next_start { @advance_to(at.micros()) }
  at.micros() < @ends[@site.minute_of_week(at)]
}

fn Sweep.advance_to(edit self, now: Int) {
  @next_start = Int.max_value()
  for flag in @flags {
    start = flag.start.micros()
    if start > now {
      @next_start = min(@next_start, start)
    } else if start > @reached {
      @last_end = max(@last_end, end_of(flag))
      extend(edit @ends, flag)
    }
  }

  @reached = now
}

fn extend(edit ends: List<Int>, flag: Flag) {
  end = end_of(flag)
  for span in flag.spans() {
    for minute in span.start..span.end { ends[minute] = max(ends[minute], end) }
  }
}

fn end_of(flag: Flag) -> Int { flag.end?.micros() else Int.max_value() }
