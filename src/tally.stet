// Counts the samples that each flag covers. It goes through them in order of time, and counts those
// in each minute of the week. A flag's figure is how much the counts of its minutes grew between
// its start and its end, so a sample costs the same however many flags there are.
import ./flags { Flag, end_of }
import ./sample { Sample }
import ./timescale { Site, minutes_per_week }

// Times here are in microseconds, since a flag may go on for longer than any Moment.
pub type Tally {
  pub readonly flags: [Flag],
  pub readonly site: read Site,
  // No flag starts or ends after `reached` and before `next_edge`.
  reached: Int = Int.min_value(),
  next_edge: Int = Int.min_value(),
  by_minute: List<Int> = List.filled(minutes_per_week, 0),
  // Each flag's figure. While a flag is in force, the counts of its minutes have yet to be added.
  settled: List<Int>,
}

pub fn Tally.new(flags: [Flag], site: Site) -> Tally {
  Tally { flags, site, settled: List.filled(flags.size, 0) }
}

// The samples are in order of time, and are later than any that it was given before.
pub fn Tally.add(edit self, samples: [Sample]) {
  for sample in samples { @add_one(sample) }
}

fn Tally.add_one(edit self, sample: Sample) {
  require sample.at.micros() >= @reached

  if sample.at.micros() >= @next_edge { @advance_to(sample.at.micros()) }
  @by_minute[@site.minute_of_week(sample.at)] += 1
}

fn Tally.advance_to(edit self, now: Int) {
  @next_edge = Int.max_value()
  for index, flag in @flags {
    match (is_in_force(flag, @reached), is_in_force(flag, now)) {
      (false, true) => @settled[index] -= in_hours_of(flag, @by_minute)
      (true, false) => @settled[index] += in_hours_of(flag, @by_minute)
      else => {}
    }

    if flag.start.micros() > now { @next_edge = min(@next_edge, flag.start.micros()) }
    if end_of(flag) > now { @next_edge = min(@next_edge, end_of(flag)) }
  }

  @reached = now
}

// Returns how many of the samples each flag covers, in the order of `flags`.
pub fn Tally.counts(self) -> List<Int> {
  List.filled_by(@flags.size, index => {
    flag = @flags[index]
    @settled[index] + if is_in_force(flag, @reached) { in_hours_of(flag, @by_minute) } else { 0 }
  })
}

fn is_in_force(flag: Flag, now: Int) -> Bool { flag.start.micros() <= now < end_of(flag) }

fn in_hours_of(flag: Flag, by_minute: [Int]) -> Int {
  var total = 0
  for span in flag.spans() { total += by_minute[span.start..span.end].sum() }
  total
}
