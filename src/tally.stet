// Counts the samples that each flag covers. It goes through them in order of time, and counts those
// in each minute of the week. A flag's figure is how much the counts of its minutes grew between
// its start and its end, so a sample costs the same however many flags there are.
import ./flags { Flag, Span, end_of, include }
import ./sample { Sample }
import ./timescale { Site, minutes_per_week }

// Times here are in microseconds, since a flag may go on for longer than any Moment.
pub type Tally {
  pub readonly flags: [Flag],
  pub readonly week: Week,
  // No flag starts or ends after `reached` and before `next_edge`.
  reached: Int = Int.min_value(),
  next_edge: Int = Int.min_value(),
  // Each flag's figure. While a flag is in force, the counts of its minutes have yet to be added.
  settled: List<Int>,
}
  claim every flag in @flags { has_no_edge(flag, @reached, @next_edge) }
  claim @settled.size == @flags.size and every index in 0..@flags.size {
    is_settled(@settled[index], @flags[index], @reached, @week.samples, @week.site)
  }
  claim every method {
    identical(@flags, old @flags) and identical(@week.site, old @week.site)
  }

spec fn has_no_edge(flag: Flag, after: Int, before: Int) -> Bool {
  not (after < flag.start.micros() < before) and not (after < end_of(flag) < before)
}

spec fn is_settled(figure: Int, flag: Flag, now: Int, samples: [Sample], site: Site) -> Bool {
  to_add = if is_in_force(flag, now) { count_in_hours(flag, samples, site) } else { 0 }
  figure + to_add == flag.count_among(samples, site)
}

pub fn Tally.new(flags: [Flag], site: Site) -> Tally {
  Tally { flags, week: Week { site }, settled: List.filled(flags.size, 0) }
}

// The samples are in order of time, and are later than any that it was given before.
pub fn Tally.add(edit self, samples: [Sample]) {
  claim @week.samples == old @week.samples + samples

  for sample in samples { @add_one(sample) }
}

fn Tally.add_one(edit self, sample: Sample) {
  require sample.at.micros() >= @reached

  claim @week.samples == old @week.samples + [sample]

  if sample.at.micros() >= @next_edge { @advance_to(sample.at.micros()) }
  @week.add(sample)
}

fn Tally.advance_to(edit self, now: Int) {
  proved require now < Int.max_value()

  claim @reached == now and now < @next_edge and identical(@week, old @week)

  @next_edge = Int.max_value()
  for index, flag in @flags {
    invariant every earlier in @flags[..index] { has_no_edge(earlier, now, @next_edge) }
    invariant @settled.size == @flags.size and every other in 0..@flags.size {
      as_of = if other < index { now } else { @reached }
      is_settled(@settled[other], @flags[other], as_of, @week.samples, @week.site)
    }

    match (is_in_force(flag, @reached), is_in_force(flag, now)) {
      (false, true) => @settled[index] -= @week.in_hours_of(flag)
      (true, false) => @settled[index] += @week.in_hours_of(flag)
      else => {}
    }

    if flag.start.micros() > now { @next_edge = min(@next_edge, flag.start.micros()) }
    if end_of(flag) > now { @next_edge = min(@next_edge, end_of(flag)) }
  }

  @reached = now
}

// Returns how many of the samples each flag covers, in the order of `flags`.
pub fn Tally.counts(self) -> List<Int> {
  claim result.size == @flags.size and every index in 0..@flags.size {
    result[index] == @flags[index].count_among(@week.samples, @week.site)
  }

  List.filled_by(@flags.size, index => {
    flag = @flags[index]
    @settled[index] + if is_in_force(flag, @reached) { @week.in_hours_of(flag) } else { 0 }
  })
}

fn is_in_force(flag: Flag, now: Int) -> Bool { flag.start.micros() <= now < end_of(flag) }

// How many samples there have been in each minute of the week.
pub type Week {
  pub readonly site: read Site,
  pub readonly samples: ProofOnly<List<Sample>> = proof_only([]),
  by_minute: List<Int> = List.filled(minutes_per_week, 0),
}
  claim @by_minute.size == minutes_per_week and every minute in 0..minutes_per_week {
    @by_minute[minute] == count_between(minute, minute + 1, @samples, @site)
  }

spec fn count_between(start: Int, end: Int, samples: [Sample], site: Site) -> Int {
  samples.count(sample => start <= site.minute_of_week(sample.at) < end)
}

spec fn count_in_spans(spans: [Span], samples: [Sample], site: Site) -> Int {
  samples.count(sample => include(spans, site.minute_of_week(sample.at)))
}

spec fn count_in_hours(flag: Flag, samples: [Sample], site: Site) -> Int {
  samples.count(sample => flag.has_minute(site.minute_of_week(sample.at)))
}

fn Week.add(edit self, sample: Sample) {
  claim @samples == old @samples + [sample] and identical(@site, old @site)

  @by_minute[@site.minute_of_week(sample.at)] += 1
  @samples = proof_only(@samples + [sample])
}

// It ignores the flag's start and its end.
fn Week.in_hours_of(self, flag: Flag) -> Int {
  claim result == count_in_hours(flag, @samples, @site)

  var total = 0
  spans = flag.spans()
  for done, span in spans {
    invariant total == count_in_spans(spans[..done], @samples, @site)

    total += @in_span(span)
  }

  total
}

fn Week.in_span(self, span: Span) -> Int {
  claim result == count_between(span.start, span.end, @samples, @site)

  var total = 0
  for minute in span.start..span.end { total += @by_minute[minute] }

  total
}
