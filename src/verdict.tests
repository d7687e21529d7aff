fn on_day(day: Int, utc_offset: Int = 0) -> Sighting {
  Sighting { at: Moment.epoch() + 24h * day, utc_offset }
}

fn hour_wide(sightings: [Sighting]) -> Evidence {
  Evidence {
    timescale: :star,
    width_seconds: 3600,
    sightings,
    days_watched: sightings.size,
    repeats: true,
    is_steady: true,
    lines_up: true,
  }
}

const too_soon = Verdict.undecided(:too_little_drift)

test "a bump an hour wide is decided after 16 days, and no sooner" {
  expect days_needed(3600) == 16
  expect judge(hour_wide([])) == too_soon
  expect judge(hour_wide([on_day(0), on_day(15)])) == too_soon
  expect judge(hour_wide([on_day(16), on_day(3), on_day(0)])) == :sky
  expect judge(Evidence { ..hour_wide([on_day(0), on_day(16)]), timescale: :clock }) == :local
}

test "a drift that only equals the width isn't enough" {
  evidence = hour_wide([on_day(0), on_day(10)])
  expect judge(Evidence { ..evidence, width_seconds: 2365 }) == too_soon
  expect judge(Evidence { ..evidence, width_seconds: 2364 }) == :sky
}

test "a clock change can delay a verdict, but can't hasten one" {
  expect judge(hour_wide([on_day(0), on_day(30, 3600)])) == too_soon
  expect judge(hour_wide([on_day(0), on_day(31, 3600)])) == :sky
  expect judge(hour_wide([on_day(0, 3600), on_day(15)])) == too_soon
}

test "drift alone decides nothing" {
  evidence = hour_wide([on_day(0), on_day(90)])
  expect judge(Evidence { ..evidence, repeats: false }) == :undecided(:not_repeated)
  expect judge(Evidence { ..evidence, lines_up: false }) == :undecided(:no_clear_timescale)
  expect judge(Evidence { ..evidence, is_outshone: true }) == :undecided(:no_clear_timescale)
}

test "interference may miss most days or fade away, but the sky may not" {
  clear = hour_wide([on_day(0), on_day(90)])
  evidence = each(Evidence { ..clear, days_watched: 4 }, Evidence { ..clear, is_steady: false })
  expect judge(evidence) == :undecided(:not_repeated)
  expect judge(Evidence { ..evidence, timescale: :clock }) == :local
}
