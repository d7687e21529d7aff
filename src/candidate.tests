import ./curves { curve_of }
import ./fake_sky { Sky, Source }
import ./helpers { new_york }
import ./peaks { measure }

// The evidence for the tallest peak on one curve, after four weeks of one source.
fn evidence_on(rhythm: Rhythm, source: Source) -> Evidence {
  stack = Sky { days: 28, sources: [source] }.stack()
  curve = curve_of(stack.days, rhythm)
  top = curve.find_max_by(point => point?.height else panic("every bin has samples"))
    else panic("a curve has bins")
  Candidate { rhythm, curve, peak: measure(curve, top) }.evidence(
    stack.days,
    stack.days,
    new_york(),
  )
}

const lunch = Source { timescale: :clock, hour: 12.0, minutes: 30.0, height: 5.0 }

test "a source lines up on its own timescale, and its smear on the other doesn't" {
  (own, other) = each((Rhythm.star, Rhythm.clock), (Rhythm.clock, Rhythm.star))
  source = Source { ..lunch, timescale: own.timescale }
  expect evidence_on(own, source).lines_up
  expect not evidence_on(other, source).lines_up
}

test "interference on school days is sighted on just those" {
  evidence = evidence_on(:clock, Source { ..lunch, schedule: :weekdays })
  expect evidence.sightings.size == 20 and evidence.days_watched == 28 and evidence.repeats
}

test "one day's burst doesn't repeat" {
  evidence = evidence_on(:clock, Source { ..lunch, height: 20.0, schedule: :between_days(9, 9) })
  expect evidence.sightings.size == 1 and not evidence.repeats
}
