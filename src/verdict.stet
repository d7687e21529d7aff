// Decides whether a bump belongs to the sky.
import ./timescale { Timescale, seconds_per_day, star_gain }

// One day's appearance of a bump. `utc_offset` is the local clock's at that time, in seconds.
pub data Sighting { at: Moment, utc_offset: Int }

pub data Evidence {
  timescale: Timescale,  // of the curve that the bump was found on
  width_seconds: Size,
  sightings: List<Sighting>,
  days_watched: Size,  // on which there were samples that could have shown it
  repeats: Bool,       // more steadily than chance would explain
  is_steady: Bool,     // in each third of the days, apart from what logged changes did to it
  lines_up: Bool,      // clearly better on its own timescale than on the other
  // A daily source was strong enough to have made it, and its clear days don't show that it's sky.
  is_outshone: Bool = false,
}

pub type Doubt = too_little_drift | not_repeated | no_clear_timescale
pub type Verdict = sky | local | undecided(Doubt)

pub fn judge(evidence: Evidence) -> Verdict {
  claim (result is :undecided(:too_little_drift))
    == (drift_seconds(evidence.sightings) <= evidence.width_seconds)
  claim result is :undecided(_) or evidence.spans_its_width()
  claim if result is :sky { evidence.timescale is :star and evidence.lines_up }
  claim if result is :local { evidence.timescale is :clock and evidence.lines_up }
  claim if evidence.is_outshone { result is :undecided(_) }

  if drift_seconds(evidence.sightings) <= evidence.width_seconds {
    return :undecided(:too_little_drift)
  }

  if not evidence.repeats { return :undecided(:not_repeated) }
  if not evidence.lines_up or evidence.is_outshone { return :undecided(:no_clear_timescale) }

  // The school has days off, but the sky doesn't.
  match evidence.timescale {
    :clock => :local
    :star if evidence.is_steady and evidence.sightings.size * 2 > evidence.days_watched => :sky
    :star => :undecided(:not_repeated)
  }
}

// Two sightings are far enough apart for the stars, which gain under 236.556 seconds a day, to have
// moved by more than the bump's width. No change of the clocks can make this true any sooner.
pub spec fn Evidence.spans_its_width(self) -> Bool {
  any first in @sightings {
    any last in @sightings {
      (last.at.seconds() - first.at.seconds()) * 236_556 > @width_seconds * 86_400_000
    }
  }
}

// The furthest that the timescales have drifted apart between any two sightings.
pub fn drift_seconds(sightings: [Sighting]) -> Int {
  claim result == 0 or any first in sightings {
    any last in sightings { result == drift_between(first, last) }
  }

  claim every first in sightings {
    every last in sightings { result >= drift_between(first, last) }
  }

  var furthest = 0
  for first in sightings {
    for last in sightings { furthest = max(furthest, drift_between(first, last)) }
  }

  furthest
}

// Putting the clocks forward undoes 15 days of drift, so that counts against it. Putting them back
// isn't counted for it, since interference on a timer that nobody resets hasn't moved.
fn drift_between(first: Sighting, last: Sighting) -> Int {
  steady = star_gain(last.at.seconds() - first.at.seconds())
  min(steady, (steady - (last.utc_offset - first.utc_offset)).abs())
}

// How many days apart two sightings have to be for a verdict, if the clocks don't go forward.
pub fn days_needed(width_seconds: Size) -> Int {
  var days = 1
  while star_gain(days * seconds_per_day) <= width_seconds {
    decreases width_seconds + 1 - days

    days += 1
  }

  days
}
