// A stack and its bumps, as they're served.
import json { Json }
import ./bumps { Bump, find_bumps }
import ./days { are_among }
import ./flag_view { ListedFlag }
import ./pointing { Pointing }
import ./stack { Bin, Stack }
import ./timescale { Timescale, bin_seconds }
import ./verdict { Doubt, days_needed, drift_seconds }

pub data StackView is Json {
  pointing: Pointing,
  samples: Int,
  flagged: Int,
  flags: List<ListedFlag>? = none,  // left out for a reader who may not see it
  days: Int,
  bumps: List<BumpView>,
  star: List<BinView>,
  clock: List<BinView>,
}

// It names the stack's pointing, and serves each of its bins in its own place on its own timescale.
pub spec fn StackView.shows(self, stack: Stack) -> Bool {
  @pointing == stack.pointing
    and @samples == stack.samples
    and @flagged == stack.flagged
    and @days == stack.days.size
    and shows_curve(@star, stack.star)
    and shows_curve(@clock, stack.clock)
    and every served in @bumps { served.is_from(stack) }
}

// It was measured on the stack's own days, and is undecided unless the stack's own samples span a
// drift of more than the width that's served.
spec fn BumpView.is_from(self, stack: Stack) -> Bool {
  is_measured = any bump: Bump { @shows(bump) and are_among(bump.days, stack.days) }
  is_measured and (@verdict is :undecided or stack.drifts_more_than(@width_seconds))
}

spec fn BumpView.shows(self, bump: Bump) -> Bool {
  (@verdict is :sky) == (bump.verdict is :sky)
    and (@verdict is :local) == (bump.verdict is :local)
    and @timescale == bump.evidence.timescale
    and @width_seconds == bump.evidence.width_seconds
    and @days_seen == bump.evidence.sightings.size
}

// A sighting has the time of a cell, and a cell has that of a sample, so the drift between two
// sightings is a drift between two of the stack's samples.
pub proof fn sightings_are_samples(bump: Bump, stack: Stack) {
  require are_among(bump.days, stack.days)

  claim every sighting in bump.evidence.sightings {
    any sample in stack.folded { sample.at == sighting.at }
  }

  claim bump.verdict is :undecided(_) or stack.drifts_more_than(bump.evidence.width_seconds)
}

spec fn shows_curve(served: [BinView], bins: [Bin]) -> Bool {
  served.size == 360 and bins.size == 360 and every index in 0..360 {
    served[index].time == hours_and_minutes(index * 240)
      and served[index].samples == bins[index].samples
      and served[index].flagged == bins[index].flagged
      and served[index].spikes == bins[index].spikes
      and identical(served[index].level, bins[index].mean().map(rounded))
  }
}

pub fn StackView.new(stack: Stack) -> StackView {
  claim result.shows(stack)

  // The bins of each curve account for all of the samples.
  claim result.star.sum(bin => bin.samples) == result.samples
  claim result.clock.sum(bin => bin.samples) == result.samples
  claim result.star.sum(bin => bin.flagged) == result.flagged
  claim result.clock.sum(bin => bin.flagged) == result.flagged

  bumps = find_bumps(stack.days, stack.site)
  served = bumps.map(bump_view)
  prove every index in 0..bumps.size { served[index].is_from(stack) } by {
    sightings_are_samples(bumps[index], stack)
  }

  StackView {
    pointing: stack.pointing,
    samples: stack.samples,
    flagged: stack.flagged,
    days: stack.days.size,
    bumps: served,
    star: curve_view(stack.star),
    clock: curve_view(stack.clock),
  }
}

pub type VerdictName = sky | local | undecided

pub data BumpView {
  verdict: VerdictName,
  reason: Doubt?,
  timescale: Timescale,
  time: Text,
  height: F64,
  width_seconds: Int,
  drift_seconds: Int,
  days_needed: Int,
  days_seen: Int,
  days_watched: Int,
}

fn bump_view(bump: Bump) -> BumpView {
  claim result.verdict is :undecided or bump.evidence.spans_its_width()
  claim result.width_seconds == bump.evidence.width_seconds
  claim result.shows(bump)

  evidence = bump.evidence
  BumpView {
    verdict: match bump.verdict {
      :sky => :sky
      :local => :local
      :undecided(_) => :undecided
    },
    reason: if bump.verdict is :undecided(doubt) { doubt } else { none },
    timescale: evidence.timescale,
    time: hours_and_minutes(bump.center_seconds),
    height: rounded(bump.height),
    width_seconds: evidence.width_seconds,
    drift_seconds: drift_seconds(evidence.sightings),
    days_needed: days_needed(evidence.width_seconds),
    days_seen: evidence.sightings.size,
    days_watched: evidence.days_watched,
  }
}

pub data BinView { time: Text, level: F64?, samples: Int, flagged: Int, spikes: Int }
BinView is Json { writes_null = true }

fn curve_view(bins: [Bin]) -> List<BinView> {
  List.filled_by(bins.size, index => BinView {
    time: hours_and_minutes(index * bin_seconds),
    level: bins[index].mean().map(rounded),
    samples: bins[index].samples,
    flagged: bins[index].flagged,
    spikes: bins[index].spikes,
  })
}

fn hours_and_minutes(seconds: Int) -> Text {
  "{(seconds / 3600).zero_pad(2)}:{(seconds / 60 % 60).zero_pad(2)}"
}

// An average is finer than the samples in it, so this keeps two more places than they have.
fn rounded(level: F64) -> F64 { (level * 100_000.0).round() / 100_000.0 }
