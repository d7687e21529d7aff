// A change of equipment can make the stars taller or shorter. This finds the logged changes at
// which one did, so that each day can be judged against the height that's due on it.
import ./days { Day }
import ./statistics { confidence, mean, repeats, standard_deviation }

// How strong a peak was on one day. A `scale` of 1 is the stack's average.
pub data Showing { setup: Int, scale: F64 }

// From that setup until the next stretch, the peak's scale averages `gain`.
data Stretch { first_setup: Int, gain: F64 }

// With no stretches, every day's gain is 1.
pub type Gains { stretches: List<Stretch> }

pub fn Gains.even() -> Gains { Gains { stretches: [] } }

// The showings are in order of time.
pub fn Gains.of(showings: [Showing]) -> Gains {
  if find_step(showings) is none { Gains.even() } else { Gains { stretches: cut_up(showings) } }
}

pub fn Gains.on(self, day: Day) -> F64 {
  first = @stretches.first() else return 1.0
  @stretches.last_where(stretch => stretch.first_setup <= day.setup)?.gain else first.gain
}

// allow(deep-input): each call has fewer days, and a stack's days are between 2000 and today
fn cut_up(showings: [Showing]) -> List<Stretch> {
  claim terminates
  decreases showings.size

  if find_step(showings) is some(cut) { return cut_up(showings[..cut]) + cut_up(showings[cut..]) }
  [Stretch { first_setup: showings[0].setup, gain: mean_scale(showings) }]
}

// Returns the position of the first day after the clearest step.
fn find_step(showings: [Showing]) -> Int? {
  claim if result is some(cut) { 0 < cut < showings.size }

  scales = showings.map(showing => showing.scale)
  var clearest: Int? = none, most = confidence
  for cut in 1..showings.size {
    if showings[cut].setup == showings[cut - 1].setup { continue }
    (before, after) = (scales[..cut], scales[cut..])
    if not (repeats(before) and repeats(after) and jumps_at(showings, cut)) { continue }

    chance = standard_deviation(scales) * (1.0 / F64(before.size) + 1.0 / F64(after.size)).sqrt()
    clarity = (mean(after) - mean(before)).abs() / chance
    if clarity > most { (clearest, most) = (cut, clarity) }
  }

  clearest
}

// One change may make a star three times as tall, or a third as tall. This leaves room for noise.
const most_per_change = 4.0

// As a part of the peak's average. A smaller step can't cost a star its verdict, so it's no reason
// to stop comparing the days on either side.
const smallest_step = 0.1

// How much of a step has to show between the days next to the change. All of a sudden one does, and
// at most a quarter does if the peak grows steadily.
const least_sudden_part = 0.4

// A change only explains a difference that comes with it.
fn jumps_at(showings: [Showing], cut: Int) -> Bool {
  step = mean_scale(showings[cut..]) - mean_scale(showings[..cut])
  near = min(cut, showings.size - cut).ceil_div(4)
  before = mean_scale(showings[cut - near..cut])
  after = mean_scale(showings[cut..cut + near])
  changes = showings[cut + near - 1].setup - showings[cut - near].setup

  step.abs() > smallest_step * mean_scale(showings)
    and (after - before) / step > least_sudden_part
    and max(before, after) < min(before, after) * most_per_change.pow(F64(changes))
}

fn mean_scale(showings: [Showing]) -> F64 {
  require showings.size >= 1

  showings.sum(showing => showing.scale) / F64(showings.size)
}
