// Compares a peak of a stacked curve with the days that went into it, to gather its evidence.
import ./curves { Point, curve_of, fold }
import ./days { Cell, CellRange, Day }
import ./gains { Gains, Showing }
import ./peaks { Peak }
import ./statistics { Mean, confidence, mean, repeats }
import ./timescale { Rhythm, Site, bin_seconds }
import ./verdict { Evidence, Sighting }

pub data Candidate { rhythm: Rhythm, curve: List<Point?>, peak: Peak }

pub spec fn Candidate.is_measured_on(self, days: [Day]) -> Bool {
  days.size <= Size.max_items()
    and identical(@curve, curve_of(days, @rhythm))
    and @peak.is_measured_on(@curve)
}

// The evidence has the peak's own timescale and width.
pub spec fn Candidate.is_described_by(self, evidence: Evidence) -> Bool {
  evidence.timescale == @rhythm.timescale
    and evidence.width_seconds == (@peak.right - @peak.left) * 240
}

// The day has a cell at that time, between the peak's feet.
pub spec fn Candidate.is_passed_at(self, at: Moment, day: Day) -> Bool {
  any cell in day.cells {
    cell.at == at and @peak.shape.get(cell.bin(@rhythm)) is some(some(_))
  }
}

pub spec fn Candidate.is_passed_at_each(self, sightings: [Sighting], days: [Day]) -> Bool {
  every sighting in sightings {
    any day in days { @is_passed_at(sighting.at, day) }
  }
}

// How far the peak rises at this cell, or none if the cell is beyond its feet.
pub fn Candidate.shape_at(self, cell: Cell) -> F64? { @peak.shape[cell.bin(@rhythm)] }

// The part of the day that has all of the cells between the peak's feet.
pub fn Candidate.range_on(self, day: Day) -> CellRange {
  day.range_of(@rhythm, @peak.feet.0, @peak.feet.1)
}

// The cells between the peak's feet, each with the peak's rise there.
pub fn Candidate.cells_under(self, day: Day) -> List<(Cell, F64)> {
  range = @range_on(day)
  day.cells[range.start..range.end].filter_map(cell => (cell, try @shape_at(cell)))
}

// When one day passed the peak, and how strong it was then. A `scale` of 1 is the stack's average.
pub data Pass { at: Moment, scale: F64 }

// Fits the peak's shape to one day, by least squares. Returns none if the day's samples cover too
// little of its rise to tell.
pub fn Candidate.pass_on(self, day: Day) -> Pass? {
  claim if result is some(pass) { @is_passed_at(pass.at, day) }

  covered = @cells_under(day)
  (top_cell, highest) = try covered.max_by(((_, shape)) => shape)
  if covered.all(((_, shape)) => highest - shape < @peak.height / 2.0) { return none }

  var mean_shape = Mean {}
  for (cell, shape) in covered { mean_shape.add(shape, cell.level.weight) }

  // Fitting how the day differs from the stack leaves out any slope that the peak stands on.
  var covariance = 0.0, variance = 0.0
  for (cell, shape) in covered {
    stacked = @curve[cell.bin(@rhythm)] else panic("a cell's bin isn't empty")
    deviation = shape - mean_shape.value()
    covariance += cell.level.weight * deviation * (cell.level.value() - stacked.height)
    variance += cell.level.weight * deviation * deviation
  }

  Pass { at: top_cell.at, scale: 1.0 + covariance / variance }
}

// Whether the days line up clearly better on its own timescale than on the other.
fn Candidate.lines_up(self, received: [Day], isolated: [Day], gains: Gains) -> Bool {
  if @rhythm is not :star { return @beats_other_timescale(isolated) }

  // A subtraction can leave a hole that keeps star time, so a star has to move in `received` too.
  @moves_with_the_stars(received, gains)
    and (@beats_other_timescale(isolated) or @keeps_moving(isolated, gains))
}

// It has to beat each of that timescale's rhythms. Beating clock time doesn't make it a star, since
// the Sun comes an hour earlier when the clocks go back, which is the way that a star moves.
fn Candidate.beats_other_timescale(self, days: [Day]) -> Bool {
  Rhythm.all.all(rival => rival.timescale == @rhythm.timescale or @beats(rival, days))
}

// Folds the samples around the peak both ways, and asks whether they agree clearly better in its
// own rhythm.
pub fn Candidate.beats(self, rival: Rhythm, days: [Day]) -> Bool {
  cells = days.flat_map(day => @cells_under(day).map(((cell, _)) => cell))
  own = scatter_of(cells, @rhythm) else return false
  other = scatter_of(cells, rival) else return false

  // For pure noise, this is the standard error of the ratio of the two variances.
  chance = F64(2 * (own.bins + other.bins)).sqrt() / F64(cells.size - max(own.bins, other.bins))
  other.variance > own.variance * (1.0 + confidence * chance)
}

data Scatter { variance: F64, bins: Int }

// Returns the cells' variance within their bins, or none if no bin has two.
fn scatter_of(cells: [Cell], rhythm: Rhythm) -> Scatter? {
  means = fold(cells, rhythm)
  bins = means.count(bin => not bin.is_empty())
  if cells.size == bins { return none }
  squares = cells.sum(cell => {
    cell.level.weight * (cell.level.value() - means[cell.bin(rhythm)].value()).powi(2)
  })

  Scatter { variance: squares / F64(cells.size - bins), bins }
}

// Anything that comes back every 24 hours, whatever its shape, adds the same to all of the cells in
// one daily slot. So this fits a peak of the star curve to just the differences within each slot,
// and asks whether they show over half of its height.
fn Candidate.moves_with_the_stars(self, days: [Day], gains: Gains) -> Bool {
  (in_first, in_last) = (@running_fits(days, gains), @running_fits(days.reversed(), gains))

  // It takes at least the variance of two samples that differ by half of the height to tell.
  if in_first[days.size].variance < @peak.height.powi(2) / 8.0 { return false }

  // Interference that's rescheduled can go the way that a star does, but in one jump. So wherever
  // the days are cut in two, the motion has to show without comparing one part with the other.
  for cut in 0..days.size {
    fit = in_first[cut].plus(in_last[days.size - cut])
    if fit.covariance <= 0.5 * fit.variance { return false }
  }

  true
}

// A timer that drifts can't be subtracted. But it hardly moves while a star passes, so the cells
// around the star can still agree better by the clock. That's no reason to doubt a peak that moves
// with the stars in each third of the days by itself, which a timer that's so slow can't.
fn Candidate.keeps_moving(self, days: [Day], gains: Gains) -> Bool {
  in_each_third(days, third => @moves_with_the_stars(third, gains))
}

// Returns the fit within the first `n` days, for each `n` from none of them to all.
fn Candidate.running_fits(self, days: [Day], gains: Gains) -> List<Fit> {
  var slots = Map<(Int, Int), Slot>(), fit = Fit {}, fits: List<Fit> = [Fit {}]
  for number, day in days {
    // A change that alters the stars alters the daily sources too, which mustn't pass for motion.
    gain = gains.on(day)
    if number > 0 and gain != gains.on(days[number - 1]) { slots.clear() }
    for (cell, shape) in @cells_under(day) {
      fit = fit.plus(slots.get_or_insert(cell.daily_slot(), Slot {}).add(cell, gain * shape))
    }

    fits.push(fit)
  }

  fits
}

// The sums of a least-squares fit of the peak's shape to some levels.
data Fit { covariance: F64 = 0.0, variance: F64 = 0.0 }

fn Fit.plus(self, other: Fit) -> Fit {
  Fit { covariance: @covariance + other.covariance, variance: @variance + other.variance }
}

// The means of one daily slot's cells so far.
data Slot { shape: Mean = Mean {}, level: Mean = Mean {} }

// Returns what the cell adds to the fit, by Welford's method.
fn Slot.add(edit self, cell: Cell, shape: F64) -> Fit {
  var added = Fit {}
  if not @shape.is_empty() {
    weight = cell.level.weight * @shape.weight / (cell.level.weight + @shape.weight)
    deviation = shape - @shape.value()
    added.covariance = weight * deviation * (cell.level.value() - @level.value())
    added.variance = weight * deviation * deviation
  }

  @shape.add(shape, cell.level.weight)
  @level.add(cell.level.value(), cell.level.weight)
  added
}

// `isolated` is the same days as `received`, with the other bumps subtracted. A sighting has to
// show in both, so that it's neither another bump passing by nor a product of the subtraction.
pub fn Candidate.evidence(self, received: [Day], isolated: [Day], site: Site) -> Evidence {
  require received.size == isolated.size

  claim @is_described_by(result)
  claim @is_passed_at_each(result.sightings, isolated)
  claim result.sightings.size <= result.days_watched <= isolated.size

  passes = isolated.map(day => @pass_on(day))
  gains = @gains_over(isolated, passes)
  var scales = List<F64>(), evened = List<F64>(), sightings = List<Sighting>()
  for number, day in isolated {
    pass = passes[number] else continue
    gain = gains.on(day)
    scales.push(pass.scale)
    evened.push(pass.scale / gain)
    if @pass_on(received[number]) is some(raw) and min(pass.scale, raw.scale) >= 0.5 * gain {
      sightings.push(Sighting { at: pass.at, utc_offset: site.utc_offset(pass.at) })
    }
  }

  Evidence {
    timescale: @rhythm.timescale,
    width_seconds: (@peak.right - @peak.left) * bin_seconds,
    sightings,
    days_watched: scales.size,
    repeats: repeats(scales),
    is_steady: is_steady(evened),
    lines_up: @lines_up(received, isolated, gains),
  }
}

// Only a star has to hold its strength, so only a star is allowed for the changes in the log.
fn Candidate.gains_over(self, days: [Day], passes: [Pass?]) -> Gains {
  if @rhythm is not :star { return Gains.even() }
  var showings = List<Showing>()
  for number, day in days {
    pass = passes[number] else continue
    showings.push(Showing { setup: day.setup, scale: pass.scale })
  }

  Gains.of(showings)
}

// A smear is built up only while its source drifts past, so it's faint in some part of the data.
fn is_steady(scales: [F64]) -> Bool {
  scales.size >= 3 and in_each_third(scales, third => mean(third) >= 0.75)
}

fn in_each_third<T>(items: [T], holds: fn([T]) -> Bool) -> Bool {
  [0, 1, 2].all(third => holds(items[items.size * third / 3..items.size * (third + 1) / 3]))
}
