// Averages and spreads of plain numbers, and how to tell them from chance.
import sorted

pub data Mean { total: F64 = 0.0, weight: F64 = 0.0 }

pub fn Mean.add(edit self, value: F64, weight: F64 = 1.0) {
  @total += value * weight
  @weight += weight
}

pub fn Mean.is_empty(self) -> Bool { @weight == 0.0 }

pub fn Mean.value(self) -> F64 {
  require not @is_empty()

  @total / @weight
}

pub fn mean(values: [F64]) -> F64 {
  require values.size >= 1

  values.sum() / F64(values.size)
}

pub fn standard_deviation(values: [F64]) -> F64 {
  require values.size >= 2

  middle = mean(values)
  (values.sum(value => (value - middle).powi(2)) / F64(values.size - 1)).sqrt()
}

// The value that has that part of them below it, or none if there are no values.
pub fn quantile(values: [F64], part: F64) -> F64? { (try sorted.quantiles(values, [part]))[0] }

pub fn median(values: [F64]) -> F64? { quantile(values, 0.5) }

// How many standard errors it takes to rule out chance.
pub const confidence = 3.0

// A few wild days can make a bump in the average, but they make its standard error as large.
pub fn repeats(scales: [F64]) -> Bool {
  scales.size >= 2
    and mean(scales) > confidence * standard_deviation(scales) / F64(scales.size).sqrt()
}
