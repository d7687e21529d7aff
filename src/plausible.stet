// Catches times from a clock that's wrong, which would make the data seem to span years.

// The start of 2000. A computer that has lost its clock usually starts in 1970.
pub const earliest = Moment.from_seconds(946_684_800)

const allowed_skew = 5m

pub fn is_plausible(at: Moment, now: Moment) -> Bool { earliest <= at <= now + allowed_skew }

expect is_plausible(earliest, earliest) and not is_plausible(earliest - 1ms, earliest)
expect is_plausible(earliest + 5m, earliest) and not is_plausible(earliest + 301s, earliest)
