// The direction in which the antenna points.
import json { Json }

pub type Degrees = Decimal(2)
pub type Azimuth = Degrees where 0 <= it <= 360
pub type Elevation = Degrees where 0 <= it <= 90

// A direction as a person writes it. Several of these can mean one pointing.
pub data Angles is Json { azimuth: Azimuth, elevation: Elevation }

// Each direction has one spelling, so `==` says whether two are the same.
pub data Pointing { azimuth: Azimuth, elevation: Elevation }
  where azimuth < 360 and (elevation < 90 or azimuth == 0)

pub Pointing is Json

pub const straight_up = Pointing { azimuth: 0, elevation: 90 }

pub fn Angles.pointing(self) -> Pointing {
  if @elevation == 90 { return straight_up }
  Pointing { azimuth: if @azimuth == 360 { 0 } else { @azimuth }, elevation: @elevation }
}

// Two directions share a stack only if they really are the same.
pub proof fn only_equal_directions_match(one: Angles, other: Angles) {
  spec turn = one.azimuth - other.azimuth
  claim (one.pointing() == other.pointing())
    == (one.elevation == other.elevation
      and (one.elevation == 90 or turn == 0 or turn.abs() == 360))
}

expect Angles { azimuth: 123, elevation: 90 }.pointing() == straight_up
expect Angles { azimuth: 360, elevation: 45 }.pointing() == Pointing { azimuth: 0, elevation: 45 }
expect Angles { azimuth: 0, elevation: 89.99 }.pointing() != straight_up
