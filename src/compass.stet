// Directions, and the angles between them. Every angle is in whole degrees, clockwise.

pub type Degrees = Int where 0 <= it < 360

// How far apart two directions are, the short way around.
pub type Gap = Int where 0 <= it <= 180

// A direction on the map, which participants are never told.
pub table Heading | bearing: Degrees | x: Int | y: Int {
  north           | 0                | 0      | 1
  east            | 90               | 1      | 0
  south           | 180              | 0      | -1
  west            | 270              | -1     | 0
}

// A direction as a participant knows it, relative to how they face.
pub table Way | angle: Degrees {
  forward     | 0
  left        | 270
  right       | 90
  back        | 180
}

// A place on the map, counted in steps east (x) and north (y).
pub data Spot { x: Int, y: Int }

pub fn Spot.toward(self, heading: Heading) -> Spot { Spot { x: @x + heading.x, y: @y + heading.y } }

pub fn Heading.turned(self, way: Way) -> Heading {
  claim result.bearing == (@bearing + way.angle) % 360

  Heading.all[(Int(self) + way.angle / 90) % 4]
}

// Returns the map bearing from one spot to another, to the nearest degree. A spot has no direction
// from itself.
pub fn bearing_between(from: Spot, to: Spot) -> Degrees? {
  if from == to { return none }
  exact = F64(to.x - from.x).atan2(F64(to.y - from.y)).to_degrees()
  rounded = exact.round().to_int(-180, 180) else panic("atan2 gives at most half a turn")
  rounded.floor_mod(360)
}

// Returns where a map bearing lies for someone who is facing this way: 0 is ahead, and 90 is right.
pub fn Heading.angle_to(self, bearing: Degrees) -> Degrees {
  claim (@bearing + result) % 360 == bearing

  (bearing - @bearing).floor_mod(360)
}

pub fn gap(a: Degrees, b: Degrees) -> Gap {
  // Turning by the result, one way or the other, leads from one direction to the other.
  claim (a + result) % 360 == b or (b + result) % 360 == a

  // No smaller turn does, so nobody is charged for the long way around.
  claim every turn in 0..result { (a + turn) % 360 != b and (b + turn) % 360 != a }

  difference = (a - b).abs()
  min(difference, 360 - difference)
}
