const origin = Spot { x: 0, y: 0 }

expect gap(350, 10) == 20
expect gap(10, 350) == 20
expect gap(0, 180) == 180
expect gap(0, 181) == 179
expect gap(77, 77) == 0

expect Heading.west.turned(:right) == :north
expect Heading.north.turned(:left) == :west

// Someone who faces east has north on their left.
expect Heading.east.angle_to(0) == 270

expect bearing_between(origin, origin) is none
expect bearing_between(origin, Spot { x: 3, y: 4 }) == 37
expect bearing_between(origin, Spot { x: -3, y: -4 }) == 217

// This is a little west of north, and rounds to 0 and not to 360.
expect bearing_between(origin, Spot { x: -1, y: 500 }) == 0

test "a step lies at its heading's bearing" {
  heading = each(Heading.all)
  expect bearing_between(origin, origin.toward(heading)) == heading.bearing
}

test "a bearing points at its target, to within half a degree" (x: i8, y: i8) {
  target = Spot { x, y }
  bearing = bearing_between(origin, target) else {
    expect target == origin
    return
  }

  radians = F64(bearing).to_radians()
  along = F64(x) * radians.sin() + F64(y) * radians.cos()
  expect along / F64(x).hypot(F64(y)) >= (0.5).to_radians().cos()
}
