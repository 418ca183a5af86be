fn angle(text: Str) -> Degrees? { parse_angle(text.words().map(word => Text(word))) }

test "an angle is read with or without a side" {
  expect angle(each("40 left", "40 L", "-40", "320")) == 320
  expect angle(each("40 right", "40 r", "+40", "40")) == 40
  expect angle(each("0", "360", "0 left")) == 0
  expect angle(each("180 left", "180 right", "-180")) == 180
}

test "anything else is refused, and isn't wrapped around" {
  expect angle(each("", "left", "361", "-181", "181 left", "-5 right", "4.5", "9 back", "9 l l"))
    is none
}

expect angle("-9223372036854775808 left") is none
