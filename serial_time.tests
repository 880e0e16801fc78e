const last = Serial { value: 0xffff_ffff }
const zero = Serial { value: 0 }

test "adding and subtracting cross the wrap" {
  expect last.plus(1) == zero
  expect zero.minus(1) == last
  expect last.plus(max_span) == Serial { value: 0x7fff_fffe }
}

test "a time just after the wrap is later than one just before it" {
  expect last.is_before(zero) and not zero.is_before(last)
  expect last.seconds_until(Serial { value: 9 }) == 10
  expect zero.seconds_until(last) is none
}

test "a time isn't before itself" (time: Serial) {
  expect not time.is_before(time) and time.is_at_or_before(time)
  expect time.seconds_until(time) == 0
}

test "times half a cycle apart have no order" (time: Serial) {
  furthest = time.plus(max_span)
  opposite = furthest.plus(1)
  expect time.is_before(furthest)
  expect not time.is_at_or_before(opposite) and not opposite.is_at_or_before(time)
}

test "a moment becomes its seconds since 1970, wrapped" {
  expect Serial.at(Moment.from_ms(1_800_000_000_999)) == Serial { value: 1_800_000_000 }
  expect Serial.at(Moment.from_seconds(4_294_967_301)) == Serial { value: 5 }
  expect Serial.at(Moment.from_ms(-1)) == last
}
