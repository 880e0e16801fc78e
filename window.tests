// Starts 100 seconds before the counter wraps.
const start = Serial { value: 0xffff_ff9c }
const sample = Window { inception: start, refresh: start.plus(150), expiry: start.plus(200) }

test "a signature is valid from inception to expiry, including both" {
  expect sample.is_valid_at(start.plus(each(0, 99, 100, 200)))
  expect not sample.is_valid_at(start.minus(1))
  expect not sample.is_valid_at(start.plus(201))
}

test "a signature is due from its refresh time on" {
  expect not sample.is_due(start.plus(each(0, 99, 100, 149)))
  expect sample.is_due(start.plus(each(150, 200, 201)))
}

test "a signature is due if the clock is set back before its inception" {
  expect sample.is_due(start.minus(1))
}

test "a signature stays due when its refresh time is over half a cycle ago" {
  expect sample.is_due(sample.refresh.plus(0x7fff_ffff).plus(each(0, 1, 2, 1_000)))
}

// A caller can build a window from stored times, so they needn't be in order.
test "a signature that expires before its inception isn't valid, and is due" {
  backward = Window { ..sample, inception: sample.expiry, expiry: sample.inception }
  time = start.minus(1).plus(each(0, 1, 101, 201, 202))
  expect not backward.is_valid_at(time) and backward.is_due(time)
}

test "a signature whose refresh time is before its inception is due at once" {
  early = Window { ..sample, refresh: start.minus(1) }
  expect early.is_valid_at(start) and early.is_due(start)
}

test "a signature whose refresh time is after its expiry is due once it has expired" {
  late = Window { ..sample, refresh: start.plus(300) }
  expect not late.is_due(late.expiry) and late.is_due(late.expiry.plus(1))
}
