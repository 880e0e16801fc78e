import ./serial_time { max_span }

test "a signature is usable up to the very second of its expiry" (now: Serial) {
  inception = now.minus(500)
  left = each(0, 1, 1_000, max_span - 500)
  expect Signature { inception, expiry: now.plus(left) }.usable_for(now, 100) == left
  expect Signature { inception, expiry: now.minus(1) }.usable_for(now, 100) is none
}

test "a signature isn't usable until its inception is a skew margin ago" (now: Serial) {
  expiry = now.plus(1_000)
  expect Signature { inception: now.minus(100), expiry }.usable_for(now, 100) == 1_000
  expect Signature { inception: now.minus(99), expiry }.usable_for(now, 100) is none
  expect Signature { inception: now, expiry }.usable_for(now, 0) == 1_000
  expect Signature { inception: now.plus(1), expiry }.usable_for(now, 0) is none
}

test "a signature with a time that's half a cycle away isn't usable" (now: Serial) {
  opposite = now.plus(max_span).plus(1)
  expect Signature { inception: opposite, expiry: now }.usable_for(now, 0) is none
  expect Signature { inception: now, expiry: opposite }.usable_for(now, 0) is none
}

test "a signature that spans half a cycle or more isn't usable" (now: Serial) {
  age = each(1, 500, max_span)
  inception = now.minus(age)
  longest = max_span - age
  expect Signature { inception, expiry: now.plus(longest) }.usable_for(now, 0) == longest

  expiry = now.plus(each(longest + 1, max_span))
  expect Signature { inception, expiry }.usable_for(now, 0) is none
}
