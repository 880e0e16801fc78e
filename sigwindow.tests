const hour = 3_600
const day = 24 * hour
const fortnight = Policy { validity: 14 * day, max_jitter: 12 * hour, skew: hour, grace: 3 * day }

test "the longest time-to-live is what the margins leave of the validity" {
  expect Planner.new(fortnight).max_ttl() == 10 * day + 11 * hour - 1
}

test "a policy's window has to be shorter than half the counter's cycle" {
  longest = Policy { ..fortnight, validity: 0x7fff_ffff - hour }
  expect Planner.new(longest).policy == longest
  expect Planner.new(Policy { ..longest, skew: hour + 1 }) fails :window_too_long
  expect Planner.new(Policy { ..longest, validity: 0xffff_ffff }) fails :window_too_long
}

test "a policy's margins have to leave some of its validity" {
  tightest = Policy { validity: 61, max_jitter: 10, skew: 20, grace: 30 }
  expect Planner.new(tightest).max_ttl() == 0
  expect Planner.new(Policy { ..tightest, validity: 60 }) fails :validity_too_short
  expect Planner.new(Policy { ..tightest, grace: 0xffff_ffff }) fails :validity_too_short
}
