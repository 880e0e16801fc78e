// Checks the package as its users see it, against plain arithmetic on time that doesn't wrap.

import sigwindow { Planner, Policy, Serial, TtlTooLong }

const wrap = 1 << 32

fn counter(time: Int) -> Serial { Serial { value: u32(time.floor_mod(wrap)) } }

// Tries each refresh time, for one that lets the last cached answer go before the signature does.
fn latest_safe_refresh(policy: Policy, ttl: u32, now: Int, expiry: Int) -> Int? {
  for refresh in reverse now + 1..=expiry {
    last_served = refresh + policy.grace
    last_used = last_served + ttl
    fastest_clock = last_used + policy.skew
    if fastest_clock <= expiry { return refresh }
  }

  none
}

fn compare_with_search(policy: Policy, ttl: u32, now: Int) {
  earliest_expiry = now + policy.validity - policy.max_jitter
  planner = Planner.new(policy) catch _ {
    expect latest_safe_refresh(policy, 0, now, earliest_expiry) is none
    return
  }

  for seed in 0..8 {
    plan = planner.plan_despite_ttl(counter(now), ttl, u64(seed))
    expiry = now + (Int(plan.expiry.value) - now).floor_mod(wrap)
    expect earliest_expiry <= expiry <= now + policy.validity
    expect plan.inception == counter(now - policy.skew)

    if latest_safe_refresh(policy, ttl, now, earliest_expiry) is none {
      expect planner.plan(counter(now), ttl, u64(seed)) fails TtlTooLong { .. }
      expect latest_safe_refresh(policy, 0, now, expiry).map(counter) == plan.refresh
    } else {
      expect planner.plan(counter(now), ttl, u64(seed)) == plan
      expect latest_safe_refresh(policy, ttl, now, expiry).map(counter) == plan.refresh
    }
  }
}

test "every small plan near the wrap agrees with a search" {
  policy = Policy {
    validity: each(0, 1, 4, 9),
    max_jitter: each(0, 1, 3),
    skew: each(0, 2),
    grace: each(0, 1),
  }

  for ttl in 0..=10 {
    for now in wrap - 10..wrap + 3 { compare_with_search(policy, u32(ttl), now) }
  }
}

test "a signer that waits for is_due keeps every cache valid across the wrap" (seed: u64) {
  ttl: u32 = 20
  planner = Planner.new(Policy { validity: 60, max_jitter: 15, skew: 3, grace: 0 })
  start = wrap - 150
  var plan = planner.plan(counter(start), ttl, seed), signings = 1
  for now in start..start + 300 {
    if plan.is_due(counter(now)) {
      plan = planner.plan(counter(now), ttl, seed)
      signings += 1
    }

    // These are all the clocks that a resolver could read while it holds this second's answer.
    for clock in now - 3..=now + ttl + 3 { expect plan.is_valid_at(counter(clock)) }
  }

  // Each signature is kept for 22 to 37 seconds.
  expect 9 <= signings <= 14
}
