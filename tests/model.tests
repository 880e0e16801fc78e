// Checks the package as its users see it, against plain arithmetic on time that doesn't wrap.

import sigwindow { CutOffError, Planner, Policy, TtlTooLong, Window }
import ./helpers { counter, wrap }

// Tries each refresh time, for one that lets the last cached answer go before the signature does.
fn latest_safe_refresh(policy: Policy, ttl: u32, now: Int, expiry: Int) -> Int? {
  for refresh in reverse now + 1..=expiry {
    last_served = refresh + policy.grace
    last_used = last_served + ttl
    fastest_clock = last_used + policy.skew
    if fastest_clock <= expiry { return refresh }
  }

  none
}

fn compare_with_search(policy: Policy, ttl: u32, now: Int) {
  earliest_expiry = now + policy.validity - policy.max_jitter
  planner = Planner.new(policy) catch _ {
    expect latest_safe_refresh(policy, 0, now, earliest_expiry) is none
    return
  }

  for seed in 0..8 {
    plan = planner.plan_despite_ttl(counter(now), ttl, u64(seed))
    expiry = now + (Int(plan.expiry.value) - now).floor_mod(wrap)
    expect earliest_expiry <= expiry <= now + policy.validity
    expect plan.inception == counter(now - policy.skew)

    if latest_safe_refresh(policy, ttl, now, earliest_expiry) is none {
      expect planner.plan(counter(now), ttl, u64(seed)) fails TtlTooLong { .. }
      expect latest_safe_refresh(policy, 0, now, expiry).map(counter) == plan.refresh
    } else {
      expect planner.plan(counter(now), ttl, u64(seed)) == plan
      expect latest_safe_refresh(policy, ttl, now, expiry).map(counter) == plan.refresh
    }
  }
}

test "every small plan near the wrap agrees with a search" {
  policy = Policy {
    validity: each(0, 1, 4, 9),
    max_jitter: each(0, 1, 3),
    skew: each(0, 2),
    grace: each(0, 1),
  }

  for ttl in 0..=10 {
    for now in wrap - 10..wrap + 3 { compare_with_search(policy, u32(ttl), now) }
  }
}

fn compare_cut_off_with_search(planner: Planner, ttl: u32, seed: u64, now: Int, cut_off: Int) {
  if cut_off <= now {
    expect planner.plan_until(counter(now), ttl, seed, counter(cut_off)) fails CutOffError.passed
    return
  }

  ordinary = planner.plan(counter(now), ttl, seed) catch TtlTooLong(refusal) {
    expect planner.plan_until(counter(now), ttl, seed, counter(cut_off)) fails TtlTooLong {
      ttl,
      max_ttl: refusal.max_ttl,
    }

    return
  }

  lifetime = (Int(ordinary.expiry.value) - now).floor_mod(wrap)
  jitter = planner.policy.validity - lifetime
  expiry = if now + lifetime <= cut_off { now + lifetime } else { cut_off - jitter }
  if latest_safe_refresh(planner.policy, ttl, now, expiry) is some(refresh) {
    expect planner.plan_until(counter(now), ttl, seed, counter(cut_off))
      == Window { ..ordinary, refresh: counter(refresh), expiry: counter(expiry) }
  } else {
    expect planner.plan_until(counter(now), ttl, seed, counter(cut_off)) fails CutOffError.too_near
  }
}

test "every small plan with a cut-off near the wrap agrees with a search" {
  policy = Policy { validity: 9, max_jitter: each(0, 1, 3), skew: each(0, 2), grace: each(0, 1) }
  planner = Planner.new(policy)
  ttl: u32 = each(0, 2, planner.max_ttl(), planner.max_ttl() + 1)
  for now in wrap - 10..wrap + 3 {
    for cut_off in now - 2..now + 12 {
      for seed in 0..8 {
        compare_cut_off_with_search(planner, ttl, u64(seed), now, cut_off)
      }
    }
  }
}

test "a signer that waits for is_due keeps every cache valid across the wrap" (seed: u64) {
  ttl: u32 = 20
  planner = Planner.new(Policy { validity: 60, max_jitter: 15, skew: 3, grace: 0 })
  start = wrap - 150
  var plan = planner.plan(counter(start), ttl, seed), signings = 1
  for now in start..start + 300 {
    if plan.is_due(counter(now)) {
      plan = planner.plan(counter(now), ttl, seed)
      signings += 1
    }

    // These are all the clocks that a resolver could read while it holds this second's answer.
    for clock in now - 3..=now + ttl + 3 { expect plan.is_valid_at(counter(clock)) }
  }

  // Each signature is kept for 22 to 37 seconds.
  expect 9 <= signings <= 14
}

test "a signer that retires its key keeps every cache valid, and then stops" (seed: u64) {
  ttl: u32 = 20
  planner = Planner.new(Policy { validity: 60, max_jitter: 15, skew: 3, grace: 0 })
  start = wrap - 150
  cut_off = wrap + each(-40, -1, 0, 1, 40)
  var plan = planner.plan_until(counter(start), ttl, seed, counter(cut_off))
  for now in start..cut_off {
    if plan.is_due(counter(now)) {
      plan = planner.plan_until(counter(now), ttl, seed, counter(cut_off)) catch CutOffError(why) {
        // The old key is used until only the margins and the jitter are left.
        expect why == :too_near and 23 <= cut_off - now <= 23 + 15
        return
      }
    }

    expect not plan.is_due(counter(now))
    for clock in now - 3..=now + ttl + 3 { expect plan.is_valid_at(counter(clock)) }
    for clock in cut_off + 1..cut_off + 70 { expect not plan.is_valid_at(counter(clock)) }
  }

  panic("the signer was never told to stop")
}
