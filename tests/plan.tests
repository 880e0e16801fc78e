// Worked examples of policies, single plans and the opt-out.

import sigwindow { Planner, Policy, PolicyError, Serial, TtlTooLong, Window }
import ./helpers { at, day, fortnight, hour, window }

test "the longest time-to-live is what the margins leave of the validity" {
  expect Planner.new(fortnight).max_ttl() == 10 * day + 11 * hour - 1
}

test "a policy's window has to be shorter than half the counter's cycle" {
  longest = Policy { ..fortnight, validity: 0x7fff_ffff - hour }
  expect Planner.new(longest).policy == longest
  expect Planner.new(Policy { ..longest, skew: hour + 1 }) fails :window_too_long
  expect Planner.new(Policy { ..longest, validity: 0xffff_ffff }) fails :window_too_long
}

test "a policy's margins have to leave some of its validity" {
  tightest = Policy { validity: 61, max_jitter: 10, skew: 20, grace: 30 }
  expect Planner.new(tightest).max_ttl() == 0
  expect Planner.new(Policy { ..tightest, validity: 60 }) fails :validity_too_short
  expect Planner.new(Policy { ..tightest, grace: 0xffff_ffff }) fails :validity_too_short
}

test "a window that's too long is reported as that, even if the margins don't fit either" {
  skew: u32 = each(hour, 2 * day, 0x7fff_ffff)
  grace: u32 = each(0, 0xffff_ffff)
  policy = Policy { validity: 0x8000_0000 - skew, max_jitter: 0, skew, grace }
  expect Planner.new(policy) fails :window_too_long
}

test "a policy's error states the rule that it broke" {
  for error in PolicyError.all {
    expect "{error}" == match error {
      :window_too_long =>
        "validity plus skew must be under 2^31 seconds, or times can't be compared"
      :validity_too_short => "validity must be more than max_jitter plus skew plus grace"
    }
  }
}

test "a plan backdates inception, and counts its refresh back from a jittered expiry" {
  // Seed 0 draws 27,691 seconds of jitter.
  expect Planner.new(fortnight).plan(at(1_800_000_000), day, 0)
    == window(1_799_996_400, 1_800_832_709, 1_801_181_909)
}

test "a plan may cross the wrap" {
  expect Planner.new(fortnight).plan(at(0xffff_ffff), day, 0)
    == window(0xffff_f1ef, 832_708, 1_181_908)
}

test "with no margins, exactly the time-to-live is left after the refresh" (now: Serial) {
  planner = Planner.new(Policy { validity: 100, max_jitter: 0, skew: 0, grace: 0 })
  expected = Window { inception: now, refresh: now.plus(1), expiry: now.plus(100) }
  expect planner.plan(now, 99, 0) == expected
}

test "the longest time-to-live is the same for every time and seed" (now: Serial, seed: u64) {
  planner = Planner.new(fortnight)
  max_ttl = planner.max_ttl()
  expect not planner.plan(now, max_ttl, seed).is_due(now)

  ttl: u32 = each(max_ttl + 1, 0x8000_0000, 0xffff_ffff)
  expect planner.plan(now, ttl, seed) fails TtlTooLong { ttl, max_ttl }
}

test "the longest window keeps its order" (now: Serial, seed: u64) {
  policy = Policy { validity: 0x7fff_fff0, max_jitter: 0, skew: 15, grace: 0 }
  plan = Planner.new(policy).plan(now, 0, seed)
  expect plan.inception.seconds_until(plan.expiry) == 0x7fff_ffff
  expect plan.is_valid_at(now) and not plan.is_due(now)
}

test "a refusal says what was asked for and what would fit" {
  expect "{TtlTooLong { ttl: 900, max_ttl: 600 }}"
    == "an answer cached for 900s could outlive its signature: the policy has room for 600s"
  expect "{TtlTooLong { ttl: 0xffff_ffff, max_ttl: 0x7fff_fffe }}"
    == "an answer cached for 4294967295s could outlive its signature: "
      + "the policy has room for 2147483646s"
}

test "an operator who is rolling keys can allow a window that's refused by default" {
  planner = Planner.new(Policy { validity: 2 * hour, max_jitter: 0, skew: 300, grace: 600 })
  now = at(1_000_000)
  expect planner.plan(now, day, 0) fails TtlTooLong { ttl: day, max_ttl: 6_299 }
  expect planner.plan_despite_ttl(now, each(6_300, day, 0xffff_ffff), 0)
    == window(999_700, 1_006_300, 1_007_200)
}

test "the opt-out gives the ordinary plan if the time-to-live fits" (now: Serial, seed: u64) {
  planner = Planner.new(fortnight)
  ttl: u32 = each(0, day, planner.max_ttl())
  expect planner.plan_despite_ttl(now, ttl, seed) == planner.plan(now, ttl, seed)
}

test "the opt-out gives a seed the same jitter at any time, for any time-to-live" (seed: u64) {
  planner = Planner.new(fortnight)
  start = at(0)
  lifetime = start.seconds_until(planner.plan(start, 0, seed).expiry)

  now = at(each(1, 1_800_000_000, 0x8000_0000, 0xffff_ffff))
  ttl: u32 = each(planner.max_ttl() + 1, 30 * day, 0xffff_ffff)
  expect now.seconds_until(planner.plan_despite_ttl(now, ttl, seed).expiry) == lifetime
}
