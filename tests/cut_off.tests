// Worked examples of plans with a cut-off.

import sigwindow { CutOffError, Planner, TtlTooLong, Window, record_seed }
import ./helpers { at, fortnight, small, window, zone_seed }

// Plans by the small policy, whose ordinary plan at 1,000,000 expires at 1,010,000.
fn plan_until(cut_off: u32, ttl: u32 = 300, now: u32 = 1_000_000) -> Window {
  Planner.new(small).plan_until(at(now), ttl, 0, at(cut_off))
}

// Plans by the 14-day policy, for a record set whose seed draws 21,558 seconds of jitter.
fn jittered_until(cut_off: u32, now: u32 = 1_800_000_000) -> Window {
  seed = record_seed(zone_seed, "www.example.", 1)
  Planner.new(fortnight).plan_until(at(now), 300, seed, at(cut_off))
}

// Plans that a cut-off leaves alone.

test "a plan that expires at or before the cut-off is unchanged" {
  expect plan_until(each(1_020_000, 1_010_000)) == window(999_900, 1_009_400, 1_010_000)
}

test "a cut-off that's a month ahead leaves a 14-day plan unchanged" {
  expect jittered_until(1_802_592_000) == window(1_799_996_400, 1_800_924_942, 1_801_188_042)
}

test "a plan that only its jitter brings within the cut-off is unchanged" {
  expect jittered_until(1_801_188_042) == window(1_799_996_400, 1_800_924_942, 1_801_188_042)
}

// Plans that are cut short.

test "a plan that would run past the cut-off is cut short, and keeps its margins" {
  expect plan_until(1_009_999) == window(999_900, 1_009_399, 1_009_999)
  expect plan_until(1_005_000) == window(999_900, 1_004_400, 1_005_000)
  expect plan_until(1_005_000, ttl: 900) == window(999_900, 1_003_800, 1_005_000)
}

test "a plan that's cut short ends its own jitter before the cut-off" {
  expect jittered_until(1_801_188_041) == window(1_799_996_400, 1_800_903_383, 1_801_166_483)
  expect jittered_until(1_800_432_000) == window(1_799_996_400, 1_800_147_342, 1_800_410_442)
}

test "a plan is cut short on either side of the wrap" {
  expect plan_until(5_000, now: 4_294_967_236) == window(4_294_967_136, 4_400, 5_000)
  expect plan_until(4_294_967_000, now: 4_294_960_000)
    == window(4_294_959_900, 4_294_966_400, 4_294_967_000)
}

// Refusals.

test "a cut-off has passed unless it's from 1 to 2^31 - 1 seconds ahead" {
  expect plan_until(each(1_000_000, 999_999, 2_148_483_648)) fails CutOffError.passed
  expect plan_until(2_148_483_647) == window(999_900, 1_009_400, 1_010_000)
}

test "a time-to-live that's too long is refused, but a cut-off that has passed comes first" {
  expect plan_until(1_020_000, ttl: 9_700) fails TtlTooLong { ttl: 9_700, max_ttl: 9_699 }
  expect plan_until(999_999, ttl: 9_700) fails CutOffError.passed
}

test "a time-to-live that's too long is reported as that, even if the cut-off is too near" {
  ttl: u32 = each(9_700, 0x8000_0000, 0xffff_ffff)
  expect plan_until(1_000_001, ttl) fails TtlTooLong { ttl, max_ttl: 9_699 }
}

test "a cut-off is too near if the refresh time wouldn't be after now" {
  expect plan_until(1_000_601) == window(999_900, 1_000_001, 1_000_601)
  expect plan_until(each(1_000_600, 1_000_599, 1_000_300, 1_000_001)) fails CutOffError.too_near
}

test "a signature that was cut short can't be renewed once it's due" {
  plan = jittered_until(1_800_432_000)
  expect jittered_until(1_800_432_000, now: plan.refresh.value - 1).expiry == plan.expiry
  expect jittered_until(1_800_432_000, now: plan.refresh.value) fails CutOffError.too_near
}

test "a cut-off's error says why it was refused" {
  for error in CutOffError.all {
    expect "{error}" == match error {
      :passed => "the cut-off has passed"
      :too_near => "the cut-off is so near that the signature would be due as soon as it was made"
    }
  }
}
