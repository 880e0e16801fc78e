// Checks that signatures which are made at once come due over all of the policy's jitter.

import sigwindow { Planner, Policy, record_seed }
import ./helpers { at, day, fortnight, hour }

const signatures = 2_000
const slices = 20

type Seeding = row_number | short_name | long_shared_start | long_shared_end

// With a row number and a dot, this makes a name of nearly the 255 bytes that DNS allows.
const long_part: Text = ("x".repeat(59) + ".").repeat(4)

fn seed_of(seeding: Seeding, row: Int) -> u64 {
  match seeding {
    :row_number => u64(row)
    :short_name => record_seed(7, "host{row}.example.", 1)
    :long_shared_start => record_seed(7, "{long_part}{row}.", 1)
    :long_shared_end => record_seed(7, "{row}.{long_part}", 1)
  }
}

// Cuts the jitter's range into equal slices, and expects each to have about its share of `waits`.
fn expect_even_spread(waits: [Int], longest_wait: Int, max_jitter: Int) {
  var due_by_slice = List.filled(slices, 0)
  for wait in waits {
    jitter = longest_wait - wait
    expect 0 <= jitter <= max_jitter
    due_by_slice[jitter * slices / (max_jitter + 1)] += 1
  }

  // A share is 100, and a fair draw almost never strays from that by half.
  expect due_by_slice.all(count => 50 < count < 150)
}

// The margins and an hour's time-to-live leave a day's wait at the greatest jitter.
fn policy_with(max_jitter: u32) -> Policy {
  Policy { validity: max_jitter + day + 3 * hour, max_jitter, skew: hour, grace: hour }
}

const bounds: List<u32> = [599, hour, 65_536, day, 2 * day, 30 * day, 2_000_000_000]
const now = at(0xffff_0000)

test "ten thousand signatures made at once come due over the whole range of jitter" {
  planner = Planner.new(fortnight)
  seeding: Seeding = each(:short_name, :row_number)
  var due_by_minute = Map<u32, Int>()
  for row in 0..10_000 {
    plan = planner.plan(at(0), hour, seed_of(seeding, row))
    due_by_minute.increment(plan.refresh.value / 60)
  }

  // There are 720 minutes, so each has about 14, and a fair draw almost never puts 36 in one.
  expect due_by_minute.size >= 720
  expect due_by_minute.all((_, count) => count < 36)
}

test "plans spread over the whole of a small or a large bound" {
  planner = Planner.new(policy_with(each(bounds)))
  seeding = each(Seeding.all)
  var waits = List<Int>()
  for row in 0..signatures {
    plan = planner.plan(now, hour, seed_of(seeding, row))
    waits.push(now.seconds_until(plan.refresh) else panic("a new signature is already due"))
  }

  expect_even_spread(waits, planner.policy.max_jitter + day, planner.policy.max_jitter)
}

test "windows that only the opt-out allows spread as well" {
  planner = Planner.new(policy_with(each(bounds)))
  ttl: u32 = each(planner.max_ttl() + 1, 7 * day, 0xffff_ffff)
  var waits = List<Int>()
  for row in 0..signatures {
    plan = planner.plan_despite_ttl(now, ttl, u64(row))
    waits.push(now.seconds_until(plan.refresh) else panic("a new signature is already due"))
  }

  expect_even_spread(waits, planner.policy.max_jitter + day + hour, planner.policy.max_jitter)
}

test "plans that are cut short spread as well" {
  // Even the earliest ordinary expiry is after the cut-off, so every plan is cut short.
  policy = policy_with(each(599, hour, day, 30 * day, 1_000_000_000))
  planner = Planner.new(Policy { ..policy, validity: policy.validity + policy.max_jitter + 1 })
  cut_off = now.plus(policy.validity)
  var waits = List<Int>()
  for row in 0..signatures {
    plan = planner.plan_until(now, hour, u64(row), cut_off)
    waits.push(now.seconds_until(plan.refresh) else panic("a new signature is already due"))
  }

  expect_even_spread(waits, policy.max_jitter + day, policy.max_jitter)
}

test "no minute is crowded when only some plans are cut short, or some are too near" {
  planner = Planner.new(Policy { ..fortnight, grace: hour })
  cut_off = now.plus(each(14 * day - hour, 14 * day - 6 * hour, 9 * hour, 3 * hour + 600))
  var due_by_minute = Map<u32, Int>()
  for row in 0..10_000 {
    plan = planner.plan_until(now, hour, u64(row), cut_off) catch :too_near { continue }
    due_by_minute.increment(plan.refresh.value / 60)
  }

  // A minute has about 14, or 28 where plans that were cut short fall among those that weren't.
  expect due_by_minute.size >= 10
  expect due_by_minute.all((_, count) => count < 56)
}
