// What's promised of times, and of the plans that `plan` and `plan_despite_ttl` make.

part of proved

// Serial comparison agrees with real time, whichever side of a wrap the two moments fall on.
pub proof fn serial_order_is_real_order(earlier: Moment, later: Moment) {
  require 0 < later.seconds() - earlier.seconds() < 1 << 31

  claim Serial.at(earlier).is_before(Serial.at(later))
  claim not Serial.at(later).is_at_or_before(Serial.at(earlier))
  claim Serial.at(earlier).seconds_until(Serial.at(later)) == later.seconds() - earlier.seconds()
}

// The life of one answer, in real time, which doesn't wrap.
pub data Answer { signed: Moment, served: Moment, used: Moment, resolver_clock: Moment }

// No resolver rejects an answer for its times, from the moment that it's signed until the last
// cached copy is dropped.
pub fn is_accepted(planner: Planner, ttl: u32, seed: u64, answer: Answer) -> Bool {
  require answer.signed <= answer.served <= answer.used
  require answer.used.seconds() - answer.served.seconds() <= ttl
  require (answer.resolver_clock.seconds() - answer.used.seconds()).abs() <= planner.policy.skew

  claim result

  now = Serial.at(answer.signed)
  plan = planner.plan(now, ttl, seed) catch _ { return true }  // Nothing is signed.
  wait = now.seconds_until(plan.refresh) else return false
  is_replaced = answer.served.seconds() > answer.signed.seconds() + wait + planner.policy.grace
  is_replaced or plan.is_valid_at(Serial.at(answer.resolver_clock))
}

// A signature isn't due before its refresh time, and is from then on, until the counter comes round
// to its inception again.
pub fn is_due_on_time(
  planner: Planner,
  ttl: u32,
  seed: u64,
  signed: Moment,
  asked: Moment,
) -> Bool {
  require 0 <= asked.seconds() - signed.seconds() < (1 << 32) - planner.policy.skew

  claim result

  now = Serial.at(signed)
  plan = planner.plan(now, ttl, seed) catch _ { return true }
  wait = now.seconds_until(plan.refresh) else return false
  wait > 0 and plan.is_due(Serial.at(asked)) == (asked.seconds() >= signed.seconds() + wait)
}

// The opt-out gives up nothing but caches. An answer that's used as soon as it's served is
// accepted, from the moment that it's signed until the grace period ends.
pub fn is_accepted_uncached(planner: Planner, ttl: u32, seed: u64, answer: Answer) -> Bool {
  require answer.signed <= answer.served and answer.served == answer.used
  require (answer.resolver_clock.seconds() - answer.used.seconds()).abs() <= planner.policy.skew

  claim result

  now = Serial.at(answer.signed)
  plan = planner.plan_despite_ttl(now, ttl, seed)
  wait = now.seconds_until(plan.refresh) else return false
  is_replaced = answer.served.seconds() > answer.signed.seconds() + wait + planner.policy.grace
  is_replaced or plan.is_valid_at(Serial.at(answer.resolver_clock))
}

// The opt-out's signatures come due on time too, and never in the second that they're made.
pub fn is_due_on_time_despite_ttl(
  planner: Planner,
  ttl: u32,
  seed: u64,
  signed: Moment,
  asked: Moment,
) -> Bool {
  require 0 <= asked.seconds() - signed.seconds() < (1 << 32) - planner.policy.skew

  claim result

  now = Serial.at(signed)
  plan = planner.plan_despite_ttl(now, ttl, seed)
  wait = now.seconds_until(plan.refresh) else return false
  wait > 0 and plan.is_due(Serial.at(asked)) == (asked.seconds() >= signed.seconds() + wait)
}

// Under one policy, a seed gives the same lifetime, and so the same jitter, whatever the time and
// the time-to-live.
pub fn has_same_jitter(planner: Planner, seed: u64, times: [Serial; 2], ttls: [u32; 2]) -> Bool {
  claim result

  first = planner.plan(times[0], ttls[0], seed) catch _ { return true }
  second = planner.plan(times[1], ttls[1], seed) catch _ { return true }
  times[0].seconds_until(first.expiry) == times[1].seconds_until(second.expiry)
}

// So does the opt-out, whether or not `plan` would refuse either time-to-live.
pub fn has_same_jitter_despite_ttl(
  planner: Planner,
  seed: u64,
  times: [Serial; 2],
  ttls: [u32; 2],
) -> Bool {
  claim result

  first = planner.plan_despite_ttl(times[0], ttls[0], seed)
  second = planner.plan_despite_ttl(times[1], ttls[1], seed)
  times[0].seconds_until(first.expiry) == times[1].seconds_until(second.expiry)
}

// Planning loses none of the spread: two signatures that are made together, with one time-to-live,
// come due exactly as far apart as their seeds' jitter is. By `keeps_safe_plans`, that's true of
// `plan` too.
pub fn keeps_the_spread(planner: Planner, now: Serial, ttl: u32, seeds: [u64; 2]) -> Bool {
  claim result

  first = planner.plan_despite_ttl(now, ttl, seeds[0])
  second = planner.plan_despite_ttl(now, ttl, seeds[1])
  first_wait = now.seconds_until(first.refresh) else return false
  second_wait = now.seconds_until(second.refresh) else return false
  bound = planner.policy.max_jitter
  first_wait - second_wait == jitter.draw(seeds[1], bound) - jitter.draw(seeds[0], bound)
}

// The opt-out changes no plan that would have been made without it.
pub fn keeps_safe_plans(planner: Planner, now: Serial, ttl: u32, seed: u64) -> Bool {
  claim result

  plan = planner.plan(now, ttl, seed) catch _ { return true }
  planner.plan_despite_ttl(now, ttl, seed) == plan
}
