// What's promised of times, and of the plans that `plan` and `plan_despite_ttl` make.

part of proved

// Serial comparison agrees with real time, whichever side of a wrap the two moments fall on.
pub proof fn serial_order_is_real_order(earlier: Moment, later: Moment) {
  require 0 < later.seconds() - earlier.seconds() < 1 << 31

  claim Serial.at(earlier).is_before(Serial.at(later))
  claim not Serial.at(later).is_at_or_before(Serial.at(earlier))
  claim Serial.at(earlier).seconds_until(Serial.at(later)) == later.seconds() - earlier.seconds()
}

// A signer that makes its plans by `plan_despite_ttl` if it opts out, and otherwise by `plan`. So a
// law that takes one is proved of both calls.
pub data Signer { planner: Planner, opts_out: Bool }

fn Signer.plan(self, now: Serial, ttl: u32, seed: u64) -> Window {
  if @opts_out { @planner.plan_despite_ttl(now, ttl, seed) } else { @planner.plan(now, ttl, seed) }
}

// The life of one answer, in real time, which doesn't wrap.
pub data Answer { signed: Moment, served: Moment, used: Moment, resolver_clock: Moment }

// No resolver rejects an answer for its times, from the moment that it's signed until the last
// cached copy is dropped. The opt-out gives up nothing but caches, so there that holds of an answer
// that's used as soon as it's served.
pub fn is_accepted(signer: Signer, ttl: u32, seed: u64, answer: Answer) -> Bool {
  require answer.signed <= answer.served <= answer.used
  require answer.used.seconds() - answer.served.seconds() <= if signer.opts_out { 0 } else { ttl }
  require (answer.resolver_clock.seconds() - answer.used.seconds()).abs()
    <= signer.planner.policy.skew

  claim result

  now = Serial.at(answer.signed)
  plan = signer.plan(now, ttl, seed) catch _ { return true }  // Nothing is signed.
  wait = now.seconds_until(plan.refresh) else return false
  last_served = answer.signed.seconds() + wait + signer.planner.policy.grace
  is_replaced = answer.served.seconds() > last_served
  is_replaced or plan.is_valid_at(Serial.at(answer.resolver_clock))
}

// A signature isn't due before its refresh time, and is from then on, until the counter comes round
// to its inception again. It's never due in the second that it's made.
pub fn is_due_on_time(signer: Signer, ttl: u32, seed: u64, signed: Moment, asked: Moment) -> Bool {
  require 0 <= asked.seconds() - signed.seconds() < (1 << 32) - signer.planner.policy.skew

  claim result

  now = Serial.at(signed)
  plan = signer.plan(now, ttl, seed) catch _ { return true }
  wait = now.seconds_until(plan.refresh) else return false
  wait > 0 and plan.is_due(Serial.at(asked)) == (asked.seconds() >= signed.seconds() + wait)
}

// Under one policy, a seed gives the same lifetime, and so the same jitter, whatever the time and
// the time-to-live.
pub fn has_same_jitter(signer: Signer, seed: u64, times: [Serial; 2], ttls: [u32; 2]) -> Bool {
  claim result

  first = signer.plan(times[0], ttls[0], seed) catch _ { return true }
  second = signer.plan(times[1], ttls[1], seed) catch _ { return true }
  times[0].seconds_until(first.expiry) == times[1].seconds_until(second.expiry)
}

// Planning loses none of the spread: two signatures that are made together, with one time-to-live,
// come due exactly as far apart as their seeds' jitter is.
pub fn keeps_the_spread(signer: Signer, now: Serial, ttl: u32, seeds: [u64; 2]) -> Bool {
  claim result

  first = signer.plan(now, ttl, seeds[0]) catch _ { return true }
  second = signer.plan(now, ttl, seeds[1]) catch _ { return true }
  first_wait = now.seconds_until(first.refresh) else return false
  second_wait = now.seconds_until(second.refresh) else return false
  bound = signer.planner.policy.max_jitter
  first_wait - second_wait == jitter.draw(seeds[1], bound) - jitter.draw(seeds[0], bound)
}

// The opt-out changes no plan that would have been made without it.
pub fn keeps_safe_plans(planner: Planner, now: Serial, ttl: u32, seed: u64) -> Bool {
  claim result

  plan = planner.plan(now, ttl, seed) catch _ { return true }
  planner.plan_despite_ttl(now, ttl, seed) == plan
}
