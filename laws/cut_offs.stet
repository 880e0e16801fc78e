// What's promised to a signer that retires its key, by `plan_until` or by README.md's rule for
// schedules.

part of proved

// The arguments of one call of `plan_until`, but for its seed. Its times are real, and don't wrap.
pub data Retirement { planner: Planner, now: Moment, ttl: u32, cut_off: Moment }

fn Retirement.plan(self, seed: u64) -> Window {
  @planner.plan_until(Serial.at(@now), @ttl, seed, Serial.at(@cut_off))
}

// A retired key's signature isn't valid from the second after its cut-off, until the counter comes
// round to its inception again.
pub fn is_rejected_after_cut_off(retirement: Retirement, seed: u64, clock: Moment) -> Bool {
  require retirement.now.seconds() - retirement.cut_off.seconds() <= 1 << 31
  require retirement.cut_off.seconds() < clock.seconds()
  require clock.seconds() - retirement.now.seconds() < (1 << 32) - retirement.planner.policy.skew

  claim result

  plan = retirement.plan(seed) catch _ { return true }
  not plan.is_valid_at(Serial.at(clock))
}

// A cut-off neither changes nor refuses a plan that would have expired by then anyway.
pub fn keeps_plans_that_end_in_time(retirement: Retirement, seed: u64) -> Bool {
  require retirement.cut_off.seconds() - retirement.now.seconds() < 1 << 31

  claim result

  now = Serial.at(retirement.now)
  ordinary = retirement.planner.plan(now, retirement.ttl, seed) catch _ { return true }
  lifetime = now.seconds_until(ordinary.expiry) else return false
  if retirement.now.seconds() + lifetime > retirement.cut_off.seconds() { return true }
  plan = retirement.plan(seed) catch _ { return false }
  plan == ordinary
}

// A cut-off costs no cache its answer, and leaves no signature due in the second that it's made.
pub fn is_accepted_despite_cut_off(retirement: Retirement, seed: u64, answer: Answer) -> Bool {
  require retirement.now <= answer.served <= answer.used
  require answer.used.seconds() - answer.served.seconds() <= retirement.ttl
  require (answer.resolver_clock.seconds() - answer.used.seconds()).abs()
    <= retirement.planner.policy.skew

  claim result

  now = Serial.at(retirement.now)
  plan = retirement.plan(seed) catch _ { return true }
  wait = now.seconds_until(plan.refresh) else return false
  last_served = retirement.now.seconds() + wait + retirement.planner.policy.grace
  is_replaced = answer.served.seconds() > last_served
  not plan.is_due(now) and (is_replaced or plan.is_valid_at(Serial.at(answer.resolver_clock)))
}

// Two signatures that are cut short together come due exactly as far apart as their jitter is.
pub fn keeps_the_spread_when_cut_short(retirement: Retirement, seeds: [u64; 2]) -> Bool {
  claim result

  now = Serial.at(retirement.now)
  first = retirement.plan(seeds[0]) catch _ { return true }
  second = retirement.plan(seeds[1]) catch _ { return true }
  if first == retirement.planner.plan_despite_ttl(now, retirement.ttl, seeds[0]) { return true }
  if second == retirement.planner.plan_despite_ttl(now, retirement.ttl, seeds[1]) { return true }
  first_wait = now.seconds_until(first.refresh) else return false
  second_wait = now.seconds_until(second.refresh) else return false
  bound = retirement.planner.policy.max_jitter
  first_wait - second_wait == jitter.draw(seeds[1], bound) - jitter.draw(seeds[0], bound)
}

// README.md's rule for a scheduled signer, which otherwise uses its next key.
spec fn uses_old_key(signing: Signing, cut_off: Moment) -> Bool {
  signing.window.expiry.is_at_or_before(Serial.at(cut_off))
}

// The real time of a signing, in seconds since 1970.
spec fn signed_at(signing: Signing, now: Moment) -> Int {
  now.seconds() + elapsed(Serial.at(now), signing.time)
}

// The rule compares the window's expiry with the cut-off. If those two are 2^31 seconds or more
// apart, their 32-bit times can't show which is first, so the laws below promise nothing.
spec fn can_compare(signing: Signing, now: Moment, cut_off: Moment) -> Bool {
  expiry = signed_at(signing, now) + elapsed(signing.time, signing.window.expiry)
  (cut_off.seconds() - expiry).abs() < 1 << 31
}

// No new signature by the old key is valid after the cut-off, until the counter comes round to its
// inception again.
pub proof fn old_key_ends_by_cut_off(request: Request, rank: Size, cut_off: Moment, clock: Moment) {
  require cut_off.seconds() < clock.seconds()

  claim if request.schedule() returns schedule and schedule.signings.get(rank) is some(signing) {
    age = clock.seconds() - signed_at(signing, request.now) + request.planner.policy.skew
    if can_compare(signing, request.now, cut_off)
        and uses_old_key(signing, cut_off)
        and age < 1 << 32 {
      not signing.window.is_valid_at(Serial.at(clock))
    }
  }
}

// The next key isn't needed for a signing that's `validity` or more before the cut-off.
pub proof fn next_key_is_not_needed_early(request: Request, rank: Size, cut_off: Moment) {
  claim if request.schedule() returns schedule and schedule.signings.get(rank) is some(signing) {
    left = cut_off.seconds() - signed_at(signing, request.now)
    if can_compare(signing, request.now, cut_off) and left >= request.planner.policy.validity {
      uses_old_key(signing, cut_off)
    }
  }
}

// Once `max_jitter` more has gone by, every signing gets the next key.
pub proof fn next_key_takes_over(request: Request, rank: Size, cut_off: Moment) {
  claim if request.schedule() returns schedule and schedule.signings.get(rank) is some(signing) {
    policy = request.planner.policy
    left = cut_off.seconds() - signed_at(signing, request.now)
    if can_compare(signing, request.now, cut_off) and left < policy.validity - policy.max_jitter {
      not uses_old_key(signing, cut_off)
    }
  }
}
