// Laws about several calls. This file is only here for its proofs, and can't be imported.

must be proved

import ./jitter
import ./pacing { Job, Limit }
import ./serial_time { elapsed }
import ./sigwindow {
  Planner, RecordSet, Schedule, Serial, Signature, Window, job_for, jobs_of, record_seed, waits_of,
}

// Serial comparison agrees with real time, whichever side of a wrap the two moments fall on.
pub proof fn serial_order_is_real_order(earlier: Moment, later: Moment) {
  require 0 < later.seconds() - earlier.seconds() < 1 << 31

  claim Serial.at(earlier).is_before(Serial.at(later))
  claim not Serial.at(later).is_at_or_before(Serial.at(earlier))
  claim Serial.at(earlier).seconds_until(Serial.at(later)) == later.seconds() - earlier.seconds()
}

// The life of one answer, in real time, which doesn't wrap.
pub data Answer { signed: Moment, served: Moment, used: Moment, resolver_clock: Moment }

// No resolver rejects an answer for its times, from the moment that it's signed until the last
// cached copy is dropped.
pub fn is_accepted(planner: Planner, ttl: u32, seed: u64, answer: Answer) -> Bool {
  require answer.signed <= answer.served <= answer.used
  require answer.used.seconds() - answer.served.seconds() <= ttl
  require (answer.resolver_clock.seconds() - answer.used.seconds()).abs() <= planner.policy.skew

  claim result

  now = Serial.at(answer.signed)
  plan = planner.plan(now, ttl, seed) catch _ { return true }  // Nothing is signed.
  wait = now.seconds_until(plan.refresh) else return false
  is_replaced = answer.served.seconds() > answer.signed.seconds() + wait + planner.policy.grace
  is_replaced or plan.is_valid_at(Serial.at(answer.resolver_clock))
}

// A signature isn't due before its refresh time, and is from then on, until the counter comes round
// to its inception again.
pub fn is_due_on_time(
  planner: Planner,
  ttl: u32,
  seed: u64,
  signed: Moment,
  asked: Moment,
) -> Bool {
  require 0 <= asked.seconds() - signed.seconds() < (1 << 32) - planner.policy.skew

  claim result

  now = Serial.at(signed)
  plan = planner.plan(now, ttl, seed) catch _ { return true }
  wait = now.seconds_until(plan.refresh) else return false
  wait > 0 and plan.is_due(Serial.at(asked)) == (asked.seconds() >= signed.seconds() + wait)
}

// The opt-out gives up nothing but caches. An answer that's used as soon as it's served is
// accepted, from the moment that it's signed until the grace period ends.
pub fn is_accepted_uncached(planner: Planner, ttl: u32, seed: u64, answer: Answer) -> Bool {
  require answer.signed <= answer.served and answer.served == answer.used
  require (answer.resolver_clock.seconds() - answer.used.seconds()).abs() <= planner.policy.skew

  claim result

  now = Serial.at(answer.signed)
  plan = planner.plan_despite_ttl(now, ttl, seed)
  wait = now.seconds_until(plan.refresh) else return false
  is_replaced = answer.served.seconds() > answer.signed.seconds() + wait + planner.policy.grace
  is_replaced or plan.is_valid_at(Serial.at(answer.resolver_clock))
}

// The opt-out's signatures come due on time too, and never in the second that they're made.
pub fn is_due_on_time_despite_ttl(
  planner: Planner,
  ttl: u32,
  seed: u64,
  signed: Moment,
  asked: Moment,
) -> Bool {
  require 0 <= asked.seconds() - signed.seconds() < (1 << 32) - planner.policy.skew

  claim result

  now = Serial.at(signed)
  plan = planner.plan_despite_ttl(now, ttl, seed)
  wait = now.seconds_until(plan.refresh) else return false
  wait > 0 and plan.is_due(Serial.at(asked)) == (asked.seconds() >= signed.seconds() + wait)
}

// Under one policy, a seed gives the same lifetime, and so the same jitter, whatever the time and
// the time-to-live.
pub fn has_same_jitter(planner: Planner, seed: u64, times: [Serial; 2], ttls: [u32; 2]) -> Bool {
  claim result

  first = planner.plan(times[0], ttls[0], seed) catch _ { return true }
  second = planner.plan(times[1], ttls[1], seed) catch _ { return true }
  times[0].seconds_until(first.expiry) == times[1].seconds_until(second.expiry)
}

// So does the opt-out, whether or not `plan` would refuse either time-to-live.
pub fn has_same_jitter_despite_ttl(
  planner: Planner,
  seed: u64,
  times: [Serial; 2],
  ttls: [u32; 2],
) -> Bool {
  claim result

  first = planner.plan_despite_ttl(times[0], ttls[0], seed)
  second = planner.plan_despite_ttl(times[1], ttls[1], seed)
  times[0].seconds_until(first.expiry) == times[1].seconds_until(second.expiry)
}

// Planning loses none of the spread: two signatures that are made together, with one time-to-live,
// come due exactly as far apart as their seeds' jitter is. By `keeps_safe_plans`, that's true of
// `plan` too.
pub fn keeps_the_spread(planner: Planner, now: Serial, ttl: u32, seeds: [u64; 2]) -> Bool {
  claim result

  first = planner.plan_despite_ttl(now, ttl, seeds[0])
  second = planner.plan_despite_ttl(now, ttl, seeds[1])
  first_wait = now.seconds_until(first.refresh) else return false
  second_wait = now.seconds_until(second.refresh) else return false
  bound = planner.policy.max_jitter
  first_wait - second_wait == jitter.draw(seeds[1], bound) - jitter.draw(seeds[0], bound)
}

// The opt-out changes no plan that would have been made without it.
pub fn keeps_safe_plans(planner: Planner, now: Serial, ttl: u32, seed: u64) -> Bool {
  claim result

  plan = planner.plan(now, ttl, seed) catch _ { return true }
  planner.plan_despite_ttl(now, ttl, seed) == plan
}

// The arguments of one call of `plan_until`, but for its seed. Its times are real, and don't wrap.
pub data Retirement { planner: Planner, now: Moment, ttl: u32, cut_off: Moment }

fn Retirement.plan(self, seed: u64) -> Window {
  @planner.plan_until(Serial.at(@now), @ttl, seed, Serial.at(@cut_off))
}

// A retired key's signature isn't valid from the second after its cut-off, until the counter comes
// round to its inception again.
pub fn is_rejected_after_cut_off(retirement: Retirement, seed: u64, clock: Moment) -> Bool {
  require retirement.now.seconds() - retirement.cut_off.seconds() <= 1 << 31
  require retirement.cut_off.seconds() < clock.seconds()
  require clock.seconds() - retirement.now.seconds() < (1 << 32) - retirement.planner.policy.skew

  claim result

  plan = retirement.plan(seed) catch _ { return true }
  not plan.is_valid_at(Serial.at(clock))
}

// A cut-off neither changes nor refuses a plan that would have expired by then anyway.
pub fn keeps_plans_that_end_in_time(retirement: Retirement, seed: u64) -> Bool {
  require retirement.cut_off.seconds() - retirement.now.seconds() < 1 << 31

  claim result

  now = Serial.at(retirement.now)
  ordinary = retirement.planner.plan(now, retirement.ttl, seed) catch _ { return true }
  lifetime = now.seconds_until(ordinary.expiry) else return false
  if retirement.now.seconds() + lifetime > retirement.cut_off.seconds() { return true }
  plan = retirement.plan(seed) catch _ { return false }
  plan == ordinary
}

// A cut-off costs no cache its answer, and leaves no signature due in the second that it's made.
pub fn is_accepted_despite_cut_off(retirement: Retirement, seed: u64, answer: Answer) -> Bool {
  require retirement.now <= answer.served <= answer.used
  require answer.used.seconds() - answer.served.seconds() <= retirement.ttl
  require (answer.resolver_clock.seconds() - answer.used.seconds()).abs()
    <= retirement.planner.policy.skew

  claim result

  now = Serial.at(retirement.now)
  plan = retirement.plan(seed) catch _ { return true }
  wait = now.seconds_until(plan.refresh) else return false
  last_served = retirement.now.seconds() + wait + retirement.planner.policy.grace
  is_replaced = answer.served.seconds() > last_served
  not plan.is_due(now) and (is_replaced or plan.is_valid_at(Serial.at(answer.resolver_clock)))
}

// Two signatures that are cut short together come due exactly as far apart as their jitter is.
pub fn keeps_the_spread_when_cut_short(retirement: Retirement, seeds: [u64; 2]) -> Bool {
  claim result

  now = Serial.at(retirement.now)
  first = retirement.plan(seeds[0]) catch _ { return true }
  second = retirement.plan(seeds[1]) catch _ { return true }
  if first == retirement.planner.plan_despite_ttl(now, retirement.ttl, seeds[0]) { return true }
  if second == retirement.planner.plan_despite_ttl(now, retirement.ttl, seeds[1]) { return true }
  first_wait = now.seconds_until(first.refresh) else return false
  second_wait = now.seconds_until(second.refresh) else return false
  bound = retirement.planner.policy.max_jitter
  first_wait - second_wait == jitter.draw(seeds[1], bound) - jitter.draw(seeds[0], bound)
}

// The arguments of one call of `schedule`.
pub data Request {
  planner: Planner,
  now: Moment,
  zone_seed: u64,
  limit: u32,
  zone: List<RecordSet>,
}

fn Request.schedule(self) -> Schedule {
  @planner.schedule(Serial.at(@now), @zone_seed, @limit, @zone)
}

// Every scheduled window is the ordinary plan at its time, so all of the laws above hold of it.
pub fn is_ordinary_plan(request: Request, rank: Size) -> Bool {
  claim result

  schedule = request.schedule() catch _ { return true }
  signing = schedule.signings.get(rank) else return true
  records = request.zone.get(signing.position) else return false
  seed = record_seed(request.zone_seed, records.owner, records.record_type)
  plan = request.planner.plan(signing.time, records.ttl, seed) catch _ { return false }
  signing.window == plan
}

// A signing is only marked late or at risk if a signer that never paused would get to it no sooner.
pub fn is_late_only_if_busy(request: Request, rank: Size) -> Bool {
  claim result

  schedule = request.schedule() catch _ { return true }
  signing = schedule.signings.get(rank) else return true
  wait = Serial.at(request.now).seconds_until(signing.time) else return false
  signing.mark == :on_time or wait == rank / request.limit * 60
}

// Ages change no mark. A signing is on time exactly if its turn is, counting those that are ahead
// of it by refresh time, and any other is made in that turn.
pub proof fn is_marked_by_its_turn(request: Request, rank: Size) {
  claim if request.schedule() returns schedule and schedule.signings.get(rank) is some(signing) {
    now = Serial.at(request.now)
    listed = jobs_of(schedule.signings, request.planner.policy, now, request.zone)
    turn = listed.count(job => pacing.goes_before(job, listed[rank])) / request.limit * 60
    if pacing.is_on_time(listed[rank], turn) {
      signing.mark == :on_time
    } else {
      signing.mark != :on_time and elapsed(now, signing.time) == turn
    }
  }

  if request.schedule() returns schedule and schedule.signings.get(rank) is some(signing) {
    now = Serial.at(request.now)
    listed = jobs_of(schedule.signings, request.planner.policy, now, request.zone)
    waits = waits_of(schedule.signings, now)
    prove every queue: List<Job> {
      if pacing.is_timetable(listed, queue, waits, request.limit) {
        keeps_its_turn(listed, waits, request.limit, rank)
      }
    } by {
      goes_by_its_turn(listed, queue, waits, request.limit, rank)
    }

    prove (signing.mark == :on_time) == pacing.is_on_time(listed[rank], waits[rank])
  }
}

spec fn keeps_its_turn(listed: [Job], waits: [Int], limit: Limit, rank: Int) -> Bool {
  require 0 <= rank < listed.size and listed.size == waits.size

  job = listed[rank]
  turn = pacing.turn(listed.count(other => pacing.goes_before(other, job)), limit)
  if pacing.is_on_time(job, turn) {
    pacing.is_on_time(job, waits[rank])
  } else {
    waits[rank] == turn
  }
}

// A job's rank in the queue is the number of jobs that go before it, however they're listed.
proof fn goes_by_its_turn(listed: [Job], queue: [Job], waits: [Int], limit: Limit, rank: Int) {
  require pacing.is_timetable(listed, queue, waits, limit) and 0 <= rank < listed.size

  claim keeps_its_turn(listed, waits, limit, rank)

  job = listed[rank]
  prove queue.has(job)
  prove queue.all_distinct(each => each)
  permutation_distinct(listed, queue, each => each)
  if queue.find(job) is some(at) {
    prove queue[..at].count(other => pacing.goes_before(other, job)) == at
    prove queue[at..].count(other => pacing.goes_before(other, job)) == 0
    prove queue.count(other => pacing.goes_before(other, job)) == at
    prove listed.count(other => pacing.goes_before(other, job)) == at
    prove pacing.may_stand_in(listed[at], queue[at], waits[at])
    prove pacing.may_stand_in(job, queue[rank], waits[rank])
  }
}

// No signature is replaced in an earlier minute than an older one, if both are on time and would
// still be with their times swapped. So a fresh signature never takes the minute that an old one
// needs.
pub fn replaces_the_oldest_first(request: Request, ranks: [Size; 2]) -> Bool {
  claim result

  schedule = request.schedule() catch _ { return true }
  first = schedule.signings.get(ranks[0]) else return true
  second = schedule.signings.get(ranks[1]) else return true
  if first.mark != :on_time or second.mark != :on_time { return true }
  if not first.time.is_before(second.time) { return true }

  records = request.zone.get(first.position) else return false
  replaced_first = records.signature else return false
  replaced_second = request.zone.get(second.position)?.signature else return false
  policy = request.planner.policy
  left = second.time.seconds_until(replaced_first.expiry) else return true
  if left < Int(policy.skew) + records.ttl + policy.grace { return true }  // It couldn't wait.

  first_age = replaced_first.inception.seconds_until(Serial.at(request.now)) else return false
  second_age = replaced_second.inception.seconds_until(Serial.at(request.now)) else return false
  spec now = Serial.at(request.now)
  spec listed = jobs_of(schedule.signings, policy, now, request.zone)
  spec waits = waits_of(schedule.signings, now)
  prove waits[ranks[0]] == elapsed(now, first.time) and waits[ranks[1]] == elapsed(now, second.time)
  prove waits[ranks[0]] < waits[ranks[1]]
  prove pacing.never_fall(waits)
  prove pacing.is_fair(listed[ranks[0]], listed[ranks[1]], waits[ranks[1]])
  prove pacing.is_on_time(listed[ranks[0]], waits[ranks[1]])
  first_age >= second_age
}

// Unless its mark warns otherwise, no resolver rejects the present signature, from now until the
// last copy that was served before its replacement is dropped.
pub fn is_accepted_until_replaced(request: Request, rank: Size, answer: Answer) -> Bool {
  require request.now <= answer.served <= answer.used
  require (answer.resolver_clock.seconds() - answer.used.seconds()).abs()
    <= request.planner.policy.skew

  claim result

  schedule = request.schedule() catch _ { return true }
  signing = schedule.signings.get(rank) else return true
  if signing.mark is :unsigned | :at_risk { return true }
  records = request.zone.get(signing.position) else return false
  present = records.signature else return false

  wait = Serial.at(request.now).seconds_until(signing.time) else return false
  is_replaced = answer.served.seconds() > request.now.seconds() + wait
  is_dropped = answer.used.seconds() > answer.served.seconds() + records.ttl
  clock = Serial.at(answer.resolver_clock)
  is_replaced
    or is_dropped
    or (present.inception.is_at_or_before(clock) and clock.is_at_or_before(present.expiry))
}

// A scheduled signer uses its old key if the window expires at or before the cut-off. No such
// signature is valid after the cut-off, until the counter comes round to its inception again. The
// next key isn't needed until `validity` before the cut-off, and takes over within `max_jitter`.
pub fn retires_its_key(request: Request, rank: Size, cut_off: Moment, clock: Moment) -> Bool {
  require cut_off.seconds() < clock.seconds()

  claim result

  schedule = request.schedule() catch _ { return true }
  signing = schedule.signings.get(rank) else return true
  wait = Serial.at(request.now).seconds_until(signing.time) else return false
  lifetime = signing.time.seconds_until(signing.window.expiry) else return false
  signed = request.now.seconds() + wait

  // They have no order.
  if (cut_off.seconds() - signed - lifetime).abs() >= 1 << 31 { return true }

  policy = request.planner.policy
  left = cut_off.seconds() - signed
  if not signing.window.expiry.is_at_or_before(Serial.at(cut_off)) { return left < policy.validity }

  has_come_round = clock.seconds() - signed >= (1 << 32) - Int(policy.skew)
  left >= Int(policy.validity) - policy.max_jitter
    and (has_come_round or not signing.window.is_valid_at(Serial.at(clock)))
}

// The signer is never given more than its limit at once. Other signings are whole minutes away.
pub proof fn keeps_to_the_limit(request: Request, time: Serial) {
  claim if request.schedule() returns schedule {
    schedule.signings.count(signing => signing.time == time) <= request.limit
  }

  if request.schedule() returns schedule {
    now = Serial.at(request.now)
    waits = waits_of(schedule.signings, now)
    wait = elapsed(now, time)
    fills_no_minute_over(waits, request.limit, wait)
  }
}

proof fn fills_no_minute_over(waits: [Int], limit: Limit, wait: Int) {
  require every rank in 0..waits.size { pacing.leaves_room(waits, rank, limit) }

  claim waits.count(each => each == wait) <= limit

  if waits.find_where(each => each == wait) is some(first) {
    end = min(first + limit, waits.size)
    prove every rank in end..waits.size { waits[rank] > wait }
    prove waits[..first].count(each => each == wait) == 0
    prove waits[end..].count(each => each == wait) == 0
  }
}

// Moving now and every present signature round the counter, by one amount, changes no order, mark
// or wait. Nor does changing the seeds.
pub proof fn ignores_the_wrap(a: Request, b: Request) {
  require a.planner == b.planner and a.limit == b.limit and a.zone.size == b.zone.size
  require every at, records in a.zone {
    records.ttl == b.zone[at].ttl
      and is_moved(records.signature, a.now, b.zone[at].signature, b.now)
  }

  claim if a.schedule() returns first and b.schedule() returns second {
    first.signings.size == second.signings.size and every rank, signing in first.signings {
      moved = second.signings[rank]
      signing.position == moved.position
        and signing.mark == moved.mark
        and elapsed(Serial.at(a.now), signing.time) == elapsed(Serial.at(b.now), moved.time)
    }
  }

  if a.schedule() returns first and b.schedule() returns second {
    policy = a.planner.policy
    prove every at in 0..a.zone.size {
      job_for(at, policy, Serial.at(a.now), a.zone) == job_for(at, policy, Serial.at(b.now), b.zone)
    }

    listed = jobs_of(first.signings, policy, Serial.at(a.now), a.zone)
    moved = jobs_of(second.signings, policy, Serial.at(b.now), b.zone)
    waits = waits_of(first.signings, Serial.at(a.now))
    moved_waits = waits_of(second.signings, Serial.at(b.now))
    prove every job in listed { moved.has(job) } by { is_signed_if_accepted(b, job.position) }
    prove every job in moved { listed.has(job) } by { is_signed_if_accepted(a, job.position) }
    prove every queue: List<Job> {
      every moved_queue: List<Job> {
        if pacing.is_timetable(listed, queue, waits, a.limit)
            and pacing.is_timetable(moved, moved_queue, moved_waits, a.limit) {
          listed == moved and waits == moved_waits
        }
      }
    } by {
      has_one_timetable(listed, moved, queue, moved_queue, waits, moved_waits, a.limit)
    }

    prove listed == moved and waits == moved_waits
  }
}

spec fn is_moved(before: Signature?, from: Moment, after: Signature?, to: Moment) -> Bool {
  first = before else return after is none
  second = after else return false
  shift = elapsed(Serial.at(from), Serial.at(to))
  elapsed(first.inception, second.inception) == shift
    and elapsed(first.expiry, second.expiry) == shift
}

// No record set that `plan` accepts is left out.
proof fn is_signed_if_accepted(request: Request, position: Size) {
  require position < request.zone.size and request.zone[position].ttl <= request.planner.max_ttl()

  claim if request.schedule() returns schedule {
    schedule.signings.any(signing => signing.position == position)
  }

  if request.schedule() returns schedule {
    prove every refusal in schedule.refusals { refusal.position != position }
    prove schedule.refusals.count(refusal => refusal.position == position) == 0
    prove schedule.signings.count(signing => signing.position == position) == 1
  }
}

// The rules for times leave no choice.
proof fn has_one_pace(a: [Int], b: [Int], queue: [Job], limit: Limit, from: Int) {
  require a.size == queue.size and b.size == queue.size and 0 <= from <= a.size
  require every rank, job in queue {
    pacing.leaves_room(a, rank, limit)
      and pacing.has_its_time(a, rank, job, limit)
      and pacing.leaves_room(b, rank, limit)
      and pacing.has_its_time(b, rank, job, limit)
  }

  decreases a.size - from

  claim every rank in from..a.size { a[rank] == b[rank] }

  if from < a.size { has_one_pace(a, b, queue, limit, from + 1) }
}

// The rules leave no choice of who's signed when.
proof fn has_one_timetable(
  a: [Job],
  b: [Job],
  a_queue: [Job],
  b_queue: [Job],
  a_waits: [Int],
  b_waits: [Int],
  limit: Limit,
) {
  require pacing.is_timetable(a, a_queue, a_waits, limit)
  require pacing.is_timetable(b, b_queue, b_waits, limit)
  require (every job in a { b.has(job) }) and every job in b { a.has(job) }

  claim a == b and a_waits == b_waits

  prove every job in a_queue { b_queue.has(job) }

  same_members_sorted(a_queue, b_queue, pacing.goes_before)
  has_one_pace(a_waits, b_waits, a_queue, limit, 0)
  prove a_waits == b_waits
  prove pacing.never_fall(a_waits)
  has_one_listing(a, b, a_queue, a_waits, 0)
}

// Both listings share out one queue's waits by the rules.
spec fn are_both_shared_out(a: [Job], b: [Job], queue: [Job], waits: [Int]) -> Bool {
  pacing.never_fall(waits)
    and pacing.is_shared_out(a, queue, waits)
    and pacing.is_shared_out(b, queue, waits)
    and a.all_distinct(job => job)
    and b.all_distinct(job => job)
    and (every job in a { b.has(job) })
    and every job in b { a.has(job) }
}

proof fn has_one_listing(a: [Job], b: [Job], queue: [Job], waits: [Int], from: Int) {
  require are_both_shared_out(a, b, queue, waits) and 0 <= from <= a.size
  decreases a.size - from

  claim every rank in from..a.size { a[rank] == b[rank] }

  if from < a.size {
    has_one_listing(a, b, queue, waits, from + 1)
    keeps_its_minute(a, b, queue, waits, from)
    keeps_its_minute(b, a, queue, waits, from)
  }
}

// If two listings agree after `rank`, the job that one has there is in the same minute of the
// other.
proof fn keeps_its_minute(a: [Job], b: [Job], queue: [Job], waits: [Int], rank: Int) {
  require are_both_shared_out(a, b, queue, waits) and 0 <= rank < a.size
  require every later in rank + 1..a.size { a[later] == b[later] }

  claim any at in 0..rank + 1 { b[at] == a[rank] and waits[at] == waits[rank] }

  if b.find(a[rank]) is some(at)
      and waits[at] < waits[rank]
      and waits.find_where(wait => wait == waits[rank]) is some(first) {
    // If it were earlier there, some other job would have moved the opposite way, and each of the
    // two would be newer than the other.
    prove every i in first..rank + 1 { a[first..rank + 1].has(b[i]) } by {
      if a.find(b[i]) is some(j) {
        prove j >= first or pacing.is_on_time(b[i], waits[rank])
        prove j >= first or pacing.is_fair(a[j], a[rank], waits[rank])
        prove pacing.is_fair(b[at], b[i], waits[rank])
      }
    }

    pigeonhole(b[first..rank + 1], job => job, a[first..rank + 1])
  }
}
