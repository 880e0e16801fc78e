// What's promised of schedules, besides the claims on `schedule` itself.

part of proved

// The arguments of one call of `schedule`.
pub data Request {
  planner: Planner,
  now: Moment,
  zone_seed: u64,
  limit: u32,
  zone: List<RecordSet>,
}

fn Request.schedule(self) -> Schedule {
  @planner.schedule(Serial.at(@now), @zone_seed, @limit, @zone)
}

// Every scheduled window is the ordinary plan at its time, so all of the laws of plans hold of it.
pub fn is_ordinary_plan(request: Request, rank: Size) -> Bool {
  claim result

  schedule = request.schedule() catch _ { return true }
  signing = schedule.signings.get(rank) else return true
  records = request.zone.get(signing.position) else return false
  seed = record_seed(request.zone_seed, records.owner, records.record_type)
  plan = request.planner.plan(signing.time, records.ttl, seed) catch _ { return false }
  signing.window == plan
}

// A signing is only marked late or at risk if a signer that never paused would get to it no sooner.
pub fn is_late_only_if_busy(request: Request, rank: Size) -> Bool {
  claim result

  schedule = request.schedule() catch _ { return true }
  signing = schedule.signings.get(rank) else return true
  wait = Serial.at(request.now).seconds_until(signing.time) else return false
  signing.mark == :on_time or wait == rank / request.limit * 60
}

// Ages change no mark. A signing is on time exactly if its turn is, counting those that are ahead
// of it by refresh time, and any other is made in that turn.
pub proof fn is_marked_by_its_turn(request: Request, rank: Size) {
  claim if request.schedule() returns schedule and schedule.signings.get(rank) is some(signing) {
    now = Serial.at(request.now)
    listed = jobs_of(schedule.signings, request.planner.policy, now, request.zone)
    turn = listed.count(job => pacing.goes_before(job, listed[rank])) / request.limit * 60
    if pacing.is_on_time(listed[rank], turn) {
      signing.mark == :on_time
    } else {
      signing.mark != :on_time and elapsed(now, signing.time) == turn
    }
  }

  if request.schedule() returns schedule and schedule.signings.get(rank) is some(signing) {
    now = Serial.at(request.now)
    listed = jobs_of(schedule.signings, request.planner.policy, now, request.zone)
    waits = waits_of(schedule.signings, now)
    prove every queue: List<Job> {
      if pacing.is_timetable(listed, queue, waits, request.limit) {
        keeps_its_turn(listed, waits, request.limit, rank)
      }
    } by {
      goes_by_its_turn(listed, queue, waits, request.limit, rank)
    }

    prove (signing.mark == :on_time) == pacing.is_on_time(listed[rank], waits[rank])
  }
}

// No signature is replaced in an earlier minute than an older one, if both are on time and would
// still be with their times swapped. So a fresh signature never takes the minute that an old one
// needs.
pub fn replaces_the_oldest_first(request: Request, ranks: [Size; 2]) -> Bool {
  claim result

  schedule = request.schedule() catch _ { return true }
  first = schedule.signings.get(ranks[0]) else return true
  second = schedule.signings.get(ranks[1]) else return true
  if first.mark != :on_time or second.mark != :on_time { return true }
  if not first.time.is_before(second.time) { return true }

  records = request.zone.get(first.position) else return false
  replaced_first = records.signature else return false
  replaced_second = request.zone.get(second.position)?.signature else return false
  policy = request.planner.policy
  left = second.time.seconds_until(replaced_first.expiry) else return true
  if left < Int(policy.skew) + records.ttl + policy.grace { return true }  // It couldn't wait.

  first_age = replaced_first.inception.seconds_until(Serial.at(request.now)) else return false
  second_age = replaced_second.inception.seconds_until(Serial.at(request.now)) else return false
  spec now = Serial.at(request.now)
  spec listed = jobs_of(schedule.signings, policy, now, request.zone)
  spec waits = waits_of(schedule.signings, now)

  // The first job could have had the second's wait, so fairness makes it the older.
  prove listed[ranks[0]] == job_for(first.position, policy, now, request.zone)
  prove elapsed(now, replaced_first.expiry) == elapsed(now, second.time) + left
  prove waits[ranks[0]] == elapsed(now, first.time) and waits[ranks[1]] == elapsed(now, second.time)
  proof keeps_waits_in_order(waits, request.limit)
  prove pacing.is_fair(listed[ranks[0]], listed[ranks[1]], waits[ranks[1]])
  first_age >= second_age
}

// Unless its mark warns otherwise, no resolver rejects the present signature, from now until the
// last copy that was served before its replacement is dropped.
pub fn is_accepted_until_replaced(request: Request, rank: Size, answer: Answer) -> Bool {
  require request.now <= answer.served <= answer.used
  require (answer.resolver_clock.seconds() - answer.used.seconds()).abs()
    <= request.planner.policy.skew

  claim result

  schedule = request.schedule() catch _ { return true }
  signing = schedule.signings.get(rank) else return true
  if signing.mark is :unsigned | :at_risk { return true }
  records = request.zone.get(signing.position) else return false
  present = records.signature else return false

  wait = Serial.at(request.now).seconds_until(signing.time) else return false
  is_replaced = answer.served.seconds() > request.now.seconds() + wait
  is_dropped = answer.used.seconds() > answer.served.seconds() + records.ttl
  clock = Serial.at(answer.resolver_clock)

  // The mark leaves room for the time-to-live and the skew margin, so the clock is in the window.
  proof is_valid_in_real_time(present, request.now, answer.resolver_clock)

  is_replaced
    or is_dropped
    or (present.inception.is_at_or_before(clock) and clock.is_at_or_before(present.expiry))
}

// The signer is never given more than its limit at once. Other signings are whole minutes away.
pub proof fn keeps_to_the_limit(request: Request, time: Serial) {
  claim if request.schedule() returns schedule {
    schedule.signings.count(signing => signing.time == time) <= request.limit
  }

  if request.schedule() returns schedule {
    now = Serial.at(request.now)
    waits = waits_of(schedule.signings, now)
    wait = elapsed(now, time)
    fills_no_minute_over(waits, request.limit, wait)
  }
}

// Moving now and every present signature round the counter, by one amount, changes no order, mark
// or wait. Nor does changing the seeds.
pub proof fn ignores_the_wrap(a: Request, b: Request) {
  require a.planner == b.planner and a.limit == b.limit and a.zone.size == b.zone.size
  require every at, records in a.zone {
    records.ttl == b.zone[at].ttl
      and is_moved(records.signature, a.now, b.zone[at].signature, b.now)
  }

  claim if a.schedule() returns first and b.schedule() returns second {
    first.signings.size == second.signings.size and every rank, signing in first.signings {
      moved = second.signings[rank]
      signing.position == moved.position
        and signing.mark == moved.mark
        and elapsed(Serial.at(a.now), signing.time) == elapsed(Serial.at(b.now), moved.time)
    }
  }

  if a.schedule() returns first and b.schedule() returns second {
    policy = a.planner.policy
    prove every at in 0..a.zone.size {
      job_for(at, policy, Serial.at(a.now), a.zone) == job_for(at, policy, Serial.at(b.now), b.zone)
    }

    listed = jobs_of(first.signings, policy, Serial.at(a.now), a.zone)
    moved = jobs_of(second.signings, policy, Serial.at(b.now), b.zone)
    waits = waits_of(first.signings, Serial.at(a.now))
    moved_waits = waits_of(second.signings, Serial.at(b.now))
    prove every job in listed { moved.has(job) } by { is_signed_if_accepted(b, job.position) }
    prove every job in moved { listed.has(job) } by { is_signed_if_accepted(a, job.position) }
    prove every queue: List<Job> {
      every moved_queue: List<Job> {
        if pacing.is_timetable(listed, queue, waits, a.limit)
            and pacing.is_timetable(moved, moved_queue, moved_waits, a.limit) {
          listed == moved and waits == moved_waits
        }
      }
    } by {
      has_one_timetable(listed, moved, queue, moved_queue, waits, moved_waits, a.limit)
    }

    prove listed == moved and waits == moved_waits
  }
}

spec fn is_moved(before: Signature?, from: Moment, after: Signature?, to: Moment) -> Bool {
  first = before else return after is none
  second = after else return false
  shift = elapsed(Serial.at(from), Serial.at(to))
  elapsed(first.inception, second.inception) == shift
    and elapsed(first.expiry, second.expiry) == shift
}
