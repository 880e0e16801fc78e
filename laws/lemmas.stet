// Steps in the proofs of laws/schedules.stet, nearly all about lists of jobs. None is a promise.

part of proved

// The job at `rank` is on time if its turn is, and is otherwise signed in that turn.
spec fn keeps_its_turn(listed: [Job], waits: [Int], limit: Limit, rank: Int) -> Bool {
  require 0 <= rank < listed.size and listed.size == waits.size

  job = listed[rank]
  turn = pacing.turn(listed.count(other => pacing.goes_before(other, job)), limit)
  if pacing.is_on_time(job, turn) {
    pacing.is_on_time(job, waits[rank])
  } else {
    waits[rank] == turn
  }
}

// A job's rank in the queue is the number of jobs that go before it, however they're listed.
proof fn goes_by_its_turn(listed: [Job], queue: [Job], waits: [Int], limit: Limit, rank: Int) {
  require pacing.is_timetable(listed, queue, waits, limit) and 0 <= rank < listed.size

  claim keeps_its_turn(listed, waits, limit, rank)

  job = listed[rank]
  prove queue.has(job)
  prove queue.all_distinct(each => each)
  permutation_distinct(listed, queue, each => each)
  if queue.find(job) is some(at) {
    prove queue[..at].count(other => pacing.goes_before(other, job)) == at
    prove queue[at..].count(other => pacing.goes_before(other, job)) == 0
    prove queue.count(other => pacing.goes_before(other, job)) == at
    prove listed.count(other => pacing.goes_before(other, job)) == at
    prove pacing.may_stand_in(listed[at], queue[at], waits[at])
    prove pacing.may_stand_in(job, queue[rank], waits[rank])
  }
}

// If each wait leaves room, none is shorter than one before it.
proof fn keeps_waits_in_order(waits: [Int], limit: Limit) {
  require every rank in 0..waits.size { pacing.leaves_room(waits, rank, limit) }

  claim pacing.never_fall(waits)
}

// If each wait leaves room, none comes up more often than the limit.
proof fn fills_no_minute_over(waits: [Int], limit: Limit, wait: Int) {
  require every rank in 0..waits.size { pacing.leaves_room(waits, rank, limit) }

  claim waits.count(each => each == wait) <= limit

  if waits.find_where(each => each == wait) is some(first) {
    end = min(first + limit, waits.size)
    prove every rank in end..waits.size { waits[rank] > wait }
    prove waits[..first].count(each => each == wait) == 0
    prove waits[end..].count(each => each == wait) == 0
  }
}

// A signature that spans less than half a cycle is valid at each real time within it.
proof fn is_valid_in_real_time(signature: Signature, now: Moment, clock: Moment) {
  spec age = elapsed(signature.inception, Serial.at(now))
  spec left = elapsed(Serial.at(now), signature.expiry)

  claim if age + left < 1 << 31 and -age <= clock.seconds() - now.seconds() <= left {
    signature.inception.is_at_or_before(Serial.at(clock))
      and Serial.at(clock).is_at_or_before(signature.expiry)
  }
}

// No record set that `plan` accepts is left out.
proof fn is_signed_if_accepted(request: Request, position: Size) {
  require position < request.zone.size and request.zone[position].ttl <= request.planner.max_ttl()

  claim if request.schedule() returns schedule {
    schedule.signings.any(signing => signing.position == position)
  }

  if request.schedule() returns schedule {
    // It's counted once, and not among the refusals.
    prove schedule.signings.count(signing => signing.position == position)
        + schedule.refusals.count(refusal => refusal.position == position)
      == 1
  }
}

// The rules leave no choice of who's signed when.
proof fn has_one_timetable(
  a: [Job],
  b: [Job],
  a_queue: [Job],
  b_queue: [Job],
  a_waits: [Int],
  b_waits: [Int],
  limit: Limit,
) {
  require pacing.is_timetable(a, a_queue, a_waits, limit)
  require pacing.is_timetable(b, b_queue, b_waits, limit)
  require (every job in a { b.has(job) }) and every job in b { a.has(job) }

  claim a == b and a_waits == b_waits

  prove every job in a_queue { b_queue.has(job) }

  same_members_sorted(a_queue, b_queue, pacing.goes_before)
  has_one_pace(a_waits, b_waits, a_queue, limit, 0)
  prove a_waits == b_waits
  prove pacing.never_fall(a_waits)
  has_one_listing(a, b, a_queue, a_waits, 0)
}

// The rules for times leave no choice.
proof fn has_one_pace(a: [Int], b: [Int], queue: [Job], limit: Limit, from: Int) {
  require a.size == queue.size and b.size == queue.size and 0 <= from <= a.size
  require every rank, job in queue {
    pacing.leaves_room(a, rank, limit)
      and pacing.has_its_time(a, rank, job, limit)
      and pacing.leaves_room(b, rank, limit)
      and pacing.has_its_time(b, rank, job, limit)
  }

  decreases a.size - from

  claim every rank in from..a.size { a[rank] == b[rank] }

  if from < a.size { has_one_pace(a, b, queue, limit, from + 1) }
}

// Both listings share out one queue's waits by the rules.
spec fn are_both_shared_out(a: [Job], b: [Job], queue: [Job], waits: [Int]) -> Bool {
  pacing.never_fall(waits)
    and pacing.is_shared_out(a, queue, waits)
    and pacing.is_shared_out(b, queue, waits)
    and a.all_distinct(job => job)
    and b.all_distinct(job => job)
    and (every job in a { b.has(job) })
    and every job in b { a.has(job) }
}

// The rules for sharing leave no choice.
proof fn has_one_listing(a: [Job], b: [Job], queue: [Job], waits: [Int], from: Int) {
  require are_both_shared_out(a, b, queue, waits) and 0 <= from <= a.size
  decreases a.size - from

  claim every rank in from..a.size { a[rank] == b[rank] }

  if from < a.size {
    has_one_listing(a, b, queue, waits, from + 1)
    keeps_its_minute(a, b, queue, waits, from)
    keeps_its_minute(b, a, queue, waits, from)
  }
}

// If two listings agree after `rank`, the job that one has there is in the same minute of the
// other.
proof fn keeps_its_minute(a: [Job], b: [Job], queue: [Job], waits: [Int], rank: Int) {
  require are_both_shared_out(a, b, queue, waits) and 0 <= rank < a.size
  require every later in rank + 1..a.size { a[later] == b[later] }

  claim any at in 0..rank + 1 { b[at] == a[rank] and waits[at] == waits[rank] }

  if b.find(a[rank]) is some(at)
      and waits[at] < waits[rank]
      and waits.find_where(wait => wait == waits[rank]) is some(first) {
    // If it were earlier there, some other job would have moved the opposite way, and each of the
    // two would be newer than the other.
    prove every i in first..rank + 1 { a[first..rank + 1].has(b[i]) } by {
      if a.find(b[i]) is some(j) {
        prove j >= first or pacing.is_fair(a[j], a[rank], waits[rank])
        prove pacing.is_fair(b[at], b[i], waits[rank])
      }
    }

    pigeonhole(b[first..rank + 1], job => job, a[first..rank + 1])
  }
}
