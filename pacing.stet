// Decides when each record set of a zone is signed, within a limit for each minute. Every time here
// is a number of seconds from now, so the counter's wrap can't change an answer.

import ./serial_time { Span, max_span }

const minute = 60

// The most signings that one minute may have.
pub type Limit = u32 where it > 0

// The seconds until a present signature's refresh time, which are negative if that's past.
pub type RefreshTime = Int where -max_span <= it <= max_span

// A record set that's waiting to be signed. `age` is the seconds since its present signature's
// inception. If it's unsigned, it has no refresh time, and its age is 0.
pub data Job { position: Size, refresh: RefreshTime?, age: Span }

// Puts the unsigned first, and then the rest by refresh time. Ties go by position.
pub fn put_in_order(edit jobs: [Job]) {
  claim is_permutation(jobs, old jobs)
  claim jobs.sorted(goes_before)

  jobs.sort_by(job => job.order_key())
}

// An unsigned job sorts as if its refresh time were before any other.
fn Job.order_key(self) -> (Int, Size) { (@refresh else Int.min_value(), @position) }

// Says whether a signer that never paused would start the last of `count` jobs at a time that can
// still be compared with now. With no jobs there is no last one, so they fit.
pub fn can_fit(count: Size, limit: Limit) -> Bool {
  claim result == (count == 0 or turn(count - 1, limit) < 1 << 31)

  count == 0 or (count - 1) / limit <= max_span / minute
}

// Returns the seconds until each signing, if the jobs were signed in the order that's given.
pub fn waits(jobs: [Job], limit: Limit) -> List<Span> {
  require can_fit(jobs.size, limit)

  claim result.size == jobs.size
  claim every rank, job in jobs { has_its_time(result, rank, job, limit) }
  claim every rank in 0..jobs.size { leaves_room(result, rank, limit) }

  // A job has to leave room for those after it, so they're placed first.
  var waits = List<Span>.filled(jobs.size, 0)
  for rank, job in reverse jobs {
    // A job's time depends only on those after it, so once it's placed it stays right.
    invariant every done in rank..jobs.size { has_its_time(waits, done, jobs[done], limit) }

    invariant every done in rank..jobs.size { leaves_room(waits, done, limit) }

    // Those after it are no sooner than their turns, so making room never puts it before its own.
    prove turn(rank + 1, limit) >= turn(rank, limit)

    var wait = rank / limit * minute  // This is its turn if the signer never pauses.
    if job.refresh is some(refresh) and wait <= refresh {
      wait = refresh / minute * minute
      if waits.get(rank + 1) is some(next) { wait = min(wait, next) }

      // If it shared a minute with the job that's `limit` places on, that minute would be too full.
      if waits.get(rank + limit) is some(full) { wait = min(wait, full - minute) }
    }

    waits[rank] = wait
  }

  waits
}

// Takes jobs that are in order, with their waits, and moves each job to the wait that it's to have.
// Those that are on time share out their waits, so that it's the oldest signatures that go early.
// Going by refresh time alone, a job with a short life would be first again as soon as it was
// signed.
pub fn share_out(edit jobs: List<Job>, waits: [Span]) {
  require waits.size == jobs.size
  proved require is_queue(jobs) and never_fall(waits) and jobs.all_distinct(job => job.position)

  claim is_shared_out(jobs, old jobs, waits)

  give_latest_to_newest(edit jobs, waits)
  order_each_minute(edit jobs, waits)
}

// Gives each wait, latest first, to the newest job that has none yet and can wait that long.
fn give_latest_to_newest(edit jobs: List<Job>, waits: [Span]) {
  require waits.size == jobs.size
  proved require is_queue(jobs) and never_fall(waits)

  claim is_permutation(jobs, old jobs) and jobs.size == waits.size
  claim every rank, job in jobs { may_stand_in(job, (old jobs)[rank], waits[rank]) }
  claim every later in 0..jobs.size {
    every earlier in 0..later { is_fair(jobs[earlier], jobs[later], waits[later]) }
  }

  spec queue = jobs

  // The jobs from `next` on have joined the candidates. A job that isn't on time keeps its wait,
  // since it finds no candidates left, and no job before it can wait that long.
  var candidates = Heap<Job>(), next = jobs.size
  for rank, wait in reverse waits {
    invariant jobs.size == waits.size and 0 <= next <= rank and candidates.size == rank - next
    invariant every at in 0..rank { jobs[at] == queue[at] }
    invariant is_heap(candidates.items(), is_newer)
    invariant is_permutation(candidates.items() + jobs[rank..], queue[next..])

    // The candidates are just the jobs that could have had the last wait, and didn't get it.
    invariant every at in 0..rank {
      rank == jobs.size or queue[at].can_wait(waits[rank]) == (at >= next)
    }

    invariant every job in candidates.items() { rank < jobs.size and job.can_wait(waits[rank]) }

    // Each wait that's been given went to the newest job that could have it.
    invariant every done in rank..jobs.size { may_stand_in(jobs[done], queue[done], waits[done]) }
    invariant every done in rank..jobs.size {
      every job in candidates.items() { is_fair(job, jobs[done], waits[done]) }
    }

    invariant every done in rank..jobs.size {
      every earlier in rank..done { is_fair(jobs[earlier], jobs[done], waits[done]) }
    }

    spec before = next
    while next > rank or (next > 0 and jobs[next - 1].can_wait(wait)) {
      invariant 0 <= next <= before and candidates.size == rank + 1 - next
      invariant is_heap(candidates.items(), is_newer)
      invariant is_permutation(candidates.items() + jobs[rank + 1..], queue[next..])
      invariant every at in next..rank { queue[at].can_wait(wait) }
      invariant next >= rank or queue[rank].can_wait(wait)
      invariant every job in candidates.items() { may_stand_in(job, queue[rank], wait) }
      invariant every done in rank + 1..jobs.size {
        every job in candidates.items() { is_fair(job, jobs[done], waits[done]) }
      }

      next -= 1
      candidates.push(jobs[next], is_newer)
    }

    jobs[rank] = candidates.pop(is_newer) else panic("there's a candidate for each wait")
  }
}

fn Job.can_wait(self, wait: Span) -> Bool { @refresh is some(refresh) and wait <= refresh }

// Of two that are the same age, the one that's later in order counts as the newer.
fn is_newer(a: Job, b: Job) -> Bool {
  claim result == (a.age < b.age or (a.age == b.age and goes_before(b, a)))

  if a.age == b.age { a.order_key() > b.order_key() } else { a.age < b.age }
}

// Puts each minute's jobs back in order. Only those that are on time have moved, and they come last
// in their minute.
fn order_each_minute(edit jobs: List<Job>, waits: [Span]) {
  require waits.size == jobs.size
  proved require never_fall(waits) and jobs.all_distinct(job => job.position)
  proved require is_listed(jobs, waits, 0)

  claim jobs.size == waits.size and is_permutation(jobs, old jobs)
  claim every rank, job in jobs { may_stand_in(job, (old jobs)[rank], waits[rank]) }
  claim is_listed(jobs, waits, jobs.size)

  spec given = jobs
  var first = 0
  for last, wait in waits {
    invariant jobs.size == waits.size and 0 <= first <= last and (last < jobs.size or first == last)
    invariant is_permutation(jobs, given)
    invariant every rank in first..last {
      waits[rank] == waits[last] and is_on_time(jobs[rank], waits[rank])
    }

    invariant is_listed(jobs, waits, first)

    if jobs[last].can_wait(wait) and waits.get(last + 1) == wait { continue }
    spec before = jobs
    put_in_order(edit jobs[first..last + 1])
    prove is_permutation(jobs, before)
    prove every rank in first..last + 1 {
      any from in first..last + 1 { jobs[rank] == before[from] }
    }

    prove every rank in 0..jobs.size { may_stand_in(jobs[rank], before[rank], waits[rank]) }

    first = last + 1
  }
}

// The wait that a job would have if the signer worked from now, at the limit, without a pause.
pub spec fn turn(rank: Int, limit: Limit) -> Int { rank / limit * 60 }

// The job is signed at a minute's start, in order, and not in a minute that's full without it.
pub spec fn leaves_room(waits: [Int], rank: Int, limit: Limit) -> Bool {
  require 0 <= rank < waits.size

  waits[rank] % 60 == 0
    and waits[rank] >= turn(rank, limit)
    and (rank + 1 >= waits.size or waits[rank] <= waits[rank + 1])
    and (rank + limit >= waits.size or waits[rank] < waits[rank + limit])
}

// A job that's unsigned, or whose turn is too late, is signed in its turn. Any other is on time,
// and a minute later it would be late, out of order or over the limit.
pub spec fn has_its_time(waits: [Int], rank: Int, job: Job, limit: Limit) -> Bool {
  require 0 <= rank < waits.size

  if job.refresh is some(refresh) and turn(rank, limit) <= refresh {
    later = waits[rank] + 60
    waits[rank] <= refresh
      and (later > refresh
        or (rank + 1 < waits.size and later > waits[rank + 1])
        or (rank + limit < waits.size and later == waits[rank + limit]))
  } else {
    waits[rank] == turn(rank, limit)
  }
}

pub spec fn goes_before(a: Job, b: Job) -> Bool {
  if a.refresh == b.refresh { return a.position < b.position }
  first = a.refresh else return true
  b.refresh is some(second) and first < second
}

// A queue has its jobs in order, and no job twice.
pub spec fn is_queue(jobs: [Job]) -> Bool {
  every later in 0..jobs.size {
    every earlier in 0..later { goes_before(jobs[earlier], jobs[later]) }
  }
}

pub spec fn never_fall(waits: [Int]) -> Bool {
  every later in 0..waits.size {
    every earlier in 0..later { waits[earlier] <= waits[later] }
  }
}

// `queue` has the jobs in order, which decides the waits, and `listed` has them as they're signed.
pub spec fn is_timetable(listed: [Job], queue: [Job], waits: [Int], limit: Limit) -> Bool {
  is_queue(queue) and is_paced(queue, waits, limit) and is_shared_out(listed, queue, waits)
}

// With the jobs in the order of `queue`, each would have its wait, and leave room for the rest.
pub spec fn is_paced(queue: [Job], waits: [Int], limit: Limit) -> Bool {
  queue.size == waits.size and every rank, job in queue {
    waits[rank] < 1 << 31
      and leaves_room(waits, rank, limit)
      and has_its_time(waits, rank, job, limit)
  }
}

// `listed` has the jobs of `queue`, each moved to the rank of the wait that it's given.
pub spec fn is_shared_out(listed: [Job], queue: [Job], waits: [Int]) -> Bool {
  listed.size == waits.size
    and queue.size == waits.size
    and is_permutation(listed, queue)
    and (every rank, job in listed { may_stand_in(job, queue[rank], waits[rank]) })
    and is_listed(listed, waits, listed.size)
}

// The oldest have the earlier minutes, and each minute's jobs are in order. From the rank
// `unsorted` on, those that are on time only have to come last in their minute.
pub spec fn is_listed(jobs: [Job], waits: [Int], unsorted: Int) -> Bool {
  jobs.size == waits.size and every later in 0..jobs.size {
    every earlier in 0..later {
      if waits[earlier] != waits[later] {
        is_fair(jobs[earlier], jobs[later], waits[later])
      } else if earlier >= unsorted and is_on_time(jobs[earlier], waits[earlier]) {
        is_on_time(jobs[later], waits[later])
      } else {
        goes_before(jobs[earlier], jobs[later])
      }
    }
  }
}

pub spec fn is_on_time(job: Job, wait: Int) -> Bool {
  job.refresh is some(refresh) and wait <= refresh
}

// A wait that was on time for its `holder` goes to a job that it's on time for. Any other is kept.
pub spec fn may_stand_in(job: Job, holder: Job, wait: Int) -> Bool {
  if is_on_time(holder, wait) { is_on_time(job, wait) } else { job == holder }
}

// A job is only signed before another if it couldn't wait as long, or if it's no newer. Of two that
// are the same age, the one that's first in order counts as the older.
pub spec fn is_fair(earlier: Job, later: Job, wait: Int) -> Bool {
  not is_on_time(earlier, wait)
    or earlier.age > later.age
    or (earlier.age == later.age and not goes_before(later, earlier))
}
