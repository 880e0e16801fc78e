// Decides when each record set of a zone is signed, within a limit for each minute. Every time here
// is a number of seconds from now, so the counter's wrap can't change an answer.

import ./serial_time { Span, max_span }

const minute = 60

// The most signings that one minute may have.
pub type Limit = u32 where it > 0

// The seconds until a present signature's refresh time, which are negative if that's past.
pub type Deadline = Int where -max_span <= it <= max_span

// A record set that's waiting to be signed. `age` is the seconds since its present signature's
// inception. If it's unsigned, it has no deadline, and its age is 0.
pub data Job { position: Size, deadline: Deadline?, age: Span }

// Puts the unsigned first, and then the rest by deadline. Ties go by position.
pub fn put_in_order(edit jobs: [Job]) {
  claim is_permutation(jobs, old jobs)
  claim jobs.sorted(goes_before)

  jobs.sort_by(job => (job.urgency(), job.position))
}

fn Job.urgency(self) -> Int { @deadline else Int.min_value() }

// Says whether a signer that never paused would start the last of `count` jobs at a time that can
// still be compared with now.
pub fn can_fit(count: Size, limit: Limit) -> Bool {
  claim result == (count == 0 or turn(count - 1, limit) < 1 << 31)

  (count - 1) / limit <= max_span / minute
}

// Returns the seconds until each signing, if the jobs were signed in the order that's given.
pub fn waits(jobs: [Job], limit: Limit) -> List<Span> {
  require can_fit(jobs.size, limit)

  claim result.size == jobs.size
  claim every rank, job in jobs { has_its_time(result, rank, job.deadline, limit) }
  claim every rank in 0..jobs.size { leaves_room(result, rank, limit) }

  // A job has to leave room for those after it, so they're placed first.
  var waits = List<Span>.filled(jobs.size, 0)
  for rank, job in reverse jobs {
    // A job's time depends only on those after it, so once it's placed it stays right.
    invariant every done in rank..jobs.size {
      has_its_time(waits, done, jobs[done].deadline, limit)
    }

    invariant every done in rank..jobs.size { leaves_room(waits, done, limit) }

    // Those after it are no sooner than their turns, so making room never puts it before its own.
    prove turn(rank + 1, limit) >= turn(rank, limit)

    var wait = rank / limit * minute  // This is its turn if the signer never pauses.
    if job.deadline is some(deadline) and wait <= deadline {
      wait = deadline / minute * minute
      if waits.get(rank + 1) is some(next) { wait = min(wait, next) }

      // If it shared a minute with the job that's `limit` places on, that minute would be too full.
      if waits.get(rank + limit) is some(full) { wait = min(wait, full - minute) }
    }

    waits[rank] = wait
  }

  waits
}

// Takes jobs that are in order, with their waits, and moves each job to the wait that it's to have.
// Those that are on time share out their waits, so that it's the oldest signatures that go early.
// Going by deadline alone, a job with a short life would be first again as soon as it was signed.
pub fn share_out(edit jobs: List<Job>, waits: [Span]) {
  require waits.size == jobs.size

  give_latest_to_newest(edit jobs, waits)
  order_each_minute(edit jobs, waits)
}

fn give_latest_to_newest(edit jobs: List<Job>, waits: [Span]) {
  require waits.size == jobs.size

  // The jobs from `next` on have joined the candidates. A job that isn't on time keeps its wait,
  // since it finds no candidates left, and no job before it can wait that long.
  var candidates = Heap<Job>(), next = jobs.size
  for rank, wait in reverse waits {
    while next > rank or (next > 0 and jobs[next - 1].can_wait(wait)) {
      next -= 1
      candidates.push(jobs[next], is_newer)
    }

    jobs[rank] = candidates.pop(is_newer) else panic("there's a candidate for each wait")
  }
}

fn Job.can_wait(self, wait: Span) -> Bool { @deadline is some(due) and wait <= due }

// Of two that are the same age, the one that's later in order counts as the newer.
fn is_newer(a: Job, b: Job) -> Bool {
  (a.age, b.urgency(), b.position) < (b.age, a.urgency(), a.position)
}

fn order_each_minute(edit jobs: List<Job>, waits: [Span]) {
  require waits.size == jobs.size

  var first = 0
  for last, wait in waits {
    if waits.get(last + 1) == wait { continue }
    put_in_order(edit jobs[first..last + 1])
    first = last + 1
  }
}

// The wait that a job would have if the signer worked from now, at the limit, without a pause.
pub spec fn turn(rank: Int, limit: Limit) -> Int { rank / limit * 60 }

// The job is signed at a minute's start, in order, and not in a minute that's full without it.
pub spec fn leaves_room(waits: [Int], rank: Int, limit: Limit) -> Bool {
  require 0 <= rank < waits.size

  waits[rank] % 60 == 0
    and waits[rank] >= turn(rank, limit)
    and (rank + 1 >= waits.size or waits[rank] <= waits[rank + 1])
    and (rank + limit >= waits.size or waits[rank] < waits[rank + limit])
}

// A job that's unsigned, or whose turn is too late, is signed in its turn. Any other is on time,
// and a minute later it would be late, out of order or over the limit.
pub spec fn has_its_time(waits: [Int], rank: Int, deadline: Int?, limit: Limit) -> Bool {
  require 0 <= rank < waits.size

  if deadline is some(due) and turn(rank, limit) <= due {
    later = waits[rank] + 60
    waits[rank] <= due
      and (later > due
        or (rank + 1 < waits.size and later > waits[rank + 1])
        or (rank + limit < waits.size and later == waits[rank + limit]))
  } else {
    waits[rank] == turn(rank, limit)
  }
}

pub spec fn goes_before(a: Job, b: Job) -> Bool {
  if a.deadline == b.deadline { return a.position < b.position }
  first = a.deadline else return true
  b.deadline is some(second) and first < second
}
