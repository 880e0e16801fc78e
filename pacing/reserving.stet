// Reserves a time for each job in a queue, as late as its refresh time and the limit allow.

part of pacing

const minute = 60

// The most signings that one minute may have.
pub type Limit = u32 where it > 0

// The wait that a job would have if the signer worked from now, at the limit, without a pause.
pub spec fn turn(rank: Int, limit: Limit) -> Int { rank / limit * 60 }

// Says whether a signer that never paused would start the last of `count` jobs at a time that can
// still be compared with now. With no jobs there is no last one, so they fit.
pub fn can_fit(count: Size, limit: Limit) -> Bool {
  claim result == (count == 0 or turn(count - 1, limit) < 1 << 31)

  count == 0 or (count - 1) / limit <= max_span / minute
}

// Returns the wait that each job reserves, if they're signed in the order that's given.
fn reserve_times(jobs: [Job], limit: Limit) -> List<Span> {
  require can_fit(jobs.size, limit)

  claim result.size == jobs.size
  claim every rank, job in jobs { has_its_time(result, rank, job, limit) }
  claim every rank in 0..jobs.size { leaves_room(result, rank, limit) }

  // A job has to leave room for those after it, so they're placed first.
  var waits = List<Span>.filled(jobs.size, 0)
  for rank, job in reverse jobs {
    // A job's time depends only on those after it, so once it's placed it stays right.
    invariant every done in rank..jobs.size { has_its_time(waits, done, jobs[done], limit) }

    invariant every done in rank..jobs.size { leaves_room(waits, done, limit) }

    // Those after it are no sooner than their turns, so making room never puts it before its own.
    prove turn(rank + 1, limit) >= turn(rank, limit)

    var wait = rank / limit * minute  // This is its turn if the signer never pauses.
    if job.refresh is some(refresh) and wait <= refresh {
      wait = refresh / minute * minute
      if waits.get(rank + 1) is some(next) { wait = min(wait, next) }

      // If it shared a minute with the job that's `limit` places on, that minute would be too full.
      if waits.get(rank + limit) is some(full) { wait = min(wait, full - minute) }
    }

    waits[rank] = wait
  }

  waits
}

// With the jobs in the order of `queue`, each would have its wait, and leave room for the rest.
pub spec fn is_paced(queue: [Job], waits: [Int], limit: Limit) -> Bool {
  queue.size == waits.size and every rank, job in queue {
    waits[rank] < 1 << 31
      and leaves_room(waits, rank, limit)
      and has_its_time(waits, rank, job, limit)
  }
}

// The job is signed at a minute's start, in order, and not in a minute that's full without it.
pub spec fn leaves_room(waits: [Int], rank: Int, limit: Limit) -> Bool {
  require 0 <= rank < waits.size

  waits[rank] % 60 == 0
    and waits[rank] >= turn(rank, limit)
    and (rank + 1 >= waits.size or waits[rank] <= waits[rank + 1])
    and (rank + limit >= waits.size or waits[rank] < waits[rank + limit])
}

// A job that's unsigned, or whose turn is too late, is signed in its turn. Any other is on time,
// and a minute later it would be late, out of order or over the limit.
pub spec fn has_its_time(waits: [Int], rank: Int, job: Job, limit: Limit) -> Bool {
  require 0 <= rank < waits.size

  if job.refresh is some(refresh) and turn(rank, limit) <= refresh {
    later = waits[rank] + 60
    waits[rank] <= refresh
      and (later > refresh
        or (rank + 1 < waits.size and later > waits[rank + 1])
        or (rank + limit < waits.size and later == waits[rank + limit]))
  } else {
    waits[rank] == turn(rank, limit)
  }
}

// No wait is shorter than one before it, which follows from `leaves_room`.
pub spec fn never_fall(waits: [Int]) -> Bool {
  every later in 0..waits.size {
    every earlier in 0..later { waits[earlier] <= waits[later] }
  }
}
