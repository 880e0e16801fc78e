// Shares out the reserved times among the jobs that are on time, so that the oldest go early.

part of pacing

// Takes jobs that are in order, with their waits, and moves each job to the wait that it's to have.
// Those that are on time share out their waits, so that it's the oldest signatures that go early.
// Going by refresh time alone, a job with a short life would be first again as soon as it was
// signed.
fn share_out(edit jobs: List<Job>, waits: [Span]) {
  require waits.size == jobs.size
  proved require is_queue(jobs) and never_fall(waits) and jobs.all_distinct(job => job.position)

  claim is_shared_out(jobs, old jobs, waits)

  give_latest_to_newest(edit jobs, waits)
  order_each_minute(edit jobs, waits)
}

// `listed` has the jobs of `queue`, each moved to the rank of the wait that it's given.
pub spec fn is_shared_out(listed: [Job], queue: [Job], waits: [Int]) -> Bool {
  listed.size == waits.size
    and queue.size == waits.size
    and is_permutation(listed, queue)
    and (every rank, job in listed { may_stand_in(job, queue[rank], waits[rank]) })
    and has_oldest_first(listed, waits)
    and has_each_minute_in_order(listed, waits)
}

// A wait that was on time for its `holder` goes to a job that it's on time for. Any other is kept.
pub spec fn may_stand_in(job: Job, holder: Job, wait: Int) -> Bool {
  if is_on_time(holder, wait) { is_on_time(job, wait) } else { job == holder }
}

// Of two jobs in different minutes, the older has the earlier one, unless the newer couldn't wait.
spec fn has_oldest_first(jobs: [Job], waits: [Int]) -> Bool {
  jobs.size == waits.size and every later in 0..jobs.size {
    every earlier in 0..later {
      if waits[earlier] != waits[later] { is_fair(jobs[earlier], jobs[later], waits[later]) }
    }
  }
}

// A job is only signed before another if it couldn't wait as long, or if it's no newer. Of two that
// are the same age, the one that's first in order counts as the older.
pub spec fn is_fair(earlier: Job, later: Job, wait: Int) -> Bool {
  not is_on_time(earlier, wait)
    or earlier.age > later.age
    or (earlier.age == later.age and not goes_before(later, earlier))
}

spec fn has_each_minute_in_order(jobs: [Job], waits: [Int]) -> Bool {
  jobs.size == waits.size and every later in 0..jobs.size {
    every earlier in 0..later {
      if waits[earlier] == waits[later] { goes_before(jobs[earlier], jobs[later]) }
    }
  }
}

// Gives each wait, latest first, to the newest job that has none yet and can wait that long.
fn give_latest_to_newest(edit jobs: List<Job>, waits: [Span]) {
  require waits.size == jobs.size
  proved require is_queue(jobs) and never_fall(waits)

  claim is_permutation(jobs, old jobs) and jobs.size == waits.size
  claim every rank, job in jobs { may_stand_in(job, (old jobs)[rank], waits[rank]) }
  claim every later in 0..jobs.size {
    every earlier in 0..later { is_fair(jobs[earlier], jobs[later], waits[later]) }
  }

  spec queue = jobs

  // The jobs from `next` on have joined the candidates. A job that isn't on time keeps its wait,
  // since it finds no candidates left, and no job before it can wait that long.
  var candidates = Heap<Job>(), next = jobs.size
  for rank, wait in reverse waits {
    invariant jobs.size == waits.size and 0 <= next <= rank and candidates.size == rank - next
    invariant every at in 0..rank { jobs[at] == queue[at] }
    invariant is_heap(candidates.items(), is_newer)
    invariant is_permutation(candidates.items() + jobs[rank..], queue[next..])

    // The candidates are just the jobs that could have had the last wait, and didn't get it.
    invariant every at in 0..rank {
      rank == jobs.size or queue[at].can_wait(waits[rank]) == (at >= next)
    }

    invariant every job in candidates.items() { rank < jobs.size and job.can_wait(waits[rank]) }

    // Each wait that's been given went to the newest job that could have it.
    invariant every done in rank..jobs.size { may_stand_in(jobs[done], queue[done], waits[done]) }
    invariant every done in rank..jobs.size {
      every job in candidates.items() { is_fair(job, jobs[done], waits[done]) }
    }

    invariant every done in rank..jobs.size {
      every earlier in rank..done { is_fair(jobs[earlier], jobs[done], waits[done]) }
    }

    spec before = next
    while next > rank or (next > 0 and jobs[next - 1].can_wait(wait)) {
      invariant 0 <= next <= before and candidates.size == rank + 1 - next
      invariant is_heap(candidates.items(), is_newer)
      invariant is_permutation(candidates.items() + jobs[rank + 1..], queue[next..])
      invariant every at in next..rank { queue[at].can_wait(wait) }
      invariant next >= rank or queue[rank].can_wait(wait)
      invariant every job in candidates.items() { may_stand_in(job, queue[rank], wait) }
      invariant every done in rank + 1..jobs.size {
        every job in candidates.items() { is_fair(job, jobs[done], waits[done]) }
      }

      next -= 1
      candidates.push(jobs[next], is_newer)
    }

    jobs[rank] = candidates.pop(is_newer) else panic("there's a candidate for each wait")
  }
}

// Of two that are the same age, the one that's later in order counts as the newer.
fn is_newer(a: Job, b: Job) -> Bool {
  claim result == (a.age < b.age or (a.age == b.age and goes_before(b, a)))

  if a.age == b.age { a.order_key() > b.order_key() } else { a.age < b.age }
}

// Puts each minute's jobs back in order. Only those that are on time have moved, so only they
// need sorting.
fn order_each_minute(edit jobs: List<Job>, waits: [Span]) {
  require waits.size == jobs.size
  proved require never_fall(waits) and jobs.all_distinct(job => job.position)
  proved require has_oldest_first(jobs, waits) and has_on_time_last(jobs, waits)

  claim jobs.size == waits.size and is_permutation(jobs, old jobs)
  claim every rank, job in jobs { may_stand_in(job, (old jobs)[rank], waits[rank]) }
  claim has_oldest_first(jobs, waits) and has_each_minute_in_order(jobs, waits)

  spec given = jobs
  var first = 0
  for last, wait in waits {
    invariant jobs.size == waits.size and 0 <= first <= last and (last < jobs.size or first == last)
    invariant is_permutation(jobs, given)
    invariant every rank in first..last {
      waits[rank] == waits[last] and is_on_time(jobs[rank], waits[rank])
    }

    invariant has_oldest_first(jobs, waits) and has_on_time_last(jobs, waits)

    // The jobs before `first` are done, so each is in order with the rest of its minute.
    invariant every later in 0..jobs.size {
      every done in 0..min(first, later) {
        if waits[done] == waits[later] { goes_before(jobs[done], jobs[later]) }
      }
    }

    if jobs[last].can_wait(wait) and waits.get(last + 1) == wait { continue }
    spec before = jobs
    put_in_order(edit jobs[first..last + 1])
    prove is_permutation(jobs, before)
    prove every rank in first..last + 1 {
      any from in first..last + 1 { jobs[rank] == before[from] }
    }

    prove every rank in 0..jobs.size { may_stand_in(jobs[rank], before[rank], waits[rank]) }

    first = last + 1
  }
}

// What's known of a minute before it's sorted: the jobs that aren't on time come first, in order.
spec fn has_on_time_last(jobs: [Job], waits: [Int]) -> Bool {
  jobs.size == waits.size and every later in 0..jobs.size {
    every earlier in 0..later {
      if waits[earlier] == waits[later] {
        if is_on_time(jobs[earlier], waits[earlier]) {
          is_on_time(jobs[later], waits[later])
        } else {
          goes_before(jobs[earlier], jobs[later])
        }
      }
    }
  }
}
