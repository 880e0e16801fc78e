// Decides when each record set of a zone is signed, within a limit for each minute. Every time here
// is a number of seconds from now, so the counter's wrap can't change an answer. A signing's time
// is called its wait.

part pacing/reserving, pacing/sharing

import ./serial_time { Span, max_span }

// The seconds until a present signature's refresh time, which are negative if that's past.
pub type RefreshTime = Int where -max_span <= it <= max_span

// A record set that's waiting to be signed. `age` is the seconds since its present signature's
// inception. If it's unsigned, it has no refresh time, and its age is 0.
pub data Job { position: Size, refresh: RefreshTime?, age: Span }

// Says whether a signing after `wait` would be on time. Claims say that by `is_on_time`.
fn Job.can_wait(self, wait: Span) -> Bool { @refresh is some(refresh) and wait <= refresh }

pub spec fn is_on_time(job: Job, wait: Int) -> Bool {
  job.refresh is some(refresh) and wait <= refresh
}

// Puts the jobs in the order to sign them, and returns each one's wait.
pub fn make_timetable(edit jobs: List<Job>, limit: Limit) -> List<Span> {
  require can_fit(jobs.size, limit)
  proved require jobs.all_distinct(job => job.position)

  claim is_permutation(jobs, old jobs)
  claim any queue: List<Job> { is_timetable(jobs, queue, result, limit) }

  put_in_order(edit jobs)
  spec queue = jobs
  prove is_queue(queue)

  waits = reserve_times(jobs, limit)
  share_out(edit jobs, waits)
  waits
}

// `queue` has the jobs in order, which decides the waits, and `listed` has them as they're signed.
pub spec fn is_timetable(listed: [Job], queue: [Job], waits: [Int], limit: Limit) -> Bool {
  is_queue(queue) and is_paced(queue, waits, limit) and is_shared_out(listed, queue, waits)
}

// Puts the unsigned first, and then the rest by refresh time. Ties go by position.
fn put_in_order(edit jobs: [Job]) {
  claim is_permutation(jobs, old jobs)
  claim jobs.sorted(goes_before)

  jobs.sort_by(job => job.order_key())
}

// An unsigned job sorts as if its refresh time were before any other.
fn Job.order_key(self) -> (Int, Size) { (@refresh else Int.min_value(), @position) }

pub spec fn goes_before(a: Job, b: Job) -> Bool {
  if a.refresh == b.refresh { return a.position < b.position }
  first = a.refresh else return true
  b.refresh is some(second) and first < second
}

// A queue has its jobs in order, and no job twice.
pub spec fn is_queue(jobs: [Job]) -> Bool {
  every later in 0..jobs.size {
    every earlier in 0..later { goes_before(jobs[earlier], jobs[later]) }
  }
}
