// Decides when each record set of a zone is signed, within a limit for each minute. Every time here
// is a number of seconds from now, so the counter's wrap can't change an answer.

import ./serial_time { Span, max_span }

const minute = 60

// The most signings that one minute may have.
pub type Limit = u32 where it > 0

// The seconds until a present signature's refresh time, which are negative if that's past.
pub type Deadline = Int where -max_span <= it <= max_span

// A record set that's waiting to be signed. It has no deadline if it's unsigned.
pub data Job { position: Size, deadline: Deadline? }

// Puts the unsigned first, and then the rest by deadline. Ties go by position.
pub fn put_in_order(edit jobs: List<Job>) { jobs.sort_by(job => (job.urgency(), job.position)) }

fn Job.urgency(self) -> Int { @deadline else Int.min_value() }

// Says whether a signer that never paused would start the last of `count` jobs at a time that can
// still be compared with now.
pub fn can_fit(count: Size, limit: Limit) -> Bool { (count - 1) / limit <= max_span / minute }

// Returns the seconds until each job is signed. The jobs are signed in the order that's given.
pub fn waits(jobs: [Job], limit: Limit) -> List<Span> {
  require can_fit(jobs.size, limit)

  // A job has to leave room for those after it, so they're placed first.
  var waits = List<Span>.filled(jobs.size, 0)
  for rank, job in reverse jobs {
    var wait = rank / limit * minute  // This is its turn if the signer never pauses.
    if job.deadline is some(deadline) and wait <= deadline {
      wait = deadline / minute * minute
      if waits.get(rank + 1) is some(next) { wait = min(wait, next) }

      // If it shared a minute with the job that's `limit` places on, that minute would be too full.
      if waits.get(rank + limit) is some(full) { wait = min(wait, full - minute) }
    }

    waits[rank] = wait
  }

  waits
}
