// Schedules the next signing of every record set in a zone.

part of sigwindow

pub data RecordSet {
  // The name as text or in wire format, as `record_seed` takes it.
  owner: List<u8>,
  record_type: u16,
  ttl: u32,
  // The signature that's being served now, if there is one.
  signature: Signature? = none,
}

// How a signing stands to the refresh time of the signature that it replaces. It's `late` if it's
// after that by no more than the grace period. Later still it's `at_risk`, since a cached answer
// could outlive that signature. It's `unsigned` if there's no usable signature to replace.
pub type Mark = unsigned | on_time | late | at_risk

// `position` is the record set's place in the caller's list, counted from 0.
pub data Signing { position: Size, time: Serial, window: Window, mark: Mark }
pub data Refusal { position: Size, reason: TtlTooLong }

// The signings are in the order to make them, and the refusals are in order of position.
pub data Schedule { signings: List<Signing>, refusals: List<Refusal> }

pub type ScheduleError = limit_is_zero | backlog_too_long

ScheduleError is Shown {
  fn text(self) -> Text {
    match self {
      :limit_is_zero => "the limit must be at least one signing a minute"
      :backlog_too_long => "at this limit, the last signing would be 2^31 seconds or more from now"
    }
  }
}

// Schedules each record set's next signing, with at most `limit` in a minute. Minutes start at
// `now`, and nothing is known of earlier signings, so leave a minute between those and `now`.
pub fn Planner.schedule(
  self,
  now: Serial,
  zone_seed: u64,
  limit: u32,
  record_sets: [RecordSet],
) -> Schedule fails ScheduleError {
  if limit == 0 { fail :limit_is_zero }

  var jobs = List<Job>(), refusals = List<Refusal>()
  for position, records in record_sets {
    if @refusal(records.ttl) is some(reason) {
      refusals.push(Refusal { position, reason })
    } else {
      jobs.push(Job { position, deadline: @deadline(now, records) })
    }
  }

  if not pacing.can_fit(jobs.size, limit) { fail :backlog_too_long }
  pacing.put_in_order(edit jobs)
  waits = pacing.waits(jobs, limit)

  var signings = List<Signing>()
  for rank, job in jobs {
    records = record_sets[job.position]
    time = now.plus(waits[rank])
    seed = record_seed(zone_seed, records.owner, records.record_type)
    signings.push(Signing {
      position: job.position,
      time,
      window: @window(time, records.ttl, seed),
      mark: mark_for(job.deadline, waits[rank], @policy.grace),
    })
  }

  Schedule { signings, refusals }
}

// Judges the present signature by today's policy and time-to-live, whatever it was planned with.
// Returns none if the record set is unsigned.
fn Planner.deadline(self, now: Serial, records: RecordSet) -> Deadline? {
  require records.ttl <= @max_ttl()

  present = try records.signature
  left = try present.usable_for(now, @policy.skew)
  left - @policy.skew - records.ttl - @policy.grace
}

fn mark_for(deadline: Deadline?, wait: Span, grace: u32) -> Mark {
  overdue = wait - (deadline else return :unsigned)
  if overdue <= 0 { :on_time } else if overdue <= grace { :late } else { :at_risk }
}
