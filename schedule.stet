// Schedules the next signing of every record set in a zone.

part of sigwindow

pub data RecordSet {
  // The name as text or in wire format, as `record_seed` takes it.
  owner: List<u8>,
  record_type: u16,
  ttl: u32,
  // The signature that's being served now, if there is one.
  signature: Signature? = none,
}

// How a signing stands to the refresh time of the signature that it replaces. It's `late` if it's
// after that by no more than the grace period. Later still it's `at_risk`, since a cached answer
// could outlive that signature. It's `unsigned` if there's no usable signature to replace.
pub type Mark = unsigned | on_time | late | at_risk

// `position` is the record set's place in the caller's list, counted from 0.
pub data Signing { position: Size, time: Serial, window: Window, mark: Mark }
pub data Refusal { position: Size, reason: TtlTooLong }

// The signings are in the order to make them, and the refusals are in order of position.
pub data Schedule { signings: List<Signing>, refusals: List<Refusal> }

pub type ScheduleError = limit_is_zero | backlog_too_long

ScheduleError is Shown {
  fn text(self) -> Text {
    match self {
      :limit_is_zero => "the limit must be at least one signing a minute"
      :backlog_too_long => "at this limit, the last signing would be 2^31 seconds or more from now"
    }
  }
}

// Schedules each record set's next signing, with at most `limit` in a minute. Minutes start at
// `now`, and nothing is known of earlier signings, so leave a minute between those and `now`.
pub fn Planner.schedule(
  self,
  now: Serial,
  zone_seed: u64,
  limit: u32,
  record_sets: [RecordSet],
) -> Schedule fails ScheduleError {
  spec accepted = record_sets.count(records => has_room(@policy, records.ttl))

  claim if limit == 0 {
    fails :limit_is_zero
  } else if (accepted - 1) / limit * 60 >= 1 << 31 {
    fails :backlog_too_long
  } else {
    succeeds
  }

  claim if succeeds { has_each_once(result, record_sets.size) }
  claim if succeeds { are_refused(result.refusals, self, record_sets) }
  claim if succeeds {
    every signing in result.signings { is_planned(signing, @policy, zone_seed, record_sets) }
  }

  claim if succeeds {
    listed = jobs_of(result.signings, @policy, now, record_sets)
    limit > 0 and any queue: List<Job> {
      pacing.is_timetable(listed, queue, waits_of(result.signings, now), limit)
    }
  }

  claim if succeeds {
    every signing in result.signings { is_marked(signing, @policy, now, record_sets) }
  }

  if limit == 0 { fail :limit_is_zero }

  var (jobs, refusals) = @jobs_and_refusals(now, record_sets)
  if not pacing.can_fit(jobs.size, limit) { fail :backlog_too_long }

  waits = pacing.make_timetable(edit jobs, limit)
  Schedule { signings: @signings(now, zone_seed, record_sets, jobs, waits), refusals }
}

spec fn has_each_once(schedule: Schedule, size: Int) -> Bool {
  every position in 0..size {
    schedule.signings.count(signing => signing.position == position)
        + schedule.refusals.count(refusal => refusal.position == position)
      == 1
  }
}

// The job of each signing. `is_marked` says that each has one.
internal spec fn jobs_of(
  signings: [Signing],
  policy: Policy,
  now: Serial,
  zone: [RecordSet],
) -> [Job] {
  signings.map(
    signing => job_for(signing.position, policy, now, zone) else unsigned_job(signing.position)
  )
}

internal spec fn waits_of(signings: [Signing], now: Serial) -> [Int] {
  signings.map(signing => elapsed(now, signing.time))
}

// Returns a job for each record set that `plan` would accept, and a refusal for each of the others.
fn Planner.jobs_and_refusals(self, now: Serial, zone: [RecordSet]) -> (List<Job>, List<Refusal>) {
  claim every job in result.0 { job == job_for(job.position, @policy, now, zone) }
  claim result.0.all_distinct(job => job.position)
  claim result.0.size == zone.count(records => has_room(@policy, records.ttl))
  claim are_refused(result.1, self, zone)
  claim every at in 0..zone.size {
    result.0.count(job => job.position == at) + result.1.count(refusal => refusal.position == at)
      == 1
  }

  var jobs = List<Job>(), refusals = List<Refusal>()
  for position, records in zone {
    invariant every job in jobs {
      job.position < position and job == job_for(job.position, @policy, now, zone)
    }

    if @refusal(records.ttl) is some(reason) {
      refusals.push(Refusal { position, reason })
    } else {
      jobs.push(@job(now, zone, position))
    }
  }

  (jobs, refusals)
}

spec fn are_refused(refusals: [Refusal], planner: Planner, zone: [RecordSet]) -> Bool {
  every at, refusal in refusals {
    refusal.position < zone.size
      and (at == 0 or refusals[at - 1].position < refusal.position)
      and not has_room(planner.policy, zone[refusal.position].ttl)
      and refusal.reason.ttl == zone[refusal.position].ttl
      and refusal.reason.max_ttl == planner.max_ttl()
  }
}

// Judges the present signature by today's policy and time-to-live, whatever it was planned with.
fn Planner.job(self, now: Serial, zone: [RecordSet], position: Size) -> Job {
  require position < zone.size and zone[position].ttl <= @max_ttl()

  claim result == job_for(position, @policy, now, zone)

  records = zone[position]
  if records.signature is some(present) and present.usable_life(now, @policy.skew) is some(life) {
    Job { position, refresh: life.left - @policy.skew - records.ttl - @policy.grace, age: life.age }
  } else {
    Job { position, refresh: none, age: 0 }
  }
}

// What the job of the record set at `position` should be. There's none if that's refused, or if the
// zone has no such position.
internal spec fn job_for(position: Size, policy: Policy, now: Serial, zone: [RecordSet]) -> Job? {
  records = try zone.get(position)
  if not has_room(policy, records.ttl) { return none }

  present = records.signature else return unsigned_job(position)
  age = elapsed(present.inception, now)
  left = elapsed(now, present.expiry)
  is_usable = policy.skew <= age < 1 << 31
    and left < 1 << 31
    and elapsed(present.inception, present.expiry) < 1 << 31
  if not is_usable { return unsigned_job(position) }

  refresh = try RefreshTime.of(left - policy.skew - records.ttl - policy.grace)
  Job { position, refresh, age }
}

spec fn unsigned_job(position: Size) -> Job { Job { position, refresh: none, age: 0 } }

// Turns each job and its wait into a signing, with a window and a mark.
fn Planner.signings(
  self,
  now: Serial,
  zone_seed: u64,
  zone: [RecordSet],
  jobs: [Job],
  waits: [Span],
) -> List<Signing> {
  require waits.size == jobs.size
  proved require every job in jobs { job == job_for(job.position, @policy, now, zone) }

  claim jobs_of(result, @policy, now, zone) == jobs and waits_of(result, now) == waits
  claim every signing in result { is_planned(signing, @policy, zone_seed, zone) }
  claim every signing in result { is_marked(signing, @policy, now, zone) }
  claim every at in 0..zone.size {
    result.count(signing => signing.position == at) == jobs.count(job => job.position == at)
  }

  var signings = List<Signing>()
  for rank, job in jobs {
    invariant signings.size == rank
    invariant every done, signing in signings { signing.position == jobs[done].position }

    records = zone[job.position]
    time = now.plus(waits[rank])
    seed = record_seed(zone_seed, records.owner, records.record_type)
    signings.push(Signing {
      position: job.position,
      time,
      window: @window(time, records.ttl, seed),
      mark: mark_for(job.refresh, waits[rank], @policy.grace),
    })
  }

  signings
}

spec fn is_planned(signing: Signing, policy: Policy, zone_seed: u64, zone: [RecordSet]) -> Bool {
  records = zone.get(signing.position) else return false
  seed = jitter.seed_for(zone_seed, records.owner, records.record_type)
  has_room(policy, records.ttl)
    and is_full_window(signing.window, policy, signing.time)
    and has_jitter_of(signing.window, policy, signing.time, seed)
    and elapsed(signing.window.refresh, signing.window.expiry)
      == records.ttl + policy.skew + policy.grace
}

fn mark_for(refresh: RefreshTime?, wait: Span, grace: u32) -> Mark {
  overdue = wait - (refresh else return :unsigned)
  if overdue <= 0 { :on_time } else if overdue <= grace { :late } else { :at_risk }
}

spec fn is_marked(signing: Signing, policy: Policy, now: Serial, zone: [RecordSet]) -> Bool {
  job = job_for(signing.position, policy, now, zone) else return false
  refresh = job.refresh else return signing.mark == :unsigned
  wait = elapsed(now, signing.time)
  match signing.mark {
    :unsigned => false
    :on_time => wait <= refresh
    :late => refresh < wait <= refresh + policy.grace
    :at_risk => refresh + policy.grace < wait
  }
}
