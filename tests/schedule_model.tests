// Checks schedules against a slow version that follows the rules word for word, on time that
// doesn't wrap.

import random
import sigwindow {
  Mark, Planner, Policy, RecordSet, Refusal, Schedule, Signature, Signing, TtlTooLong, Window,
  record_seed,
}
import ./helpers { counter, wrap, zone_seed }

const policy = Policy { validity: 900, max_jitter: 90, skew: 20, grace: 70 }

// A record set whose signature began `age` seconds ago, and expires in `left`.
data Sample { name: u8, ttl: u32, is_signed: Bool, age: Int, left: Int }

fn Sample.record_set(self, now: Int) -> RecordSet {
  signature = Signature { inception: counter(now - @age), expiry: counter(now + @left) }
  RecordSet {
    owner: [@name],
    record_type: u16(@name % 3),
    ttl: @ttl,
    signature: if @is_signed { signature } else { none },
  }
}

fn Sample.refresh(self, now: Int) -> Int? {
  is_usable = @is_signed and @age >= policy.skew and @left >= 0 and @age + @left < wrap / 2
  if is_usable { now + @left - policy.skew - @ttl - policy.grace } else { none }
}

// Signs in order from `start`, without a pause, and returns the times.
fn without_pause(start: Int, limit: u32, count: Int) -> List<Int> {
  var times = List<Int>(), time = start
  while times.size < count {
    if times.count(other => other == time) == limit { time += 60 }
    times.push(time)
  }

  times
}

// Takes the refresh times in order of signing, and tries every minute for each.
fn model_times(now: Int, limit: u32, refresh_times: [Int?]) -> List<Int> {
  var times = without_pause(now, limit, refresh_times.size)
  for rank in reverse 0..times.size {
    refresh = refresh_times[rank] else continue
    later = copy times[rank + 1..]
    for start in times[rank]..=refresh by 60 {
      has_room = later.count(time => time == start) < limit
      if has_room and later.all(time => start <= time) { times[rank] = start }
    }
  }

  times
}

fn model_mark(time: Int, refresh_time: Int?) -> Mark {
  refresh = refresh_time else return :unsigned
  if time > refresh + policy.grace { :at_risk } else if time > refresh { :late } else { :on_time }
}

// Takes the samples and their times in order of refresh time, and shares out the on-time ones.
fn shared_times(now: Int, samples: [Sample], times: [Int]) -> List<Int> {
  var shared = copy times, waiting = List<Int>()
  for rank, sample in samples {
    if model_mark(times[rank], sample.refresh(now)) == :on_time { waiting.push(rank) }
  }

  for time in waiting.map(rank => times[rank]).sorted().reversed() {
    able = waiting.filter(rank => samples[rank].refresh(now) is some(refresh) and refresh >= time)
    newest = able.min_by(rank => (samples[rank].age, -rank)) else panic("nothing can wait")
    shared[newest] = time
    waiting.retain(rank => rank != newest)
  }

  shared
}

fn model_plan(records: RecordSet, time: Int) -> Window {
  seed = record_seed(zone_seed, records.owner, records.record_type)
  Planner.new(policy).plan(counter(time), records.ttl, seed)
}

fn model(now: Int, limit: u32, samples: [Sample]) -> Schedule {
  var unsigned = List<Size>(), signed = List<Size>(), refusals = List<Refusal>()
  for position, sample in samples {
    _ = Planner.new(policy).plan(counter(now), sample.ttl, 0) catch TtlTooLong(reason) {
      refusals.push(Refusal { position, reason })
      continue
    }

    if sample.refresh(now) is none { unsigned.push(position) } else { signed.push(position) }
  }

  var order = unsigned
  while signed.find_min_by(position => samples[position].refresh(now) else 0) is some(first) {
    order.push(signed.remove(first))
  }

  refresh_times = order.map(position => samples[position].refresh(now))
  times = model_times(now, limit, refresh_times)
  shared = shared_times(now, order.map(position => samples[position]), times)

  var signings = List<Signing>()
  for rank in List.filled_by(order.size, rank => rank).sorted_by(rank => (shared[rank], rank)) {
    signings.push(Signing {
      position: order[rank],
      time: counter(shared[rank]),
      window: model_plan(samples[order[rank]].record_set(now), shared[rank]),
      mark: model_mark(times[rank], refresh_times[rank]),
    })
  }

  Schedule { signings, refusals }
}

fn compare_with_model(now: Int, limit: u32, samples: [Sample]) {
  zone = samples.map(sample => sample.record_set(now))
  expect Planner.new(policy).schedule(counter(now), zone_seed, limit, zone)
    == model(now, limit, samples)
}

test "every zone of four record sets with close refresh times agrees with the model" {
  // With no time-to-live, these are unsigned, or have their refresh time this long after now.
  kinds = [-91, -71, -1, 0, 59, 60, 125, 180].map(refresh => Sample {
    name: 0,
    ttl: 0,
    is_signed: true,
    age: 20,
    left: refresh + 90,
  })

  limit: u32 = each(1, 2, 3)
  for choice in 0..8.pow(4) {
    compare_with_model(wrap - 61, limit, List.filled_by(4, at => kinds[choice / 8.pow(at) % 8]))
  }
}

test "every zone of four record sets with close ages agrees with the model" {
  // There are three ages, each with a refresh time in one of three minutes.
  kinds = List.filled_by(9, kind => Sample {
    name: 0,
    ttl: 0,
    is_signed: true,
    age: 60 + kind % 3,
    left: 60 + kind / 3 * 60 + 90,
  })

  limit: u32 = each(1, 2, 3)
  for choice in 0..9.pow(4) {
    compare_with_model(61, limit, List.filled_by(4, at => kinds[choice / 9.pow(at) % 9]))
  }
}

test "signatures that span about half a cycle agree with the model" (now: u32) {
  left = each(0, 200, 900)
  samples = [-1, 0, 1].map(over => Sample {
    name: 0,
    ttl: 0,
    is_signed: true,
    age: wrap / 2 - left + over,
    left,
  })

  compare_with_model(now, 1, samples)
}

// The longest time-to-live that the policy accepts is 719.
fn random_sample(edit rng: random.Rng, longest_left: Int) -> Sample {
  Sample {
    name: u8(rng.below(20)),
    ttl: u32(if rng.below(10) == 0 { 718 + rng.below(4) } else { rng.below(3) * 30 }),
    is_signed: rng.below(10) > 0,
    age: rng.below(300) - 5,
    left: rng.below(longest_left) - 5,
  }
}

test "random zones agree with the model, wherever the wrap falls" (seed: u64, anywhere: u32) {
  var rng = random.new(seed)
  for _ in 0..10 {
    longest_left = 100 + rng.below(2_000)
    var samples = List<Sample>()
    for _ in 0..rng.below(50) { samples.push(random_sample(edit rng, longest_left)) }

    limit = u32(1 + rng.below(5))
    for now in [
      Int(anywhere),
      wrap - rng.below(2_000),
      rng.below(300),
      wrap / 2 - rng.below(2_000),
    ] {
      compare_with_model(now, limit, samples)
    }
  }
}
