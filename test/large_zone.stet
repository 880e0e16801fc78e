// Schedules a million record sets, with their refresh times and ages falling in several ways. Each
// has to take no more than seconds, so a method that's quadratic for any of them fails.

import random
import sigwindow { Planner, Policy, RecordSet, Serial, Signature }

const size = 1_000_000
const day = 86_400
const now = Serial { value: 0xffff_0000 }

type Shape = unsigned | overdue | all_at_once | rising | falling | peaked | scattered
type Ages = equal | scattered

// Returns the seconds until a signature expires.
fn seconds_left(shape: Shape, row: Int, edit rng: random.Rng) -> Int? {
  match shape {
    :unsigned => none
    :overdue => rng.below(day)
    :all_at_once => 2_000_000_000
    :rising => 4 * day + row
    :falling => 4 * day + size - row
    :peaked => 4 * day + min(row, size - row)
    :scattered => rng.below(2_000_000_000)
  }
}

fn zone_of(shape: Shape, ages: Ages) -> List<RecordSet> {
  var rng = random.new(1), zone = List<RecordSet>()
  for row in 0..size {
    inception = now.minus(day + (if ages == :scattered { rng.below(size) } else { 0 }))
    signature = seconds_left(shape, row, edit rng)
      .map(left => Signature { inception, expiry: now.plus(left) })
    zone.push(RecordSet { owner: "h{row}.example.".bytes, record_type: 1, ttl: 300, signature })
  }

  zone
}

fn check(shape: Shape, ages: Ages) {
  planner = Planner.new(Policy { validity: 14 * day, max_jitter: 0, skew: 3_600, grace: 3 * day })
  limits: List<u32> = [1, 1_000, 0xffff_ffff]
  zone = zone_of(shape, ages)
  for limit in limits {
    started = Clock.monotonic()
    signings = planner.schedule(now, 2027, limit, zone).signings
    took = Clock.monotonic() - started
    Console.print("{shape.name}, with {ages.name} ages and a limit of {limit}: {took}")
    if took > 30s { panic("that took too long") }

    var is_signed = List.filled(size, false), by_minute = Map<u32, Int>()
    for signing in signings {
      is_signed[signing.position] = true
      by_minute.increment(signing.time.value)
    }

    if signings.size != size or is_signed.has(false) { panic("a record set wasn't signed once") }
    if by_minute.any((_, count) => count > limit) { panic("a minute is over the limit") }
  }
}

fn main() {
  for shape in Shape.all {
    for ages in Ages.all { check(shape, ages) }
  }
}
