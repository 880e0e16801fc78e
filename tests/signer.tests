// Runs a signer that asks for a schedule every minute, makes that minute's signings and stores
// their windows. The worked examples are the owner's.

import random
import sigwindow { Planner, Policy, RecordSet, Serial, Signature, Signing, Window, record_seed }

const hour = 3_600
const day = 24 * hour
const zone_seed = 2027
const small = Policy { validity: 10_000, max_jitter: 0, skew: 100, grace: 200 }

fn at(value: u32) -> Serial { Serial { value } }

fn signature_of(window: Window) -> Signature {
  Signature { inception: window.inception, expiry: window.expiry }
}

data Signer { planner: Planner, limit: u32, start: Serial, zone: List<RecordSet> }

// Starts with a record set for each time-to-live, which has its ordinary plan at `start`.
fn Signer.new(policy: Policy, limit: u32, start: Serial, ttls: [u32]) -> Signer {
  planner = Planner.new(policy)
  var zone = List<RecordSet>()
  for position, ttl in ttls {
    owner = "h{position}.example."
    signature = signature_of(planner.plan(start, ttl, record_seed(zone_seed, owner, 1)))
    zone.push(RecordSet { owner: owner.bytes, record_type: 1, ttl, signature })
  }

  Signer { planner, limit, start, zone }
}

// Returns the signings that it makes from its start until `seconds` later.
fn Signer.run(self, seconds: Int) -> List<Signing> {
  var zone = copy @zone, made = List<Signing>()
  for wait in 0..=seconds by 60 {
    now = @start.plus(wait)
    for signing in @planner.schedule(now, zone_seed, @limit, zone).signings {
      if signing.time != now { break }
      zone[signing.position].signature = signature_of(signing.window)
      made.push(signing)
    }
  }

  made
}

fn repeated(count: Int, ttl: u32) -> List<u32> { List.filled(count, ttl) }

test "one long time-to-live doesn't hold up the zone" {
  signer = Signer.new(small, 1, at(1_000_000), repeated(60, 300) + [7_200])
  made = signer.run(11_000)
  expect made.filter(signing => signing.position == 60).map(signing => signing.time.value)
    == [1_002_460, 1_004_920, 1_007_380, 1_009_840]
  expect made.map(signing => signing.mark) == List.filled(64, :on_time)
  expect signer.run(100_000).map(signing => signing.mark) == List.filled(653, :on_time)
}

test "in a larger zone, those that come due again make only as many late" {
  policy = Policy { validity: 3 * day, max_jitter: hour, skew: hour, grace: hour }
  ttls = repeated(2_000, hour) + repeated(20, 2 * day)
  made = Signer.new(policy, 1, at(1_800_000_000), ttls).run(4 * day)
  expect made.count(signing => signing.mark == :on_time) == 2_060
  expect made.count(signing => signing.mark == :late) == 20
  expect made.size == 2_080
}

// The crowd fills up to 80 minutes, and each of the few lasts 40 or more. So they come due again
// for at most two minutes of that run, which the grace period covers.
test "a few long times-to-live put no signature at risk" (seed: u64, start: Serial) {
  var rng = random.new(seed)
  limit = 1 + rng.below(3)
  var ttls = repeated(limit * (20 + rng.below(61)), 300)
  for _ in 0..limit { ttls.push(u32(3_000 + rng.below(4_000))) }
  rng.shuffle(edit ttls)

  made =
    Signer.new(Policy { ..small, max_jitter: each(0, 300) }, u32(limit), start, ttls).run(11_000)
  expect made.all(signing => signing.mark is :on_time | :late)
  expect Set.of(made.map(signing => signing.position)).size == ttls.size
}
