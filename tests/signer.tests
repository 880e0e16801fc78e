// Runs a signer that asks for a schedule every minute, makes that minute's signings and stores
// their windows.

import random
import sigwindow { Mark, Planner, Policy, RecordSet, Serial, Signing, record_seed }
import ./helpers { at, counter, day, hour, owner_at, signature_of, small, wrap, zone_seed }

const three_days = Policy { validity: 3 * day, max_jitter: hour, skew: hour, grace: hour }

data Signer { planner: Planner, limit: u32, start: Serial, zone: List<RecordSet> }

// Starts with a record set for each time-to-live, which has its ordinary plan at `start`.
fn Signer.new(policy: Policy, limit: u32, start: Serial, ttls: [u32]) -> Signer {
  planner = Planner.new(policy)
  var zone = List<RecordSet>()
  for position, ttl in ttls {
    owner = owner_at(position)
    signature = signature_of(planner.plan(start, ttl, record_seed(zone_seed, owner, 1)))
    zone.push(RecordSet { owner: owner.bytes, record_type: 1, ttl, signature })
  }

  Signer { planner, limit, start, zone }
}

// Returns the signings that it makes from its start until `seconds` later.
fn Signer.run(self, seconds: Int) -> List<Signing> {
  var zone = copy @zone, made = List<Signing>()
  for wait in 0..=seconds by 60 {
    now = @start.plus(wait)
    for signing in @planner.schedule(now, zone_seed, @limit, zone).signings {
      if signing.time != now { break }
      zone[signing.position].signature = signature_of(signing.window)
      made.push(signing)
    }
  }

  made
}

fn repeated(count: Int, ttl: u32) -> List<u32> { List.filled(count, ttl) }

// Returns each signing's position, time and mark.
fn outline(signings: [Signing]) -> List<(Int, Int, Mark)> {
  signings.map(signing => (Int(signing.position), Int(signing.time.value), signing.mark))
}

// The outline of positions 0 onward being signed in order and on time, one a minute from `start`.
fn one_a_minute(count: Int, start: Int) -> List<(Int, Int, Mark)> {
  List.filled_by(count, position => (Int(position), start + 60 * position, Mark.on_time))
}

// Staying on time.

test "a signer that asks every minute is never late, even with no jitter" {
  policy = Policy { validity: 900, max_jitter: each(0, 90), skew: 20, grace: 70 }
  zone = List.filled_by(30, name => RecordSet { owner: [u8(name)], record_type: 1, ttl: 60 })
  signer = Signer { planner: Planner.new(policy), limit: 3, start: counter(wrap - 2_000), zone }
  made = signer.run(99 * 60)

  var expiries = Map<Size, Serial>()
  for signing in made {
    expect made.count(other => other.time == signing.time) <= 3
    if expiries.get(signing.position) is some(replaced) {
      expect signing.mark == :on_time

      // A fast resolver may hold an answer that's served at the end of the grace period.
      expect signing.time.plus(policy.grace + 60 + policy.skew).is_at_or_before(replaced)
    }

    expiries[signing.position] = signing.window.expiry
  }

  // Each signature is kept for 10 to 12 of the 100 minutes.
  expect 8 * 30 <= made.size <= 10 * 30
}

test "one long time-to-live doesn't hold up the zone" {
  signer = Signer.new(small, 1, at(1_000_000), repeated(60, 300) + [7_200])
  made = signer.run(11_000)
  expect made.filter(signing => signing.position == 60).map(signing => signing.time.value)
    == [1_002_460, 1_004_920, 1_007_380, 1_009_840]
  expect made.map(signing => signing.mark) == List.filled(64, :on_time)
  expect signer.run(100_000).map(signing => signing.mark) == List.filled(653, :on_time)
}

test "the longest time-to-live is signed again in every minute, late" {
  var signer = Signer.new(small, 1, at(1_000_000), [9_699])
  signer.zone[0].signature = none
  expect outline(signer.run(300)) == [
    (0, 1_000_000, :unsigned),
    (0, 1_000_060, :late),
    (0, 1_000_120, :late),
    (0, 1_000_180, :late),
    (0, 1_000_240, :late),
    (0, 1_000_300, :late),
  ]
}

// Returns four days of signings, in a zone of 2,020 record sets, 20 with a long time-to-live.
fn larger_zone_signings(limit: u32) -> List<Signing> {
  ttls = repeated(2_000, hour) + repeated(20, 2 * day)
  Signer.new(three_days, limit, at(1_800_000_000), ttls).run(4 * day)
}

test "in a larger zone, 20 that come due again make just 20 signings late" {
  set_time_limit(120s)
  made = larger_zone_signings(1)
  expect made.count(signing => signing.mark == :on_time) == 2_060
  expect made.count(signing => signing.mark == :late) == 20
  expect made.size == 2_080
}

// The crowd fills up to 80 minutes, and each of the few lasts 40 or more. So they come due again
// for at most two minutes of that run, which the grace period covers.
test "a few long times-to-live put no signature at risk" (seed: u64, start: Serial) {
  var rng = random.new(seed)
  limit = 1 + rng.below(3)
  var ttls = repeated(limit * (20 + rng.below(61)), 300)
  for _ in 0..limit { ttls.push(u32(3_000 + rng.below(4_000))) }
  rng.shuffle(edit ttls)

  made =
    Signer.new(Policy { ..small, max_jitter: each(0, 300) }, u32(limit), start, ttls).run(11_000)
  expect made.all(signing => signing.mark is :on_time | :late)
  expect Set.of(made.map(signing => signing.position)).size == ttls.size
}

// Leaving room for record sets that come due again.

// Returns the minutes in which README.md says that a signer should be able to sign its whole zone.
fn minutes_of_room(policy: Policy, longest_ttl: u32) -> Int {
  (Int(Planner.new(policy).max_ttl()) + 1 - longest_ttl) / 60
}

test "the larger zone is all on time if it leaves room" {
  set_time_limit(120s)
  limit = Int(2_020).ceil_div(minutes_of_room(three_days, 2 * day))
  expect limit == 2
  expect larger_zone_signings(u32(limit)).map(signing => signing.mark)
    == List.filled(2_080, :on_time)
}

test "a signer that leaves just enough room is always on time" (seed: u64, start: Serial) {
  var rng = random.new(seed)
  policy = Policy { ..small, validity: 3_000, max_jitter: each(0, 300) }
  limit = 1 + rng.below(3)
  longest = 1_200 + rng.below(1_100)
  share_of_long = 1 + rng.below(10)
  var ttls = List<u32>()
  for _ in 0..limit * minutes_of_room(policy, u32(longest)) {
    ttls.push(u32(if rng.below(10) < share_of_long { longest } else { rng.below(longest) }))
  }

  made = Signer.new(policy, u32(limit), start, ttls).run(12_000)
  expect made.all(signing => signing.mark == :on_time)
  expect made.size >= 4 * ttls.size
}

test "a long time-to-live that has a call of its own leaves both calls on time" {
  crowd = Signer.new(small, 1, at(1_000_000), repeated(60, 300))
  expect outline(crowd.run(11_000)) == one_a_minute(60, 1_005_820)

  long = Signer.new(small, 1, at(1_000_000), [7_200])
  expect outline(long.run(11_000)) == [
    (0, 1_002_460, :on_time),
    (0, 1_004_920, :on_time),
    (0, 1_007_380, :on_time),
    (0, 1_009_840, :on_time),
  ]
}

// Retiring a key.

type Key = old_key | next_key

// README.md's rule for retiring a key. It picks the key once the signing's time and window are
// settled, so a signer that retires its key runs the same loop as any other.
fn key_for(signing: Signing, cut_off: Serial) -> Key {
  if signing.window.expiry.is_at_or_before(cut_off) { :old_key } else { :next_key }
}

// Gives each record set its plan at the start with a cut-off.
fn Signer.cut_short(self, cut_off: Serial) -> Signer {
  var zone = copy @zone
  for edit records in zone {
    seed = record_seed(zone_seed, records.owner, records.record_type)
    records.signature = signature_of(@planner.plan_until(@start, records.ttl, seed, cut_off))
  }

  Signer { ..self, zone }
}

// Returns the signings of 15 record sets, each of which starts with its plan for the cut-off.
fn signings_while_retiring(cut_off: u32, start: u32 = 1_000_000) -> List<Signing> {
  Signer.new(small, 1, at(start), repeated(15, 300)).cut_short(at(cut_off)).run(11_000)
}

// Expects the first `count` of the signings to use the old key, and the rest the next one.
fn expect_old_key_for(count: Int, signings: [Signing], cut_off: u32) {
  for rank, signing in signings {
    expect key_for(signing, at(cut_off)) == if rank < count { :old_key } else { :next_key }
  }
}

test "signatures that were cut short are replaced on time, by the next key" {
  made = signings_while_retiring(cut_off: 1_005_000)
  expect outline(made) == one_a_minute(15, 1_003_540)
  expect_old_key_for(0, made, cut_off: 1_005_000)
}

test "a cut-off a second after the signatures expire gives them all the next key, on time" {
  made = signings_while_retiring(cut_off: 1_010_001)
  expect outline(made) == one_a_minute(15, 1_008_520)
  expect_old_key_for(0, made, cut_off: 1_010_001)
}

test "the old key is kept up to the window that expires in the second of the cut-off" {
  made = signings_while_retiring(cut_off: 1_019_000)
  expect outline(made) == one_a_minute(15, 1_008_520)
  expect_old_key_for(9, made, cut_off: 1_019_000)
  expect made[8].window.expiry == at(1_019_000)
}

test "the key changes at the same signing when the cut-off is on the wrap" {
  made = signings_while_retiring(cut_off: 0, start: 4_294_948_296)
  expect outline(made) == one_a_minute(15, 4_294_956_816)
  expect_old_key_for(9, made, cut_off: 0)
  expect made[7..10].map(signing => signing.window.expiry.value) == [4_294_967_236, 0, 60]
}

test "the old key makes just the signatures that end by its cut-off" (seed: u64, start: Serial) {
  var rng = random.new(seed), ttls = List<u32>()
  for _ in 0..1 + rng.below(40) { ttls.push(u32(rng.below(3) * 900)) }

  left = 3_000 + rng.below(20_000)
  cut_off = start.plus(left)
  policy = Policy { ..small, max_jitter: each(0, 300) }
  signer = Signer.new(policy, u32(1 + rng.below(2)), start, ttls).cut_short(cut_off)
  for signing in signer.run(24_000) {
    expiry = start.seconds_until(signing.window.expiry) else panic("it expires before the start")
    expect (key_for(signing, cut_off) == :old_key) == (expiry <= left)
  }
}
