// Worked examples of schedules.

import sigwindow {
  Mark, Planner, RecordSet, Refusal, Schedule, ScheduleError, Serial, Signature, Signing,
  TtlTooLong, record_seed,
}
import ./helpers { at, fortnight, owner_at, signature_of, small, window, zone_seed }

fn unsigned(ttl: u32 = 300) -> RecordSet {
  RecordSet { owner: "example.".bytes, record_type: 1, ttl }
}

fn expiring(expiry: u32, ttl: u32 = 300, inception: u32 = 990_000) -> RecordSet {
  RecordSet {
    ..unsigned(ttl),
    signature: Signature { inception: at(inception), expiry: at(expiry) },
  }
}

// Gives each record set a name of its own.
fn named(zone: [RecordSet]) -> List<RecordSet> {
  List.filled_by(zone.size, position => RecordSet {
    ..zone[position],
    owner: owner_at(position).bytes,
  })
}

fn schedule(limit: u32, zone: [RecordSet], now: u32 = 1_000_000) -> Schedule {
  Planner.new(small).schedule(at(now), zone_seed, limit, zone)
}

// Returns each signing's position, time and mark.
fn outline(limit: u32, zone: [RecordSet], now: u32 = 1_000_000) -> List<(Int, u32, Mark)> {
  schedule(limit, zone, now).signings
    .map(signing => (Int(signing.position), signing.time.value, signing.mark))
}

// Present signatures, and marks.

test "a present signature's refresh time goes by today's time-to-live" {
  expect schedule(10, [expiring(1_001_000)]) == Schedule {
    signings: [
      Signing {
        position: 0,
        time: at(1_000_360),
        window: window(1_000_260, 1_009_760, 1_010_360),
        mark: :on_time,
      },
    ],
    refusals: [],
  }

  expect outline(10, [expiring(1_001_000, ttl: 900)]) == [(0, 1_000_000, :late)]
  expect outline(10, [expiring(1_001_000, ttl: 901)]) == [(0, 1_000_000, :at_risk)]
}

test "a signature that spans 2^31 seconds counts as unsigned" {
  expect outline(1, [expiring(2_148_473_648)]) == [(0, 1_000_000, :unsigned)]
  expect outline(1, [expiring(2_148_473_647)]) == [(0, 2_148_473_020, :on_time)]
}

test "a clock that's set back a second makes a new signature unsigned, though it isn't due" {
  plan = Planner.new(small).plan(at(1_000_000), 300, record_seed(zone_seed, owner_at(0), 1))
  expect not plan.is_due(at(999_999))

  zone = named([RecordSet { ..unsigned(), signature: signature_of(plan) }])
  expect outline(1, zone, now: 999_999) == [(0, 999_999, :unsigned)]
  expect outline(1, zone, now: 1_000_000) == [(0, 1_009_360, :on_time)]
}

test "a mark changes one second after the refresh time, and one after the grace period" {
  expect outline(1, [expiring(1_000_600)]) == [(0, 1_000_000, :on_time)]
  expect outline(1, [expiring(each(1_000_599, 1_000_400))]) == [(0, 1_000_000, :late)]
  expect outline(1, [expiring(each(1_000_399, 1_000_000))]) == [(0, 1_000_000, :at_risk)]
}

// The order, and the times.

test "a crowded minute spills earlier" {
  expect outline(2, List.filled(5, expiring(1_001_200))) == [
    (0, 1_000_480, :on_time),
    (1, 1_000_540, :on_time),
    (2, 1_000_540, :on_time),
    (3, 1_000_600, :on_time),
    (4, 1_000_600, :on_time),
  ]
}

test "a backlog is signed without a pause, with the unsigned first" {
  zone = [
    expiring(1_000_660),
    unsigned(),
    expiring(999_999),
    expiring(1_009_000, inception: 999_901),
    expiring(1_000_500),
    expiring(1_005_000, inception: 999_900),
  ]

  expect outline(1, zone) == [
    (1, 1_000_000, :unsigned),
    (2, 1_000_060, :unsigned),
    (3, 1_000_120, :unsigned),
    (4, 1_000_180, :at_risk),
    (0, 1_000_240, :late),
    (5, 1_004_380, :on_time),
  ]
}

test "the unsigned go first, even if a signature expires while they're signed" {
  zone = named([expiring(1_005_000)] + List.filled(20, unsigned()))
  first = List.filled_by(20, rank => (rank + 1, u32(1_004_000 + 60 * rank), Mark.unsigned))
  expect outline(1, zone, now: 1_004_000) == first + [(0, 1_005_200, :at_risk)]
}

test "asking off the minute can make a signing late that was on time" {
  zone = named(List.filled(2, expiring(1_005_000)))
  expect outline(1, zone, now: 1_004_280) == [(0, 1_004_340, :on_time), (1, 1_004_400, :on_time)]
  expect outline(1, zone, now: 1_004_341) == [(0, 1_004_341, :on_time), (1, 1_004_401, :late)]
}

test "refresh times keep their order across the wrap" {
  zone = [expiring(660, inception: 4_294_960_000), expiring(570, inception: 4_294_960_000)]
  expect schedule(1, zone, now: 4_294_967_236).signings == [
    Signing {
      position: 1,
      time: at(4_294_967_236),
      window: window(4_294_967_136, 9_340, 9_940),
      mark: :on_time,
    },
    Signing {
      position: 0,
      time: at(60),
      window: window(4_294_967_256, 9_460, 10_060),
      mark: :on_time,
    },
  ]
}

fn busiest_minute(signings: [Signing]) -> Int? {
  var by_minute = Map<u32, Int>()
  for signing in signings { by_minute.increment(signing.time.value) }
  by_minute.values().max()
}

test "a limit evens out 20,000 record sets, and signs each at most 127 seconds early" {
  planner = Planner.new(fortnight)
  now = at(1_800_000_000)
  var zone = List<RecordSet>(), refresh_times = List<Serial>()
  for row in 0..20_000 {
    owner = owner_at(row)
    plan = planner.plan(now, 300, record_seed(zone_seed, owner, 1))
    signature = signature_of(plan)
    zone.push(RecordSet { owner: owner.bytes, record_type: 1, ttl: 300, signature })
    refresh_times.push(plan.refresh)
  }

  expect busiest_minute(planner.schedule(now, zone_seed, 1_000, zone).signings) == 45

  signings = planner.schedule(now, zone_seed, 30, zone).signings
  expect busiest_minute(signings) == 30
  expect signings.count(signing => signing.mark == :on_time) == 20_000
  for signing in signings {
    expect signing.time.seconds_until(refresh_times[signing.position]) is some(early)
      and early <= 127
  }

  expect signings[0] == Signing {
    position: 16_111,
    time: at(1_800_903_240),
    window: window(1_800_899_640, 1_801_806_544, 1_802_069_644),
    mark: :on_time,
  }
}

// The oldest signatures go early.

// The last is due first, for its long time-to-live, but has the newest signature.
fn newest_due_first() -> List<RecordSet> {
  List.filled(3, expiring(1_001_200)) + [expiring(1_008_040, ttl: 7_200, inception: 997_940)]
}

test "the oldest goes early, though a newer one is due first" {
  expect outline(1, newest_due_first()) == [
    (0, 1_000_420, :on_time),
    (1, 1_000_480, :on_time),
    (3, 1_000_540, :on_time),
    (2, 1_000_600, :on_time),
  ]

  expect schedule(1, newest_due_first()).signings[2].window
    == window(1_000_440, 1_003_040, 1_010_540)
}

test "one second of age decides which goes early" {
  others = List.filled(3, expiring(1_001_200))
  as_old = named(others + [expiring(1_008_040, ttl: 7_200)])
  expect outline(1, as_old) == [
    (3, 1_000_420, :on_time),
    (0, 1_000_480, :on_time),
    (1, 1_000_540, :on_time),
    (2, 1_000_600, :on_time),
  ]

  newer = named(others + [expiring(1_008_040, ttl: 7_200, inception: 990_001)])
  expect outline(1, newer) == [
    (0, 1_000_420, :on_time),
    (1, 1_000_480, :on_time),
    (3, 1_000_540, :on_time),
    (2, 1_000_600, :on_time),
  ]
}

test "within a minute, signings are in order of refresh time" {
  expect outline(2, newest_due_first()) == [
    (3, 1_000_540, :on_time),
    (0, 1_000_540, :on_time),
    (1, 1_000_600, :on_time),
    (2, 1_000_600, :on_time),
  ]
}

test "the oldest goes early across the wrap" {
  zone = List.filled(3, expiring(6_200, inception: 4_294_962_296))
    + [expiring(13_040, ttl: 7_200, inception: 2_940)]
  expect outline(1, zone, now: 5_000)
    == [(0, 5_420, :on_time), (1, 5_480, :on_time), (3, 5_540, :on_time), (2, 5_600, :on_time)]
}

test "in a backlog, only the times of on-time signings are shared out" {
  zone = [unsigned()]
    + List.filled(3, expiring(1_000_780))
    + [expiring(1_007_660, ttl: 7_200, inception: 997_560)]
  expect outline(1, zone) == [
    (0, 1_000_000, :unsigned),
    (1, 1_000_060, :on_time),
    (4, 1_000_120, :on_time),
    (2, 1_000_180, :on_time),
    (3, 1_000_240, :late),
  ]
}

// Refusals and failures.

test "a time-to-live that's too long is refused, and takes no room" {
  expect schedule(1, [unsigned(9_700), unsigned(9_699)]) == Schedule {
    signings: [
      Signing {
        position: 1,
        time: at(1_000_000),
        window: window(999_900, 1_000_001, 1_010_000),
        mark: :unsigned,
      },
    ],
    refusals: [Refusal { position: 0, reason: TtlTooLong { ttl: 9_700, max_ttl: 9_699 } }],
  }
}

test "refusals come back in order of position, whatever their signatures" {
  zone = [expiring(1_020_000, ttl: 0xffff_ffff), expiring(1_000_600), unsigned(9_700)]
  expect outline(1, zone) == [(1, 1_000_000, :on_time)]
  expect schedule(1, zone).refusals == [
    Refusal { position: 0, reason: TtlTooLong { ttl: 0xffff_ffff, max_ttl: 9_699 } },
    Refusal { position: 2, reason: TtlTooLong { ttl: 9_700, max_ttl: 9_699 } },
  ]
}

test "an empty zone has an empty schedule, and a limit of 0 always fails" {
  expect schedule(1, []) == Schedule { signings: [], refusals: [] }
  expect schedule(0, []) fails :limit_is_zero
  expect schedule(0, [unsigned(each(300, 9_700))]) fails :limit_is_zero
}

test "a schedule's error says why it failed" {
  for error in ScheduleError.all {
    expect "{error}" == match error {
      :limit_is_zero => "the limit must be at least one signing a minute"
      :backlog_too_long => "at this limit, the last signing would be 2^31 seconds or more from now"
    }
  }
}
