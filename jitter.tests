import ./serial_time { max_span }

// These numbers were worked out by a separate SipHash-1-3, in Python.
test "a seed gives the same numbers on every run" {
  expect draw(0, 43_200) == 27_691
  expect draw(1, 43_200) == 24_986
  expect draw(0xffff_ffff_ffff_ffff, max_span) == 2_127_094_669
  expect record_seed(2027, "www.example.", 1) == 0x89e2_a0bf_862c_d0d1
  expect record_seed(0xffff_ffff_ffff_ffff, "", 65_535) == 0x329b_3db7_6bb6_8dfd
}

test "a bound of zero turns jitter off" (seed: u64) { expect draw(seed, 0) == 0 }

test "jitter reaches both ends of its range" {
  drawn = Set.of(List.filled_by(100, seed => draw(u64(seed), 3)))
  expect drawn == Set.of([0, 1, 2, 3])
}

test "the zone's seed, the owner and the type each change a record's seed" {
  seed = record_seed(1, "a.example.", 1)
  expect seed != record_seed(2, "a.example.", 1)
  expect seed != record_seed(1, "b.example.", 1)
  expect seed != record_seed(1, "a.example.", 28)
}
