import ./serial_time { max_span }

// These numbers were worked out by a separate SipHash-1-3, in Python.
test "a seed gives the same numbers on every run" {
  expect draw(0, 43_200) == 27_691
  expect draw(1, 43_200) == 24_986
  expect draw(0xffff_ffff_ffff_ffff, max_span) == 2_127_094_669
  expect record_seed(2027, "www.example.", 1) == 0x89e2_a0bf_862c_d0d1
  expect record_seed(0xffff_ffff_ffff_ffff, "", 65_535) == 0x329b_3db7_6bb6_8dfd
}

// These come from OpenSSL's SipHash, set to one round for each word and three to finish.
test draw {
  1, 86_400    => 7_620
  1, 172_800   => 135_431
  1, 2_592_000 => 2_501_198
}

// So do these.
test "a name is hashed whole, and as it's spelled" {
  longest_name = List.filled(255, u8('a'))
  expect record_seed(0x0123_4567_89ab_cdef, longest_name, 257) == 0x921c_a321_56ef_c3d3
  expect record_seed(2027, "WWW.example", 1) == 0xe336_8c45_8d71_ae3e
  expect record_seed(2027, concat([[3], "www", [7], "example", [0]]), 1) == 0x6241_33c3_9c66_ade5
}

test "a bound of zero turns jitter off" (seed: u64) { expect draw(seed, 0) == 0 }

test "jitter reaches both ends of its range" {
  drawn = Set.of(List.filled_by(100, seed => draw(u64(seed), 3)))
  expect drawn == Set.of([0, 1, 2, 3])
}

test "the zone's seed, the owner and the type each change a record's seed" {
  seed = record_seed(1, "a.example.", 1)
  expect seed != record_seed(2, "a.example.", 1)
  expect seed != record_seed(1, "b.example.", 1)
  expect seed != record_seed(1, "a.example.", 28)
}

test "names that differ in one byte get different seeds, wherever that byte is" {
  var seeds = Set<u64>(), names = 0
  for size in 1..=255 {
    for at in 0..size {
      var owner = List.filled(size, u8('a'))
      owner[at] = 'b'
      seeds.add(record_seed(1, owner, 1))
      names += 1
    }
  }

  expect seeds.size == names
}
