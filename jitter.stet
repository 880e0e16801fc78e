// Turns seeds into jitter, by SipHash-1-3. Operators rely on getting the same numbers on every run,
// so a change to either function here changes their plans.

import siphash
import ./serial_time { Span }

// Returns a number of seconds from 0 to `bound`, including both.
pub fn draw(seed: u64, bound: Span) -> Span uses nothing {
  claim 0 <= result <= bound
  claim result == jitter_for(seed, bound)

  // The seed is hashed so that neighboring seeds, such as row numbers, land far apart.
  Int(siphash.siphash13([0; 16], seed, []) % u64(bound + 1))
}

pub fn record_seed(zone_seed: u64, owner: [u8], record_type: u16) -> u64 uses nothing {
  claim result == seed_for(zone_seed, owner, record_type)

  var key: [u8; 16] = [0; 16]
  for at, byte in zone_seed.le_bytes() { key[at] = byte }
  siphash.siphash13(key, record_type, owner)
}

// The jitter that a seed stands for. Every second from 0 to `bound` is a possible remainder.
pub spec fn jitter_for(seed: u64, bound: Span) -> Int {
  siphash.siphash_with_prefix_spec(repeated_byte(0, 16), seed, [], 1, 3) % (bound + 1)
}

// The hash of a record set's type and all of its owner's name, with the zone's seed as the key.
pub spec fn seed_for(zone_seed: u64, owner: [u8], record_type: u16) -> u64 {
  key = zone_seed.le_bytes()[..] + repeated_byte(0, 8)
  siphash.siphash_with_prefix_spec(key, record_type, owner, 1, 3)
}
