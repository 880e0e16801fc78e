// A signature that's already in the zone. Its refresh time isn't stored with it, so a signer that
// has restarted has to work that out again.

import ./serial_time { Serial, Span }

pub data Signature { inception: Serial, expiry: Serial }

// Returns the seconds until expiry, or none if the signature isn't usable. It's usable if it
// spans less than 2^31 seconds, it's valid now, and a resolver whose clock is slow by `skew` has
// reached its inception too.
pub fn Signature.usable_for(self, now: Serial, skew: u32) -> Span? { @usable_life(now, skew)?.left }

// How far a signature is through its life: the seconds since inception, and those until expiry.
internal data Life { age: Span, left: Span }

// Returns none if the signature isn't usable, as `usable_for` defines that.
internal fn Signature.usable_life(self, now: Serial, skew: u32) -> Life? {
  // Resolvers could stop accepting one that spans half the counter's cycle before it expires.
  if not @inception.is_at_or_before(@expiry) { return none }

  age = try @inception.seconds_until(now)
  if age < skew { return none }
  Life { age, left: try now.seconds_until(@expiry) }
}
