// The times of one signature, and what they mean to a resolver and to the signer.

import ./serial_time { Serial }

// `inception` and `expiry` go in the signature. `refresh` is when the signer should replace it.
pub data Window { inception: Serial, refresh: Serial, expiry: Serial }

// Says whether a resolver whose clock reads `time` accepts the signature. It does at both ends of
// the window (RFC 4035, section 5.3.1).
pub fn Window.is_valid_at(self, time: Serial) -> Bool {
  claim if time.is_before(@inception) or @expiry.is_before(time) { not result }
  claim if @inception.seconds_until(@expiry) is some(length) {
    result == ((Int(time.value) - @inception.value).floor_mod(1 << 32) <= length)
  }

  @inception.is_at_or_before(time) and time.is_at_or_before(@expiry)
}

// Says whether to sign again. That's also so before inception, as when the signer's clock has been
// set back, since waiting for the refresh time would leave a signature that nobody accepts.
pub fn Window.is_due(self, now: Serial) -> Bool {
  claim if not @is_valid_at(now) { result }
  claim if @refresh.is_at_or_before(now) { result }
  claim if @inception.seconds_until(@refresh) is some(wait)
      and @inception.seconds_until(@expiry) is some(length)
      and wait <= length {
    result == ((Int(now.value) - @inception.value).floor_mod(1 << 32) >= wait)
  }

  not (@is_valid_at(now) and now.is_before(@refresh))
}
