// The policies and the shorthand that the tests in this folder share.

import sigwindow { Policy, Serial, Signature, Window }

pub const hour = 3_600
pub const day = 24 * hour
pub const zone_seed = 2027

// The first time that the 32-bit counter can't hold.
pub const wrap = 1 << 32

// With no jitter, its times are easy to work out by hand. Its longest time-to-live is 9,699.
pub const small = Policy { validity: 10_000, max_jitter: 0, skew: 100, grace: 200 }

// The policy of README.md's examples.
pub const fortnight = Policy {
  validity: 14 * day,
  max_jitter: 12 * hour,
  skew: hour,
  grace: 3 * day,
}

pub fn at(value: u32) -> Serial { Serial { value } }

// Returns what the counter reads at a time that doesn't wrap.
pub fn counter(time: Int) -> Serial { at(u32(time.floor_mod(wrap))) }

pub fn window(inception: u32, refresh: u32, expiry: u32) -> Window {
  Window { inception: at(inception), refresh: at(refresh), expiry: at(expiry) }
}

pub fn signature_of(plan: Window) -> Signature {
  Signature { inception: plan.inception, expiry: plan.expiry }
}

pub fn owner_at(position: Int) -> Text { "h{position}.example." }
