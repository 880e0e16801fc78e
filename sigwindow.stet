// Plans the inception, refresh and expiry times of zone signatures.

pub module

must be proved
must not panic
must terminate

import ./jitter
import ./serial_time
import ./window

pub type Serial = serial_time.Serial
pub type Span = serial_time.Span
pub type Window = window.Window

// Returns the seed for one record set's signature. Signatures that share a seed get the same
// jitter, so keep one seed for the zone, and call this for each record set. The owner's name can be
// text or in wire format, and is hashed as it's spelled.
pub fn record_seed(zone_seed: u64, owner: [u8], record_type: u16) -> u64 {
  jitter.record_seed(zone_seed, owner, record_type)
}
