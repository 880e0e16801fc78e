// Plans the inception, refresh and expiry times of zone signatures.

pub module

must be proved
must not panic
must terminate

import ./serial_time

pub type Serial = serial_time.Serial
pub type Span = serial_time.Span
