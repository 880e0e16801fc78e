// Times as a signature holds them: seconds since 1970 in a 32-bit counter that wraps, compared by
// the serial arithmetic of RFC 1982.

const cycle = 1 << 32
const half_cycle = 1 << 31

// Two times that are further apart than this have no order, or seem to have the opposite one.
pub const max_span = half_cycle - 1

// A number of seconds that serial arithmetic can add to a time.
pub type Span = Int where 0 <= it <= max_span

// This is a record and not a number, so that `<`, which is wrong across a wrap, doesn't compile.
pub data Serial { value: u32 }

// Returns the counter's value at a moment, without any fraction of a second.
pub fn Serial.at(moment: Moment) -> Serial {
  claim result.value == moment.seconds().floor_mod(cycle)

  Serial { value: u32.wrap(moment.seconds()) }
}

pub fn Serial.plus(self, seconds: Span) -> Serial {
  claim result.value == (@value + seconds).floor_mod(cycle)

  Serial { value: @value +% u32(seconds) }
}

pub fn Serial.minus(self, seconds: Span) -> Serial {
  claim result.value == (@value - seconds).floor_mod(cycle)

  Serial { value: @value -% u32(seconds) }
}

// Returns none if `other` is earlier, or is exactly half a cycle away and so has no order.
pub fn Serial.seconds_until(self, other: Serial) -> Span? {
  claim (result is not none) == (self == other or precedes(self, other))
  claim if result is some(seconds) { other.value == (@value + seconds).floor_mod(cycle) }

  Span.of(Int(other.value -% @value))
}

pub fn Serial.is_before(self, other: Serial) -> Bool {
  claim result == precedes(self, other)

  self != other and @is_at_or_before(other)
}

pub fn Serial.is_at_or_before(self, other: Serial) -> Bool {
  claim result == (self == other or precedes(self, other))

  @seconds_until(other) is not none
}

// The seconds from `from` forward to `to`, around the wrap if need be.
pub spec fn elapsed(from: Serial, to: Serial) -> Int {
  (Int(to.value) - from.value).floor_mod(1 << 32)
}

// "Less than", as section 3.2 of RFC 1982 defines it.
spec fn precedes(a: Serial, b: Serial) -> Bool {
  (a.value < b.value and b.value - a.value < half_cycle)
    or (a.value > b.value and a.value - b.value > half_cycle)
}
