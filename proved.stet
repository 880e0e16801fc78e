// Laws about several calls. This file is only here for its proofs, and can't be imported.

must be proved

import ./sigwindow { Serial }

// Serial comparison agrees with real time, whichever side of a wrap the two moments fall on.
pub proof fn serial_order_is_real_order(earlier: Moment, later: Moment) {
  require 0 < later.seconds() - earlier.seconds() < 1 << 31

  claim Serial.at(earlier).is_before(Serial.at(later))
  claim not Serial.at(later).is_at_or_before(Serial.at(earlier))
  claim Serial.at(earlier).seconds_until(Serial.at(later)) == later.seconds() - earlier.seconds()
}
