// Plans the inception, refresh and expiry times of zone signatures, and schedules a zone's signing.

pub module

part schedule

must be proved
must not panic
must terminate

import ./jitter
import ./pacing { Job, RefreshTime }
import ./serial_time { elapsed, max_span }
import ./signature
import ./window

pub type Serial = serial_time.Serial
pub type Signature = signature.Signature
pub type Span = serial_time.Span
pub type Window = window.Window

// An operator's settings for a zone, all in seconds.
pub data Policy {
  // How long a signature lasts from the time that it's planned, before jitter.
  validity: u32,
  // The most that jitter may take off the validity. It never adds to it.
  max_jitter: u32,
  // How far a resolver's clock may be from the signer's, in either direction.
  skew: u32,
  // How long an old signature may still be served after its refresh time, while the signer is busy
  // or down and while the new one reaches every server.
  grace: u32,
}

pub type PolicyError = window_too_long | validity_too_short

PolicyError is Shown {
  fn text(self) -> Text {
    match self {
      :window_too_long =>
        "validity plus skew must be under 2^31 seconds, or times can't be compared"
      :validity_too_short => "validity must be more than max_jitter plus skew plus grace"
    }
  }
}

// A policy that has been checked.
pub type Planner { pub readonly policy: Policy }
  claim not is_too_long(@policy) and not is_too_short(@policy)

spec fn is_too_long(policy: Policy) -> Bool { policy.skew + policy.validity >= 1 << 31 }

spec fn is_too_short(policy: Policy) -> Bool {
  policy.validity <= policy.max_jitter + policy.skew + policy.grace
}

pub fn Planner.new(policy: Policy) -> Planner fails PolicyError {
  claim fails == (is_too_long(policy) or is_too_short(policy))
  claim if is_too_long(policy) { fails :window_too_long }
  claim if is_too_short(policy) and not is_too_long(policy) { fails :validity_too_short }
  claim if succeeds { result.policy == policy }

  // Resolvers would take such a signature's expiry to be before its inception.
  if Int(policy.skew) + policy.validity > max_span { fail :window_too_long }

  // Such a signature could be due as soon as it's made, so the signer would never finish.
  if shortest_room(policy) <= 0 { fail :validity_too_short }
  Planner { policy }
}

// Returns the longest time-to-live that the policy has room for. That's what's left when jitter is
// at its greatest, less the one second that keeps a new signature from being due at once.
pub fn Planner.max_ttl(self) -> u32 {
  claim every ttl: u32 { has_room(@policy, ttl) == (ttl <= result) }

  u32(shortest_room(@policy) - 1)
}

// Returns the seconds that are left to share between the wait for the refresh and the time-to-live.
fn shortest_room(policy: Policy) -> Int {
  Int(policy.validity) - policy.max_jitter - policy.skew - policy.grace
}

// A refusal: an answer that's cached for `ttl` seconds could outlive its signature.
pub data TtlTooLong { ttl: u32, max_ttl: u32 }

TtlTooLong is Shown {
  fn text(self) -> Text {
    "an answer cached for {@ttl}s could outlive its signature: the policy has room for {@max_ttl}s"
  }
}

// Plans a signature for a record set whose time-to-live is `ttl` seconds. Give each record set its
// own seed, as `record_seed` does.
pub fn Planner.plan(self, now: Serial, ttl: u32, seed: u64) -> Window fails TtlTooLong {
  claim succeeds == has_room(@policy, ttl)
  claim if fails refusal { refusal.ttl == ttl and refusal.max_ttl == @max_ttl() }
  claim if succeeds { is_full_window(result, @policy, now) }
  claim if succeeds { has_jitter_of(result, @policy, now, seed) }

  claim if succeeds {
    result.refresh.seconds_until(result.expiry) is some(left)
      and left == ttl + @policy.skew + @policy.grace
  }

  if @refusal(ttl) is some(reason) { fail reason }
  @window(now, ttl, seed)
}

// This goes by the greatest jitter and not by a seed's. Otherwise a policy could pass a trial, and
// then be refused for a few unlucky records.
fn Planner.refusal(self, ttl: u32) -> TtlTooLong? {
  if ttl > @max_ttl() { TtlTooLong { ttl, max_ttl: @max_ttl() } } else { none }
}

// A cut-off has `passed` if it isn't after now. It's `too_near` if the signature would be due as
// soon as it was made. Either way, the record set needs the next key.
pub type CutOffError = passed | too_near

CutOffError is Shown {
  fn text(self) -> Text {
    match self {
      :passed => "the cut-off has passed"
      :too_near => "the cut-off is so near that the signature would be due as soon as it was made"
    }
  }
}

// Plans as `plan` does, for a signer that goes by single plans and is retiring its key. `cut_off`
// is the last second in which the signature may be valid, and a plan that would run past it is cut
// short. A signer that goes by schedules mustn't use these windows. A schedule counts on full ones,
// and shorter ones come due again together, and can expire while they wait.
pub fn Planner.plan_until(self, now: Serial, ttl: u32, seed: u64, cut_off: Serial) -> Window
    fails CutOffError | TtlTooLong {
  spec left = elapsed(now, cut_off)
  spec own_jitter = jitter.jitter_for(seed, @policy.max_jitter)
  spec is_cut_short = @policy.validity - own_jitter > left
  spec margins = ttl + @policy.skew + @policy.grace

  claim if left == 0 or left >= 1 << 31 {
    fails CutOffError.passed
  } else if not has_room(@policy, ttl) {
    fails TtlTooLong(refusal) and refusal.ttl == ttl and refusal.max_ttl == @max_ttl()
  } else if is_cut_short and left <= own_jitter + margins {
    fails CutOffError.too_near
  } else {
    succeeds
  }

  claim if succeeds {
    elapsed(result.inception, now) == @policy.skew
      and elapsed(now, result.expiry)
        == (if is_cut_short { left } else { @policy.validity }) - own_jitter
      and elapsed(result.refresh, result.expiry) == margins
  }

  claim if succeeds {
    has_ordered_times(result, now) and result.expiry.is_at_or_before(cut_off)
  }

  if not now.is_before(cut_off) { fail CutOffError.passed }
  ordinary = @plan(now, ttl, seed)
  if ordinary.expiry.is_at_or_before(cut_off) { return ordinary }

  // Jitter comes off the cut-off too, or every plan that's cut short would come due at once.
  expiry = cut_off.minus(jitter.draw(seed, @policy.max_jitter))
  window = @window_ending(now, ttl, expiry)
  if not now.is_before(window.refresh) { fail CutOffError.too_near }
  window
}

// Plans as `plan` does, but accepts a time-to-live that `plan` refuses, for an operator who needs
// signatures that short, as some do while rolling keys. The window then leaves no room for caches,
// though it's still refreshed in time for the zone's own servers. Retiring a key doesn't need it.
pub restricted fn Planner.plan_despite_ttl(self, now: Serial, ttl: u32, seed: u64) -> Window {
  weakens "A cached answer may outlive its signature, and resolvers may then reject it."

  claim is_full_window(result, @policy, now)
  claim has_jitter_of(result, @policy, now, seed)
  claim result.refresh.seconds_until(result.expiry) is some(left)
    and left == (if has_room(@policy, ttl) { ttl } else { 0 }) + @policy.skew + @policy.grace

  // Leaving room for part of the time-to-live would only bring the refresh forward to about now,
  // and the signer would sign over and over.
  @window(now, if ttl <= @max_ttl() { ttl } else { 0 }, seed)
}

// Lays out a window that leaves room for answers that are cached for up to `ttl` seconds.
fn Planner.window(self, now: Serial, ttl: u32, seed: u64) -> Window {
  require ttl <= @max_ttl()

  @window_ending(now, ttl, now.plus(@policy.validity - jitter.draw(seed, @policy.max_jitter)))
}

fn Planner.window_ending(self, now: Serial, ttl: u32, expiry: Serial) -> Window {
  require ttl <= @max_ttl()

  Window {
    inception: now.minus(@policy.skew),
    refresh: expiry.minus(@policy.grace + ttl + @policy.skew),
    expiry,
  }
}

spec fn has_room(policy: Policy, ttl: u32) -> Bool {
  ttl + policy.skew + policy.grace + policy.max_jitter < policy.validity
}

// The window is backdated by the skew margin, lasts the whole validity less at most the greatest
// jitter, and has its times in order. That's so of every plan that isn't cut short.
spec fn is_full_window(plan: Window, policy: Policy, now: Serial) -> Bool {
  plan.inception.seconds_until(now) is some(backdated)
    and backdated == policy.skew
    and now.seconds_until(plan.expiry) is some(lifetime)
    and policy.validity - policy.max_jitter <= lifetime <= policy.validity
    and has_ordered_times(plan, now)
}

// Inception, now, refresh and expiry come in that order, and the plan isn't due yet.
spec fn has_ordered_times(plan: Window, now: Serial) -> Bool {
  plan.inception.is_at_or_before(now)
    and now.is_before(plan.refresh)
    and plan.inception.is_before(plan.refresh)
    and plan.refresh.is_at_or_before(plan.expiry)
    and plan.inception.is_before(plan.expiry)
}

// The jitter that comes off the validity is this seed's own, drawn from the policy's whole bound.
spec fn has_jitter_of(plan: Window, policy: Policy, now: Serial, seed: u64) -> Bool {
  Span.of(policy.max_jitter) is some(bound)
    and now.seconds_until(plan.expiry) is some(lifetime)
    and lifetime == policy.validity - jitter.jitter_for(seed, bound)
}

// Returns the seed for one record set's signature. Signatures that share a seed get the same
// jitter, so keep one seed for the zone, and call this for each record set. The owner's name can be
// text or in wire format, and is hashed as it's spelled.
pub fn record_seed(zone_seed: u64, owner: [u8], record_type: u16) -> u64 {
  claim result == jitter.seed_for(zone_seed, owner, record_type)

  jitter.record_seed(zone_seed, owner, record_type)
}
