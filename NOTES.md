# Notes

## Open questions
- **Is the time-to-live alone enough between refresh and expiry?** SPEC.md asks for at least that much, and also that no cached answer outlives its signature. With exactly that much, an answer does outlive it if the resolver's clock is fast, or if the new signature takes a while to reach the servers. So a plan leaves the time-to-live, plus the skew margin, plus a grace period that the operator sets. With both at zero, it leaves exactly the time-to-live.
- **What should an explicitly allowed window look like?** SPEC.md doesn't say. It's the ordinary plan whenever there is one. Otherwise its refresh time ignores the time-to-live, and keeps the skew margin and the grace period.

## Rules that must always hold
1. A resolver whose clock is slow by up to the skew margin accepts my new signature at once: inception is never later than now minus the margin.
2. Unless I explicitly allow it, no cached answer outlives its signature: a plan leaves at least the time-to-live between refresh and expiry, or it's refused.
3. The same seed gives me the same jitter on every run, and never more than the bound that I set.
4. My signatures don't all come due in the same minute.
5. Nothing changes when the 32-bit counter wraps: inception, now, refresh and expiry stay in that order under serial comparison.

## Other rules
- A signature is valid in the very second of its inception and of its expiry.
- Two times that are exactly 2^31 seconds apart have no order: neither is before the other.
- A policy that breaks both of `Planner.new`'s rules fails with `window_too_long`.
- A time-to-live with its top bit set counts as that large a number, and not as zero, so `plan` refuses it.
- `record_seed` hashes a name as it's spelled, so `WWW.example` and `www.example.` get different jitter.
