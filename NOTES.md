# Notes

## Open questions
- **Is the time-to-live alone enough between refresh and expiry?** SPEC.md asks for at least that much, and also that no cached answer outlives its signature. With exactly that much, an answer does outlive it if the resolver's clock is fast, or if the new signature takes a while to reach the servers. So a plan leaves the time-to-live, plus the skew margin, plus a grace period that the operator sets. With both at zero, it leaves exactly the time-to-live.
- **What should an explicitly allowed window look like?** SPEC.md doesn't say. It's the ordinary plan whenever there is one. Otherwise its refresh time ignores the time-to-live, and keeps the skew margin and the grace period. So one second too many gives up all of the room for caches: under the README's policy, a time-to-live of `max_ttl() + 1` lets an answer outlive its signature by up to ten days, though it would have fitted for 9,999 of 10,000 records. The alternative is to leave as much room as fits, which needs a shortest wait (next question).
- **Should there be a shortest wait before a signature is due again?** SPEC.md gives none, so it's one second. A record keeps its jitter, so one that waits a second does so every time: at `max_ttl()` under the README's policy, the unluckiest of 10,000 records was signed 86,400 times in a day. The alternative is a minimum in the policy, which would lower `max_ttl()` by that much.
- **Should a policy with next to no jitter be refused?** SPEC.md says that signatures don't all come due in the same minute, but leaves the bound to the operator, so any bound is accepted. With `max_jitter` at 0, all of 10,000 came due in one minute, and at 30 seconds, 9,682 did. One seed for every record does the same as 0. The alternative is a least bound, and a `plan` that takes the record's name and type, so that a seed can't be shared by mistake.
- **Should a signature be due if the signer's clock is set back by less than the skew margin?** It isn't, since `is_due` only knows the window. A resolver that's slow by the whole margin then rejects the signature until the clock has caught up. The alternative is to keep the time of signing in the window, and sign again whenever the clock is before it.

## Rules that must always hold
1. A resolver whose clock is slow by up to the skew margin accepts my new signature at once: inception is never later than now minus the margin.
2. Unless I explicitly allow it, no cached answer outlives its signature: a plan leaves at least the time-to-live between refresh and expiry, or it's refused.
3. The same seed gives me the same jitter on every run, and never more than the bound that I set.
4. If I give each record set its own seed, and allow several minutes of jitter, my signatures don't all come due in the same minute.
5. Nothing changes when the 32-bit counter wraps: inception, now, refresh and expiry stay in that order under serial comparison.

## Other rules
- A signature is valid in the very second of its inception and of its expiry.
- Two times that are exactly 2^31 seconds apart have no order: neither is before the other.
- A policy that breaks both of `Planner.new`'s rules fails with `window_too_long`.
- A time-to-live with its top bit set counts as that large a number, and not as zero, so `plan` refuses it.
- `record_seed` hashes a name as it's spelled, so `WWW.example` and `www.example.` get different jitter.
