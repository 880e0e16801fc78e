# Notes

## Open questions
- **Is a present signature usable if its inception and expiry are 2^31 seconds (68 years) or more apart?** No plan is that long, but another signer's signature could be. It's usable if `is_valid_at` accepts it now, as the ticket's words say. But resolvers reject it once its inception is 2^31 seconds old, which can be before its refresh time, and only a schedule that's asked for after that calls it unsigned. The alternative is to call it unsigned from the start.

## Rules that must always hold
1. A resolver whose clock is slow by up to the skew margin accepts my new signature at once: inception is never later than the time of signing minus the margin.
2. Unless I explicitly allow it, no cached answer outlives its signature: a plan leaves at least the time-to-live between refresh and expiry, or it's refused. A schedule has no opt-out.
3. The same seed gives me the same jitter on every run, and never more than the bound that I set.
4. If I give each record set its own seed, and allow several minutes of jitter, my single plans don't all come due in the same minute.
5. Nothing changes when the 32-bit counter wraps: inception, the time of signing, refresh and expiry stay in that order under serial comparison, and a schedule keeps its order, marks and waits.
6. Every record set comes back from a schedule exactly once, and no minute has more signings than my limit, whatever the seeds and however little jitter I allow.
7. A schedule replaces no usable signature after its refresh time, unless signing in order from now, without a pause, would miss it too. Its mark then tells me how badly.
8. Every window in a schedule is the ordinary plan at the time of its signing, so it keeps all of that plan's rules.

## Other rules
- A signature is valid in the very second of its inception and of its expiry.
- Two times that are exactly 2^31 seconds apart have no order: neither is before the other.
- A policy that breaks both of `Planner.new`'s rules fails with `window_too_long`.
- Any bound on jitter is accepted, even 0.
- A time-to-live with its top bit set counts as that large a number, and not as zero, so `plan` and a schedule refuse it.
- `record_seed` hashes a name as it's spelled, so `WWW.example` and `www.example.` get different jitter.
- If the signer's clock is set back by less than the skew margin, `is_due` stays false. A schedule calls a signature unsigned if that leaves its inception less than the margin before now.
- A refused record set is refused whatever its present signature, and doesn't count toward the 2^31 seconds at which a schedule fails.
