# Notes

## Open questions
None.

## Rules that must always hold
1. A resolver whose clock is slow by up to the skew margin accepts my new signature at once: inception is never later than the time of signing minus the margin.
2. Unless I explicitly allow it, no cached answer outlives its signature: a plan leaves at least the time-to-live between refresh and expiry, or it's refused. Neither a schedule nor a plan with a cut-off has an opt-out.
3. The same seed gives me the same jitter on every run, and never more than the bound that I set.
4. If I give each record set its own seed, and allow several minutes of jitter, my single plans don't all come due in the same minute.
5. Nothing changes when the 32-bit counter wraps: inception, the time of signing, refresh and expiry stay in that order under serial comparison, and a schedule keeps its order, marks and waits.
6. Every record set comes back from a schedule exactly once, and no minute has more signings than my limit, whatever the seeds and however little jitter I allow.
7. A schedule replaces no usable signature after its refresh time, unless signing in order of refresh time from now, with the unsigned first and without a pause, would miss it too. Its mark then tells me how badly.
8. Every window in a schedule is the ordinary plan at the time of its signing, so it keeps all of that plan's rules.
9. No signature that's planned with a cut-off is valid after it, on either side of the counter's wrap.
10. A cut-off never changes a plan that would have expired by then anyway.
11. No signature is replaced in an earlier minute than an older one, if both are on time and would still be with their times swapped, on either side of the counter's wrap.
12. Choosing the oldest changes no record set's mark, and no minute's number of signings.
13. Retiring a key as README.md says makes no signing later, and no new signature by that key outlasts the cut-off.

## Other rules
- A signature is valid in the very second of its inception and of its expiry.
- Two times that are exactly 2^31 seconds apart have no order: neither is before the other.
- A policy that breaks both of `Planner.new`'s rules fails with `window_too_long`.
- Any bound on jitter is accepted, even 0.
- A time-to-live with its top bit set counts as that large a number, and not as zero, so `plan` and a schedule refuse it.
- `record_seed` hashes a name as it's spelled, so `WWW.example` and `www.example.` get different jitter.
- If the signer's clock is set back by less than the skew margin, `is_due` stays false. A schedule calls a signature unsigned if that leaves its inception less than the margin before now.
- A refused record set is refused whatever its present signature, and doesn't count toward the 2^31 seconds at which a schedule fails.
- A present signature isn't usable if its expiry is 2^31 seconds or more after its inception, counting forward round the counter, so a schedule calls its record set unsigned.
- A plan with a cut-off is refused for the first of these that applies: the cut-off has passed, the time-to-live is too long, the cut-off is too near.
