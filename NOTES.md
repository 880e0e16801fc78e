# Notes

## Open questions
None.

## Rules that must always hold
1. A resolver whose clock is slow by up to the skew margin accepts my new signature at once: inception is never later than the time of signing minus the margin.
2. Unless I explicitly allow it, no cached answer outlives its signature: a plan leaves at least the time-to-live between refresh and expiry, or it's refused. Neither a schedule nor a plan with a cut-off has an opt-out.
3. The same seed gives me the same jitter on every run, and never more than the bound that I set.
4. If I give each record set its own seed, and allow several minutes of jitter, my single plans don't all come due in the same minute.
5. Every record set comes back from a schedule exactly once, and no minute has more signings than my limit, whatever the seeds and however little jitter I allow.
6. A schedule replaces no usable signature after its refresh time, unless signing in order of refresh time from now, with the unsigned first and without a pause, would miss it too. Its mark then tells me how badly.
7. Every window in a schedule is the ordinary plan at the time of its signing, so it keeps all of that plan's rules.
8. No signature is replaced in an earlier minute than an older one, if both are on time and would still be with their times swapped. Ages decide no mark, and no minute's number of signings.
9. If I retire a key in either way that README.md gives, no new signature by that key is valid after its cut-off. The cut-off changes no plan that would have expired by then anyway, and makes no scheduled signing later.
10. Nothing changes when the 32-bit counter wraps. Every rule here holds on either side of it, inception, the time of signing, refresh and expiry stay in that order under serial comparison, and a schedule keeps its order, marks and waits.

## Other rules
- A signature is valid in the very second of its inception and of its expiry.
- Two times that are exactly 2^31 seconds apart have no order: neither is before the other.
- A policy that breaks both of `Planner.new`'s rules fails with `window_too_long`.
- A time-to-live with its top bit set counts as that large a number, and not as zero, so `plan` and a schedule refuse it.
- `record_seed` hashes a name as it's spelled, so `WWW.example` and `www.example.` get different jitter.
- If the signer's clock is set back by less than the skew margin, `is_due` stays false, though a schedule calls the newest signatures unsigned.
- A schedule refuses a record set whatever its present signature, so no mark warns when that signature is about to expire.
