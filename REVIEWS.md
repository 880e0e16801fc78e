# Reviews

## 2027-01-07, at e3fd646
One bug, in the way that README.md says to use a schedule with a cut-off. No single call gave a wrong answer.

### Bug: a scheduled signer that retires its key lets signatures lapse
README.md says to call `plan_until` at each scheduled signing, to use its window, and to change to the next key when a signature that was cut short is due. The ticket plans on the same use.

**Input.** Validity is 10,000, greatest jitter 0, skew 100 and grace 200. At 1,000,000, sign 15 record sets by `plan_until`, with a time-to-live of 300 and a cut-off of 1,005,000. Every 60 seconds, call `schedule` with a limit of 1, and make the signing that's for that minute. Use the next key, with the schedule's window, if the present window `is_due` or `plan_until` refuses. Otherwise use `plan_until`'s window.

**The right answer.** All 15 are replaced by their refresh time, 1,004,400. There's room, and the first schedule has them all on time, from 1,003,540. A signer that follows the README and is never short of capacity shouldn't break rule 2 of NOTES.md.

**What happened.** From 1,003,540 to 1,004,380, position 0 is signed 15 times, each `on_time`, and `plan_until` returns the expiry that it already has, 1,005,000. Nothing else is signed. Then 3 are replaced `late`, 7 `at_risk`, and **5 after their signatures have expired**, the last at 1,005,280. No mark or refusal warns of it until 1,004,440, when it's too late.

It happens to a real zone too. These runs have `h0.example.` to `h19999.example.` of type 1, the zone's seed 2027, a limit of 30, a time-to-live of 300, 14 days' validity and an hour's skew. All are signed at 1,800,000,000, with a cut-off five days later.

| Greatest jitter, and grace | Signings that extend nothing | Late | At risk | Expired first |
|-|-|-|-|-|
| 12 hours and 3 days, as in the README | 1,630 | 19,859 | 0 | 0 |
| 1 hour and 1 hour | 18,217 | 1,950 | 2,160 | 15,886 |

In all three cases, every signing is on time if the signer uses the next key at the first scheduled signing.

### For the owner to decide
README.md or NOTES.md names each of these, and each could hurt a user. The numbers use the small policy above, and its signature that expires at 1,005,000, unless they say otherwise.
- **A slow resolver accepts a retired key's signature.** One that's slow by the skew margin accepts it until 1,005,100, though the ticket wants none "accepted afterwards". Every other promise allows for skew.
- **`too_near` refuses plans that the ticket would cut short.** With 7 days' jitter and the README's policy otherwise, a cut-off that's 5 days off is refused for 7,235 of 10,000 seeds, though a signature that ended at the cut-off wouldn't be due for nearly 2 days. See the two open questions in NOTES.md.
- **A cut-off can't say "never".** At 1,800,000,000, the year 2100, the year 9999 and `0xffff_ffff` are all refused as having passed. One that's just over 2^31 seconds in the past gets a full plan.
- **New record sets go ahead of signatures that are about to expire.** At 1,004,000, with a limit of 1 and 20 unsigned record sets, the signature is replaced at 1,005,200, after its expiry. Its mark is `at_risk`.
- **A refused record set gets no warning of its expiry.** If its time-to-live is raised to 9,700, then 10 seconds before it expires it's only in `refusals`.
- **Setting the clock back makes the newest signatures `unsigned`.** One that's made at 1,000,000 is unsigned at 999,999, so it's signed again ahead of any that are due.
- **Asking off the minute makes a signing late.** Two record sets with a limit of 1 are on time if asked at 1,004,280. Asked at 1,004,341, a second after the first was to be signed, the second is late.

### What else was tried, and held
- 120,000 calls from an importing program, against a separate model in Python with its own SipHash. They covered all four ways to plan, every failure, both sides of each limit, the wrap, half a cycle, tied refresh times, 68-year signatures, and names that are empty, long or not ASCII. None differed.
- A million record sets, in seven shapes and with three limits. Each took under a second.
- Getting round the ban by a constant, a stored function, a closure, a private method or module, and a JavaScript, Python or Wasm library. Also making an unchecked planner by `..`. None of them built.
- A panic and an endless loop, put in a copy of the package. `stet prove` reported both.
