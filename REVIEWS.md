# Reviews
Each review describes the commit that it names. The three bugs below have since been fixed, and tests/signer.tests has their small cases.

## 2027-01-07, at e3fd646
One bug, in the way that README.md says to use a schedule with a cut-off. No single call gave a wrong answer.

### Bug: a scheduled signer that retires its key lets signatures lapse
README.md says to call `plan_until` at each scheduled signing, to use its window, and to change to the next key when a signature that was cut short is due. The ticket plans on the same use.

**Input.** Validity is 10,000, greatest jitter 0, skew 100 and grace 200. At 1,000,000, sign 15 record sets by `plan_until`, with a time-to-live of 300 and a cut-off of 1,005,000. Every 60 seconds, call `schedule` with a limit of 1, and make the signing that's for that minute. Use the next key, with the schedule's window, if the present window `is_due` or `plan_until` refuses. Otherwise use `plan_until`'s window.

**The right answer.** All 15 are replaced by their refresh time, 1,004,400. There's room, and the first schedule has them all on time, from 1,003,540. A signer that follows the README and is never short of capacity shouldn't break rule 2 of NOTES.md.

**What happened.** From 1,003,540 to 1,004,380, position 0 is signed 15 times, each `on_time`, and `plan_until` returns the expiry that it already has, 1,005,000. Nothing else is signed. Then 3 are replaced `late`, 7 `at_risk`, and **5 after their signatures have expired**, the last at 1,005,280. No mark or refusal warns of it until 1,004,440, when it's too late.

It happens to a real zone too. These runs have `h0.example.` to `h19999.example.` of type 1, the zone's seed 2027, a limit of 30, a time-to-live of 300, 14 days' validity and an hour's skew. All are signed at 1,800,000,000, with a cut-off five days later.

| Greatest jitter, and grace | Signings that extend nothing | Late | At risk | Expired first |
|-|-|-|-|-|
| 12 hours and 3 days, as in the README | 1,630 | 19,859 | 0 | 0 |
| 1 hour and 1 hour | 18,217 | 1,950 | 2,160 | 15,886 |

In all three cases, every signing is on time if the signer uses the next key at the first scheduled signing.

### For the owner to decide
README.md or NOTES.md names each of these, and each could hurt a user. The numbers use the small policy above, and its signature that expires at 1,005,000, unless they say otherwise.
- **A slow resolver accepts a retired key's signature.** One that's slow by the skew margin accepts it until 1,005,100, though the ticket wants none "accepted afterwards". Every other promise allows for skew.
- **`too_near` refuses plans that the ticket would cut short.** With 7 days' jitter and the README's policy otherwise, a cut-off that's 5 days off is refused for 7,235 of 10,000 seeds, though a signature that ended at the cut-off wouldn't be due for nearly 2 days. See the two open questions in NOTES.md.
- **A cut-off can't say "never".** At 1,800,000,000, the year 2100, the year 9999 and `0xffff_ffff` are all refused as having passed. One that's just over 2^31 seconds in the past gets a full plan.
- **New record sets go ahead of signatures that are about to expire.** At 1,004,000, with a limit of 1 and 20 unsigned record sets, the signature is replaced at 1,005,200, after its expiry. Its mark is `at_risk`.
- **A refused record set gets no warning of its expiry.** If its time-to-live is raised to 9,700, then 10 seconds before it expires it's only in `refusals`.
- **Setting the clock back makes the newest signatures `unsigned`.** One that's made at 1,000,000 is unsigned at 999,999, so it's signed again ahead of any that are due.
- **Asking off the minute makes a signing late.** Two record sets with a limit of 1 are on time if asked at 1,004,280. Asked at 1,004,341, a second after the first was to be signed, the second is late.

### What else was tried, and held
- 120,000 calls from an importing program, against a separate model in Python with its own SipHash. They covered all four ways to plan, every failure, both sides of each limit, the wrap, half a cycle, tied refresh times, 68-year signatures, and names that are empty, long or not ASCII. None differed.
- A million record sets, in seven shapes and with three limits. Each took under a second.
- Getting round the ban by a constant, a stored function, a closure, a private method or module, and a JavaScript, Python or Wasm library. Also making an unchecked planner by `..`. None of them built.
- A panic and an endless loop, put in a copy of the package. `stet prove` reported both.

## 2027-01-07, a second review, at 586fa69
Two more bugs, both in a signer that keeps asking for schedules as README.md says to. The bug above is still open. In every run here, the record sets are `h0.example.` onward, of type 1, with the zone's seed 2027. The signer moves `now` on by whole minutes, calls `schedule`, makes the signings that are for that minute, and stores their windows. The small policy is validity 10,000, greatest jitter 0, skew 100 and grace 200.

### Bug 1: a few long times-to-live make a schedule let other signatures expire
This needs no cut-off, opt-out, restart or change to the zone.

**Input.** Use the small policy and a limit of 1. At 1,000,000, sign 61 record sets by `plan`. Positions 0 to 59 have a time-to-live of 300, and position 60 has 7,200, where `max_ttl()` is 9,699.

**The right answer.** Each is replaced by its refresh time, which for the 60 is 1,009,400. The zone needs about 40% of the limit, and the first schedule has every signing on time. A signer that's never short of capacity shouldn't break rule 2 of NOTES.md. One that goes down each schedule's order without waiting, and skips any signature that's less than a third of the way to its refresh time, was never late in 100,000 seconds, within the same limit.

**What happened.** From 1,005,760 to 1,006,900, **position 60 is signed 20 minutes running**, each `on_time`, though each new signature isn't due for 2,500 seconds. Nothing else is signed. Then 4 signings are `late`, 7 are `at_risk`, and **9 signatures are replaced after they've expired**, the last at 1,010,500. No schedule has a mark that warns of it until 1,005,820, when it's too late for all to be on time. It's the same across the wrap.

It happens to large zones too. These are all signed at 1,800,000,000, with an hour's skew.

| Validity, jitter, grace | Limit | Record sets, and their time-to-live | Late | At risk | Expired first |
|-|-|-|-|-|-|
| 3 days, 1 hour, 1 hour | 30 | 60,000 of an hour, then 1 of 2 days | 663 | 0 | 0 |
| the same | 30 | 60,000 of an hour, then 30 of 2 days | 1,833 | 3,732 | 14,478, by up to 8 hours |
| the README's | 10 | 80,000 of 300 seconds, then 10 of 7 days | 22,090 | 0 | 0 |
| the README's | 10 | 120,000 of 300 seconds, then 10 of 7 days | 45,965 | 693 | 16,799, by up to 28 hours |

In the last three rows, every signing is on time if those few record sets have the same time-to-live as the rest. The signer that skips is never late in the second row, and lets nothing expire in the fourth.

### Bug 2: the README's way round the cut-off bug still lets signatures expire
Under "Where the proofs stop", it says to "use the next key whenever `plan_until` gives no later an expiry than the present signature's". That mends the first review's input, but not a cut-off that's a little after the present expiries.

**Input.** Use the small policy and a limit of 1. At 1,000,000, sign 15 record sets by `plan_until`, with a time-to-live of 300 and a cut-off of 1,010,001. At each scheduled signing, use `plan_until`'s window if its expiry is later than the present one. Otherwise, or if it refuses, use the next key and the schedule's window.

**The right answer.** All 15 are replaced in time, as they are with a cut-off of 1,010,000. Retiring a key one second later shouldn't cause an outage.

**What happened.** From 1,008,520 to 1,009,360, each is signed `on_time` with the old key, which moves its expiry from 1,010,000 to 1,010,001. Then all 15 need the next key at once: 4 are `late`, 6 are `at_risk`, and **5 are replaced after they've expired**, the last at 1,010,260. Some were late at each cut-off tried up to 1,010,840, and none from 1,010,900.

These runs have the first review's 20,000 record sets, limit of 30 and 14 days' validity. The cut-off is 14 days and some hours after they're signed.

| Greatest jitter, and grace | Hours | Late | At risk | Expired first |
|-|-|-|-|-|
| 1 hour and 1 hour | 1 | 1,950 | 2,160 | 15,869 |
| 1 hour and 1 hour | 6 | 1,988 | 2,152 | 5,969 |
| 12 hours and 3 days, as in the README | 6 | 28,355 | 0 | 0 |

In all of these, every signing is on time if the signer uses the next key whenever `plan_until` refuses or its window differs from the schedule's.

### For the owner to decide
This is besides the first review's list.
- **A ban in a block with a path leaves other programs free.** README.md says so. With the `nobody` line under `limits src/main.stet`, a tools/roll.stet that calls `plan_despite_ttl` builds and runs.

### What else was tried, and held
- Signers with one time-to-live and no cut-off, for 10 cycles or more of a small zone, and with jitter of 40% of the validity. None was late.
- The ban under `stet run`, in a web page, and through another package that's been granted the opt-out. Each was stopped. The package can't be added under a name other than `sigwindow`.
- Reading an unchecked `Planner` from JSON, and ordering times by `min`, a tuple or `is Ordered`. None of them built.
- `stet release` on a fresh clone, which passed.

Running a JavaScript or Wasm build wasn't tried, so their jitter hasn't been compared with a native build's.
