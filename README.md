# sigwindow
This package tells the signer of a name zone, such as a DNSSEC signer, when each signature should start, when it should expire and when to replace it. A resolver may keep an answer cached for its whole time-to-live, so the package refuses any plan that a cached answer could outlive. It spreads re-signing with jitter, and stays correct when the 32-bit time wraps. It only computes, so it needs no grants.

Add it to your project with `stet add DIR dns/sigwindow`, where DIR is this folder. Then choose how your signer will work:
- **Use [single plans](#single-plans)** if it keeps each signature's plan, and can sign whatever comes due. Jitter spreads the work, but nothing caps it.
- **Use [schedules](#schedules)** if it can only make so many signatures a minute, or if it knows only each signature's inception and expiry, as after a restart.

The two have different ways to [retire a key](#retiring-a-key). The last sections say [what's proved](#whats-proved) and [what's only tested](#whats-only-tested).

## Single plans
Make a planner from your policy, and ask it for a plan each time that you sign a record set.

```stet
import dns/sigwindow { Planner, Policy, Serial, record_seed }

const hour = 3_600
const day = 24 * hour
const zone_seed = 2027  // Pick one for each zone, and keep it.

fn main() {
  policy = Policy { validity: 14 * day, max_jitter: 12 * hour, skew: hour, grace: 3 * day }
  planner = Planner.new(policy)
  now = Serial { value: 1_800_000_000 }  // A real signer uses Serial.at(Clock.now()).

  // Each record set needs its own seed, or they'd all come due together. Type 1 is A.
  seed = record_seed(zone_seed, "www.example.", 1)
  plan = planner.plan(now, ttl: 300, seed: seed)
  Console.print("sign from {plan.inception.value} to {plan.expiry.value}")
  Console.print("sign again at {plan.refresh.value}")
}
```

It prints:

```text
sign from 1799996400 to 1801188042
sign again at 1800924942
```

Put the plan's inception and expiry in the signature, and sign again when `plan.is_due(now)`, which it is from its refresh time on. `plan.is_valid_at(time)` says whether a resolver accepts the signature at a given time. `stet run demo/main.stet` plans a small zone across the wrap.

All lengths of time are in seconds. A policy's `validity` is how long a signature lasts, and jitter takes from 0 to `max_jitter` off that. `skew` is how far a resolver's clock may be off, either way. `grace` is how long the old signature may still be served after its refresh time, while the signer is late and the new one reaches your servers. A plan is a `Window` with these three times:

    inception = now - skew
    expiry    = now + validity - jitter
    refresh   = expiry - skew - ttl - grace

- **`Planner.new` checks the policy.** It fails with a `PolicyError` unless `validity + skew` is under 2^31 and `validity` is more than `max_jitter + skew + grace`.
- **`plan` refuses a time-to-live that's over `planner.max_ttl()`,** and fails with `TtlTooLong`. That's the longest for which the refresh time is after now, even at the greatest jitter. Stay well under it, since a record at the limit can be due again one second after every signing.
- **The seed decides the jitter.** A row number works as well as `record_seed` does. Signatures come due together if you give them one seed, or set `max_jitter` to almost nothing.
- **A time is a `Serial`, which has no `<`.** Compare times by `is_before`, `is_at_or_before` or `seconds_until`. Move one by `plus` or `minus`, whose argument has to be from 0 to 2^31 - 1. Where the compiler can't prove that of your call, it's checked at run time, and your code panics if it's out of range.
- **A plan doesn't know what has changed since it was made.** If you raise `skew` or `grace`, or set the signer's clock back, sign again without waiting for `is_due`.

### Allowing a signature that's shorter than its time-to-live
`planner.plan_despite_ttl(now, ttl, seed)` is the opt-out, for an operator who needs such signatures, as some do while rolling keys. It returns the same plan as `plan` if there is one. Where `plan` would refuse, it leaves the time-to-live out of the refresh time, so **a cached answer may outlive its signature**. Schedules and plans with a cut-off have no opt-out.

To ban it, add this block to your package.stet. No program in the project that calls it will then build.

    limits
      nobody may use dns/sigwindow.Planner.plan_despite_ttl

If you already have `limits` blocks, add the `nobody` line to each of them instead, since a program can have only one. A block with a path, such as `limits src/main.stet`, **bans nothing for your other programs**, so see that every program has a block.

## Schedules
`planner.schedule` takes a whole zone, and says when to sign each record set next, with at most `limit` signings in a minute.

```stet
import dns/sigwindow { Planner, Policy, RecordSet, Serial, Signature }

const hour = 3_600
const day = 24 * hour
const zone_seed = 2027

fn main() {
  policy = Policy { validity: 14 * day, max_jitter: 12 * hour, skew: hour, grace: 3 * day }
  now = Serial.at(Clock.now())

  // A real signer reads these from its zone.
  present = Signature { inception: now.minus(10 * day), expiry: now.plus(4 * day) }
  zone = [
    RecordSet { owner: "www.example.".bytes, record_type: 1, ttl: 300, signature: present },
    RecordSet { owner: "new.example.".bytes, record_type: 1, ttl: 300 },
    RecordSet { owner: "old.example.".bytes, record_type: 1, ttl: 30 * day },
  ]

  schedule = Planner.new(policy).schedule(now, zone_seed, limit: 30, record_sets: zone)
  for signing in schedule.signings {
    // At signing.time, and no sooner, sign with the inception and expiry in signing.window.
    wait = now.seconds_until(signing.time) else panic("a signing is never before now")
    Console.print("sign {signing.position} in {wait}s: {signing.mark.name}")
  }

  for refusal in schedule.refusals { Console.print("refused {refusal.position}: {refusal.reason}") }
}
```

It prints:

```text
sign 1 in 0s: unsigned
sign 0 in 82500s: on_time
refused 2: an answer cached for 2592000s could outlive its signature: the policy has room for 903599s
```

Each signing has a position in your list, a time, a mark and a window. The window is what `plan` gives at that time, with the record set's `record_seed`. `stet run demo/restart.stet` shows every mark.

| Mark | The signing is |
|-|-|
| `unsigned` | of a record set with no usable signature |
| `on_time` | at or before the present signature's refresh time |
| `late` | after it, by no more than `grace` |
| `at_risk` | later still, so **a cached answer could outlive the present signature** |

A record set whose time-to-live `plan` would refuse takes no room, and comes back in `refusals`. The call itself fails with a `ScheduleError` only if the limit is 0 (`limit_is_zero`), or if the last signing would be 2^31 seconds or more from now even without a pause (`backlog_too_long`).

Ask again as you go, with the new signatures. A schedule doesn't know what you've just signed, so give a `now` that's at least a minute after your last signing, or you could go over the limit. It's best to move `now` on by whole minutes, since other steps shift the minutes, and can make a signing late that was on time.

### Leaving room for record sets that come due again
**A schedule counts only each record set's next signing.** One that comes due again during a run of full minutes takes room that wasn't counted, and no mark warns of that beforehand. A few of those make others late. Many can put others at risk, or let their signatures expire. It's the record sets with a long time-to-live that come due again soonest.

To leave room, **set a limit that could sign the whole zone before any new signature is due:**

    minutes = (planner.max_ttl() + 1 - the longest ttl) / 60      rounded down
    limit   = the number of record sets / minutes                 rounded up, or more

Once a schedule has every signing on time, a signer that asks every minute then stays on time, until the zone changes. With the policy above and a longest time-to-live of 7 days, that's 4,980 minutes, so 120,000 record sets need a limit of 25.

If your signer can't go that fast, shorten the longest times-to-live or raise `validity`. Or schedule the few long ones by a call of their own, work out each call's limit as above, and see that your signer can do the sum of the two.

### How the times are chosen
1. **Present signatures are judged by today's policy and time-to-live,** so each one's refresh time is worked out afresh from its expiry, and may be past. One is usable if it's valid now, its inception is at least `skew` ago, and its expiry is less than 2^31 seconds (68 years) after its inception.
2. **The unsigned go first, and then the rest by refresh time,** even if a signature expires meanwhile. Ties go by position, counted from 0. A record set that's listed twice counts as two.
3. **Each gets the start of a minute,** counted from now. Its turn is the minute that it would get if the signer worked in that order, at the limit, without a pause. It's signed then if it's unsigned, or if that's after its refresh time. Any other is on time, and reserves the latest minute that starts by its refresh time and leaves room for those after it, so a crowded minute spills earlier.
4. **The oldest signatures go early.** The reserved times are shared out among the on-time record sets, latest time first. Each goes to the newest signature that has no time yet, and whose refresh time is at or after it. The newest is the one whose inception is the fewest seconds before now, and a tie goes to the one that's later in the order.
5. **Signings are listed by time,** and within a minute in the order of step 2. Refusals are listed by position.

## Retiring a key
A key's cut-off is the last second in which its signatures may be valid. Start at least `validity` before it, since signatures that you've already made aren't shortened. A resolver goes by its own clock, so one that's slow accepts a signature for that much longer. If that matters, use a cut-off that's `skew` earlier.

### If you go by schedules
**Always use the schedule's window. Use the old key if that window expires at or before the cut-off, and otherwise the next key.**

```stet
import dns/sigwindow { Planner, Policy, RecordSet, Serial, Signature }

const hour = 3_600
const day = 24 * hour
const zone_seed = 2027

fn main() {
  policy = Policy { validity: 14 * day, max_jitter: 12 * hour, skew: hour, grace: 3 * day }
  planner = Planner.new(policy)
  cut_off = Serial { value: 1_802_592_000 }
  var zone = [RecordSet { owner: "www.example.".bytes, record_type: 1, ttl: 300 }]

  // This runs through the last 30 days. A real signer waits for each minute to come.
  for elapsed in 0..30 * day by 60 {
    now = cut_off.minus(30 * day).plus(elapsed)
    for signing in planner.schedule(now, zone_seed, limit: 30, record_sets: zone).signings {
      if signing.time != now { break }

      window = signing.window
      key = if window.expiry.is_at_or_before(cut_off) { "old" } else { "next" }
      Console.print("day {elapsed / day}: sign until {window.expiry.value} with the {key} key")

      signature = Signature { inception: window.inception, expiry: window.expiry }
      zone[signing.position].signature = signature
    }
  }
}
```

It prints:

```text
day 0: sign until 1801188042 with the old key
day 10: sign until 1802112942 with the old key
day 21: sign until 1803037842 with the next key
```

- **Have the next key ready `validity` before the cut-off,** which is 14 days here. For `max_jitter` after that, a signing may get either key, and from then on they all get the next one.
- **Don't swap a schedule's window for `plan_until`'s.** A schedule counts on each signing getting a full window. Shorter ones come due again together, and can expire while they wait.

This rule makes no signing later. That rests on no proof or test, but on the rule itself: `schedule` is never told of a key or a cut-off, and you use its windows unchanged.

### If you go by single plans
Call `planner.plan_until(now, ttl, seed, cut_off)` in place of `plan`, as `stet run demo/cut_off.stet` does. A plan that expires at or before the cut-off is unchanged. Any other is cut short, to expire at `cut_off - jitter`, so that the zone doesn't come due all at once. It keeps its inception, and its refresh time is counted back from the new expiry. The call fails with the first of these that applies.

| Failure | When |
|-|-|
| `CutOffError.passed` | The cut-off isn't after now. One that's 2^31 seconds or more ahead counts as passed. |
| `TtlTooLong` | `plan` refuses the time-to-live. |
| `CutOffError.too_near` | The plan is cut short, and its refresh time wouldn't be after now. |

**Have the next key ready `max_jitter + skew + ttl + grace` before the cut-off.** From then on, record sets start to be refused as `too_near`, each at its own time. A signature that was cut short can't be extended, so replace it with the next key's when it's due.

## What's proved
These hold for every policy, time, time-to-live, seed, zone and limit, on either side of the wrap. Where they speak of a resolver accepting an answer, its clock is within the skew margin.

For single plans:
- `Planner.new`, `max_ttl`, `plan`, `plan_despite_ttl` and `plan_until` give exactly the answers and refusals that are described above. Inception, now, refresh and expiry are in that order, and a new signature isn't due at once.
- A resolver accepts a cached answer for all of its time-to-live, if it's served between the signing and the end of the grace period. With the opt-out, that's only proved of an answer that's used as soon as it's served.
- Jitter is the seed's SipHash-1-3, modulo `max_jitter + 1`. So it stays within its bound, and a seed gives the same jitter on every run, whatever the time and the time-to-live. `record_seed` is the SipHash-1-3 of the type and every byte of the name, with the zone's seed as its key.
- Two signatures that are planned together, with one policy and one time-to-live, come due exactly as far apart as their jitter is. So do two that are both cut short by one cut-off.
- For a plan from `plan` or the opt-out, `is_due` turns true exactly at the refresh time, and stays true until the counter comes round to inception again.
- For any window, even one that you build yourself, `is_valid_at` is false before inception and after expiry. `is_due` is true whenever the signature isn't valid, or its refresh time has come.

For each schedule:
- Every record set comes back exactly once, and no minute has more signings than the limit.
- The times, their order, the windows, the marks, the refusals and the two failures are exactly as described above. So a signing is only late or at risk if it's made in its turn.
- If a signing is `on_time` or `late`, the present signature lasts long enough. A resolver accepts an answer that's served with it, from now until that signing, for all of its time-to-live.
- No signature is replaced in an earlier minute than an older one, if both are on time and would still be with their times swapped. Choosing the oldest changes no mark, and no minute's number of signings.
- Moving now and every present signature round the counter by the same amount changes no order, mark or wait.

For a key that's retired, these need a cut-off that's less than 2^31 seconds from now, or with schedules from the window's expiry:
- Either way, a resolver rejects a new signature by the old key once its own clock is past the cut-off, until the counter comes round to the inception again.
- `plan_until` neither changes nor refuses a plan that would have expired by the cut-off.
- A scheduled signing that's `validity` or more before the cut-off gets the old key. One that's less than `validity - max_jitter` before it, or after it, gets the next key.

It's also proved that times compare as RFC 1982 defines, which agrees with real time for moments that are less than 2^31 seconds apart, and that nothing in the package panics or runs forever.

The proofs end at the one plan or schedule that's returned. It's up to you to pass the right time and the time-to-live that you really serve, to put the times in the signature unchanged, and to replace it within the grace period, or at the time that a schedule gives. They take std's own claims as given, including that its SipHash follows the definition.

## What's only tested
- Jitter spreads thousands of signatures evenly, for bounds from ten minutes to 63 years. That's tested for `plan` with row numbers, short names and long ones as seeds, and for the opt-out with row numbers. Plans that are cut short spread evenly too, and no minute is crowded when only some of them are.
- `record_seed` tells records apart, and it and jitter give the numbers that another SipHash does.
- A signer that asks for a schedule every minute stays on time if it leaves room, for small zones and one of 2,020 record sets. Without that room, a few long times-to-live put no signature at risk, for small zones where `grace` covers their extra signings.
- A signer that retires its key by single plans is told to stop in time, for one small policy. One that does so by schedules stays on time, in four worked examples.
- A million record sets are scheduled in seconds, with their refresh times falling in seven different ways, and their ages equal or scattered. It has taken under two seconds.
- The errors are worded as intended, and the examples above print what's shown.
- The ban stops the build of any command or C library in the project, and a `uses` list has to name the opt-out. Your code can't compare times with `<`, or make a planner without `Planner.new`.
