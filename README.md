# sigwindow
Plans the inception, refresh and expiry times of zone signatures, such as DNSSEC's. It spreads re-signing with jitter, stays correct when the 32-bit time wraps, and refuses a window that a cached answer could outlive. It can end a signature by its key's retirement, and schedule a whole zone's signing, within a limit for each minute. It only computes, so it needs no grants.

Add it to your project with `stet add DIR dns/sigwindow`, where DIR is this folder.

```stet
import dns/sigwindow { Planner, Policy, Serial, record_seed }

const hour = 3_600
const day = 24 * hour
const zone_seed = 2027  // Pick one for each zone, and keep it.

fn main() {
  policy = Policy { validity: 14 * day, max_jitter: 12 * hour, skew: hour, grace: 3 * day }
  planner = Planner.new(policy)
  now = Serial { value: 1_800_000_000 }  // A real signer uses Serial.at(Clock.now()).

  // Each record set needs its own seed, or they'd all come due together. Type 1 is A.
  seed = record_seed(zone_seed, "www.example.", 1)
  plan = planner.plan(now, ttl: 300, seed: seed)
  Console.print("sign from {plan.inception.value} to {plan.expiry.value}")
  Console.print("sign again at {plan.refresh.value}")
}
```

It prints:

```text
sign from 1799996400 to 1801188042
sign again at 1800924942
```

demo/main.stet plans a small zone across the wrap, and shows the opt-out. Run it with `stet run demo/main.stet`.

## A plan
All lengths of time are in seconds.

    inception = now - skew
    expiry    = now + validity - jitter      jitter is from 0 to max_jitter
    refresh   = expiry - skew - ttl - grace

`skew` is how far a resolver's clock may be off, either way. `grace` is how long the old signature may still be served after its refresh time, while the signer is late and the new one reaches your servers.

| Call | What it does |
|-|-|
| `Planner.new(policy)` | Checks a policy. It fails with a `PolicyError` unless `validity + skew` is under 2^31 and `validity` is more than `max_jitter + skew + grace`. |
| `planner.plan(now, ttl, seed)` | Returns a `Window` with the three times. It fails with `TtlTooLong` if, at the greatest jitter, the refresh time wouldn't be after now. |
| `planner.plan_until(now, ttl, seed, cut_off)` | Plans a signature that ends by its key's retirement, for a signer that doesn't use schedules. See [Rolling keys](#rolling-keys). |
| `planner.max_ttl()` | Returns the longest time-to-live that `plan` accepts. Stay well under it, since a record at the limit can be due again one second after every signing. |
| `record_seed(zone_seed, owner, record_type)` | Returns a record set's own seed. A row number works as a seed too. |
| `plan.is_due(now)` | Says whether to sign again. |
| `plan.is_valid_at(time)` | Says whether a resolver accepts the signature at that time. |
| `Serial.at(moment)`, `Serial { value }` | Makes a 32-bit time. It has no `<`, so compare by `is_before`, `is_at_or_before` or `seconds_until`, and move it by `plus` or `minus`. |

## Scheduling a zone
After a restart, a signer knows only each signature's inception and expiry. `planner.schedule(now, zone_seed, limit, record_sets)` says what to sign next and when, with at most `limit` signings in a minute.

```stet
import dns/sigwindow { Planner, Policy, RecordSet, Serial, Signature }

const hour = 3_600
const day = 24 * hour
const zone_seed = 2027

fn main() {
  policy = Policy { validity: 14 * day, max_jitter: 12 * hour, skew: hour, grace: 3 * day }
  now = Serial.at(Clock.now())

  // A real signer reads these from its zone.
  present = Signature { inception: now.minus(10 * day), expiry: now.plus(4 * day) }
  zone = [
    RecordSet { owner: "www.example.".bytes, record_type: 1, ttl: 300, signature: present },
    RecordSet { owner: "new.example.".bytes, record_type: 1, ttl: 300 },
    RecordSet { owner: "old.example.".bytes, record_type: 1, ttl: 30 * day },
  ]

  schedule = Planner.new(policy).schedule(now, zone_seed, limit: 30, record_sets: zone)
  for signing in schedule.signings {
    // At signing.time, and no sooner, sign with the inception and expiry in signing.window.
    wait = now.seconds_until(signing.time) else panic("a signing is never before now")
    Console.print("sign {signing.position} in {wait}s: {signing.mark.name}")
  }

  for refusal in schedule.refusals { Console.print("refused {refusal.position}: {refusal.reason}") }
}
```

It prints:

```text
sign 1 in 0s: unsigned
sign 0 in 82500s: on_time
refused 2: an answer cached for 2592000s could outlive its signature: the policy has room for 903599s
```

demo/restart.stet shows every mark, with its window. Run it with `stet run demo/restart.stet`.

- **Present signatures** are judged by today's policy and time-to-live. One is usable if it's valid now, its inception is at least `skew` ago, and its expiry is less than 2^31 seconds (68 years) after its inception. Its refresh time is `expiry - skew - ttl - grace`, which may be past. A record set with no usable signature is unsigned.
- **The order** is the unsigned first, then the rest by refresh time. Ties go by position in your list, counted from 0. A record set that's listed twice counts as two.
- **The times** are the starts of minutes, counted from now. A record set's turn is the minute that it would get if the signer worked in that order, at the limit, without a pause. It's signed then if it's unsigned, or if that's after its refresh time. Any other is on time, and reserves the latest minute that starts by its refresh time and leaves room for those after it, so a crowded minute spills earlier.
- **The oldest signatures go early.** The reserved times are shared out among the on-time record sets, latest time first. Each goes to the newest signature that has no time yet, and whose refresh time is at or after it. The newest is the one whose inception is the fewest seconds before now, and a tie goes to the one that's later in the order.
- **Signings are listed** by time, and within a minute in the order above.
- **Each window** is what `plan` gives at the signing's time, with the record set's `record_seed`.
- **A time-to-live that `plan` refuses** takes no room, and comes back in `refusals`. There's no opt-out.
- **The call fails** with a `ScheduleError` only if the limit is 0 (`limit_is_zero`), or if the last turn is 2^31 seconds or more from now (`backlog_too_long`).

| Mark | The signing is |
|-|-|
| `unsigned` | of a record set with no usable signature |
| `on_time` | at or before the refresh time |
| `late` | after it, by no more than `grace` |
| `at_risk` | later still, so **a cached answer could outlive the present signature** |

Only each record set's next signing is scheduled, so ask again as you go, with the new signatures. A schedule doesn't know what you've just signed, so give a `now` that's at least a minute after your last signing, or you could go over the limit. It's best to move `now` on by whole minutes, since other steps shift the minutes, and can make a signing late that was on time.

### Leaving room for record sets that come due again
**A schedule counts only each record set's next signing.** One that comes due again during a run of full minutes takes room that wasn't counted, and no mark warns of that beforehand. A few of those make others late. Many can put others at risk, or let their signatures expire. It's the record sets with a long time-to-live that come due again soonest.

To leave room, **set a limit that could sign the whole zone before any new signature is due:**

    minutes = (planner.max_ttl() + 1 - the longest ttl) / 60      rounded down
    limit   = the number of record sets / minutes                 rounded up, or more

Once a schedule has every signing on time, a signer that asks every minute then stays on time, until the zone changes. With the policy above and a longest time-to-live of 7 days, that's 4,980 minutes, so 120,000 record sets need a limit of 25.

If your signer can't go that fast, shorten the longest times-to-live or raise `validity`. Or schedule the few long ones by a call of their own, work out each call's limit as above, and see that your signer can do the sum of the two.

## Rolling keys
A key's cut-off is the last second in which its signatures may be valid. How to keep to it depends on whether your signer goes by schedules or by single plans. Either way:
- **Start at least `validity` before the cut-off,** since signatures that you've already made aren't shortened.
- **A resolver goes by its own clock,** so one that's slow accepts a signature for that much longer. If that matters, use a cut-off that's `skew` earlier.

### Retiring a key, if you go by schedules
**Always use the schedule's window. Use the old key if that window expires at or before the cut-off, and otherwise the next key.** Schedules take no cut-off and know of no key, so retiring one this way makes no signing later.

```stet
import dns/sigwindow { Planner, Policy, RecordSet, Serial, Signature }

const hour = 3_600
const day = 24 * hour
const zone_seed = 2027

fn main() {
  policy = Policy { validity: 14 * day, max_jitter: 12 * hour, skew: hour, grace: 3 * day }
  planner = Planner.new(policy)
  cut_off = Serial { value: 1_802_592_000 }
  var zone = [RecordSet { owner: "www.example.".bytes, record_type: 1, ttl: 300 }]

  // This runs through the last 30 days. A real signer waits for each minute to come.
  for elapsed in 0..30 * day by 60 {
    now = cut_off.minus(30 * day).plus(elapsed)
    for signing in planner.schedule(now, zone_seed, limit: 30, record_sets: zone).signings {
      if signing.time != now { break }

      window = signing.window
      key = if window.expiry.is_at_or_before(cut_off) { "old" } else { "next" }
      Console.print("day {elapsed / day}: sign until {window.expiry.value} with the {key} key")

      signature = Signature { inception: window.inception, expiry: window.expiry }
      zone[signing.position].signature = signature
    }
  }
}
```

It prints:

```text
day 0: sign until 1801188042 with the old key
day 10: sign until 1802112942 with the old key
day 21: sign until 1803037842 with the next key
```

- **Have the next key ready `validity` before the cut-off,** which is 14 days here. For `max_jitter` after that, a signing may get either key, and from then on they all get the next one.
- **Don't swap a schedule's window for `plan_until`'s.** A schedule counts on each signing getting a full window. Shorter ones come due again together, and can expire while they wait.

### Retiring a key, if you go by single plans
`planner.plan_until(now, ttl, seed, cut_off)` plans as `plan` does, but ends the signature by the cut-off. It's for a signer that signs again when a plan `is_due`. `stet run demo/cut_off.stet` shows it at work.

A plan that expires at or before the cut-off is unchanged. Any other is cut short, and keeps its inception. It keeps its jitter too, so that the zone doesn't come due all at once:

    expiry  = cut_off - jitter
    refresh = expiry - skew - ttl - grace

The call has no opt-out, and fails with the first of these that applies.

| Failure | When |
|-|-|
| `CutOffError.passed` | The cut-off isn't after now. One that's 2^31 seconds or more ahead counts as passed. |
| `TtlTooLong` | `plan` refuses the time-to-live. |
| `CutOffError.too_near` | The plan is cut short, and its refresh time wouldn't be after now. |

**Have the next key ready `max_jitter + skew + ttl + grace` before the cut-off.** From then on, record sets start to be refused as `too_near`, each at its own time. A signature that was cut short can't be extended, so replace it with the next key's when it's due.

### Signatures that are shorter than their time-to-live
`planner.plan_despite_ttl(now, ttl, seed)` returns the same plan as `plan` if there is one. Where `plan` would refuse, it leaves the time-to-live out of the refresh time, so **a cached answer may outlive its signature**. To ban it, add this block to your package.stet. No program in the project that calls it will then build.

    limits
      nobody may use dns/sigwindow.Planner.plan_despite_ttl

If you already have `limits` blocks, add the `nobody` line to each of them instead, since a program can have only one. A block with a path, such as `limits src/main.stet`, **bans nothing for your other programs**, so see that every program has a block.

## What's proved
These hold for every policy, time, time-to-live and seed, on either side of a wrap.

Of both `plan` and `plan_despite_ttl`:
- Inception is exactly now minus the skew margin. Inception, now, refresh and expiry are in that order, and a new signature isn't due at once.
- Jitter is the seed's SipHash-1-3, modulo `max_jitter + 1`. So it stays within its bound, and a seed gives the same jitter on every run, whatever the time and the time-to-live.
- Two signatures that are planned together, with one policy and one time-to-live, come due exactly as far apart as their jitter is.
- A resolver whose clock is within the skew margin accepts an answer as it's served, from the moment of signing to the end of the grace period.
- `is_due` turns true exactly at the refresh time, and stays true until the counter comes round to inception again.

Of `plan`:
- It leaves exactly the time-to-live, plus skew, plus grace, between refresh and expiry.
- It refuses exactly a time-to-live that's over `max_ttl()`, which is the longest that fits. The refusal holds both numbers.
- A cached answer is valid for all of its time-to-live, if it's served by the end of the grace period and the resolver's clock is within the skew margin.

Of `plan_until`, for every cut-off that's less than 2^31 seconds (68 years) from now:
- A resolver rejects the signature once its own clock is past the cut-off, until the counter comes round to the inception again. One whose clock is slow still accepts it for that much longer.
- A plan that would have expired by the cut-off is neither changed nor refused.
- The three times and the three failures are exactly as described above, with the seed's usual jitter. Inception, now, refresh and expiry are in that order, and a new signature isn't due at once.
- A cached answer is valid for all of its time-to-live, on the same terms as `plan`'s.
- Two signatures that are cut short together, with one policy, time-to-live and cut-off, come due exactly as far apart as their jitter is.

Of `schedule`, for every list and limit, and with any amount of jitter:
- Every record set comes back exactly once. It's refused exactly if `plan` would refuse it, with the same numbers, and refusals are in order of position.
- Signings are at whole minutes from now, and no minute has more than the limit.
- The order, the times, how they're shared out and listed, the marks and the two failures are exactly as described above. So a signing is only late or at risk if it's made in its turn.
- No signature is replaced in an earlier minute than an older one, if both are on time and would still be with their times swapped.
- Choosing the oldest changes no record set's mark, and no minute's number of signings.
- Each window equals `plan`'s at that time, with the record set's own seed. It knows of no cut-off.
- If a signing is marked `on_time` or `late`, the present signature lasts long enough. An answer that's served with it, from now until that signing, is valid for all of its time-to-live, if the resolver's clock is within the skew margin.
- Moving now and every present signature round the counter by the same amount changes no order, mark or wait.

Of the rule that a scheduled signer retires its key by, for every cut-off that's less than 2^31 seconds (68 years) from the window's expiry:
- A resolver rejects a new signature by the old key once its own clock is past the cut-off, until the counter comes round to the inception again.
- A signing that's `validity` or more before the cut-off gets the old key. One that's less than `validity - max_jitter` before it, or after it, gets the next key.

Of the rest:
- `plan_despite_ttl` changes no plan that `plan` would make. Otherwise it leaves exactly skew plus grace between refresh and expiry.
- `Planner.new` refuses exactly the policies that break its two rules, with an error for a rule that was broken, and keeps any other unchanged.
- `record_seed` is the SipHash-1-3 of the type and every byte of the name, with the zone's seed as its key.
- For any window, even one that you build yourself, `is_valid_at` is false before inception and after expiry. `is_due` is true whenever the signature isn't valid, or its refresh time has come.
- Times compare as RFC 1982 defines, which agrees with real time for moments that are less than 2^31 seconds (68 years) apart.
- Nothing in the package panics or runs forever.

### Where the proofs stop
- They end at the `Window` or `Schedule` that's returned. It's up to you to pass the right time and the time-to-live that you really serve, to put the times in the signature unchanged, and to replace it within the grace period.
- A schedule's limit and marks are for that one schedule. It's up to you to sign at the times that it gives, to ask again before the new signatures come due, and to [leave room](#leaving-room-for-record-sets-that-come-due-again) for those.
- A window doesn't know what has changed since it was planned. If you raise `skew` or `grace`, or set the signer's clock back, sign again without waiting for `is_due`.
- They take std's own claims as given, including that its SipHash follows the definition.
- They don't say that a hash spreads its inputs. Signatures also come due together if you give them one seed, or set `max_jitter` to almost nothing.

### Checked at run time
The argument of `plus` or `minus` has to be from 0 to 2^31 - 1. Where the compiler can't prove that of your call, it's checked there, and your code panics if it's out of range.

### Only tested
- That jitter spreads thousands of signatures evenly: by `plan` with row numbers, short names and long ones as seeds, and by the opt-out with row numbers, for bounds from ten minutes to 63 years.
- That plans which are cut short spread evenly too, and that no minute is crowded when only some of them are.
- That a signer that goes by `is_due` and retires its key is told to stop in time, for one small policy.
- That a scheduled signer that retires its key by the rule above stays on time, in a few worked examples.
- That `record_seed` tells records apart, and that it and jitter give the numbers that another SipHash does.
- That a million record sets are scheduled in seconds, with their refresh times falling in seven different ways, and their ages equal or scattered. It has taken under two seconds.
- That a signer that asks again every minute stays on time if it leaves room as described above, for small zones and one of 2,020 record sets.
- That without that room, a few long times-to-live put no signature at risk, for zones like those where `grace` covers their extra signings.
- The wording of the errors.
- That the examples above run, and that the ban above stops the build of any command or C library in the project.
- That a `uses` list has to name the opt-out, and that your code can't compare times with `<` or make a planner without `Planner.new`.
