# sigwindow
Plans the inception, refresh and expiry times of zone signatures, such as DNSSEC's. It spreads re-signing with jitter, stays correct when the 32-bit time wraps, and refuses a window that a cached answer could outlive. It only computes, so it needs no grants.

Add it to your project with `stet add DIR dns/sigwindow`, where DIR is this folder.

```stet
import dns/sigwindow { Planner, Policy, Serial, record_seed }

const hour = 3_600
const day = 24 * hour
const zone_seed = 2027  // Pick one for each zone, and keep it.

fn main() {
  policy = Policy { validity: 14 * day, max_jitter: 12 * hour, skew: hour, grace: 3 * day }
  planner = Planner.new(policy)

  // Each record set needs its own seed, or they'd all come due together. Type 1 is A.
  seed = record_seed(zone_seed, "www.example.", 1)
  plan = planner.plan(Serial.at(Clock.now()), ttl: 300, seed: seed)
  Console.print("sign from {plan.inception.value} to {plan.expiry.value}")
  Console.print("sign again at {plan.refresh.value}")
}
```

demo/main.stet plans a small zone across the wrap, and rolls its keys. Run it with `stet run demo/main.stet`.

## A plan
All lengths of time are in seconds.

    inception = now - skew
    expiry    = now + validity - jitter      jitter is from 0 to max_jitter
    refresh   = expiry - skew - ttl - grace

`skew` is how far a resolver's clock may be off, either way. `grace` is how long the old signature may still be served after its refresh time, while the signer is late and the new one reaches your servers.

| Call | What it does |
|-|-|
| `Planner.new(policy)` | Checks a policy. It fails with a `PolicyError` unless `validity + skew` is under 2^31 and `validity` is more than `max_jitter + skew + grace`. |
| `planner.plan(now, ttl, seed)` | Returns a `Window` with the three times. It fails with `TtlTooLong` if, at the greatest jitter, the refresh time wouldn't be after now. |
| `planner.max_ttl()` | Returns the longest time-to-live that `plan` accepts. Stay well under it, since a record at the limit can be due again one second after every signing. |
| `record_seed(zone_seed, owner, record_type)` | Returns a record set's own seed. A row number works as a seed too. |
| `plan.is_due(now)` | Says whether to sign again. |
| `plan.is_valid_at(time)` | Says whether a resolver accepts the signature at that time. |
| `Serial.at(moment)`, `Serial { value }` | Makes a 32-bit time. It has no `<`, so compare by `is_before`, `is_at_or_before` or `seconds_until`, and move it by `plus` or `minus`. |

## Rolling keys
`planner.plan_despite_ttl(now, ttl, seed)` returns the same plan as `plan` if there is one. Where `plan` would refuse, it leaves the time-to-live out of the refresh time, so **a cached answer may outlive its signature**. To ban it, add this block to your package.stet. No program in the project that calls it will then build.

    limits
      nobody may use dns/sigwindow.Planner.plan_despite_ttl

If you already have `limits` blocks, add the `nobody` line to each of them instead, since a program can have only one. A block with a path, such as `limits src/main.stet`, **bans nothing for your other programs**, so see that every program has a block.

## What's proved
For every policy, time, time-to-live and seed, on either side of a wrap.

Of both `plan` and `plan_despite_ttl`:
- Inception is exactly now minus the skew margin. Inception, now, refresh and expiry are in that order, and a new signature isn't due at once.
- Jitter is the seed's SipHash-1-3, modulo `max_jitter + 1`. So it stays within its bound, and a seed gives the same jitter on every run, whatever the time and the time-to-live.
- Two signatures that are planned together, with one policy and one time-to-live, come due exactly as far apart as their jitter is.
- A resolver whose clock is within the skew margin accepts an answer as it's served, from the moment of signing to the end of the grace period.
- `is_due` turns true exactly at the refresh time, and stays true until the counter comes round to inception again.

Of `plan`:
- It leaves exactly the time-to-live, plus skew, plus grace, between refresh and expiry.
- It refuses exactly a time-to-live that's over `max_ttl()`, which is the longest that fits. The refusal holds both numbers.
- A cached answer is valid for all of its time-to-live, if it's served by the end of the grace period and the resolver's clock is within the skew margin.

Of the rest:
- `plan_despite_ttl` changes no plan that `plan` would make. Otherwise it leaves exactly skew plus grace between refresh and expiry.
- `Planner.new` refuses exactly the policies that break its two rules, with an error for a rule that was broken, and keeps any other unchanged.
- `record_seed` is the SipHash-1-3 of the type and every byte of the name, with the zone's seed as its key.
- For any window, even one that you build yourself, `is_valid_at` is false before inception and after expiry. `is_due` is true whenever the signature isn't valid, or its refresh time has come.
- Times compare as RFC 1982 defines, which agrees with real time for moments that are less than 2^31 seconds (68 years) apart.
- Nothing in the package panics or runs forever.

### Where the proofs stop
- They end at the `Window` that's returned. It's up to you to pass the right time and the time-to-live that you really serve, to put the times in the signature unchanged, and to replace it within the grace period.
- A window doesn't know what has changed since it was planned. If you raise `skew` or `grace`, or set the signer's clock back, sign again without waiting for `is_due`.
- They take std's own claims as given, including that its SipHash follows the definition.
- They don't say that a hash spreads its inputs. Signatures also come due together if you give them one seed, or set `max_jitter` to almost nothing.

### Checked at run time
The argument of `plus` or `minus` has to be from 0 to 2^31 - 1. Where the compiler can't prove that of your call, it's checked there, and your code panics if it's out of range.

### Only tested
- That jitter spreads thousands of signatures evenly: by `plan` with row numbers, short names and long ones as seeds, and by the opt-out with row numbers, for bounds from ten minutes to 63 years.
- That `record_seed` tells records apart, and that it and jitter give the numbers that another SipHash does.
- The wording of the errors.
- That the example above runs, and that the ban above stops the build of any command or C library in the project.
- That a `uses` list has to name the opt-out, and that your code can't compare times with `<` or make a planner without `Planner.new`.
