# sigwindow
Plans the inception, refresh and expiry times of zone signatures, such as DNSSEC's. It spreads re-signing with jitter, stays correct when the 32-bit time wraps, and refuses a window that a cached answer could outlive. It only computes, so it needs no grants.

Add it to your project with `stet add DIR dns/sigwindow`, where DIR is this folder.

```stet
import dns/sigwindow { Planner, Policy, Serial, record_seed }

const hour = 3_600
const day = 24 * hour
const zone_seed = 2027  // Pick one for each zone, and keep it.

fn main() {
  policy = Policy { validity: 14 * day, max_jitter: 12 * hour, skew: hour, grace: 3 * day }
  planner = Planner.new(policy)

  // Each record set needs its own seed, or they'd all come due together. Type 1 is A.
  seed = record_seed(zone_seed, "www.example.", 1)
  plan = planner.plan(Serial.at(Clock.now()), ttl: 300, seed: seed)
  Console.print("sign from {plan.inception.value} to {plan.expiry.value}")
  Console.print("sign again at {plan.refresh.value}")
}
```

demo/main.stet plans a small zone across the wrap, and rolls its keys. Run it with `stet run demo/main.stet`.

## A plan
All lengths of time are in seconds.

    inception = now - skew
    expiry    = now + validity - jitter      jitter is from 0 to max_jitter
    refresh   = expiry - skew - ttl - grace

`skew` is how far a resolver's clock may be off, either way. `grace` is how long the old signature may still be served after its refresh time, while the signer is late and the new one reaches your servers.

| Call | What it does |
|-|-|
| `Planner.new(policy)` | Checks a policy. It fails with a `PolicyError` unless `validity + skew` is under 2^31 and `validity` is more than `max_jitter + skew + grace`. |
| `planner.plan(now, ttl, seed)` | Returns a `Window` with the three times. It fails with `TtlTooLong` if, at the greatest jitter, the refresh time wouldn't be after now. |
| `planner.max_ttl()` | Returns the longest time-to-live that `plan` accepts. Stay well under it, since a record at the limit can be due again after one second. |
| `record_seed(zone_seed, owner, record_type)` | Returns a record set's own seed. A row number works as a seed too. |
| `plan.is_due(now)` | Says whether to sign again. |
| `plan.is_valid_at(time)` | Says whether a resolver accepts the signature at that time. |
| `Serial.at(moment)`, `Serial { value }` | Makes a 32-bit time. It has no `<`, so compare by `is_before`, `is_at_or_before` or `seconds_until`, and move it by `plus` or `minus`. |

## Rolling keys
`planner.plan_despite_ttl(now, ttl, seed)` returns the same plan as `plan` if there is one. Where `plan` would refuse, it leaves the time-to-live out of the refresh time, so **a cached answer may outlive its signature**. To ban it, add the `nobody` line to the `limits` block in your package.stet. A program that calls it then won't build.

    limits src/main.stet
      nobody may use dns/sigwindow.Planner.plan_despite_ttl

## What's proved
For every policy, time, time-to-live and seed, on either side of a wrap:
- Inception is exactly now minus the skew margin. Inception, now, refresh and expiry are in that order, and a new signature isn't due at once.
- Jitter stays within its bound. Under one policy, a seed gives the same jitter whatever the time and the time-to-live.
- `plan` leaves exactly the time-to-live, plus skew, plus grace, between refresh and expiry. It refuses only a time-to-live that's over `max_ttl()`, which is the longest that fits.
- A cached answer from a window of `plan`'s is valid for all of its time-to-live, if it's served by the end of the grace period and the resolver's clock is within the skew margin.
- For a window of `plan`'s, `is_due` turns true exactly at the refresh time. For any window, it's true whenever the signature isn't valid.
- `plan_despite_ttl` keeps the first rule and the bound on jitter, and changes no plan that `plan` would make.
- Times compare as RFC 1982 defines, which agrees with real time for moments that are less than 2^31 seconds (68 years) apart.
- Nothing in the package panics or runs forever. The argument of `plus` or `minus` has to be from 0 to 2^31 - 1, which is checked in your code.

Only tested: that jitter spreads 10,000 signatures evenly, that seeds keep giving the numbers that they give today, that `record_seed` tells records apart, and that a ban stops a build.
