// A signer that goes by single plans retires its key, and plans closer and closer to the cut-off.

import sigwindow { Planner, Policy, Serial, record_seed }

const hour = 3_600
const day = 24 * hour
const zone_seed = 2027

fn main() {
  policy = Policy { validity: 14 * day, max_jitter: 12 * hour, skew: hour, grace: 3 * day }
  planner = Planner.new(policy)
  seed = record_seed(zone_seed, "www.example.", 1)
  cut_off = Serial { value: 1_802_592_000 }

  for days in [30, 5, 3, 0] {
    now = cut_off.minus(days * day)  // A real signer uses Serial.at(Clock.now()).
    plan = planner.plan_until(now, ttl: 300, seed: seed, cut_off: cut_off) catch refusal {
      Console.print("{days} days ahead: {refusal}")
      continue
    }

    Console.print("{days} days ahead: refresh {plan.refresh.value}, expiry {plan.expiry.value}")
  }
}
