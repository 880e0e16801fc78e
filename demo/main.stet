// Plans signatures for a small zone, and then rolls its keys with short signatures.

import sigwindow { Planner, Policy, Serial, Window, record_seed }

const minute = 60
const hour = 60 * minute
const day = 24 * hour

// A real signer picks this once for each zone, and keeps it with the zone's settings.
const zone_seed = 2027

data RecordSet { owner: Text, record_type: u16, ttl: u32 }

const dnskey = RecordSet { owner: "example.", record_type: 48, ttl: day }

const zone: List<RecordSet> = [
  dnskey,
  RecordSet { owner: "www.example.", record_type: 1, ttl: 5 * minute },
  RecordSet { owner: "mail.example.", record_type: 1, ttl: 5 * minute },
  RecordSet { owner: "archive.example.", record_type: 16, ttl: 30 * day },
]

fn RecordSet.seed(self) -> u64 { record_seed(zone_seed, @owner, @record_type) }

fn print_plan(owner: Str, plan: Window) {
  times = "inception {plan.inception.value}, refresh {plan.refresh.value}"
  Console.print("  {owner.pad_end(17)}{times}, expiry {plan.expiry.value}")
}

fn plan_zone(now: Serial) {
  policy = Policy { validity: 14 * day, max_jitter: 12 * hour, skew: hour, grace: 3 * day }
  planner = Planner.new(policy)
  for records in zone {
    plan = planner.plan(now, records.ttl, records.seed()) catch refusal {
      Console.print("  {records.owner.pad_end(17)}refused: {refusal}")
      continue
    }

    print_plan(records.owner, plan)
  }
}

fn roll_keys(now: Serial) {
  policy = Policy { validity: 6 * hour, max_jitter: 10 * minute, skew: hour, grace: hour }
  print_plan(dnskey.owner, Planner.new(policy).plan_despite_ttl(now, dnskey.ttl, dnskey.seed()))
}

fn main() {
  // A real signer uses Serial.at(Clock.now()).
  now = Serial { value: 4_294_000_000 }
  Console.print("The zone at {now.value}, 11 days before the counter wraps:")
  plan_zone(now)
  Console.print("Rolling keys, with a signature that's shorter than its time-to-live:")
  roll_keys(now)
}
