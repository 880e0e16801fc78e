// Plans signatures for a small zone, and then shows the opt-out. README.md says how to retire a
// key, which doesn't need the opt-out.

import sigwindow { Planner, Policy, RecordSet, Serial, Window, record_seed }

const minute = 60
const hour = 60 * minute
const day = 24 * hour

// A real signer picks this once for each zone, and keeps it with the zone's settings.
const zone_seed = 2027

const dnskey = RecordSet { owner: "example.".bytes, record_type: 48, ttl: day }

const zone: List<RecordSet> = [
  dnskey,
  RecordSet { owner: "www.example.".bytes, record_type: 1, ttl: 5 * minute },
  RecordSet { owner: "mail.example.".bytes, record_type: 1, ttl: 5 * minute },
  RecordSet { owner: "archive.example.".bytes, record_type: 16, ttl: 30 * day },
]

fn seed_of(records: RecordSet) -> u64 { record_seed(zone_seed, records.owner, records.record_type) }

fn print_row(records: RecordSet, text: Str) {
  Console.print("  {records.owner.utf8_lossy().pad_end(17)}{text}")
}

fn print_plan(records: RecordSet, plan: Window) {
  times = "inception {plan.inception.value}, refresh {plan.refresh.value}"
  print_row(records, "{times}, expiry {plan.expiry.value}")
}

fn plan_zone(now: Serial) {
  policy = Policy { validity: 14 * day, max_jitter: 12 * hour, skew: hour, grace: 3 * day }
  planner = Planner.new(policy)
  for records in zone {
    plan = planner.plan(now, records.ttl, seed_of(records)) catch refusal {
      print_row(records, "refused: {refusal}")
      continue
    }

    print_plan(records, plan)
  }
}

// `plan` would refuse this, since a cached answer could outlive the signature.
fn plan_with_opt_out(now: Serial) {
  policy = Policy { validity: 6 * hour, max_jitter: 10 * minute, skew: hour, grace: hour }
  print_plan(dnskey, Planner.new(policy).plan_despite_ttl(now, dnskey.ttl, seed_of(dnskey)))
}

fn main() {
  // A real signer uses Serial.at(Clock.now()).
  now = Serial { value: 4_294_000_000 }
  Console.print("The zone at {now.value}, 11 days before the counter wraps:")
  plan_zone(now)
  Console.print("With the opt-out, a signature that's shorter than its time-to-live:")
  plan_with_opt_out(now)
}
