// A signer restarts, knowing only each signature's inception and expiry, and asks what to sign.

import sigwindow { Planner, Policy, RecordSet, Serial, Signature }

const hour = 3_600
const day = 24 * hour
const zone_seed = 2027

// A real signer uses Serial.at(Clock.now()).
const now = Serial { value: 1_800_000_000 }

fn address(owner: Str, ttl: u32, signature: Signature?) -> RecordSet {
  RecordSet { owner: owner.bytes, record_type: 1, ttl, signature }
}

// A real signer reads these two times from the signature in its zone.
fn expiring(expiry: Serial) -> Signature { Signature { inception: expiry.minus(14 * day), expiry } }

fn main() {
  zone = [
    address("www.example.", 300, expiring(now.plus(10 * day))),
    address("mail.example.", 300, expiring(now.plus(2 * day))),
    address("new.example.", 300, none),
    address("shop.example.", day, expiring(now.plus(6 * hour))),
    address("archive.example.", 30 * day, none),
  ]

  policy = Policy { validity: 14 * day, max_jitter: 12 * hour, skew: hour, grace: 3 * day }
  schedule = Planner.new(policy).schedule(now, zone_seed, limit: 2, record_sets: zone)

  Console.print("Restarted at {now.value}, with room for 2 signings a minute:")
  for signing in schedule.signings {
    owner = zone[signing.position].owner.utf8_lossy()
    window = "from {signing.window.inception.value} to {signing.window.expiry.value}"
    Console.print(
      "  {owner.pad_end(17)}at {signing.time.value}, sign {window} ({signing.mark.name})"
    )
  }

  for refusal in schedule.refusals {
    owner = zone[refusal.position].owner.utf8_lossy()
    Console.print("  {owner.pad_end(17)}refused: {refusal.reason}")
  }
}
