// Schedules the longest backlog that a limit of 1 allows, and then one more. This needs about 3 GB,
// so the gate leaves it out. Build it with `stet build slow/longest_backlog.stet`, and run that.

import sigwindow { Planner, Policy, RecordSet, Serial }

// The last of these is signed 2^31 - 8 seconds from now.
const longest = 35_791_395

fn main() {
  planner = Planner.new(Policy { validity: 10_000, max_jitter: 0, skew: 100, grace: 200 })
  now = Serial { value: 0xffff_0000 }
  unsigned = RecordSet { owner: [], record_type: 1, ttl: 300 }

  // The refused one takes no room.
  var zone = List.filled(longest + 1, unsigned)
  zone[0].ttl = 9_700
  last = planner.schedule(now, 0, 1, zone).signings[longest - 1]
  if now.seconds_until(last.time) != (1 << 31) - 8 { panic("the last signing has the wrong time") }

  zone[0] = unsigned
  _ = planner.schedule(now, 0, 1, zone) catch :backlog_too_long {
    Console.print("{longest} record sets fit, and one more doesn't")
    return
  }

  panic("a backlog that's too long was scheduled")
}
