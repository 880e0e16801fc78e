#!/bin/sh
# A program that imports the package can't get round what its proofs take for granted.
set -e
. test/project.sh

# Builds a program that has the statement $1 on line 7.
build() {
  cat > src/main.stet <<END
import dns/sigwindow { Planner, Policy, Serial }

fn main() {
  now = Serial.at(Clock.now())
  policy = Policy { validity: 7_200, max_jitter: 0, skew: 300, grace: 600 }
  var planner = Planner.new(policy)
  $1
  Console.print("{planner.plan(now, 60, 0).is_due(now)}")
}
END
  build_program
}

# Expects the statement $1 to stop the build, with the error $2.
is_rejected() {
  fails_with "src/main.stet:7:.*error: $2" build "$1"
}

# Expects the statement $1 to stop the program, on the caller's own line.
is_stopped() {
  build "$1"
  fails_with 'stopped: Where at src/main.stet:7' ./program
}

build 'planner = Planner.new(planner.policy)'
test "$(./program)" = false

# A plain comparison is wrong across a wrap.
is_rejected '_ = now < now.plus(1)' not-comparable

# Every planner's policy has been checked.
is_rejected 'planner = Planner { policy }' private-field
is_rejected 'planner.policy.skew = 7_200' private-field

# A time that moves by half a cycle or more would seem to have moved the other way.
is_stopped '_ = now.plus(Int(now.value) + (1 << 31))'
is_stopped '_ = now.minus(Int(now.value) + (1 << 31))'
