#!/bin/sh
# A program that imports the package can ban the opt-out, and still make ordinary plans.
set -e
. test/project.sh

# Writes the file $1, which calls the method $2 from a function with the `uses` list $3, if any.
# A file in hosted/ is built as a C library. Any other is built as a command, and run.
try_method() {
  mkdir -p "$(dirname "$1")"
  cat > "$1" <<END
import dns/sigwindow { Planner, Policy, Serial }

fn plan_refresh() -> u32 ${3:+$3 }{
  planner = Planner.new(Policy { validity: 7_200, max_jitter: 0, skew: 300, grace: 600 })
  planner.$2(Serial { value: 0 }, 60, 0).refresh.value
}

END
  if [ "$(dirname "$1")" = hosted ]; then
    echo 'export fn refresh() -> u32 { plan_refresh() catch _ { 0 } }' >> "$1"
    stet build "$1" --lib c -o library
  else
    echo 'fn main() { Console.print("{plan_refresh()}") }' >> "$1"
    build_program "$1" && test "$(./program)" = 6240
  fi
}

# Expects the opt-out to stop the build of the file $1 with the error $2, and `plan` not to.
allows_only_plan() {
  fails_with "^$1:.*$2" try_method "$1" plan_despite_ttl "$3"
  try_method "$1" plan "$3"
}

# Even with no ban, the opt-out can't hide behind a list that leaves it out.
allows_only_plan src/main.stet 'error.*plan_despite_ttl' 'uses nothing'

# Limits that don't mention it allow it.
set_limits 'limits
  may run nothing'
try_method src/main.stet plan_despite_ttl

# A ban on opt-outs in general covers it.
set_limits 'limits
  nobody may use other opt-outs'
allows_only_plan src/main.stet 'over-limits.*plan_despite_ttl'

# README.md's ban holds for whatever the project builds, wherever its file is.
set_limits "$readme_ban"
for file in src/main.stet src/roll/main.stet tools/roll.stet hosted/signer.stet; do
  allows_only_plan "$file" 'over-limits.*plan_despite_ttl, which nobody may use'
done
