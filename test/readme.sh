#!/bin/sh
# The ban that README.md shows does what it says there, when it's copied into a project unchanged.
set -e

package=$PWD
work=$(mktemp -d)
trap 'rm -rf "$work"' EXIT
cd "$work"
mkdir -p src/roll
head -n 1 "$package/package.stet" > package.stet
stet add "$package" dns/sigwindow
sed -n '/^    limits/,/^$/s/^    //p' "$package/README.md" >> package.stet

echo 'fn main() {}' > src/main.stet
cat > src/roll/main.stet <<'STET'
import dns/sigwindow { Planner, Policy, Serial }

fn main() {
  planner = Planner.new(Policy { validity: 7_200, max_jitter: 0, skew: 300, grace: 600 })
  Console.print("{planner.plan_despite_ttl(Serial { value: 0 }, 86_400, 0).refresh.value}")
}
STET

if stet build src/roll/main.stet --dev -o program > log 2>&1; then
  echo "a second command was built with the opt-out, despite the ban"
  exit 1
fi
grep 'over-limits.*plan_despite_ttl, which nobody may use' log
