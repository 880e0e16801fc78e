#!/bin/sh
# A program that imports the package can ban the opt-out, and still make ordinary plans.
set -e

package=$PWD
work=$(mktemp -d)
trap 'rm -rf "$work"' EXIT
cd "$work"
mkdir src
head -n 1 "$package/package.stet" > package.stet
stet add "$package" dns/sigwindow
cp package.stet unlimited

# Builds a program that calls the method $1, under the limit $2.
build() {
  cat > src/main.stet <<END
import dns/sigwindow { Planner, Policy, Serial }

fn main() {
  planner = Planner.new(Policy { validity: 7_200, max_jitter: 0, skew: 300, grace: 600 })
  Console.print("{planner.$1(Serial { value: 0 }, 60, 0).refresh.value}")
}
END
  { cat unlimited; printf '\nlimits\n  %s\n' "$2"; } > package.stet
  stet build src/main.stet --dev -o program
}

build plan_despite_ttl 'may run nothing'
test "$(./program)" = 6240

for banned in 'dns/sigwindow.Planner.plan_despite_ttl' 'other opt-outs'; do
  build plan "nobody may use $banned"
  test "$(./program)" = 6240

  if build plan_despite_ttl "nobody may use $banned" > log 2>&1; then
    echo "the opt-out was built, despite a ban on $banned"
    exit 1
  fi
  grep 'src/main.stet.*over-limits.*plan_despite_ttl' log
done

# Builds a program that calls the method $1 from a function which says that it uses nothing.
build_undeclared() {
  cat > src/main.stet <<END
import dns/sigwindow { Planner, Policy, Serial }

fn refresh() -> u32 uses nothing {
  planner = Planner.new(Policy { validity: 7_200, max_jitter: 0, skew: 300, grace: 600 })
  planner.$1(Serial { value: 0 }, 60, 0).refresh.value
}

fn main() { Console.print("{refresh()}") }
END
  cp unlimited package.stet
  stet build src/main.stet --dev -o program
}

# Even with no ban, the opt-out can't hide behind a list that leaves it out.
build_undeclared plan
test "$(./program)" = 6240

if build_undeclared plan_despite_ttl > log 2>&1; then
  echo "the opt-out was built in a function that uses nothing"
  exit 1
fi
grep 'src/main.stet.*error.*plan_despite_ttl' log
