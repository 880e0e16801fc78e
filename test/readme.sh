#!/bin/sh
# What README.md shows does what it says there, when it's copied into a project unchanged.
set -e

package=$PWD
work=$(mktemp -d)
trap 'rm -rf "$work"' EXIT
cd "$work"
mkdir -p src/roll tools hosted
head -n 1 "$package/package.stet" > package.stet
stet add "$package" dns/sigwindow
sed -n '/^    limits/,/^$/s/^    //p' "$package/README.md" >> package.stet

# Prints the README's block number $2, of those in the language $1.
block() {
  awk -v fence="\`\`\`$1" -v wanted="$2" '
    /^```/ { is_inside = $0 == fence && ++seen == wanted; next }
    is_inside
  ' "$package/README.md"
}

# The first example runs under the ban, and its refresh is skew + ttl + grace before its expiry.
block stet 1 > src/main.stet
stet build src/main.stet --dev -o program
./program > printed
expiry=$(sed -n 's/^sign from [0-9]* to //p' printed)
refresh=$(sed -n 's/^sign again at //p' printed)
test $(((expiry - refresh) & 0xffffffff)) = $((3600 + 300 + 3 * 86400))

# The restart and both ways to retire a key run under the ban too, and print what the README shows.
for example in 2 3 4; do
  block stet $example > src/main.stet
  stet build src/main.stet --dev -o program
  ./program > printed
  block text $((example - 1)) | diff - printed
done

# Writes the file $1, whose way in calls the method $2, and builds it as a command or a C library.
build() {
  entry='fn main() { Console.print("{plan_refresh()}") }'
  flags='--dev -o program'
  if [ "$(dirname "$1")" = hosted ]; then
    entry='export fn refresh() -> u32 { plan_refresh() catch _ { 0 } }'
    flags='--lib c -o library'
  fi

  cat > "$1" <<STET
import dns/sigwindow { Planner, Policy, Serial }

fn plan_refresh() -> u32 {
  planner = Planner.new(Policy { validity: 7_200, max_jitter: 0, skew: 300, grace: 600 })
  planner.$2(Serial { value: 0 }, 60, 0).refresh.value
}

$entry
STET
  stet build "$1" $flags
}

# Expects the file $1 to build if it makes ordinary plans, and not if it uses the opt-out.
check_ban() {
  if build "$1" plan_despite_ttl > log 2>&1; then
    echo "$1 was built with the opt-out, despite the ban"
    escaped=yes
  else
    grep "^$1:.*over-limits.*plan_despite_ttl, which nobody may use" log
  fi

  build "$1" plan
}

# The ban holds for whatever the project builds, wherever its file is.
escaped=no
for file in src/main.stet src/roll/main.stet tools/roll.stet hosted/signer.stet; do
  check_ban "$file"
done
test $escaped = no
