#!/bin/sh
# Each example in README.md prints what's shown below it, when it's copied into a project unchanged.
# None of them needs the opt-out, so they run under its ban.
set -e
. test/project.sh
set_limits "$readme_ban"

# Saves each `stet` block under the number of its line, along with the `text` block that follows it.
mkdir examples
awk '
  /^```stet$/ { example = "examples/line-" NR; file = example ".code"; next }
  /^```text$/ { file = example ".shown"; next }
  /^```/      { file = ""; next }
  file        { print > file }
' "$package/README.md"

for code in examples/*.code; do
  echo "running $code"
  cp "$code" src/main.stet
  build_program
  ./program > printed
  diff "${code%.code}.shown" printed
done
