# The other scripts read this in, to start in a new project that has added the package, as a user's
# would. It has no #! line, so that it isn't run as a test itself.

package=$PWD
work=$(mktemp -d)
trap 'rm -rf "$work"' EXIT
cd "$work"
mkdir src
head -n 1 "$package/package.stet" > package.stet
stet add "$package" dns/sigwindow
cp package.stet unlimited

# The `limits` block with which README.md bans the opt-out.
readme_ban=$(sed -n '/^    limits/,/^$/s/^    //p' "$package/README.md")
test -n "$readme_ban"

# Makes the block $1 the project's only limits.
set_limits() {
  { cat unlimited; printf '\n%s\n' "$1"; } > package.stet
}

# Builds the file $1, or else src/main.stet, as ./program.
build_program() {
  stet build "${1:-src/main.stet}" --dev -o program
}

# Expects the command that follows the pattern $1 to fail, and to print a line that matches it.
fails_with() {
  pattern=$1
  shift
  if "$@" > log 2>&1; then
    echo "this should have failed: $*"
    exit 1
  fi

  grep "$pattern" log || { cat log; exit 1; }
}
