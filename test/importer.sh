#!/bin/sh
# Follows README.md in a new program outside the project, as an importer would.
set -eu

package=$(cd "$(dirname "$0")/.." && pwd)
work=$(mktemp -d)
trap 'rm -rf "$work"' EXIT

# An importer has neither our cache nor proofs/found/, which `stet add` doesn't copy.
export STET_CACHE="$work/cache"

stet new "$work/program" tool empty > /dev/null
cd "$work/program"
stet add "$package" hall/handshake

# Adding a package needn't prove all of its claims, but this does.
stet prove deps

# Prints README.md's nth fenced block. Each example is followed by one with its output.
readme_block() {
  awk -v n="$1" '/^```/ { fences += 1; next } fences == 2 * n - 1' "$package/README.md"
}

# Only an ordinary build optimizes, so --dev won't do.
build() {
  timeout 30 stet build "$@"
}

# Runs a program, which must succeed and print just what's on standard input.
expect_output() {
  "$1" < /dev/null > "$work/output"
  diff -u - "$work/output"
}

echo "The first example"
readme_block 1 > src/main.stet
build
readme_block 2 | expect_output tmp/main
timeout 30 stet release
readme_block 2 | expect_output out/main
