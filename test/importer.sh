#!/bin/sh
# Follows README.md in a new program outside the project, as an importer would.
set -eu

package=$(cd "$(dirname "$0")/.." && pwd)
work=$(mktemp -d)
trap 'rm -rf "$work"' EXIT

# An importer has neither our cache nor proofs/found/, which `stet add` doesn't copy.
export STET_CACHE="$work/cache"

stet new "$work/program" tool empty > /dev/null
cd "$work/program"
stet add "$package" hall/handshake

# Adding a package needn't prove all of its claims, but this does.
stet prove deps
