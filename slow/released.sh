#!/bin/sh
# Releases programs that have added the package, as a user would. Such a release proves the
# package's preconditions again, and can fail where `stet prove` passes here. Run it from the top.
set -eu

package=$PWD
program=$(mktemp -d)
trap 'rm -rf "$program"' EXIT

cd "$program"
mkdir src
cp "$package/package.stet" .
stet add "$package" local/rangemap
for source in demo/main.stet bench/main.stet bench/odd.stet bench/call_times.stet test/large_sync.stet; do
  sed 's|^import rangemap|import local/rangemap|' "$package/$source" > src/main.stet
  stet release src/main.stet
done
