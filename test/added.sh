#!/bin/sh
# Adds the package to a new program, as a user would, and runs the demo and README.md's examples
# there. Some mistakes only show then, such as an import from the root, which becomes that program's.
set -eu

package=$PWD
work=$(mktemp -d)
trap 'rm -rf "$work"' EXIT

# With its `must` line, adding the package takes a minute of proofs. slow/released.sh keeps the line.
mkdir "$work/package" "$work/program" "$work/program/src"
cp -R ./*.stet exchange map plain tests "$work/package"
sed '/^must /d' rangemap.stet > "$work/package/rangemap.stet"
cp package.stet "$work/program"
sed 's|^import rangemap|import local/rangemap|' demo/main.stet > "$work/program/src/main.stet"

cd "$work/program"
stet add ../package local/rangemap
stet run src/main.stet > printed.txt

tail -n 4 printed.txt > found.txt
diff - found.txt <<END
put photo/000042: original
put photo/031415: cropped
remove photo/100000
equal after those changes: true
END

# README.md's first example is a program, and it shows what that prints. The rest become tests.
awk '
  /^```$/ { file = "" }
  file { print > file }
  /^```stet$/ { file = ++count == 1 ? "src/main.stet" : "src/example" count ".tests" }
  /^```text$/ { file = "shown.txt" }
' "$package/README.md"
test -s src/example6.tests

stet run src/main.stet > printed.txt
diff shown.txt printed.txt

# They use the first one's new_id.
for example in $(grep -l 'new_id()' src/example*.tests); do
  { echo; grep '^fn new_id' src/main.stet; } >> "$example"
done

# The tests in tests/readme/ go at the end of the example that defines a function.
add_tests() {
  example=$(grep -l "^fn $2(" src/example*.tests)
  { echo; cat "$package/tests/readme/$1.fragment"; } >> "$example"
}

add_tests latest_write contents_of
add_tests several_maps route

stet test
