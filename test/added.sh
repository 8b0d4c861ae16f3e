#!/bin/sh
# Adds the package to a new program, as a user would, and runs the demo there. Some mistakes only
# show then, such as an import from the root, which becomes the root of that program.
set -eu

package=$PWD
program=$(mktemp -d)
trap 'rm -rf "$program"' EXIT

cd "$program"
mkdir src
cp "$package/package.stet" .
sed 's|^import rangemap|import local/rangemap|' "$package/demo/main.stet" > src/main.stet
stet add "$package" local/rangemap
stet run src/main.stet > printed.txt

tail -n 4 printed.txt > found.txt
diff - found.txt <<END
only on the phone: photo/100000
only on the laptop: photo/000042
different: photo/031415
equal after copying those: true
END
