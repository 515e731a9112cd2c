#!/bin/sh
# Adds the package to a project of its own, and releases each of README.md's examples there. That
# takes over a minute with a cold cache. Run it from the package's folder.
set -e
package=$PWD
work=$(mktemp -d)
trap 'rm -rf "$work"' EXIT
sh support/readme_examples.sh "$work/examples"

stet new "$work/project" tool empty
cd "$work/project"
stet add "$package" exact/lifting

for example in "$work"/examples/*.stet; do
  cp "$example" src/main.stet
  stet release
  out/main > "$work/printed"
  diff "${example%.stet}.txt" "$work/printed"
done
