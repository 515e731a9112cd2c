#!/bin/sh
# Runs each of README.md's examples, and compares its output with what README.md says that it prints.
set -e
examples=tmp/readme
rm -rf $examples
sh support/readme_examples.sh $examples

for example in $examples/*.stet; do
  sed 's|^import exact/lifting|import lifting|' "$example" > $examples/main.stet
  stet run $examples/main.stet > $examples/printed
  diff "${example%.stet}.txt" $examples/printed
done
