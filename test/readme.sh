#!/bin/sh
# Runs each of README.md's examples, and compares its output with what README.md says that it prints.
# That's either the rest of the sentence "That prints", or the block of text after it.
set -e
examples=tmp/readme
rm -rf $examples
mkdir -p $examples
awk -v folder=$examples '
  /^```$/ { file = "" }
  file { sub(/^import exact\/lifting/, "import lifting"); print > file }
  /^```stet$/ { count++; file = folder "/example_" count ".stet" }
  /^```text$/ { file = folder "/example_" count ".txt" }
  /^That prints `/ { split($0, parts, "`"); print parts[2] > (folder "/example_" count ".txt") }
' README.md

# The first example is also shown with other rows.
shown=$(grep '^That prints .* With the rows `' README.md)
rows=$(echo "$shown" | cut -d '`' -f 4)
sed "s/solve(\[\[.*\]\],/solve($rows,/" $examples/example_1.stet > $examples/other_rows.stet
echo "$shown" | cut -d '`' -f 6 > $examples/other_rows.txt

for example in $examples/*.stet; do
  stet run "$example" > $examples/printed
  diff "${example%.stet}.txt" $examples/printed
done
