#!/bin/sh
# Writes each of README.md's examples to the given folder as NAME.stet, and what README.md says that
# it prints as NAME.txt. That's either the rest of the sentence "That prints", or the block of text
# after it. Run it from the package's folder.
set -e
examples=$1
mkdir -p "$examples"
awk -v folder="$examples" '
  /^```$/ { file = "" }
  file { print > file }
  /^```stet$/ { count++; file = folder "/example_" count ".stet" }
  /^```text$/ { file = folder "/example_" count ".txt" }
  /^That prints `/ { split($0, parts, "`"); print parts[2] > (folder "/example_" count ".txt") }
' README.md

# The first example is also shown with other rows.
shown=$(grep '^That prints .* With the rows `' README.md)
rows=$(echo "$shown" | cut -d '`' -f 4)
sed "s/solve(\[\[.*\]\],/solve($rows,/" "$examples/example_1.stet" > "$examples/other_rows.stet"
echo "$shown" | cut -d '`' -f 6 > "$examples/other_rows.txt"
