#!/bin/sh
# Adds the package to a project of its own, and releases each of README.md's examples there. That
# takes over a minute with a cold cache. Run it from the package's folder.
set -e
package=$PWD
project=$(mktemp -d)
trap 'rm -rf "$project"' EXIT
cd "$project"
stet new . tool empty
stet add "$package" exact/lifting

release_example() {
  awk -v wanted="$1" '/^```$/ && count == wanted { exit } count == wanted; /^```stet$/ { count++ }' \
    "$package/README.md" > src/main.stet
  stet release
}

release_example 1
test "$(out/main)" = "[5, -3] / 7"

release_example 2
test "$(out/main)" = "rank 1, pivots [0], null vectors [[-2, 1]]
[1, 0] / 1
no solution: weight the equations by [-2, 1]"

release_example 3
test "$(out/main)" = "[5, -3] / 7"
