#!/bin/sh
# Uses the package as README.md says to, from a project of its own, and releases that project. A
# user's release proves parts of the package again, and may fail where the package's own passed.
set -e
package=$PWD
project=$(mktemp -d)
trap 'rm -rf "$project"' EXIT
cd "$project"
stet new . tool empty
stet add "$package" exact/lifting

awk '/^```$/ { exit } is_example; /^```stet$/ { is_example = 1 }' "$package/README.md" > src/main.stet
stet release
test "$(out/main)" = "[5, -3] / 7"

sed 's|^import lifting|import exact/lifting|' "$package/checks/user.stet" > src/main.stet
stet release
test "$(out/main)" = "[2] / 3, singular [1]"
