#!/bin/sh
# Uses the package as README.md says to, from a project of its own, and releases that project. A
# user's release proves parts of the package again, and may fail where the package's own passed.
set -e
package=$PWD
project=$(mktemp -d)
trap 'rm -rf "$project"' EXIT
cd "$project"
stet new . tool empty
added=$(stet add "$package" exact/lifting 2>&1) || { echo "$added"; exit 1; }
if echo "$added" | grep "unproved guard"; then exit 1; fi

sed 's|^import lifting|import exact/lifting|' "$package/checks/user.stet" > src/main.stet
stet release
test "$(out/main)" = "[2] / 3, singular [1]
[2] / 3, singular [1]
[0, 2] / 3
contradiction [1]"
