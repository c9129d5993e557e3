#!/bin/sh
# Checks what someone who adds the package is warned of: no call of `panic`, no loop that may not
# end, and no more guards than README.md says. Run this from the top of the project.
set -eu
package=$(pwd)
user=$(mktemp -d)
trap 'rm -rf "$user"' EXIT

cd "$user"
cp "$package/package.stet" .
stet add "$package" local/lazysort >add.log 2>&1 || { cat add.log; exit 1; }
cat add.log
guards=$(sed -n 's/^`local\/lazysort` has \([0-9]*\) unproved guards that could panic\. .*/\1/p' add.log)
[ -n "$guards" ] && [ "$guards" -le 118 ]
