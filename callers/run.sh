#!/bin/sh
# Builds one of the programs here in a project of its own, which adds the package as a user would,
# and then runs it: callers/run.sh NAME [ARGUMENTS]
#
# They aren't part of the package's project, since `stet prove` would then prove every claim again
# for each type of item that they sort.
set -eu
here=$(cd "$(dirname "$0")" && pwd)
name=$1
shift

project="$here/../tmp/callers/$name"
rm -rf "$project"
mkdir -p "$project"
cd "$project"
cp "$here/package.stet" "$here/$name.stet" .
stet add "$here/.." local/lazysort >add.log 2>&1 || { cat add.log; exit 1; }
stet build "$name.stet" -o main >build.log 2>&1 || { cat build.log; exit 1; }
exec ./main "$@"
