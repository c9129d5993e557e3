#!/bin/sh
# Builds one of the programs here with optimization, and runs it: callers/run.sh NAME [ARGUMENTS]
#
# This folder's package.stet keeps them out of `stet prove`, which would prove every claim again for
# each type of item that they sort. So they're copied to tmp/, where they can import the package.
# Each run has its own folder there, since the scripts in test/ run side by side.
set -eu
cd "$(dirname "$0")/.."
name=$1
shift

folder="tmp/callers/$name"
mkdir -p "$folder"
cp callers/*.stet "$folder"
rm "$folder/package.stet"
stet build "$folder/$name.stet" -o "tmp/$name" >"$folder/log" 2>&1 || { cat "$folder/log"; exit 1; }
exec "tmp/$name" "$@"
