#!/bin/sh
# Builds one of the programs here with optimization, and runs it: callers/run.sh NAME [ARGUMENTS]
#
# This folder's package.stet keeps them out of `stet prove`, which would prove every claim again for
# each type of item that they sort. So one is copied to tmp/, where it can import the package.
set -eu
cd "$(dirname "$0")/.."
name=$1
shift

mkdir -p tmp
cp "callers/$name.stet" "tmp/$name.stet"
stet build "tmp/$name.stet" -o "tmp/$name" >"tmp/$name.log" 2>&1 || { cat "tmp/$name.log"; exit 1; }
exec "tmp/$name" "$@"
