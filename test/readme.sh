#!/bin/sh
# Runs each example in README.md, and checks that it prints what its comments say.
set -eu
mkdir -p tmp
rm -f tmp/readme_*
awk '
  /^```stet$/ { file = "tmp/readme_" ++count ".stet"; next }
  /^```$/ { file = "" }
  file { sub("local/lazysort", "lazysort"); print >file }
' README.md

for example in tmp/readme_*.stet; do
  sed -n 's|.*Console\.print(.*)  // ||p' "$example" >"$example.expected"
  stet run "$example" >"$example.out"
  diff "$example.expected" "$example.out"
done
