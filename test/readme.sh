#!/bin/sh
# Runs each of README.md's programs, and compares what it prints with the block after it.
set -eu

work=tmp/readme
rm -rf "$work"
mkdir -p "$work"
trap 'rm -rf "$work"' EXIT

# Inside its own folder, the package is imported without a scope.
awk -v work="$work" '
  $0 == "```stet" { count++; file = work "/example" count ".stet"; next }
  $0 == "```text" { file = work "/example" count ".txt"; next }
  /^```/ { file = ""; next }
  file { sub("local/sidestep", "sidestep"); print > file }
' README.md

for program in "$work"/*.stet; do
  stet run "$program" > "$work/printed"
  diff "${program%.stet}.txt" "$work/printed"
done
