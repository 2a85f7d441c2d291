#!/bin/sh
# Checks that README.md's first example shows examples/brakes.txt, and just what $PROGRAM prints for it.
set -eu

project="$(dirname "$0")/.."

awk '/^```/ { file = /^```text$/ ? "shown" ++count : ""; next } file { print > file }' "$project/README.md"
diff shown1 "$project/examples/brakes.txt"
"$PROGRAM" "$project/examples/brakes.txt" > out
diff shown2 out
