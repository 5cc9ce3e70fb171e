#!/bin/sh
# Releases each example in README.md in a new project, and checks that it prints what it says.
set -eu

. test/new_project.sh

# README.md accounts for these two.
grep -F 'has 2 loops that may not terminate' added.txt || { cat added.txt; exit 1; }

# Each stet block is a program, and the text block after it is what that prints.
mkdir blocks
awk '
  $0 == "```stet" { file = "blocks/line" NR ".stet"; printed = "blocks/line" NR ".txt"; next }
  $0 == "```text" { file = printed; next }
  $0 == "```" { file = "" }
  file { print >file }
' "$package/README.md"

for block in blocks/*.stet; do
  cp "$block" src/main.stet
  stet release
  out/main | diff "${block%.stet}.txt" -
done
