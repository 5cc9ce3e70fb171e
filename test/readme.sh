#!/bin/sh
# Releases README.md's first three examples in a new project, and checks that they print what it says.
set -eu

. test/new_project.sh

# README.md accounts for these two.
grep -F 'has 2 loops that may not terminate' added.txt || { cat added.txt; exit 1; }

for nth in 1 2 3; do
  readme_block stet $nth >src/main.stet
  readme_block text $nth >expected.txt
  stet release
  out/main | diff expected.txt -
done
