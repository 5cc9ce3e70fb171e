#!/bin/sh
# Releases each program in examples/ in a new project, and checks that it prints its .txt file.
set -eu

. test/new_project.sh

for example in "$package"/examples/*.stet; do
  check_program "examples/$(basename "$example" .stet)"
done
