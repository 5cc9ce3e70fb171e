#!/bin/sh
# Releases a program that says `must not panic` and makes every call, and checks its answers.
set -eu

. test/new_project.sh

# With no context, a limit of 0 and no filling, it opens at position 0 and asks for one more match.
check_program test_programs/every_call 0 0 0 0 0 1 0 1
