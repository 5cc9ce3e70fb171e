#!/bin/sh
# Releases programs that say `must not panic` and open placeholders, and checks their answers.
set -eu

. test/new_project.sh

as_a_user tests/outlines.stet >src/outlines.stet
check_program test_programs/open_numbers -1 0 2 3 1
check_program test_programs/open_text
check_program test_programs/open_borrowed
