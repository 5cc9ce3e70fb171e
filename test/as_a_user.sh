#!/bin/sh
# Releases ordinary programs in a new project, and checks their answers.
set -eu

. test/new_project.sh

check_program test_programs/with_effects
check_program test_programs/million_matches
