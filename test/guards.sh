#!/bin/sh
# Checks that every guard in the package is proved by `stet check` alone. If one isn't, add a short
# claim "for a user's build", as the top of tree_filter.stet explains.
set -eu

checked=$(stet check -v tree_filter.stet 2>&1) || { echo "$checked"; exit 1; }
echo "$checked" | grep -Eqx 'Guards +[0-9]+ proved, 0 remain' || { echo "$checked"; exit 1; }
