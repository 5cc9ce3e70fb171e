#!/bin/sh
# Checks that every guard in the package is proved by `stet check` alone. `stet prove` also accepts
# one that needs a long claim, but a user's release under `must not panic` may then refuse it.
set -eu

checked=$(stet check -v tree_filter.stet 2>&1) || { echo "$checked"; exit 1; }
echo "$checked" | grep -Eqx 'Guards +[0-9]+ proved, 0 remain' || { echo "$checked"; exit 1; }
