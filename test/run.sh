#!/bin/sh
# Runs the built program, $PROGRAM.
set -eu

test "$("$PROGRAM" --list --names 100000 --as-root | grep -c '^file')" = 100000
