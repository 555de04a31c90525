#!/bin/sh
# Tries the built program, $PROGRAM. It runs in an empty folder.
set -e

"$PROGRAM" book > book
grep -q 'great green dragon' book
