#!/bin/sh
# Checks that the built program, $PROGRAM, starts, and refuses a price list that isn't there.
set -e

"$PROGRAM" --help | grep -q usage

code=0
"$PROGRAM" missing.csv --stores missing.json 2> err || code=$?
[ "$code" = 2 ]
grep -q 'no such file or folder' err
