#!/bin/sh
# Checks that --help works, and that an argument that isn't UTF-8 is refused.
set -eu

"$PROGRAM" --help | grep -q usage

# The simulated machine can't pass an argument that isn't UTF-8.
code=0
"$PROGRAM" "$(printf 'caf\351')" 2> err || code=$?
[ "$code" = 2 ]
grep -q "isn't UTF-8" err
