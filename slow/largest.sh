#!/bin/sh
# Plays the longest tune that a WAV can hold, which is 121,728 beats a round, and one beat more.
# It takes up to a minute and 4 GiB of disk. Set PROGRAM to the built program's whole path.
set -eu

folder=$(mktemp -d)
trap 'rm -rf "$folder"' EXIT
cd "$folder"

python3 -c 'print("/" + "the bees sleep. " * 5071 + "z" * 21, end="")' > sentence
"$PROGRAM" < sentence > receipt
grep -q 'Contents: 25,355 bells' receipt
[ "$(grep -c '"#flower"' note/packet.svg)" = 25355 ]
[ $(wc -c < note/tune.wav) = $((44 + (2 * 121728 + 21) * 8820 * 2)) ]

printf z >> sentence
code=0
"$PROGRAM" < sentence 2> err || code=$?
[ "$code" = 2 ]
grep -q 'too long' err
