#!/bin/sh
# Plays the longest tune that a WAV can hold, which is 121,728 beats a round, and one beat more.
# Then it does the same for a poem of short verses, and plays the most questions that fit. It takes
# up to three minutes and 4 GiB of disk.
# Set PROGRAM to the built program's whole path.
set -eu

folder=$(mktemp -d)
trap 'rm -rf "$folder"' EXIT
cd "$folder"

python3 -c 'print("/" + "the bees sleep. " * 5071 + "z" * 21, end="")' > sentence
"$PROGRAM" < sentence > receipt
grep -q 'Contents: 25,355 bells' receipt
[ "$(grep -c '"#flower"' note/packet.svg)" = 25355 ]
[ $(wc -c < note/tune.wav) = $((44 + (2 * 121728 + 21) * 8820 * 2)) ]

printf z >> sentence
code=0
"$PROGRAM" < sentence 2> err || code=$?
[ "$code" = 2 ]
grep -q 'too long' err

# 5,661 verses of 43 beats and one of 55 fill all 243,478.
rm -r note
python3 -c 'print("z/e\nzz\n\n" * 5661 + "z" * 17, end="")' > poem
"$PROGRAM" < poem > receipt
grep -q '^Verse 5662, at 811:24.6$' receipt
grep -q '^In all: 5,662 verses, 5,661 bells.$' receipt
grep -q '>Verse 5662, at 811:24.6 · 0 bells<' note/packet.svg
[ "$(grep -c '"#flower"' note/packet.svg)" = 5661 ]
[ $(wc -c < note/tune.wav) = $((44 + 243478 * 8820 * 2)) ]

printf z >> poem
code=0
"$PROGRAM" < poem 2> err || code=$?
[ "$code" = 2 ]
grep -q 'too long' err

# 24,345 questions of five beats leave three over, and a million marks that take no time don't stop
# the first from rising.
rm -r note
python3 -c 'print("s" + "*" * 1_000_000 + "?" + "t?" * 24_344 + "zzz", end="")' > questions
"$PROGRAM" < questions > receipt
grep -q '^Rising: s to F♯4, t to C♯5, ' receipt
[ "$(grep -o 't to C♯5' receipt | wc -l)" = 24344 ]
[ $(wc -c < note/tune.wav) = $((44 + (2 * 121728 + 21) * 8820 * 2)) ]
