# Notes

## Open questions
- **Who earns the stamp?** "A sentence without any" is read as one with no E on either side of the
  border. A sentence whose Es all stay at home loses nothing, but gets no stamp.
- **Does a second slash lead home again?** Here it doesn't. It's one more post, and the guards take
  every E after the first slash.
- **What if there's no slash?** Then there's no border, and nothing is taken.

## Rules that must always hold
1. Only E plays the home note. No other letter does, in any octave.
2. The guards take every E past the border, and nothing else.
3. A taken E leaves a silence of its own length, and no other note shifts.
4. The second time round, each taken E comes up as one bell in its old place. No other bell rings.
5. The packet has one hole and one flower for each bell, and prints that count as its contents.
6. A sentence with no E passes untouched and earns the stamp.
7. The tune stays peaceful: no sentence makes it clip or click.
