# Notes

## Open questions
- **Who earns the stamp?** "A sentence without any" is read as one with no E on either side of the
  border. A sentence whose Es all stay at home loses nothing, but gets no stamp.
- **Does a second slash lead home again?** Here it doesn't. It's one more post, and the guards take
  every E after the first slash.
- **What if there's no slash?** Then there's no border, and nothing is taken.
- **Is there an E in œ or æ?** Here there isn't, so "/ cœur" loses nothing and earns the stamp,
  while "/ coeur" rings a bell. They could be read as two letters each.
- **Should the two files be replaced together?** A full disk, a kill or a power cut between the saves
  leaves the new tune beside the old packet, whose count may not match its bells. The run gives no
  receipt. Changing both at once would need a journal in the user's folder.
- **Should marks that take no time have a limit?** They have none, so a million asterisks make a
  packet of 55,000 furrows. Only the tune's length is limited.

## Rules that must always hold
1. Only E plays the home note. No other letter does, in any octave.
2. The guards take every E past the border, and nothing else.
3. A taken E leaves a silence of its own length, and no other note shifts.
4. The second time round, each taken E comes up as one bell in its old place. No other bell rings.
5. The packet has one hole and one flower for each bell, and prints that count as its contents.
6. A sentence with no E passes untouched and earns the stamp.
7. The tune stays peaceful: no sentence makes it clip or click.

## Other rules
- Strings ring for up to six beats, but are stilled for every E, taken or not. Bells ring for 15.
- Six beats of rest come between the rounds. The second round is the first again, plus the bells.
- Any Latin E counts, even a full-width, a mathematical or a barred one. Æ, œ, ə, ɛ and the letters
  of other alphabets, even those that look like E, are short notes that never play at home.
- A stroke or a hook counts as an accent, so ł is l and ø is o. An accent by itself takes no time.
  ß is one short note of its own, and isn't read as ss.
- 、 is a comma, and 。 is a full stop.
- A character that stands for several, such as ﬁ, ™ or …, is read as the first of them.
- A line break or a tab is a space. White space at the ends and invisible characters are left out.
- A sentence that's blank, isn't UTF-8 or is too long for a WAV (about 13 hours, or 80,000
  characters) is refused with exit code 2, and nothing is saved. A file error gives exit code 1.
- Ctrl-C leaves the old pair of files or the new pair, and nothing else. A run that's killed outright
  can leave a hidden part of a file, which the next save in that folder removes.
- A run replaces the folder's tune.wav, and then its packet.svg. Each is saved whole or not at all,
  and runs that share a folder take turns. One that fails between the two leaves the old packet.
