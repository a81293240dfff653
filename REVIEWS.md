# Reviews

## 2027-01-06, at efe950f
One small bug, which takes a very unusual text. I found none in the notes, bells, counts or times.

### Bug: Ctrl-C can leave a new tune beside the old packet
- **Input.** Run `tmp/main "old / tree"`, and then `python3 -c 'print("a" + "*" * 10_000_000)' |
  tmp/main`. Press Ctrl-C once, as soon as note/tune.wav has been replaced.
- **Right answer.** NOTES.md says that "Ctrl-C leaves the old pair of files or the new pair, and
  nothing else", and that "marks that take no time have no limit".
- **What it did.** After five seconds it printed "stopped: the grace period after a signal ran out".
  It left the new tune.wav, the old packet.svg and a hidden `.packet.svg.….saving~` of about 500 MB,
  in both of two tries. With six million stars it left the new pair. With one million, a second
  Ctrl-C 0.3 s after the first also left the new tune beside the old packet. The longest text of
  ordinary words left a matching pair at every point that I tried.

### For the owner to decide
I tried each of these. They follow the notes or the usual ways of a command, but could hurt a user.
1. **A failed save can lose the old tune.** If packet.svg can't be saved (I made it a folder), the
   run exits with 1 and names only the packet, but tune.wav is already the new one. Should it say
   so, or keep the old pair? A run that succeeds also replaces both files without asking, which
   README.md doesn't mention.
2. **Some questions don't rise.** "كيف حالك؟" gives the same WAV with or without its question mark.
   Nothing rises before the Greek or Armenian one, ‽ or ❓ either. "are you coming!?" rises, but
   "are you coming⁉" doesn't. The ticket allows this, and README.md mentions only ¿.
3. **A sign can rise in place of the last letter.** "are you cominʼ?", with the apostrophe U+02BC,
   gives "Rising: ʼ to C♯5", since Unicode calls that a letter. With ' or ’ it gives "Rising: n to
   G♯4". Likewise "is it Acme™?" gives "Rising: ™ to C♯5", though it ends in an E.
4. **A text can earn the stamp with an E in plain sight.** "/ thе bее", with the Cyrillic е, gets
   "Not one E", and so do "/ ℡" and "/ cœur". README.md warns only of œ and æ.
5. **Some pasted line breaks are read as spaces.** With U+2029 or a vertical tab twice between
   "the / bee" and "the bee", it's one line of 5 bells. With LFs it's two verses and 2 bells.
6. **Words can be taken for options.** `tmp/main -oh dear / me` plays "dear / me" and saves it in a
   folder called h. `tmp/main wait -- what` plays "wait what". Standard input is safe from both.

NOTES.md's open question stands too: "is it us?" takes s up two columns of the table, to F♯4.

### What I tried
- 600 random poems, with accents, questions, slashes and mixed line endings, against a reader that
  I wrote from README.md. The risen notes, counts, verse times, WAV lengths, sprouts' heights, holes
  and flowers all agreed. In the WAVs, each of 21,084 notes was there at its pitch and beat, and
  each taken E was silence and then a bell.
- Every character that Unicode 14 names as a question mark, a slash or a Latin E, and several other
  scripts. Every symbol, mark and control code in the first two planes gave a well-formed SVG.
- Two packets by eye in Chromium, one with beds and a wrapped line. I haven't heard the sound.
- slow/largest.sh, which passed in 45 s, and runs of up to five million spaces, blank lines, stars,
  accents or joiners. None took over 6 s, though three million stars take 700 MB of memory.
- Its own receipt, packet and tune as input, input that pauses for two minutes, a linked folder or
  file, eight runs at once, a 70 s wait for another run, signals during a save, and a run after a
  kill.
