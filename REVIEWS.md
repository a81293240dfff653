# Reviews

## 2027-01-06, at efe950f
One small bug, which takes a very unusual text. I found none in the notes, bells, counts or times.

### Bug: Ctrl-C can leave a new tune beside the old packet
- **Input.** Run `tmp/main "old / tree"`, and then `python3 -c 'print("a" + "*" * 10_000_000)' |
  tmp/main`. Press Ctrl-C once, as soon as note/tune.wav has been replaced.
- **Right answer.** NOTES.md says that "Ctrl-C leaves the old pair of files or the new pair, and
  nothing else", and that "marks that take no time have no limit".
- **What it did.** After five seconds it printed "stopped: the grace period after a signal ran out".
  It left the new tune.wav, the old packet.svg and a hidden `.packet.svg.….saving~` of about 500 MB,
  in both of two tries. With six million stars it left the new pair. With one million, a second
  Ctrl-C 0.3 s after the first also left the new tune beside the old packet. The longest text of
  ordinary words left a matching pair at every point that I tried.

### For the owner to decide
I tried each of these. They follow the notes or the usual ways of a command, but could hurt a user.
1. **A failed save can lose the old tune.** If packet.svg can't be saved (I made it a folder), the
   run exits with 1 and names only the packet, but tune.wav is already the new one. Should it say
   so, or keep the old pair? A run that succeeds also replaces both files without asking, which
   README.md doesn't mention.
2. **Some questions don't rise.** "كيف حالك؟" gives the same WAV with or without its question mark.
   Nothing rises before the Greek or Armenian one, ‽ or ❓ either. "are you coming!?" rises, but
   "are you coming⁉" doesn't. The ticket allows this, and README.md mentions only ¿.
3. **A sign can rise in place of the last letter.** "are you cominʼ?", with the apostrophe U+02BC,
   gives "Rising: ʼ to C♯5", since Unicode calls that a letter. With ' or ’ it gives "Rising: n to
   G♯4". Likewise "is it Acme™?" gives "Rising: ™ to C♯5", though it ends in an E.
4. **A text can earn the stamp with an E in plain sight.** "/ thе bее", with the Cyrillic е, gets
   "Not one E", and so do "/ ℡" and "/ cœur". README.md warns only of œ and æ.
5. **Some pasted line breaks are read as spaces.** With U+2029 or a vertical tab twice between
   "the / bee" and "the bee", it's one line of 5 bells. With LFs it's two verses and 2 bells.
6. **Words can be taken for options.** `tmp/main -oh dear / me` plays "dear / me" and saves it in a
   folder called h. `tmp/main wait -- what` plays "wait what". Standard input is safe from both.

NOTES.md's open question stands too: "is it us?" takes s up two columns of the table, to F♯4.

### What I tried
- 600 random poems, with accents, questions, slashes and mixed line endings, against a reader that
  I wrote from README.md. The risen notes, counts, verse times, WAV lengths, sprouts' heights, holes
  and flowers all agreed. In the WAVs, each of 21,084 notes was there at its pitch and beat, and
  each taken E was silence and then a bell.
- Every character that Unicode 14 names as a question mark, a slash or a Latin E, and several other
  scripts. Every symbol, mark and control code in the first two planes gave a well-formed SVG.
- Two packets by eye in Chromium, one with beds and a wrapped line. I haven't heard the sound.
- slow/largest.sh, which passed in 45 s, and runs of up to five million spaces, blank lines, stars,
  accents or joiners. None took over 6 s, though three million stars take 700 MB of memory.
- Its own receipt, packet and tune as input, input that pauses for two minutes, a linked folder or
  file, eight runs at once, a 70 s wait for another run, signals during a save, and a run after a
  kill.

## 2027-01-06, a second look, at a2a352e
One small bug, which takes a long text and a folder that's moved during the run. I found none in the
notes, bells, counts or times. The code hasn't changed, so the bug and the points above still stand.

### Bug: a run says that it saved both files in a folder that got only its packet
- **Input.** Run `tmp/main "old / tree"`, and then `python3 -c 'print("the bees / sleep. " * 800)' |
  tmp/main`, which takes three seconds. One second in, run `mv note kept`, as if to rescue the old
  pair, and then `tmp/main "a / e"`.
- **Right answer.** The long run puts its two files in one folder, or fails and gives no receipt.
  SPEC.md has the packet print the count of the tune's bells, and NOTES.md allows a pair that
  doesn't match only after a run that fails or is killed.
- **What it did.** Both runs exited with 0 and printed "Saved tune.wav and packet.svg in note", in
  all three tries. But note held the tune of "a / e", with one bell, beside a packet that says
  "Contents: 3,997 bells". The long tune had replaced the old one in kept, beside the old packet of
  2 bells. With `mkdir note` in place of the last run, it gave the same receipt, and note had no
  tune at all. With nothing after the `mv`, it rightly failed.

### For the owner to decide
I tried each of these. None breaks the spec, but each could surprise a user.

7. **Some fancy alphabets play only their Es.** "ⓣⓗⓔ ⓒⓐⓣ?" gives the same WAV as "the cat?". But
   in "🅣🅗🅔 🅒🅐🅣?", "🆃🅷🅴 🅲🅰🆃?" and "⒯⒣⒠ ⒞⒜⒯?" only the E sounds, and nothing rises. "🅒🅐🅣?" is
   saved as pure silence, with no warning. Small capitals play another tune: "ᴛʜᴇ ᴄᴀᴛ?" gives
   "Rising: ᴛ to F♯5", where t goes to C♯5.
8. **Hebrew and Arabic read backward on the packet.** "שלום עולם / مرحبا بكم" is sown from left to
   right, with the Arabic letters unjoined. That's the order they're played in, but README.md
   doesn't warn of it.
9. **A file's name is played in place of the file.** `tmp/main poem.txt` plays "poem.txt", and
   `echo "the bee" | tmp/main title` plays only "title". Both replace the folder's last pair.
10. **A terminal's color codes are played.** `printf '\033[32mthe bee\033[0m?' | tmp/main` plays
    "[32mthe bee[0m?" and gives "Rising: m to C♯5", though the question ends in an E.
11. **Two spaces can leave a furrow empty.** "I came to the sea.  Incomprehensibility" has four
    furrows, one of them bare. With one space it has three.

### What I tried
- The ticket's last rule, against a build of 3342ec3 from before questions. For 300 random texts
  with no question mark, the receipt, WAV and SVG were the same, byte for byte.
- 200 random sentences, each against itself with commas for its slashes, and with a full stop for
  each question mark in turn. The WAVs differed only where a knock, a taken E, its bell or the
  question's last note sounds. The loudest of 26 piles of bells and notes reached 61% of full scale.
- About 70 odd texts: joiners and accents on an E, a slash or a space, keycaps, ligatures, Hindi,
  Thai, Chinese, Japanese, Korean, UTF-16 and doubled CRs. Runs of 200,000 flags, joined emoji,
  conjuncts or prefix signs each took under a second. Markup in the text, and every code point from
  U+34000 up, gave a well-formed SVG.
- About 25 values of `-o`, a pipe or a link in place of a file, private and hard-linked files, a
  limit on file size, and a folder removed during a run. Input that's closed, non-blocking or typed
  at a terminal, signals while typing, a hangup under nohup, and output that's full or closed.
- Three packets by eye in Chromium, and a license of 33 verses as input. I haven't heard the sound.
