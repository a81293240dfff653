# Notes

## Open questions
- **Should Ɪ and Ʀ play as i and r?** Unicode makes them the capitals of the small capitals ɪ and ʀ,
  which do. But other texts have to sound as they did, so these two keep notes of their own, and
  are the only letters whose case makes a difference. Raised small capitals, such as ᶦ, keep
  theirs too.

## Rules that must always hold
1. Only E plays the home note. No other letter does, in any octave.
2. Every verse begins at home, and its first slash is its border until it ends. The guards take
   every E past the border, and nothing else.
3. A taken E leaves a silence of its own length, and no other note shifts.
4. The second time round, each taken E comes up as one bell in its old place. No other bell rings.
5. In each verse and in the whole poem, the taken Es, bells, holes, flowers and printed counts agree.
6. A verse with no E, on either side of its border, passes untouched and earns a stamp. The big
   stamp is only for a text with no E at all.
7. The tune stays peaceful: no text makes it clip or click.
8. A poem's sound is its verses' own sounds end to end, sample for sample.
9. Every printed time is when its verse begins in the sound.
10. Every line is sown once and in order, on the paper, and no furrow holds parts of two lines.
11. A question mark changes the pitch of one note at most, and every note keeps its start and its
    length. Without a question mark, nothing rises.
12. The receipt and the sprout give the note that's heard.
13. A question takes C♯4 over home to F♯4, whichever letter or digit plays it.
14. A receipt is printed only when that run's tune and packet were saved together in the folder that
    it names. A run never splits its pair between two folders.
15. One Ctrl-C leaves the old pair or the new pair and nothing else, however long the text.

## Other rules
- A verse whose Es all stay at home loses nothing, but gets no stamp.
- A second slash is one more post, and doesn't lead home. A verse with no slash has no border.
- Strings ring for up to six beats, but are stilled for every E, taken or not. Bells ring for 15.
- A line break inside a verse is a rest of three beats, on top of any punctuation.
- A verse is its first round, six beats of rest, its second round, and 15 beats for the bells to
  fade. The second round is the first again, plus the bells.
- Any Latin E counts, even a full-width, a mathematical or a barred one. Æ, œ, ə, ɛ and the letters
  of other alphabets, even those that look like E, are short notes that never play at home. So
  "/ cœur" earns the stamp, while "/ coeur" rings a bell.
- A stroke or a hook counts as an accent, so ł is l and ø is o. An accent by itself takes no time.
  ß is one short note of its own, and isn't read as ss.
- Each of 🅐–🅩, 🅰–🆉, ⒜–⒵, 🄐–🄩 and the small capitals from ᴀ to ᴢ has its plain letter's note, length,
  rise and sprout, and is shown as it's written. Flags, such as 🇪🇸, are silent and hold no E.
- The apostrophe ʼ (U+02BC) is sown and takes no time, like ' and ’.
- 、 is a comma, and 。 is a full stop.
- A character that stands for several, such as ﬁ, ™ or …, is read as the first of them.
- The nearest letter or digit before a question mark on its line rises one step in both rounds,
  whatever marks lie between, and only once. An E or a G♯5 stays, and nothing rises in its place.
- A step goes to the next note in README.md's table that isn't home, so C♯5 rises to F♯5, not E5.
- Whatever is read as ? is a question mark, such as ？, ⁇ and ⁈. ¿, ‽, ❓ and the Arabic ؟ take no
  time and raise nothing, and ⁉ is read as !.
- A verse in which any note rose lists them just before its contents, in order and each as it's
  written, as in "Rising: y to C♯4, O to B4". The list is one line, however long.
- A line ends at LF, CR, a vertical tab, U+0085, U+2028 or U+2029, in standard input or in an
  argument. CR LF is one ending, and any other two are two. Other white space, such as a form feed,
  is a space. White space at a line's ends and invisible characters are left out.
- One or more blank lines end a verse, and those at the start or end are left out. A line of marks
  that take no time, such as `***`, isn't blank.
- The receipt gives each verse as it would be alone, with its later lines indented by 14 spaces.
  With several verses, each is headed by its number and time, and a total follows. Minutes go on
  past 59. Counts have commas, as in "1,000 verses", but a verse's number has none.
- A text of one line is centered on the packet, in furrows of 18 places. With more lines, each has
  its own furrow and all begin at one left edge, and the packet widens from 18 places to 72 to suit
  the longest. A longer line goes on in furrows that are indented by four places.
- A furrow ends after a word where it can, and prefers a border post that's past its middle.
- The packet is 780 to 1,280 pixels wide. Past that the furrows are scaled down, while the heading,
  the label and the beds' headings keep their size. Its title in a browser is the first line.
- With several verses, each is a bed, headed by its number, its time, its bells and any small stamp.
  The label and the big stamp speak for the whole poem.
- A text that's blank, isn't UTF-8 or is too long for a WAV (about 13 hours for the whole poem, or
  80,000 characters) is refused with exit code 2, and nothing is saved. A file error gives exit
  code 1. Marks that take no time have no limit.
- Once a run begins to replace the files, no Ctrl-C stops it before both are in place. It still ends
  by the signal. SIGTERM and SIGHUP act as one Ctrl-C does.
- A second Ctrl-C, or a run that's killed outright, can leave hidden parts of the files, which the
  next save in that folder removes.
- A run writes both files in full, and then replaces the folder's tune.wav, and then its packet.svg.
  Runs that share a folder take turns. One that can't write either file leaves the old pair. One
  that fails between the two replacements leaves the new tune beside the old packet, and no receipt.
- A run whose folder is moved or replaced after it was opened fails with exit code 1. The moved
  folder keeps its old pair, unless the run was just replacing it, and then it gets the new pair.
- The folder may be a link. So may either file, to any place inside the folder, and it stays one.
  If both names lead to one file, the run fails with exit code 1 and saves nothing.
