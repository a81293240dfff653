# Notes

## Rules that must always hold
1. Only E plays the home note. No other letter does, in any octave.
2. Every verse begins at home, and its first slash is its border until it ends. The guards take
   every E past the border, and nothing else.
3. A taken E leaves a silence of its own length, and no other note shifts.
4. The second round is the first again, with one bell in the place of each taken E. No other bell
   rings.
5. In each verse and in the whole poem, the taken Es, bells, holes, flowers and printed counts agree.
6. A verse passes untouched and earns a stamp if it has no E on either side of its border. No other
   verse earns one, and the big stamp is only for a text with no E at all.
7. The tune stays peaceful: no text makes it clip or click.
8. A poem's sound is its verses' own sounds end to end, sample for sample, and every printed time is
   when its verse begins in it.
9. Every line is sown once and in order, on the paper, and no furrow holds parts of two lines.
10. A question mark raises one note at most, to the next in README.md's table that isn't home. So
    C♯4 goes to F♯4, whichever letter or digit plays it. Every note keeps its start and its length,
    and without a question mark nothing rises.
11. The receipt and the sprout give the note that's heard.
12. A run never splits its pair of files between two folders, and prints a receipt only when it has
    saved both in the folder that it names. One Ctrl-C leaves the old pair or the new pair and
    nothing else, however long the text.

## Other rules
These are the ones that neither SPEC.md nor README.md gives.

### Reading
- A line's ending counts in standard input or in an argument, and a lone CR is one too. CR LF is one
  ending, and any other two are two. Other white space, such as a form feed, is a space. White space
  at a line's ends and invisible characters are left out.
- Several blank lines end just one verse, and those at the start or end are left out. A line of
  marks that take no time, such as `***`, isn't blank.
- Any Latin E counts, even a full-width, a mathematical or a barred one. Æ, œ, ə, ɛ, ß and the
  letters of other alphabets are each one short note that never plays at home.
- A stroke or a hook counts as an accent, so ł is l and ø is o. An accent by itself takes no time.
- A character that stands for several, such as ﬁ, ™ or …, is read as the first of them. So ⁇ and ⁈
  are question marks, and ⁉ is read as !. ¿, ‽, ❓ and ؟ take no time.
- 、 is a comma, and 。 is a full stop.

### The receipt
- It gives each verse as it would be alone, with its later lines indented by 14 spaces. Minutes go
  on past 59. Counts have commas, as in "1,000 verses", but a verse's number has none.
- The notes that rose in a verse are listed in order and each as it's written, as in "Rising: y to
  C♯4, O to B4". The list is one line, however long.

### The packet
- A text of one line is centered. In a longer text, a line that's broken goes on in furrows that are
  indented by four places.
- A furrow ends after a word where it can, and prefers a border post that's past its middle.
- Furrows that are too wide for the packet are scaled down, while the heading, the label and the
  beds' headings keep their size. The packet's title in a browser is the first line.
- With several verses, each bed is headed by its number, its time and its bells. The label speaks
  for the whole poem.

### Refusing and saving
- A text that's blank, isn't UTF-8 or is too long for a WAV (about 13 hours for the whole poem, or
  80,000 characters) is refused with exit code 2. A file error gives exit code 1. Marks that take no
  time have no limit.
- Runs that share a folder take turns. A run writes both files in full before it replaces either, so
  one that can't write them leaves the old pair. So does one whose folder is moved or replaced,
  unless it was just replacing the files, and then the moved folder gets the new pair.
- A run that has begun to replace the files finishes that, and still ends by the signal that it was
  sent. SIGTERM and SIGHUP act as one Ctrl-C does. A run that's killed outright can leave hidden
  files, as a second Ctrl-C can.
- The folder may be a link. So may either file, to any place inside the folder, and it stays one.
  If both names lead to one file, the run fails and saves nothing.
