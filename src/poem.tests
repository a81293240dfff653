// The lines of each verse, with a _ for each E that was taken.
pub fn what_is_left(text: Str) -> List<List<Text>> {
  Poem.read(text).verses.map(verse => verse.score.lines().map(line => {
    line.map(place => if place.is_taken { "_" } else { place.glyph }).join("")
  }))
}

test "a line ends at LF, CR LF, CR, a vertical tab or one of Unicode's line breaks" {
  end = each("\n", "\r\n", "\r", "\u{b}", "\u{85}", "\u{2028}", "\u{2029}")
  expect what_is_left("a{end}b{end}{end}c{end}") == [["a", "b"], ["c"]]
}

test "only a CR and then an LF make one line ending" {
  expect what_is_left(each("a\n\rb", "a\r\r\nb", "a\r\n\nb", "a\r \nb")) == [["a"], ["b"]]
  expect what_is_left(each("a\r\u{85}b", "a\r\u{2028}b", "a\u{2028}\nb")) == [["a"], ["b"]]
}

test "no invisible character changes a line ending, wherever it's put" {
  set_time_limit(120s)
  for code in 0..=0x10_ffff {
    unseen = Char.of(u32(code)) else continue
    if not unicode.is_default_ignorable(unseen) { continue }
    gap = "{unseen}\n{unseen}"
    expect (code, what_is_left(gap)) == (code, [])

    poem = Poem.read("{gap}a{gap}b{gap}")
    expect (code, poem.verses.size) == (code, 1)
    expect (code, tune.cues(poem.verses[0].score))
      == (code, tune.cues(Poem.read("a\nb").verses[0].score))
    expect (code, poem.lines().map(line => line.size)) == (code, [1, 1])
  }
}

test "any other white space is a space" {
  for code in 0..0x1_0000 {
    space = Char.of(u32(code)) else continue
    if space.is_space() and code is not 0xa | 0xb | 0xd | 0x85 | 0x2028 | 0x2029 {
      expect (code, what_is_left("a{space}b{space}{space}c")) == (code, [["a b  c"]])
    }
  }
}

test "each line is trimmed, and blank lines at the ends are left out" {
  expect what_is_left("\u{feff}\n \n\u{200b} a b\t\n  c \u{200d}\n\n \n") == [["a b", "c"]]
  expect what_is_left("\n \r\n\u{200b}").is_empty()
}

test "a line of marks that take no time isn't blank" {
  expect what_is_left("a\n***\nb\n\n*") == [["a", "***", "b"], ["*"]]
}

test "a border holds over line breaks, and the next verse begins at home" {
  expect what_is_left("me\nme/me\nme/me\n\nme/me") == [["me", "me/m_", "m_/m_"], ["me/m_"]]
}

test "a line break is a rest of three beats, on top of any punctuation" {
  expect Poem.read("t.\nt").verses[0].score.places.map(place => place.start) == [0, 1, 5, 8]
}

test "strings ring over a line break as they do over a comma" {
  expect tune.cues(Poem.read("at\ne/t\ne").verses[0].score)
    == tune.cues(Poem.read("at,e/t,e").verses[0].score)
}

// Few pieces, so that line endings often meet.
table Piece           | text: Str {
  e                   | "e"
  post                | "/"
  note                | "t"
  star                | "*"
  space               | "\t"
  unseen              | "\u{200b}"
  lf                  | "\n"
  cr                  | "\r"
  vertical_tab        | "\u{b}"
  form_feed           | "\u{c}"
  next_line           | "\u{85}"
  line_separator      | "\u{2028}"
  paragraph_separator | "\u{2029}"
}

// A plain reader, which gives the lines of each verse.
fn plain_verses(text: Str) -> List<List<Text>> {
  var verses: List<List<Text>> = [[]]
  var with_lfs: Text = text
  for end in ["\r\n", "\r", "\u{b}", "\u{85}", "\u{2028}", "\u{2029}"] {
    with_lfs = with_lfs.replace(end, "\n")
  }

  for line in with_lfs.split('\n') {
    seen = line.replace("\u{200b}", "").replace("\t", " ").replace("\u{c}", " ")
    if seen.is_blank() { verses.push([]) } else { verses[verses.size - 1].push(seen.trim()) }
  }

  verses.filter(verse => not verse.is_empty())
}

fn plain_beats(lines: [Text]) -> Int {
  all = lines.join("")
  round = 2 * all.count("e") + 3 * all.count("/") + all.count("t") + all.count(" ")
  2 * (round + 3 * (lines.size - 1)) + 21
}

test "a poem is read as a plain reader has it, and refused just when it's too long" (
  pieces: List<Piece>,
) {
  text = pieces.map(piece => piece.text).join("")
  expected = plain_verses(text)
  beats = expected.sum(lines => plain_beats(lines))

  poem = Poem.read(text, max_beats: beats)
  expect poem.beats == beats and poem.verses.size == expected.size
  for at, verse in poem.verses {
    expect verse.score.lines().map(line => line.map(place => place.glyph).join("")) == expected[at]
    expect verse.start == expected[..at].sum(lines => plain_beats(lines))
    expect verse.score == Poem.read(expected[at].join("\n")).verses[0].score
  }

  if beats > 0 {
    expect Poem.read(text, max_beats: beats - 1) fails TooLong {}
  }
}

test "a question mark doesn't reach back to an earlier line or verse" {
  poem = Poem.read("t{each("\n", "\r", "\r\n", "\n\n", " /\n* ")}?")
  expect poem.lines()[0][0] == Poem.read("t").lines()[0][0]
}
