pub fn signs(sentence: Str) -> List<Sign> { read(sentence).map(mark => mark.sign) }

test "letters are notes, spaces are breaths and a slash is a post" {
  expect signs("the / a")
    == [:note(:b4, 1), :note(:g_sharp4, 1), :e, :space, :post, :space, :note(:c_sharp5, 2)]
}

// README.md's table of letters.
const letters_by_note: List<(Text, Text)> = [
  ("gjuy", "B3"),
  ("bdps", "C♯4"),
  ("e", "E4"),
  ("lnr", "F♯4"),
  ("hio", "G♯4"),
  ("cmtv", "B4"),
  ("afw", "C♯5"),
  ("kx", "F♯5"),
  ("qz", "G♯5"),
]

test "every letter plays the note that README.md gives it" {
  expect letters_by_note.sum(((letters, _)) => letters.size) == 26
  for (letters, note) in letters_by_note {
    for sign in signs(letters + letters.upper_ascii()) { expect sign.pitch()?.label == note }
  }
}

// README.md's table of marks.
fn written_beats(byte: u8) -> Int {
  if "aeiouAEIOU".has(byte) { return 2 }
  if byte.is_letter() or byte.is_digit() or " -".has(byte) { return 1 }
  if ",;:/".has(byte) { return 3 }
  if ".!?".has(byte) { 4 } else { 0 }
}

test "every ASCII mark takes the time that README.md gives it, and only letters and digits play" {
  byte = u8(each(32..127))
  [_, sign, _] = signs("({Char(byte)})") else panic("a character is one mark")
  expect sign.beats() == written_beats(byte)
  expect (sign.pitch() is not none) == (byte.is_letter() or byte.is_digit())
}

test "a long dash is a pause, and wide punctuation is like the narrow kind" {
  expect signs("–—―⸺⸻") == signs(",,,,,")
  expect signs("、。！？\u{ff0f}…") == signs(",.!?/.")
}

test "a typeset hyphen is a breath, and a figure dash is a pause" {
  expect signs("a\u{2010}b\u{2011}c\u{2012}d") == signs("a-b-c,d")
}

test "no hyphen or dash runs two words together" {
  for code in 0..0x2_0000 {
    dash = Char.of(u32(code)) else continue
    if unicode.category(dash) is :dash_punctuation {
      expect signs("{dash}") is [:rest(1)] | [:rest(3)]
    }
  }
}

test "the scale is E major pentatonic, from low to high, and each note is what it's called" {
  semitones_above_c =
    Map<Text, Int>.of_pairs([("C♯", 1), ("E", 4), ("F♯", 6), ("G♯", 8), ("B", 11)])
  for pitch in Pitch.all {
    name = pitch.label[..pitch.label.size - 1]
    octave = pitch.label.last_bytes(1).to_int() else panic("a label ends with its octave")
    expect semitones_above_c.get(name) == pitch.semitones_above_home + 4 - 12 * (octave - 4)
  }

  expect Pitch.all.map(pitch => pitch.semitones_above_home).is_sorted()
}

test "punctuation rests, and other symbols take no time" {
  expect signs("-,.?'🌱") == [:rest(1), :rest(3), :rest(4), :question, :rest(0), :rest(0)]
}

test "a question mark counts in any width, and one that stands for two is read as the first" {
  expect signs(each("?", "？", "﹖", "︖", "⁇", "⁈", "?\u{fe0f}")) == [:question]
  expect signs("⁉") == signs("!")
}

test "an opening question mark takes no time, and nor do others that aren't read as ?" {
  expect signs(each("¿", "‽", "❓", "\u{61f}")) == [:rest(0)]
}

test "digits and other alphabets play, but never at home" {
  for sign in signs("1984даεж日本æß") { expect sign is :note(pitch, 1) and pitch != :home }
}

test "white space inside a line is a breath, except at the ends" {
  expect read(" a\u{c}b\tc\u{a0}d\t") == read("a b c d")
}

test "white space at the ends is left out, even behind something invisible" {
  expect read("\u{feff} a b \u{200b}\t") == read("a b")
  expect read("\u{feff} \u{200b}").is_empty()
}

test "reading stops past its limit, which white space at the ends doesn't count toward" {
  expect read("   a  b'   ", max_beats: 5) == read("a  b'")
  expect read("a  b", max_beats: 4) fails TooLong {}
}
