fn signs(sentence: Str) -> List<Sign> { read(sentence).map(mark => mark.sign) }

test "letters are notes, spaces are breaths and a slash is a post" {
  expect signs("the / a")
    == [:note(:b4, 1), :note(:g_sharp4, 1), :e, :space, :post, :space, :note(:c_sharp5, 2)]
}

// README.md's table of letters.
const letters_by_note: List<(Text, Text)> = [
  ("gjuy", "B3"),
  ("bdps", "C♯4"),
  ("e", "E4"),
  ("lnr", "F♯4"),
  ("hio", "G♯4"),
  ("cmtv", "B4"),
  ("afw", "C♯5"),
  ("kx", "F♯5"),
  ("qz", "G♯5"),
]

test "every letter plays the note that README.md gives it" {
  expect letters_by_note.sum(((letters, _)) => letters.size) == 26
  for (letters, note) in letters_by_note {
    for sign in signs(letters + letters.upper_ascii()) { expect sign.pitch()?.label == note }
  }
}

// README.md's table of marks.
fn written_beats(byte: u8) -> Int {
  if "aeiouAEIOU".has(byte) { return 2 }
  if byte.is_letter() or byte.is_digit() or " -".has(byte) { return 1 }
  if ",;:/".has(byte) { return 3 }
  if ".!?".has(byte) { 4 } else { 0 }
}

test "every ASCII mark takes the time that README.md gives it, and only letters and digits play" {
  byte = u8(each(32..127))
  [_, sign, _] = signs("({Char(byte)})") else panic("a character is one mark")
  expect sign.beats() == written_beats(byte)
  expect (sign.pitch() is not none) == (byte.is_letter() or byte.is_digit())
}

test "a long dash is a pause, and wide punctuation is like the narrow kind" {
  expect signs("–—―⸺⸻") == signs(",,,,,")
  expect signs("、。！？\u{ff0f}…") == signs(",.!?/.")
}

test "a typeset hyphen is a breath, and a figure dash is a pause" {
  expect signs("a\u{2010}b\u{2011}c\u{2012}d") == signs("a-b-c,d")
}

test "no hyphen or dash runs two words together" {
  for code in 0..0x2_0000 {
    dash = Char.of(u32(code)) else continue
    if unicode.category(dash) is :dash_punctuation {
      expect signs("{dash}") is [:rest(1)] | [:rest(3)]
    }
  }
}

test "the scale is E major pentatonic, from low to high, and each note is what it's called" {
  semitones_above_c =
    Map<Text, Int>.of_pairs([("C♯", 1), ("E", 4), ("F♯", 6), ("G♯", 8), ("B", 11)])
  for pitch in Pitch.all {
    name = pitch.label[..pitch.label.size - 1]
    octave = pitch.label.last_bytes(1).to_int() else panic("a label ends with its octave")
    expect semitones_above_c.get(name) == pitch.semitones_above_home + 4 - 12 * (octave - 4)
  }

  expect Pitch.all.map(pitch => pitch.semitones_above_home).is_sorted()
}

test "punctuation rests, and other symbols take no time" {
  expect signs("-,.?'🌱") == [:rest(1), :rest(3), :rest(4), :question, :rest(0), :rest(0)]
}

test "a question mark counts in any width, and one that stands for two is read as the first" {
  expect signs(each("?", "？", "﹖", "︖", "⁇", "⁈", "?\u{fe0f}")) == [:question]
  expect signs("⁉") == signs("!")
}

test "an opening question mark takes no time, and nor do others that aren't read as ?" {
  expect signs(each("¿", "‽", "❓", "\u{61f}")) == [:rest(0)]
}

test "an accent by itself takes no time, like the apostrophe that it's often typed for" {
  expect signs("it´s ¨¯˜") == signs("it's '''")
}

test "a space with an accent on it lasts a breath, but is sown and kept like a hyphen" {
  expect signs("a \u{301}b") == signs("a-b")
  expect read(" \u{301}") == [Mark { glyph: " \u{301}", sign: :rest(1) }]
}

test "every apostrophe is sown and takes no time, whatever it follows" {
  apostrophe = each("'", "’", "‘", "\u{2bc}", "\u{ff07}", "\u{55a}", "`", "´")
  before = each("", "n", "e", "7", "/", "?", "a ", "ж")
  expect read(before + apostrophe) == read("{before}'").map(mark => {
    if mark.glyph == "'" { Mark { glyph: apostrophe, sign: :rest(0) } } else { mark }
  })
}

test "a letter that's written with an apostrophe still plays" {
  expect signs("ŉ") == [:note(:b4, 1)]
}

test "a circumflex or a caron by itself isn't played" { expect signs("ˆˇ") == signs("^^") }

test "a character that stands for several is read as the first" {
  expect signs("ﬁ™…½") == signs("ft.1")
}

test "an E in disguise is one E, and keeps its spelling" {
  glyph =
    each("e", "E", "é", "È", "e\u{301}", "ệ", "ｅ", "𝐄", "e\u{200d}", "Ɇ", "ᴇ", "⒠", "\u{600}e")
  expect read(glyph) == [Mark { glyph, sign: :e }]
}

// The planes that are left out hold only ideographs and characters for private use.
test "no character hides an E or a post that's next to it" {
  set_time_limit(120s)
  plane = each(0, 1, 14)
  for code in plane * 0x1_0000..(plane + 1) * 0x1_0000 {
    neighbor = Char.of(u32(code)) else continue
    if signs("{neighbor}") is [:e] | [:post] { continue }
    found = signs("{neighbor}e{neighbor}/{neighbor}").filter(sign => sign is :e | :post)
    expect (code, found) == (code, [:e, :post])
  }
}

test "case and accents don't change a tune" { expect signs("ÇA Où") == signs("ca ou") }

test "a stroke through a letter doesn't change a tune" {
  expect signs("Łódź") == signs("Lodz")
  expect signs("søn đi") == signs("son di")
}

test "each fancy alphabet has the plain one's tune" {
  first = each('Ⓐ', 'ⓐ', '🄰', '🅐', '🅰', '⒜', '🄐')
  for at in 0..26 {
    fancy = Char.of(u32(Int(first) + at)) else panic("an alphabet has no gaps")
    expect (fancy, signs("{fancy}{fancy}\u{fe0f}"))
      == (fancy, signs("{Char(u8(97 + at))}".repeat(2)))
  }
}

test "small capitals have the plain letters' tune" {
  expect signs("ᴀʙᴄᴅᴇꜰɢʜɪᴊᴋʟᴍɴᴏᴘꞯʀꜱᴛᴜᴠᴡʏᴢ") == signs("abcdefghijklmnopqrstuvwyz")
}

test "a letter that's only related to a small capital keeps a note of its own" {
  expect signs("ꞮƦᶦᶰ") == [:note(:b3, 1), :note(:b4, 1), :note(:b3, 1), :note(:b4, 1)]
}

test "a word in capitals has the same tune, even where two small letters share a capital" {
  expect signs("οδος") == signs("ΟΔΟΣ")
  expect signs("kırmızı") == signs("KIRMIZI")
}

// Only the first two planes have letters with a case.
test "every letter sounds like its capital, and like its small letter" {
  set_time_limit(120s)
  for code in 0..0x2_0000 {
    letter = Char.of(u32(code)) else continue
    if not unicode.is_letter(letter) { continue }
    if letter is 'ɪ' | 'Ɪ' | 'ʀ' | 'Ʀ' { continue }  // These two capitals have notes of their own.
    for other in [unicode.upper_char(letter), unicode.lower_char(letter)] {
      if other != letter {
        expect (letter, signs("{letter}")) == (letter, signs("{other}"))
      }
    }
  }
}

test "a Cyrillic E is no E" {
  expect signs("\u{435}\u{415}").all(sign => sign is :note(..))
}

test "digits and other alphabets play, but never at home" {
  for sign in signs("1984даεж日本æß") { expect sign is :note(pitch, 1) and pitch != :home }
}

test "white space inside a line is a breath, except at the ends" {
  expect read(" a\u{c}b\tc\u{a0}d\t") == read("a b c d")
}

test "characters that can't be seen are left out" {
  expect read("\u{feff}a\u{1b}\u{202e}\u{200b}b") == read("ab")
}

test "white space at the ends is left out, even behind something invisible" {
  expect read("\u{feff} a b \u{200b}\t") == read("a b")
  expect read("\u{feff} \u{200b}").is_empty()
}

test "a space is still white space when an invisible character is joined to it" {
  expect read(" \u{200c}a b \u{fe0f}") == read("a b")
  expect read(" \u{200d}").is_empty()
}

test "no invisible character changes white space, wherever it's put" {
  set_time_limit(120s)
  for code in 0..=0x10_ffff {
    unseen = Char.of(u32(code)) else continue
    if not unicode.is_default_ignorable(unseen) { continue }
    for space in [" ", "\t", "\u{a0}", "\u{3000}"] {
      gap = "{unseen}{space}{unseen}"
      expect (code, read(gap)) == (code, [])

      marks = read("{gap}a{gap}b{gap}")
      expect (code, marks.map(mark => mark.sign)) == (code, signs("a b"))
      expect (code, marks[1].glyph) == (code, " ")
    }
  }
}

test "reading stops past its limit, which white space at the ends doesn't count toward" {
  expect read("   a  b'   ", max_beats: 5) == read("a  b'")
  expect read("a  b", max_beats: 4) fails TooLong {}
}
