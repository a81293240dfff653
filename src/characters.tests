// How Unicode is read, as shown by the marks that come of it.
import ./notation { Mark, signs }

test "an accent by itself takes no time, like the apostrophe that it's often typed for" {
  expect signs("it´s ¨¯˜") == signs("it's '''")
}

test "a space with an accent on it lasts a breath, but is sown and kept like a hyphen" {
  expect signs("a \u{301}b") == signs("a-b")
  expect notation.read(" \u{301}") == [Mark { glyph: " \u{301}", sign: :rest(1) }]
}

test "every apostrophe is sown and takes no time, whatever it follows" {
  apostrophe = each("'", "’", "‘", "\u{2bc}", "\u{ff07}", "\u{55a}", "`", "´")
  before = each("", "n", "e", "7", "/", "?", "a ", "ж")
  expect notation.read(before + apostrophe) == notation.read("{before}'").map(mark => {
    if mark.glyph == "'" { Mark { glyph: apostrophe, sign: :rest(0) } } else { mark }
  })
}

test "a letter that's written with an apostrophe still plays" {
  expect signs("ŉ") == [:note(:b4, 1)]
}

test "a circumflex or a caron by itself isn't played" { expect signs("ˆˇ") == signs("^^") }

test "a character that stands for several is read as the first" {
  expect signs("ﬁ™…½") == signs("ft.1")
}

test "an E in disguise is one E, and keeps its spelling" {
  glyph =
    each("e", "E", "é", "È", "e\u{301}", "ệ", "ｅ", "𝐄", "e\u{200d}", "Ɇ", "ᴇ", "⒠", "\u{600}e")
  expect notation.read(glyph) == [Mark { glyph, sign: :e }]
}

// The planes that are left out hold only ideographs and characters for private use.
test "no character hides an E or a post that's next to it" {
  set_time_limit(120s)
  plane = each(0, 1, 14)
  for code in plane * 0x1_0000..(plane + 1) * 0x1_0000 {
    neighbor = Char.of(u32(code)) else continue
    if signs("{neighbor}") is [:e] | [:post] { continue }
    found = signs("{neighbor}e{neighbor}/{neighbor}").filter(sign => sign is :e | :post)
    expect (code, found) == (code, [:e, :post])
  }
}

test "case and accents don't change a tune" { expect signs("ÇA Où") == signs("ca ou") }

test "a stroke through a letter doesn't change a tune" {
  expect signs("Łódź") == signs("Lodz")
  expect signs("søn đi") == signs("son di")
}

test "each fancy alphabet has the plain one's tune" {
  first = each('Ⓐ', 'ⓐ', '🄰', '🅐', '🅰', '⒜', '🄐')
  for at in 0..26 {
    fancy = Char.of(u32(Int(first) + at)) else panic("an alphabet has no gaps")
    expect (fancy, signs("{fancy}{fancy}\u{fe0f}"))
      == (fancy, signs("{Char(u8(97 + at))}".repeat(2)))
  }
}

test "small capitals have the plain letters' tune" {
  expect signs("ᴀʙᴄᴅᴇꜰɢʜɪᴊᴋʟᴍɴᴏᴘꞯʀꜱᴛᴜᴠᴡʏᴢ") == signs("abcdefghijklmnopqrstuvwyz")
}

test "a letter that's only related to a small capital keeps a note of its own" {
  expect signs("ꞮƦᶦᶰ") == [:note(:b3, 1), :note(:b4, 1), :note(:b3, 1), :note(:b4, 1)]
}

test "a word in capitals has the same tune, even where two small letters share a capital" {
  expect signs("οδος") == signs("ΟΔΟΣ")
  expect signs("kırmızı") == signs("KIRMIZI")
}

// Only the first two planes have letters with a case.
test "every letter sounds like its capital, and like its small letter" {
  set_time_limit(120s)
  for code in 0..0x2_0000 {
    letter = Char.of(u32(code)) else continue
    if not unicode.is_letter(letter) { continue }
    if letter is 'ɪ' | 'Ɪ' | 'ʀ' | 'Ʀ' { continue }  // These two capitals have notes of their own.
    for other in [unicode.upper_char(letter), unicode.lower_char(letter)] {
      if other != letter {
        expect (letter, signs("{letter}")) == (letter, signs("{other}"))
      }
    }
  }
}

test "a raised or accented form of a letter sounds like it, unless that's a small capital" {
  set_time_limit(120s)
  for code in 0..0x2_0000 {
    form = Char.of(u32(code)) else continue
    letter = unicode.nfkd("{form}").chars.first() else continue
    if letter == form or not unicode.is_letter(form) or not unicode.is_letter(letter) { continue }
    if form == 'ŉ' or "ʙɢʜɪʟɴʀᴜʏ".chars.has(letter) { continue }
    expect (form, signs("{form}")) == (form, signs("{letter}"))
  }
}

test "a Cyrillic E is no E" {
  expect signs("\u{435}\u{415}").all(sign => sign is :note(..))
}

test "characters that can't be seen are left out" {
  expect notation.read("\u{feff}a\u{1b}\u{202e}\u{200b}b") == notation.read("ab")
}

test "a space is still white space when an invisible character is joined to it" {
  expect notation.read(" \u{200c}a b \u{fe0f}") == notation.read("a b")
  expect notation.read(" \u{200d}").is_empty()
}

test "no invisible character changes white space, wherever it's put" {
  set_time_limit(120s)
  for code in 0..=0x10_ffff {
    unseen = Char.of(u32(code)) else continue
    if not unicode.is_default_ignorable(unseen) { continue }
    for space in [" ", "\t", "\u{a0}", "\u{3000}"] {
      gap = "{unseen}{space}{unseen}"
      expect (code, notation.read(gap)) == (code, [])

      marks = notation.read("{gap}a{gap}b{gap}")
      expect (code, marks.map(mark => mark.sign)) == (code, signs("a b"))
      expect (code, marks[1].glyph) == (code, " ")
    }
  }
}
