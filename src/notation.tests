fn signs(sentence: Str) -> List<Sign> { read(sentence).map(mark => mark.sign) }

test "letters are notes, spaces are breaths and a slash is a post" {
  expect signs("the / a")
    == [:note(:b4, 1), :note(:g_sharp4, 1), :e, :rest(1), :post, :rest(1), :note(:c_sharp5, 2)]
}

test "punctuation rests, and other symbols take no time" {
  expect signs("-,.?'🌱") == [:rest(1), :rest(3), :rest(4), :rest(4), :rest(0), :rest(0)]
}

test "an E in disguise is one E, and keeps its spelling" {
  glyph = each("e", "E", "é", "È", "e\u{301}", "ệ", "ｅ", "𝐄", "e\u{200d}")
  expect read(glyph) == [Mark { glyph, sign: :e }]
}

test "case and accents don't change a tune" { expect signs("ÇA Où") == signs("ca ou") }

test "digits and other alphabets play, but never at home" {
  for sign in signs("1984даεж日本æß") { expect sign is :note(pitch, 1) and pitch != :home }
}

test "any white space is a breath, except at the ends" {
  expect read(" a\r\nb\tc\u{a0}d\n") == read("a b c d")
}

test "characters that can't be seen are left out" {
  expect read("\u{feff}a\u{1b}\u{202e}\u{200b}b") == read("ab")
}
