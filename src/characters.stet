// Turns Unicode into plain characters, so that the notation needn't know of case, accents or fancy
// alphabets. A glyph is one character as a reader sees it, which may be several code points.
import unicode

// The characters that Unicode's own rules don't lead to the right plain one. Each row is a plain
// character, and then all that are read as it. A letter's row has its fancy forms, its small forms
// with a stroke, a hook or a tail, their capitals, and whatever decomposes to one of those two.
// Only what's listed counts, so Ɪ, Ʀ and the raised small capitals are letters of their own. The
// last row is an apostrophe that Unicode calls a letter.
const stand_in_rows = """
  a 🅐🅰⒜🄐ᴀ ᶏⱥ Ⱥ
  b 🅑🅱⒝🄑ʙ ƀƃɓᵬᶀꞗ ƁƂɃꞖ 𐞅
  c 🅒🅲⒞🄒ᴄ ƈȼɕꞓꞔ𝼝 ƇȻꞒꟄ ᶝ
  d 🅓🅳⒟🄓ᴅ đƌȡɖɗᵭᶁᶑꟈ ĐƉƊƋꟇ 𐞋𐞌𐞍
  e 🅔🅴⒠🄔ᴇ ɇᶒⱸꬲꬳꬴ Ɇ
  f 🅕🅵⒡🄕ꜰ ƒᵮᶂꞙ ƑꞘ
  g 🅖🅶⒢🄖ɢ ǥɠᶃꞡ ƓǤꞠ 𐞓
  h 🅗🅷⒣🄗ʜ ħɦⱨꞕ ĦⱧꞪ ʱℏꟸ𐞕
  i 🅘🅸⒤🄘ɪ ɨᶖ𝼚 Ɨ ᶤ
  j 🅙🅹⒥🄙ᴊ ɉʝ ɈꞲ ᶨ
  k 🅚🅺⒦🄚ᴋ ƙᶄⱪꝁꝃꝅꞣ ƘⱩꝀꝂꝄꞢ
  l 🅛🅻⒧🄛ʟ łƚȴɫɬɭᶅⱡꝉꞎꬷꬸꬹ𝼑𝼓 ŁȽⱠⱢꝈꞭ ᶩᶪꭝꭞ𐞛𐞝
  m 🅜🅼⒨🄜ᴍ ɱᵯᶆꬺ Ɱ ᶬ
  n 🅝🅽⒩🄝ɴ ƞȵɲɳᵰᶇꞑꞥꬻ ƝȠꞐꞤ ᶮᶯ
  o 🅞🅾⒪🄞ᴏ øɵⱺꝋꝍ𝼛 ØƟꝊꝌ Ǿǿᶱ𐞢
  p 🅟🅿⒫🄟ᴘ ƥᵱᵽᶈꝑꝓꝕ ƤⱣꝐꝒꝔ
  q 🅠🆀⒬🄠ꞯ ɋʠꝗꝙ ɊꝖꝘ
  r 🅡🆁⒭🄡ʀ ɍɼɽɾᵲᵳᶉꞧꭉ𝼖 ɌⱤꞦ 𐞨𐞩
  s 🅢🆂⒮🄢ꜱ ȿʂᵴᶊꞩꟊ𝼞 ⱾꞨꟅꟉ ᶳ𐞺
  t 🅣🆃⒯🄣ᴛ ŧƫƭȶʈᵵⱦ𝼉 ŦƬƮȾ ᶵ𐞯
  u 🅤🆄⒰🄤ᴜ ʉᶙꞹꭎꭒ ɄꞸ ᶶꭟ
  v 🅥🆅⒱🄥ᴠ ʋᶌⱱⱴꝟ ƲꝞ ᶹ𐞰
  w 🅦🆆⒲🄦ᴡ ⱳ Ⱳ
  x 🅧🆇⒳🄧 ᶍꭖꭗꭘꭙ
  y 🅨🆈⒴🄨ʏ ƴɏỿꭚ ƳɎỾ
  z 🅩🆉⒵🄩ᴢ ƶȥɀʐʑᵶᶎⱬ ƵȤⱫⱿꟆ ᶼᶽ
  ' \u{2bc}
  """

const stand_ins: Map<Char, Char> = index_rows(stand_in_rows)

fn index_rows(rows: Str) -> Map<Char, Char> {
  var plain_of = Map<Char, Char>()
  for row in rows.lines() {
    for stand_in in row[1..].replace(" ", "").chars { plain_of[stand_in] = Char(row[0]) }
  }

  plain_of
}

// Decomposing puts the plain letter first, so É can't slip past the guards in its hat. An accent by
// itself, such as ´, decomposes to one on a space, but it isn't a breath.
fn without_accents(c: Char) -> Char {
  first = unicode.nfkd("{c}").chars.first() else panic("a character decomposes to one or more")
  if first == ' ' and not c.is_space() { c } else { first }
}

// Goes by way of the capital, since two small letters can share one, as σ and ς do.
fn without_case(c: Char) -> Char {
  if unicode.is_letter(c) { unicode.lower_char(unicode.upper_char(c)) } else { c }
}

fn plain_char(c: Char) -> Char { stand_ins.get(c) else without_case(without_accents(c)) }

// A few signs, such as the Arabic number sign, join the character after them in one glyph.
fn is_prefix(c: Char) -> Bool { unicode.grapheme_count("{c}e") == 1 }

// What a glyph is read as. An unseen one is a byte-order mark, a control code or the like.
pub type Reading = unseen | white_space | plain(Char)

pub fn read(glyph: Str) -> Reading {
  visible = glyph.chars.filter(c => not unicode.is_default_ignorable(c))
  first = visible.first() else return :unseen
  if visible.all(c => c.is_space()) { return :white_space }
  if glyph.chars.any(c => c.is_unsafe_to_print()) { return :unseen }

  :plain(plain_char(visible.first_where(c => not is_prefix(c)) else first))
}

pub type Kind = letter_or_digit | dash | other

// Accents by themselves, which Unicode counts as letters.
const lone_accents = "ˆˇˉˊ\u{02cb}ˍˎˏͺⸯꞈ"

pub fn kind_of(plain: Char) -> Kind {
  if lone_accents.chars.has(plain) { return :other }
  if unicode.is_letter(plain) or unicode.is_digit(plain) { return :letter_or_digit }
  if unicode.category(plain) is :dash_punctuation { :dash } else { :other }
}
