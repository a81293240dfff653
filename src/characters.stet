// Turns Unicode into plain characters, so that the notation needn't know of case, accents or fancy
// alphabets. A glyph is one character as a reader sees it, which may be several code points.
import unicode

// A few signs, such as the Arabic number sign, join the character after them in one glyph.
fn is_prefix(c: Char) -> Bool { unicode.grapheme_count("{c}e") == 1 }

// The alphabets whose letters don't decompose to plain ones, each from a to z. Unicode has no small
// capital X.
const fancy_alphabets: List<Text> = [
  "🅐🅑🅒🅓🅔🅕🅖🅗🅘🅙🅚🅛🅜🅝🅞🅟🅠🅡🅢🅣🅤🅥🅦🅧🅨🅩", "🅰🅱🅲🅳🅴🅵🅶🅷🅸🅹🅺🅻🅼🅽🅾🅿🆀🆁🆂🆃🆄🆅🆆🆇🆈🆉", "⒜⒝⒞⒟⒠⒡⒢⒣⒤⒥⒦⒧⒨⒩⒪⒫⒬⒭⒮⒯⒰⒱⒲⒳⒴⒵",
  "🄐🄑🄒🄓🄔🄕🄖🄗🄘🄙🄚🄛🄜🄝🄞🄟🄠🄡🄢🄣🄤🄥🄦🄧🄨🄩", "ᴀʙᴄᴅᴇꜰɢʜɪᴊᴋʟᴍɴᴏᴘꞯʀꜱᴛᴜᴠᴡxʏᴢ",
]

const fancy_letters: List<Char> = fancy_alphabets.join("").char_list()

// Returns none unless `fancy` is in one of those alphabets.
fn plain_letter_of(fancy: Char) -> Char? {
  if fancy.utf8_size() == 1 { return none }  // This spares most text the search.
  at = try fancy_letters.find(fancy)
  Char(u8('a' + at % 26))
}

// The other Latin Es that don't decompose to a plain e, and then any accents.
const unusual_es = "ɇᶒⱸꬲꬳꬴ"

// Unicode doesn't decompose a letter with a stroke, a hook or a tail. Each word here is a plain
// letter, and then its forms that have one.
const stroked_letters = """
  aᶏⱥ bƀƃɓᵬᶀꞗ cƈȼɕꞓꞔ𝼝 dđƌȡɖɗᵭᶁᶑꟈ fƒᵮᶂꞙ gǥɠᶃꞡ hħɦⱨꞕ iɨᶖ𝼚 jɉʝ kƙᶄⱪꝁꝃꝅꞣ lłƚȴɫɬɭᶅⱡꝉꞎꬷꬸꬹ𝼑𝼓
  mɱᵯᶆꬺ nƞȵɲɳᵰᶇꞑꞥꬻ oøɵⱺꝋꝍ𝼛 pƥᵱᵽᶈꝑꝓꝕ qɋʠꝗꝙ rɍɼɽɾᵲᵳᶉꞧꭉ𝼖 sȿʂᵴᶊꞩꟊ𝼞 tŧƫƭȶʈᵵⱦ𝼉 uʉᶙꞹꭎꭒ
  vʋᶌⱱⱴꝟ wⱳ xᶍꭖꭗꭘꭙ yƴɏỿꭚ zƶȥɀʐʑᵶᶎⱬ
  """

fn without_stroke(c: Char) -> Char {
  forms = stroked_letters.words().first_where(word => word.chars.has(c)) else return c
  Char(forms[0])
}

// Goes by way of the capital, since two small letters can share one, as σ and ς do.
fn without_case(c: Char) -> Char {
  if unicode.is_letter(c) { unicode.lower_char(unicode.upper_char(c)) } else { c }
}

// The character that a glyph is read as, in lower case and without its accents. `visible` is the
// glyph less its invisible characters. Returns none if that leaves nothing.
fn plain_char(visible: [Char]) -> Char? {
  base = visible.first_where(c => not is_prefix(c)) else try visible.first()
  if plain_letter_of(base) is some(letter) { return letter }
  if unusual_es.chars.has(unicode.lower_char(base)) { return 'e' }

  // Unicode calls this apostrophe a letter. It's looked for before decomposing, so that ŉ still
  // plays.
  if base == '\u{2bc}' { return '\'' }

  // Decomposing puts the plain letter first, so É can't slip past the guards in its hat.
  plain = try unicode.nfkd("{base}").chars.first()

  // An accent by itself, such as ´, decomposes to one on a space, but it isn't a breath.
  if plain == ' ' and not base.is_space() { base } else { without_stroke(without_case(plain)) }
}

// What a glyph is read as. An unseen one is a byte-order mark, a control code or the like.
pub type Reading = unseen | white_space | plain(Char)

pub fn read(glyph: Str) -> Reading {
  visible = glyph.chars.filter(c => not unicode.is_default_ignorable(c))
  plain = plain_char(visible) else return :unseen
  if visible.all(c => c.is_space()) { return :white_space }
  if glyph.chars.any(c => c.is_unsafe_to_print()) { :unseen } else { :plain(plain) }
}

pub type Kind = letter_or_digit | dash | other

// Accents by themselves, which Unicode counts as letters.
const lone_accents = "ˆˇˉˊ\u{02cb}ˍˎˏͺⸯꞈ"

pub fn kind_of(plain: Char) -> Kind {
  if lone_accents.chars.has(plain) { return :other }
  if unicode.is_letter(plain) or unicode.is_digit(plain) { return :letter_or_digit }
  if unicode.category(plain) is :dash_punctuation { :dash } else { :other }
}
