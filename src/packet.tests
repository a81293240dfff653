import ./tune

// Few pieces, so that Es and posts often meet.
table Piece | text: Str | has_e: Bool {
  e         | "e"       | true
  accented  | "É"       | true
  post      | "/"       | false
  space     | " "       | false
  word      | "wind"    | false
  markup    | "<&'\""   | false
  stop      | "."       | false
}

test "holes, flowers, bells and contents all match the Es past the border" (pieces: List<Piece>) {
  border = pieces.find(:post) else pieces.size
  taken = pieces[border..].count(piece => piece.has_e)

  poem = Poem.read(pieces.map(piece => piece.text).join(""))
  svg = draw(poem)
  expect svg.count("href=\"#hole\"") == taken
  expect svg.count("href=\"#flower\"") == taken
  expect svg.contains(">Contents: {taken} bell")
  expect poem.verses.flat_map(verse => tune.cues(verse.score)).count(cue => cue.voice is :bell)
    == taken
}

test "a taken letter is lifted from the picture, and one at home stays" {
  expect not draw(Poem.read("/é")).contains("é")
  expect draw(Poem.read("é/")).contains(">é</text>")
}

test "the packet is stamped if the sentence has no E" (pieces: List<Piece>) {
  svg = draw(Poem.read(pieces.map(piece => piece.text).join("")))
  expect svg.contains("id=\"stamp\"") == not pieces.any(piece => piece.has_e)
}

test "the packet says what the receipt does" {
  poem = Poem.read(each("a / b", "me", "me /", "/ me"))
  svg = draw(poem)
  expect svg.contains(">{receipt.verse_remark(poem.verses[0].score)}</text>")
  expect svg.contains(">Nothing to declare</text>") == poem.earns_stamp()
}

test "the label's remark is true of the whole poem" {
  (text, remark) = each(
    ("a\n\nb / c", "Not one E."),
    ("a\n\nme", "This poem never left home."),
    ("me\nme", "This poem never left home."),
    ("a /\n\nme", "Every E stayed at home"),
    ("a\n\n/ me\n\nme", "Lifted at the border."),
  )
  expect draw(Poem.read(text)).contains(">{remark}")
}

// A verse's lines. A star at the start of each keeps it from being blank.
type Lines = List<List<Piece>> where it.size >= 1
type Verses = List<Lines> where it.size >= 2

fn written(lines: Lines) -> Text {
  lines.map(line => "*{line.map(piece => piece.text).join("")}").join("\n")
}

test "each bed has its own verse's holes, flowers, count, time and stamp" (verses: Verses) {
  poem = Poem.read(verses.map(lines => written(lines)).join("\n\n"))
  svg = draw(poem)
  beds = svg.split_text("<g class=\"bed\">")[1..]
  expect beds.size == verses.size

  var total = 0, has_e = false
  for at, lines in verses {
    pieces = lines.flat_map(line => line)
    taken = pieces[pieces.find(:post) else pieces.size..].count(piece => piece.has_e)
    expect beds[at].count("href=\"#hole\"") == taken and beds[at].count("href=\"#flower\"") == taken
    expect beds[at].contains(">{receipt.heading(at + 1, poem.verses[at])} · {taken} bell")
    expect beds[at].contains("class=\"stamp\"") == not pieces.any(piece => piece.has_e)
    total += taken
    has_e = has_e or pieces.any(piece => piece.has_e)
  }

  expect svg.contains(">Contents: {total.with_commas()} bell")
  expect svg.contains("id=\"stamp\"") == not has_e
}

test "one verse has no bed, and only the big stamp" {
  svg = draw(Poem.read("a calm wind\ndrifts on"))
  expect svg.contains("id=\"stamp\"")
    and svg.count(receipt.stamp) == 1
    and not svg.contains("Verse")
}
