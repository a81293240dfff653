import ./tune
import ./notation

fn score_of(sentence: Str) -> Score { Score.of(notation.read(sentence)) }

// Few pieces, so that Es and posts often meet.
table Piece | text: Str | has_e: Bool {
  e         | "e"       | true
  accented  | "É"       | true
  post      | "/"       | false
  space     | " "       | false
  word      | "wind"    | false
  markup    | "<&'\""   | false
  stop      | "."       | false
}

test "holes, flowers, bells and contents all match the Es past the border" (pieces: List<Piece>) {
  border = pieces.find(:post) else pieces.size
  taken = pieces[border..].count(piece => piece.has_e)

  score = score_of(pieces.map(piece => piece.text).join(""))
  svg = draw(score)
  expect svg.count("href=\"#hole\"") == taken
  expect svg.count("href=\"#flower\"") == taken
  expect svg.contains(">Contents: {taken} bell")
  expect tune.cues(score).count(cue => cue.voice is :bell) == taken
}

test "a taken letter is lifted from the picture, and one at home stays" {
  expect not draw(score_of("/é")).contains("é")
  expect draw(score_of("é/")).contains(">é</text>")
}

test "the packet is stamped if the sentence has no E" (pieces: List<Piece>) {
  svg = draw(score_of(pieces.map(piece => piece.text).join("")))
  expect svg.contains("id=\"stamp\"") == not pieces.any(piece => piece.has_e)
}

test "the packet says what the receipt does" {
  score = score_of(each("a / b", "me", "me /", "/ me"))
  svg = draw(score)
  expect svg.contains(">{receipt.remark(score)}</text>")
  expect svg.contains(">Nothing to declare</text>") == score.earns_stamp()
}
