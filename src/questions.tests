// Which notes a question raises, as the receipt lists them.
import server/scenarios { CommandResult, run_command }
import ./main { with_tool }
import ./poem { Poem }
import ./receipt

test "a note that rose is listed just before the contents" {
  written = "are you coming?"
  expect receipt.text(Poem.read(written)) == """
    First round:  are you coming?
    Second round: are you coming?
    Rising: g to C♯4
    Contents: 0 bells. This sentence never left home. A slash would put up a border post.
    """
}

test "a note rises past the border too" {
  written = "who is there / at the door?"
  expect receipt.text(Poem.read(written)) == """
    First round:  who is there / at th_ door?
    Second round: who is there / at th❀ door?
    Rising: r to G♯4
    Contents: 1 bell. Lifted at the border. They come up as bells the second time round.
    """
}

test "the notes that rose are listed in order" {
  written = "why? who? what? ok?\n"
  expect receipt.text(Poem.read(written)) == """
    First round:  why? who? what? ok?
    Second round: why? who? what? ok?
    Rising: y to C♯4, o to B4, t to C♯5, k to G♯5
    Contents: 0 bells. Not one E. The guards wave it through.
    Stamp: Nothing to declare
    """
}

test "a verse in which nothing rose has no list" {
  written = "is it me? / is it a quiz? and where?\n"
  expect receipt.text(Poem.read(written)) == """
    First round:  is it me? / is it a quiz? and wh_r_?
    Second round: is it me? / is it a quiz? and wh❀r❀?
    Contents: 2 bells. Lifted at the border. They come up as bells the second time round.
    """
}

test "each note that rose is listed once, as it's written" {
  written = "\"is it RAIN\" ?!?? ¿y tú? room 42？\n"
  expect receipt.text(Poem.read(written)) == """
    First round:  "is it RAIN" ?!?? ¿y tú? room 42？
    Second round: "is it RAIN" ?!?? ¿y tú? room 42？
    Rising: N to G♯4, ú to C♯4, 2 to G♯4
    Contents: 0 bells. Not one E. The guards wave it through.
    Stamp: Nothing to declare
    """
}

test "a question mark with no letter before it raises nothing" {
  written = "? the moon / ? the sun. the sky\n"
  expect receipt.text(Poem.read(written)) == """
    First round:  ? the moon / ? th_ sun. th_ sky
    Second round: ? the moon / ? th❀ sun. th❀ sky
    Rising: n to G♯4
    Contents: 2 bells. Lifted at the border. They come up as bells the second time round.
    """
}

test "each verse lists its own notes, and a question stays on its line" {
  written = "who will go\n? and when? /\nwill we meet?\n\nnot i.\n\nwhy not?\n"
  expect receipt.text(Poem.read(written)) == """
    Verse 1, at 0:00.0
    First round:  who will go
                  ? and when? /
                  will w_ m__t?
    Second round: who will go
                  ? and when? /
                  will w❀ m❀❀t?
    Rising: n to G♯4, t to C♯5
    Contents: 3 bells. Lifted at the border. They come up as bells the second time round.

    Verse 2, at 0:29.4
    First round:  not i.
    Second round: not i.
    Contents: 0 bells. Not one E. The guards wave it through.
    Stamp: Nothing to declare

    Verse 3, at 0:38.0
    First round:  why not?
    Second round: why not?
    Rising: t to C♯5
    Contents: 0 bells. Not one E. The guards wave it through.
    Stamp: Nothing to declare

    In all: 3 verses, 3 bells.
    """
}

test "a note that stepped over home is listed with the note that it plays" {
  expect receipt.text(Poem.read("is it us? whO?")).contains("\nRising: s to F♯4, O to B4\n")
}

// Few pieces, so that letters, question marks and line breaks often meet. `rises_to` is empty for a
// letter that stays.
table Piece | text: Str | is_letter: Bool | rises_to: Str {
  e         | "e"       | true            | ""
  top       | "z"       | true            | ""
  low       | "Y"       | true            | "C♯4"
  near_home | "ś"       | true            | "F♯4"
  digit     | "2"       | true            | "G♯4"
  question  | "?"       | false           | ""
  post      | "/"       | false           | ""
  stop      | ". '"     | false           | ""
  new_line  | "\n*"     | false           | ""
}

// A plain reader, which looks back from each question mark.
fn plain_rises(pieces: [Piece]) -> List<Text> {
  var asked = List<Int>()
  for at, piece in pieces {
    if piece is not :question { continue }
    nearest = pieces[..at].find_last_where(other => other.is_letter or other is :new_line)
    if nearest is some(found) and pieces[found].rises_to != "" { asked.push_unique(found) }
  }

  asked.map(at => "{pieces[at].text} to {pieces[at].rises_to}")
}

test "the receipt lists the notes that a plain reader raises" (pieces: List<Piece>) {
  printed = receipt.text(Poem.read("*" + pieces.map(piece => piece.text).join("")))
  rises = plain_rises(pieces)
  expect printed.count("Rising") == min(rises.size, 1)
  if not rises.is_empty() {
    expect printed.contains("\nRising: {rises.join(", ")}\nContents: ")
  }
}

test "only a sign that's read as ? asks a question" with scenarios {
  with_tool(() => {
    expect run_command("'is it us\u{61f} is it us‽ is it us⁉ is it on⁈ is it up⁇'")
      == CommandResult {
        stdout: """
          First round:  is it us\u{61f} is it us‽ is it us⁉ is it on⁈ is it up⁇
          Second round: is it us\u{61f} is it us‽ is it us⁉ is it on⁈ is it up⁇
          Rising: n to G♯4, p to F♯4
          Contents: 0 bells. Not one E. The guards wave it through.
          Stamp: Nothing to declare
          Saved tune.wav and packet.svg in note

          """,
      }
  })
}

test "a stroked letter rises like a plain one, and ™ like its T" with scenarios {
  with_tool(() => {
    expect run_command("'Łódź? / sɇł? Acme™?'") == CommandResult {
      stdout: """
        First round:  Łódź? / s_ł? Acm_™?
        Second round: Łódź? / s❀ł? Acm❀™?
        Rising: ł to G♯4, ™ to C♯5
        Contents: 2 bells. Lifted at the border. They come up as bells the second time round.
        Saved tune.wav and packet.svg in note

        """,
    }
  })
}

test "the capitals of two small capitals rise from notes of their own" with scenarios {
  with_tool(() => {
    expect run_command("'ɪ? Ɪ? ʀ? Ʀ?'") == CommandResult {
      stdout: """
        First round:  ɪ? Ɪ? ʀ? Ʀ?
        Second round: ɪ? Ɪ? ʀ? Ʀ?
        Rising: ɪ to B4, Ɪ to C♯4, ʀ to G♯4, Ʀ to C♯5
        Contents: 0 bells. Not one E. The guards wave it through.
        Stamp: Nothing to declare
        Saved tune.wav and packet.svg in note

        """,
    }
  })
}
