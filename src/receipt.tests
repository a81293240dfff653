test "each verse has a heading, and a total follows" {
  written = "we were here / we were free\n\nthe bees sleep\nin / the reeds\n"
  expect text(Poem.read(written)) == """
    Verse 1, at 0:00.0
    First round:  we were here / w_ w_r_ fr__
    Second round: we were here / w❀ w❀r❀ fr❀❀
    Contents: 5 bells. Lifted at the border. They come up as bells the second time round.

    Verse 2, at 0:19.8
    First round:  the bees sleep
                  in / th_ r__ds
    Second round: the bees sleep
                  in / th❀ r❀❀ds
    Contents: 3 bells. Lifted at the border. They come up as bells the second time round.

    In all: 2 verses, 8 bells.
    """
}

test "line endings can be mixed, and a blank line can hold what can't be seen" {
  written = "\r\n  \r\n  see / me \r\n\tgo\r\n \t\u{200b}\r\n\r\n\r\nhere\rwe / go\r\n\r\n"
  expect text(Poem.read(written)) == """
    Verse 1, at 0:00.0
    First round:  see / m_
                  go
    Second round: see / m❀
                  go
    Contents: 1 bell. Lifted at the border. They come up as bells the second time round.

    Verse 2, at 0:11.8
    First round:  here
                  we / go
    Second round: here
                  we / go
    Contents: 0 bells. Every E stayed at home, so the guards had nothing to plant.

    In all: 2 verses, 1 bell.
    """
}

test "each verse has the remark and the stamp that it would have alone" {
  written = "a calm wind / drifts on\n\nthe end\n\n/\nhome\n"
  expect text(Poem.read(written)) == """
    Verse 1, at 0:00.0
    First round:  a calm wind / drifts on
    Second round: a calm wind / drifts on
    Contents: 0 bells. Not one E. The guards wave it through.
    Stamp: Nothing to declare

    Verse 2, at 0:16.2
    First round:  the end
    Second round: the end
    Contents: 0 bells. This sentence never left home. A slash would put up a border post.

    Verse 3, at 0:24.0
    First round:  /
                  hom_
    Second round: /
                  hom❀
    Contents: 1 bell. Lifted at the border. They come up as bells the second time round.

    In all: 3 verses, 1 bell.
    """
}

test "a poem with no E has a stamp on each verse" {
  written = "a calm wind\n\ndrifts on"
  expect text(Poem.read(written)) == """
    Verse 1, at 0:00.0
    First round:  a calm wind
    Second round: a calm wind
    Contents: 0 bells. Not one E. The guards wave it through.
    Stamp: Nothing to declare

    Verse 2, at 0:09.8
    First round:  drifts on
    Second round: drifts on
    Contents: 0 bells. Not one E. The guards wave it through.
    Stamp: Nothing to declare

    In all: 2 verses, 0 bells.
    """
}

test "three verses of Yeats keep their shape" {
  written = """
    I will arise and go now, / and go to Innisfree,
    And a small cabin build there, / of clay and wattles made;
    Nine bean-rows will I have there, / a hive for the honey-bee,
    And live alone / in the bee-loud glade.

    And I shall have some peace there, / for peace comes dropping slow,
    Dropping from the veils of the morning / to where the cricket sings;
    There midnight's all a glimmer, / and noon a purple glow,
    And evening full / of the linnet's wings.

    I will arise and go now, / for always night and day
    I hear lake water lapping / with low sounds by the shore;
    While I stand on the roadway, / or on the pavements grey,
    I hear it / in the deep heart's core.

    """
  expect text(Poem.read(written)) == """
    Verse 1, at 0:00.0
    First round:  I will arise and go now, / and go to Innisfr__,
                  And a small cabin build th_r_, / of clay and wattl_s mad_;
                  Nin_ b_an-rows will I hav_ th_r_, / a hiv_ for th_ hon_y-b__,
                  And liv_ alon_ / in th_ b__-loud glad_.
    Second round: I will arise and go now, / and go to Innisfr❀❀,
                  And a small cabin build th❀r❀, / of clay and wattl❀s mad❀;
                  Nin❀ b❀an-rows will I hav❀ th❀r❀, / a hiv❀ for th❀ hon❀y-b❀❀,
                  And liv❀ alon❀ / in th❀ b❀❀-loud glad❀.
    Contents: 22 bells. Lifted at the border. They come up as bells the second time round.

    Verse 2, at 2:05.0
    First round:  And I shall have some peace there, / for p_ac_ com_s dropping slow,
                  Dropping from th_ v_ils of th_ morning / to wh_r_ th_ crick_t sings;
                  Th_r_ midnight's all a glimm_r, / and noon a purpl_ glow,
                  And _v_ning full / of th_ linn_t's wings.
    Second round: And I shall have some peace there, / for p❀ac❀ com❀s dropping slow,
                  Dropping from th❀ v❀ils of th❀ morning / to wh❀r❀ th❀ crick❀t sings;
                  Th❀r❀ midnight's all a glimm❀r, / and noon a purpl❀ glow,
                  And ❀v❀ning full / of th❀ linn❀t's wings.
    Contents: 18 bells. Lifted at the border. They come up as bells the second time round.

    Verse 3, at 4:18.8
    First round:  I will arise and go now, / for always night and day
                  I h_ar lak_ wat_r lapping / with low sounds by th_ shor_;
                  Whil_ I stand on th_ roadway, / or on th_ pav_m_nts gr_y,
                  I h_ar it / in th_ d__p h_art's cor_.
    Second round: I will arise and go now, / for always night and day
                  I h❀ar lak❀ wat❀r lapping / with low sounds by th❀ shor❀;
                  Whil❀ I stand on th❀ roadway, / or on th❀ pav❀m❀nts gr❀y,
                  I h❀ar it / in th❀ d❀❀p h❀art's cor❀.
    Contents: 17 bells. Lifted at the border. They come up as bells the second time round.

    In all: 3 verses, 57 bells.
    """
}

test "minutes go on past 59, and only counts have commas" {
  printed = text(Poem.read("/e\n\n".repeat(1000)))
  expect printed.contains("\nVerse 11, at 1:02.0\n")
  expect printed.contains("\nVerse 1000, at 103:13.8\n")
  expect printed.ends_with("\n\nIn all: 1,000 verses, 1,000 bells.")
}

test "a note that rose is listed just before the contents" {
  written = "are you coming?"
  expect text(Poem.read(written)) == """
    First round:  are you coming?
    Second round: are you coming?
    Rising: g to C♯4
    Contents: 0 bells. This sentence never left home. A slash would put up a border post.
    """
}

test "a note rises past the border too" {
  written = "who is there / at the door?"
  expect text(Poem.read(written)) == """
    First round:  who is there / at th_ door?
    Second round: who is there / at th❀ door?
    Rising: r to G♯4
    Contents: 1 bell. Lifted at the border. They come up as bells the second time round.
    """
}

test "the notes that rose are listed in order" {
  written = "why? who? what? ok?\n"
  expect text(Poem.read(written)) == """
    First round:  why? who? what? ok?
    Second round: why? who? what? ok?
    Rising: y to C♯4, o to B4, t to C♯5, k to G♯5
    Contents: 0 bells. Not one E. The guards wave it through.
    Stamp: Nothing to declare
    """
}

test "a verse in which nothing rose has no list" {
  written = "is it me? / is it a quiz? and where?\n"
  expect text(Poem.read(written)) == """
    First round:  is it me? / is it a quiz? and wh_r_?
    Second round: is it me? / is it a quiz? and wh❀r❀?
    Contents: 2 bells. Lifted at the border. They come up as bells the second time round.
    """
}

test "each note that rose is listed once, as it's written" {
  written = "\"is it RAIN\" ?!?? ¿y tú? room 42？\n"
  expect text(Poem.read(written)) == """
    First round:  "is it RAIN" ?!?? ¿y tú? room 42？
    Second round: "is it RAIN" ?!?? ¿y tú? room 42？
    Rising: N to G♯4, ú to C♯4, 2 to G♯4
    Contents: 0 bells. Not one E. The guards wave it through.
    Stamp: Nothing to declare
    """
}

test "a question mark with no letter before it raises nothing" {
  written = "? the moon / ? the sun. the sky\n"
  expect text(Poem.read(written)) == """
    First round:  ? the moon / ? th_ sun. th_ sky
    Second round: ? the moon / ? th❀ sun. th❀ sky
    Rising: n to G♯4
    Contents: 2 bells. Lifted at the border. They come up as bells the second time round.
    """
}

test "each verse lists its own notes, and a question stays on its line" {
  written = "who will go\n? and when? /\nwill we meet?\n\nnot i.\n\nwhy not?\n"
  expect text(Poem.read(written)) == """
    Verse 1, at 0:00.0
    First round:  who will go
                  ? and when? /
                  will w_ m__t?
    Second round: who will go
                  ? and when? /
                  will w❀ m❀❀t?
    Rising: n to G♯4, t to C♯5
    Contents: 3 bells. Lifted at the border. They come up as bells the second time round.

    Verse 2, at 0:29.4
    First round:  not i.
    Second round: not i.
    Contents: 0 bells. Not one E. The guards wave it through.
    Stamp: Nothing to declare

    Verse 3, at 0:38.0
    First round:  why not?
    Second round: why not?
    Rising: t to C♯5
    Contents: 0 bells. Not one E. The guards wave it through.
    Stamp: Nothing to declare

    In all: 3 verses, 3 bells.
    """
}

test "a note that stepped over home is listed with the note that it plays" {
  expect text(Poem.read("is it us? whO?")).contains("\nRising: s to F♯4, O to B4\n")
}

// Few pieces, so that letters, question marks and line breaks often meet. `rises_to` is empty for a
// letter that stays.
table Piece | text: Str | is_letter: Bool | rises_to: Str {
  e         | "e"       | true            | ""
  top       | "z"       | true            | ""
  low       | "Y"       | true            | "C♯4"
  near_home | "ś"       | true            | "F♯4"
  digit     | "2"       | true            | "G♯4"
  question  | "?"       | false           | ""
  post      | "/"       | false           | ""
  stop      | ". '"     | false           | ""
  new_line  | "\n*"     | false           | ""
}

// A plain reader, which looks back from each question mark.
fn plain_rises(pieces: [Piece]) -> List<Text> {
  var asked = List<Int>()
  for at, piece in pieces {
    if piece is not :question { continue }
    nearest = pieces[..at].find_last_where(other => other.is_letter or other is :new_line)
    if nearest is some(found) and pieces[found].rises_to != "" { asked.push_unique(found) }
  }

  asked.map(at => "{pieces[at].text} to {pieces[at].rises_to}")
}

test "the receipt lists the notes that a plain reader raises" (pieces: List<Piece>) {
  printed = text(Poem.read("*" + pieces.map(piece => piece.text).join("")))
  rises = plain_rises(pieces)
  expect printed.count("Rising") == min(rises.size, 1)
  if not rises.is_empty() {
    expect printed.contains("\nRising: {rises.join(", ")}\nContents: ")
  }
}
