// The receipt's wording and layout. Its list of the notes that rose is in questions.tests.
import server/scenarios { CommandResult, run_command }
import ./main { with_tool }

test "the receipt shows both rounds, and counts the bells" with scenarios {
  with_tool(() => {
    expect run_command("we were here / we were free") == CommandResult {
      stdout: """
        First round:  we were here / w_ w_r_ fr__
        Second round: we were here / w❀ w❀r❀ fr❀❀
        Contents: 5 bells. Lifted at the border. They come up as bells the second time round.
        Saved tune.wav and packet.svg in note

        """,
    }

    expect run_command("/ me").stdout.contains("Contents: 1 bell. ")
  })
}

test "the receipt says why nothing was taken" with scenarios {
  with_tool(() => {
    expect run_command("hello world").stdout.contains("0 bells. This sentence never left home.")
    expect run_command("hello / world").stdout.contains("0 bells. Every E stayed at home")
    expect not run_command("hello / world").stdout.contains("Stamp")
    expect run_command("a / b").stdout.contains("wave it through.\nStamp: Nothing to declare\n")
  })
}

test "a verse's later lines are indented, and its border holds over them" with scenarios {
  with_tool(() => {
    expect run_command("", input: "we were / here,\nwe were free\n") == CommandResult {
      stdout: """
        First round:  we were / h_r_,
                      w_ w_r_ fr__
        Second round: we were / h❀r❀,
                      w❀ w❀r❀ fr❀❀
        Contents: 7 bells. Lifted at the border. They come up as bells the second time round.
        Saved tune.wav and packet.svg in note

        """,
    }
  })
}

test "an argument can hold verses" with scenarios {
  with_tool(() => {
    expect run_command("-o song café / 'olé\n\nété' / à / Sète") == CommandResult {
      stdout: """
        Verse 1, at 0:00.0
        First round:  café / ol_
        Second round: café / ol❀
        Contents: 1 bell. Lifted at the border. They come up as bells the second time round.

        Verse 2, at 0:10.6
        First round:  été / à / S_t_
        Second round: été / à / S❀t❀
        Contents: 2 bells. Lifted at the border. They come up as bells the second time round.

        In all: 2 verses, 3 bells.
        Saved tune.wav and packet.svg in song

        """,
    }
  })
}

test "each verse has a heading, and a total follows" {
  written = "we were here / we were free\n\nthe bees sleep\nin / the reeds\n"
  expect text(Poem.read(written)) == """
    Verse 1, at 0:00.0
    First round:  we were here / w_ w_r_ fr__
    Second round: we were here / w❀ w❀r❀ fr❀❀
    Contents: 5 bells. Lifted at the border. They come up as bells the second time round.

    Verse 2, at 0:19.8
    First round:  the bees sleep
                  in / th_ r__ds
    Second round: the bees sleep
                  in / th❀ r❀❀ds
    Contents: 3 bells. Lifted at the border. They come up as bells the second time round.

    In all: 2 verses, 8 bells.
    """
}

test "each verse has the remark and the stamp that it would have alone" {
  written = "a calm wind / drifts on\n\nthe end\n\n/\nhome\n"
  expect text(Poem.read(written)) == """
    Verse 1, at 0:00.0
    First round:  a calm wind / drifts on
    Second round: a calm wind / drifts on
    Contents: 0 bells. Not one E. The guards wave it through.
    Stamp: Nothing to declare

    Verse 2, at 0:16.2
    First round:  the end
    Second round: the end
    Contents: 0 bells. This sentence never left home. A slash would put up a border post.

    Verse 3, at 0:24.0
    First round:  /
                  hom_
    Second round: /
                  hom❀
    Contents: 1 bell. Lifted at the border. They come up as bells the second time round.

    In all: 3 verses, 1 bell.
    """
}

test "a poem with no E has a stamp on each verse" {
  written = "a calm wind\n\ndrifts on"
  expect text(Poem.read(written)) == """
    Verse 1, at 0:00.0
    First round:  a calm wind
    Second round: a calm wind
    Contents: 0 bells. Not one E. The guards wave it through.
    Stamp: Nothing to declare

    Verse 2, at 0:09.8
    First round:  drifts on
    Second round: drifts on
    Contents: 0 bells. Not one E. The guards wave it through.
    Stamp: Nothing to declare

    In all: 2 verses, 0 bells.
    """
}

test "three verses of Yeats keep their shape" {
  written = """
    I will arise and go now, / and go to Innisfree,
    And a small cabin build there, / of clay and wattles made;
    Nine bean-rows will I have there, / a hive for the honey-bee,
    And live alone / in the bee-loud glade.

    And I shall have some peace there, / for peace comes dropping slow,
    Dropping from the veils of the morning / to where the cricket sings;
    There midnight's all a glimmer, / and noon a purple glow,
    And evening full / of the linnet's wings.

    I will arise and go now, / for always night and day
    I hear lake water lapping / with low sounds by the shore;
    While I stand on the roadway, / or on the pavements grey,
    I hear it / in the deep heart's core.

    """
  expect text(Poem.read(written)) == """
    Verse 1, at 0:00.0
    First round:  I will arise and go now, / and go to Innisfr__,
                  And a small cabin build th_r_, / of clay and wattl_s mad_;
                  Nin_ b_an-rows will I hav_ th_r_, / a hiv_ for th_ hon_y-b__,
                  And liv_ alon_ / in th_ b__-loud glad_.
    Second round: I will arise and go now, / and go to Innisfr❀❀,
                  And a small cabin build th❀r❀, / of clay and wattl❀s mad❀;
                  Nin❀ b❀an-rows will I hav❀ th❀r❀, / a hiv❀ for th❀ hon❀y-b❀❀,
                  And liv❀ alon❀ / in th❀ b❀❀-loud glad❀.
    Contents: 22 bells. Lifted at the border. They come up as bells the second time round.

    Verse 2, at 2:05.0
    First round:  And I shall have some peace there, / for p_ac_ com_s dropping slow,
                  Dropping from th_ v_ils of th_ morning / to wh_r_ th_ crick_t sings;
                  Th_r_ midnight's all a glimm_r, / and noon a purpl_ glow,
                  And _v_ning full / of th_ linn_t's wings.
    Second round: And I shall have some peace there, / for p❀ac❀ com❀s dropping slow,
                  Dropping from th❀ v❀ils of th❀ morning / to wh❀r❀ th❀ crick❀t sings;
                  Th❀r❀ midnight's all a glimm❀r, / and noon a purpl❀ glow,
                  And ❀v❀ning full / of th❀ linn❀t's wings.
    Contents: 18 bells. Lifted at the border. They come up as bells the second time round.

    Verse 3, at 4:18.8
    First round:  I will arise and go now, / for always night and day
                  I h_ar lak_ wat_r lapping / with low sounds by th_ shor_;
                  Whil_ I stand on th_ roadway, / or on th_ pav_m_nts gr_y,
                  I h_ar it / in th_ d__p h_art's cor_.
    Second round: I will arise and go now, / for always night and day
                  I h❀ar lak❀ wat❀r lapping / with low sounds by th❀ shor❀;
                  Whil❀ I stand on th❀ roadway, / or on th❀ pav❀m❀nts gr❀y,
                  I h❀ar it / in th❀ d❀❀p h❀art's cor❀.
    Contents: 17 bells. Lifted at the border. They come up as bells the second time round.

    In all: 3 verses, 57 bells.
    """
}

test "minutes go on past 59, and only counts have commas" {
  printed = text(Poem.read("/e\n\n".repeat(1000)))
  expect printed.contains("\nVerse 11, at 1:02.0\n")
  expect printed.contains("\nVerse 1000, at 103:13.8\n")
  expect printed.ends_with("\n\nIn all: 1,000 verses, 1,000 bells.")
}
