// What the receipt shows of pasted text, with its odd line endings, letters and signs.
import server/scenarios { CommandResult, run_command }
import ./main { with_tool }
import ./poem { Poem }
import ./receipt

test "line endings can be mixed, and a blank line can hold what can't be seen" {
  written = "\r\n  \r\n  see / me \r\n\tgo\r\n \t\u{200b}\r\n\r\n\r\nhere\rwe / go\r\n\r\n"
  expect receipt.text(Poem.read(written)) == """
    Verse 1, at 0:00.0
    First round:  see / m_
                  go
    Second round: see / m❀
                  go
    Contents: 1 bell. Lifted at the border. They come up as bells the second time round.

    Verse 2, at 0:11.8
    First round:  here
                  we / go
    Second round: here
                  we / go
    Contents: 0 bells. Every E stayed at home, so the guards had nothing to plant.

    In all: 2 verses, 1 bell.
    """
}

test "pasted line breaks end lines and verses, in an argument too" with scenarios {
  with_tool(() => {
    expect run_command("", input: "the / bee\u{2029}\u{2029}the bee\n") == CommandResult {
      stdout: """
        Verse 1, at 0:00.0
        First round:  the / b__
        Second round: the / b❀❀
        Contents: 2 bells. Lifted at the border. They come up as bells the second time round.

        Verse 2, at 0:09.8
        First round:  the bee
        Second round: the bee
        Contents: 0 bells. This sentence never left home. A slash would put up a border post.

        In all: 2 verses, 2 bells.
        Saved tune.wav and packet.svg in note

        """,
    }

    expect run_command("'we / were\u{b}here\u{b}\u{b}free'") == CommandResult {
      stdout: """
        Verse 1, at 0:00.0
        First round:  we / w_r_
                      h_r_
        Second round: we / w❀r❀
                      h❀r❀
        Contents: 4 bells. Lifted at the border. They come up as bells the second time round.

        Verse 2, at 0:13.4
        First round:  free
        Second round: free
        Contents: 0 bells. This sentence never left home. A slash would put up a border post.

        In all: 2 verses, 4 bells.
        Saved tune.wav and packet.svg in note

        """,
    }

    expect run_command("", input: "who\u{2028}? a / bee\u{85}sleeps\u{c}here\r\nnow\n")
      == CommandResult {
        stdout: """
          First round:  who
                        ? a / b__
                        sl__ps h_r_
                        now
          Second round: who
                        ? a / b❀❀
                        sl❀❀ps h❀r❀
                        now
          Contents: 6 bells. Lifted at the border. They come up as bells the second time round.
          Saved tune.wav and packet.svg in note

          """,
      }
  })
}

test "fancy letters rise like plain ones, and are shown as they're written" with scenarios {
  with_tool(() => {
    expect run_command("'🅣🅗🅔 🅒🅐🅣? / 🆃🅷🅴 🅳🅾🅶?'") == CommandResult {
      stdout: """
        First round:  🅣🅗🅔 🅒🅐🅣? / 🆃🅷_ 🅳🅾🅶?
        Second round: 🅣🅗🅔 🅒🅐🅣? / 🆃🅷❀ 🅳🅾🅶?
        Rising: 🅣 to C♯5, 🅶 to C♯4
        Contents: 1 bell. Lifted at the border. They come up as bells the second time round.
        Saved tune.wav and packet.svg in note

        """,
    }

    expect run_command("", input: "⒤⒮ ⒤⒯ ⒰⒮? 🄦🄗🄞?\n\nᴛʜᴇ / ʀᴇᴅ ᴄᴀᴛ?\n") == CommandResult {
      stdout: """
        Verse 1, at 0:00.0
        First round:  ⒤⒮ ⒤⒯ ⒰⒮? 🄦🄗🄞?
        Second round: ⒤⒮ ⒤⒯ ⒰⒮? 🄦🄗🄞?
        Rising: ⒮ to F♯4, 🄞 to B4
        Contents: 0 bells. Not one E. The guards wave it through.
        Stamp: Nothing to declare

        Verse 2, at 0:13.8
        First round:  ᴛʜᴇ / ʀ_ᴅ ᴄᴀᴛ?
        Second round: ᴛʜᴇ / ʀ❀ᴅ ᴄᴀᴛ?
        Rising: ᴛ to C♯5
        Contents: 1 bell. Lifted at the border. They come up as bells the second time round.

        In all: 2 verses, 1 bell.
        Saved tune.wav and packet.svg in note

        """,
    }
  })
}

test "a flag is silent, and holds no E" with scenarios {
  with_tool(() => {
    expect run_command("'off / to 🇪🇸?'") == CommandResult {
      stdout: """
        First round:  off / to 🇪🇸?
        Second round: off / to 🇪🇸?
        Rising: o to B4
        Contents: 0 bells. Not one E. The guards wave it through.
        Stamp: Nothing to declare
        Saved tune.wav and packet.svg in note

        """,
    }
  })
}

test "a question rises on the letter before an apostrophe" with scenarios {
  with_tool(() => {
    expect run_command("'are you cominʼ?'") == CommandResult {
      stdout: """
        First round:  are you cominʼ?
        Second round: are you cominʼ?
        Rising: n to G♯4
        Contents: 0 bells. This sentence never left home. A slash would put up a border post.
        Saved tune.wav and packet.svg in note

        """,
    }

    expect run_command("", input: "donʼt go\n\nis it / meʼ?\n") == CommandResult {
      stdout: """
        Verse 1, at 0:00.0
        First round:  donʼt go
        Second round: donʼt go
        Contents: 0 bells. Not one E. The guards wave it through.
        Stamp: Nothing to declare

        Verse 2, at 0:07.8
        First round:  is it / m_ʼ?
        Second round: is it / m❀ʼ?
        Contents: 1 bell. Lifted at the border. They come up as bells the second time round.

        In all: 2 verses, 1 bell.
        Saved tune.wav and packet.svg in note

        """,
    }
  })
}

test "a line of stars stays in its verse, and a ligature is shown whole" with scenarios {
  with_tool(() => {
    expect run_command("", input: "one / two / three\n***\nﬁve…\n\nten\n") == CommandResult {
      stdout: """
        Verse 1, at 0:00.0
        First round:  one / two / thr__
                      ***
                      ﬁv_…
        Second round: one / two / thr❀❀
                      ***
                      ﬁv❀…
        Contents: 3 bells. Lifted at the border. They come up as bells the second time round.

        Verse 2, at 0:20.2
        First round:  ten
        Second round: ten
        Contents: 0 bells. This sentence never left home. A slash would put up a border post.

        In all: 2 verses, 3 bells.
        Saved tune.wav and packet.svg in note

        """,
    }
  })
}

test "there's no E in œ, and a Cyrillic one is no E either" with scenarios {
  with_tool(() => {
    expect run_command("", input: "/ cœur, th\u{435} b\u{435}\u{435}\n\n/ coeur\n")
      == CommandResult {
        stdout: """
          Verse 1, at 0:00.0
          First round:  / cœur, th\u{435} b\u{435}\u{435}
          Second round: / cœur, th\u{435} b\u{435}\u{435}
          Contents: 0 bells. Not one E. The guards wave it through.
          Stamp: Nothing to declare

          Verse 2, at 0:12.2
          First round:  / co_ur
          Second round: / co❀ur
          Contents: 1 bell. Lifted at the border. They come up as bells the second time round.

          In all: 2 verses, 1 bell.
          Saved tune.wav and packet.svg in note

          """,
      }
  })
}
