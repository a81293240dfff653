// The command line, and the texts that are refused. Other modules' tests share the helpers.
import server/scenarios { CommandResult, main_host, read_file, read_file_bytes, run_command }

// In `scene`, each command runs the real main on a simulated machine.
pub fn with_tool(scene: fn()) { scenarios.run(main, autostart: false, scene) }

// Which of these folders the tune in `out` is the same as, and then which its packet is.
pub fn saved_from(folders: [Text], out: Str = "note") -> List<Text> {
  ["tune.wav", "packet.svg"].map(name => {
    saved = read_file_bytes("{out}/{name}") else return "missing"
    folders.first_where(folder => read_file_bytes("{folder}/{name}") == saved) else "damaged"
  })
}

pub fn file_names() -> List<Text> { main_host().edit_disk(disk => disk.files.keys().sorted()) }

test "the receipt shows both rounds, and counts the bells" with scenarios {
  with_tool(() => {
    expect run_command("we were here / we were free") == CommandResult {
      stdout: """
        First round:  we were here / w_ w_r_ fr__
        Second round: we were here / w❀ w❀r❀ fr❀❀
        Contents: 5 bells. Lifted at the border. They come up as bells the second time round.
        Saved tune.wav and packet.svg in note

        """,
    }

    expect run_command("/ me").stdout.contains("Contents: 1 bell. ")
  })
}

test "the receipt says why nothing was taken" with scenarios {
  with_tool(() => {
    expect run_command("hello world").stdout.contains("0 bells. This sentence never left home.")
    expect run_command("hello / world").stdout.contains("0 bells. Every E stayed at home")
    expect not run_command("hello / world").stdout.contains("Stamp")
    expect run_command("a / b").stdout.contains("wave it through.\nStamp: Nothing to declare\n")
  })
}

test "with no words, the sentence comes from standard input" with scenarios {
  with_tool(() => {
    expect run_command("the / end") == run_command("", input: "the / end\n")
  })
}

test "a verse's later lines are indented, and its border holds over them" with scenarios {
  with_tool(() => {
    expect run_command("", input: "we were / here,\nwe were free\n") == CommandResult {
      stdout: """
        First round:  we were / h_r_,
                      w_ w_r_ fr__
        Second round: we were / h❀r❀,
                      w❀ w❀r❀ fr❀❀
        Contents: 7 bells. Lifted at the border. They come up as bells the second time round.
        Saved tune.wav and packet.svg in note

        """,
    }
  })
}

test "an argument can hold verses" with scenarios {
  with_tool(() => {
    expect run_command("-o song café / 'olé\n\nété' / à / Sète") == CommandResult {
      stdout: """
        Verse 1, at 0:00.0
        First round:  café / ol_
        Second round: café / ol❀
        Contents: 1 bell. Lifted at the border. They come up as bells the second time round.

        Verse 2, at 0:10.6
        First round:  été / à / S_t_
        Second round: été / à / S❀t❀
        Contents: 2 bells. Lifted at the border. They come up as bells the second time round.

        In all: 2 verses, 3 bells.
        Saved tune.wav and packet.svg in song

        """,
    }
  })
}

test "pasted line breaks end lines and verses, in an argument too" with scenarios {
  with_tool(() => {
    expect run_command("", input: "the / bee\u{2029}\u{2029}the bee\n") == CommandResult {
      stdout: """
        Verse 1, at 0:00.0
        First round:  the / b__
        Second round: the / b❀❀
        Contents: 2 bells. Lifted at the border. They come up as bells the second time round.

        Verse 2, at 0:09.8
        First round:  the bee
        Second round: the bee
        Contents: 0 bells. This sentence never left home. A slash would put up a border post.

        In all: 2 verses, 2 bells.
        Saved tune.wav and packet.svg in note

        """,
    }

    expect run_command("'we / were\u{b}here\u{b}\u{b}free'") == CommandResult {
      stdout: """
        Verse 1, at 0:00.0
        First round:  we / w_r_
                      h_r_
        Second round: we / w❀r❀
                      h❀r❀
        Contents: 4 bells. Lifted at the border. They come up as bells the second time round.

        Verse 2, at 0:13.4
        First round:  free
        Second round: free
        Contents: 0 bells. This sentence never left home. A slash would put up a border post.

        In all: 2 verses, 4 bells.
        Saved tune.wav and packet.svg in note

        """,
    }

    expect run_command("", input: "who\u{2028}? a / bee\u{85}sleeps\u{c}here\r\nnow\n")
      == CommandResult {
        stdout: """
          First round:  who
                        ? a / b__
                        sl__ps h_r_
                        now
          Second round: who
                        ? a / b❀❀
                        sl❀❀ps h❀r❀
                        now
          Contents: 6 bells. Lifted at the border. They come up as bells the second time round.
          Saved tune.wav and packet.svg in note

          """,
      }
  })
}

test "fancy letters rise like plain ones, and are shown as they're written" with scenarios {
  with_tool(() => {
    expect run_command("'🅣🅗🅔 🅒🅐🅣? / 🆃🅷🅴 🅳🅾🅶?'") == CommandResult {
      stdout: """
        First round:  🅣🅗🅔 🅒🅐🅣? / 🆃🅷_ 🅳🅾🅶?
        Second round: 🅣🅗🅔 🅒🅐🅣? / 🆃🅷❀ 🅳🅾🅶?
        Rising: 🅣 to C♯5, 🅶 to C♯4
        Contents: 1 bell. Lifted at the border. They come up as bells the second time round.
        Saved tune.wav and packet.svg in note

        """,
    }

    expect run_command("", input: "⒤⒮ ⒤⒯ ⒰⒮? 🄦🄗🄞?\n\nᴛʜᴇ / ʀᴇᴅ ᴄᴀᴛ?\n") == CommandResult {
      stdout: """
        Verse 1, at 0:00.0
        First round:  ⒤⒮ ⒤⒯ ⒰⒮? 🄦🄗🄞?
        Second round: ⒤⒮ ⒤⒯ ⒰⒮? 🄦🄗🄞?
        Rising: ⒮ to F♯4, 🄞 to B4
        Contents: 0 bells. Not one E. The guards wave it through.
        Stamp: Nothing to declare

        Verse 2, at 0:13.8
        First round:  ᴛʜᴇ / ʀ_ᴅ ᴄᴀᴛ?
        Second round: ᴛʜᴇ / ʀ❀ᴅ ᴄᴀᴛ?
        Rising: ᴛ to C♯5
        Contents: 1 bell. Lifted at the border. They come up as bells the second time round.

        In all: 2 verses, 1 bell.
        Saved tune.wav and packet.svg in note

        """,
    }
  })
}

test "a flag is silent, and holds no E" with scenarios {
  with_tool(() => {
    expect run_command("'off / to 🇪🇸?'") == CommandResult {
      stdout: """
        First round:  off / to 🇪🇸?
        Second round: off / to 🇪🇸?
        Rising: o to B4
        Contents: 0 bells. Not one E. The guards wave it through.
        Stamp: Nothing to declare
        Saved tune.wav and packet.svg in note

        """,
    }
  })
}

test "a question rises on the letter before an apostrophe" with scenarios {
  with_tool(() => {
    expect run_command("'are you cominʼ?'") == CommandResult {
      stdout: """
        First round:  are you cominʼ?
        Second round: are you cominʼ?
        Rising: n to G♯4
        Contents: 0 bells. This sentence never left home. A slash would put up a border post.
        Saved tune.wav and packet.svg in note

        """,
    }

    expect run_command("", input: "donʼt go\n\nis it / meʼ?\n") == CommandResult {
      stdout: """
        Verse 1, at 0:00.0
        First round:  donʼt go
        Second round: donʼt go
        Contents: 0 bells. Not one E. The guards wave it through.
        Stamp: Nothing to declare

        Verse 2, at 0:07.8
        First round:  is it / m_ʼ?
        Second round: is it / m❀ʼ?
        Contents: 1 bell. Lifted at the border. They come up as bells the second time round.

        In all: 2 verses, 1 bell.
        Saved tune.wav and packet.svg in note

        """,
    }
  })
}

test "blank lines around a sentence change nothing" with scenarios {
  with_tool(() => {
    expect run_command("/ me -o alone").exit_code == 0
    expect run_command("", input: "\r\n \n/ me\n\u{200b}\n\n") == run_command("/ me")
    expect run_command("", input: "\r\n \n/ me\n\u{200b}\n\n").exit_code == 0
    expect saved_from(["alone"]) == ["alone", "alone"]
  })
}

test "a sentence that's blank or isn't text is refused" with scenarios {
  with_tool(() => {
    expect run_command("' '") == CommandResult {
      exit_code: 2,
      stderr: "confiscated-note: there's no sentence. Try \"we were here / we were free\"\n",
    }

    expect run_command("", input: "\u{feff} \u{200b}\n") == run_command("' '")
    expect run_command("", input: [0xff])
      == CommandResult { exit_code: 2, stderr: "confiscated-note: the sentence isn't UTF-8\n" }

    expect read_file_bytes("note/tune.wav") is none and read_file_bytes("note/packet.svg") is none
  })
}

test "the files are saved in the folder that's named, or in note" with scenarios {
  with_tool(() => {
    expect run_command("/e").exit_code == 0
    expect run_command("/e -o a/b").stdout.ends_with("Saved tune.wav and packet.svg in a/b\n")
    expect read_file_bytes("a/b/tune.wav") == read_file_bytes("note/tune.wav")
    expect read_file_bytes("note/tune.wav")?.size == 44 + (5 + 6 + 5 + 15) * 8820 * 2
    expect read_file("a/b/packet.svg") is some(svg) and svg.contains(">Contents: 1 bell<")
  })
}

test "a tune that no WAV can hold is refused" with scenarios {
  with_tool(() => {
    result = run_command("", input: ".".repeat(each(30_433, 100_000)))
    expect result.exit_code == 2 and result.stderr.contains("too long for a WAV file")
    expect read_file_bytes("note/tune.wav") is none
  })
}

// The claim on `read_poem` would let it refuse anything.
test "the longest sentence that fits in a WAV is read in full" {
  expect read_poem([".".repeat(30_432)]).verses[0].score.places.size == 30_432
}

test "the limit is for the whole poem" with scenarios {
  expect read_poem(["a\n\n".repeat(9739)]).verses.size == 9739
  with_tool(() => {
    result = run_command("", input: "a\n\n".repeat(9740))
    expect result.exit_code == 2 and result.stdout == "" and result.stderr.contains("too long")
    expect read_file_bytes("note/tune.wav") is none
  })
}
