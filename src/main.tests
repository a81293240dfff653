// The command line, and the texts that are refused. Other modules' tests share the helpers.
import server/scenarios { CommandResult, main_host, read_file, read_file_bytes, run_command }

// In `scene`, each command runs the real main on a simulated machine.
pub fn with_tool(scene: fn()) { scenarios.run(main, autostart: false, scene) }

// Which of these folders the tune in `out` is the same as, and then which its packet is.
pub fn saved_from(folders: [Text], out: Str = "note") -> List<Text> {
  ["tune.wav", "packet.svg"].map(name => {
    saved = read_file_bytes("{out}/{name}") else return "missing"
    folders.first_where(folder => read_file_bytes("{folder}/{name}") == saved) else "damaged"
  })
}

pub fn file_names() -> List<Text> { main_host().edit_disk(disk => disk.files.keys().sorted()) }

test "with no words, the sentence comes from standard input" with scenarios {
  with_tool(() => {
    expect run_command("the / end") == run_command("", input: "the / end\n")
  })
}

test "blank lines around a sentence change nothing" with scenarios {
  with_tool(() => {
    expect run_command("/ me -o alone").exit_code == 0
    expect run_command("", input: "\r\n \n/ me\n\u{200b}\n\n") == run_command("/ me")
    expect run_command("", input: "\r\n \n/ me\n\u{200b}\n\n").exit_code == 0
    expect saved_from(["alone"]) == ["alone", "alone"]
  })
}

test "a sentence that's blank or isn't text is refused" with scenarios {
  with_tool(() => {
    expect run_command("' '") == CommandResult {
      exit_code: 2,
      stderr: "confiscated-note: there's no sentence. Try \"we were here / we were free\"\n",
    }

    expect run_command("", input: "\u{feff} \u{200b}\n") == run_command("' '")
    expect run_command("", input: "\u{feff} \n\u{200b}\t\u{2029}\n") == run_command("' '")
    expect run_command("", input: [0xff])
      == CommandResult { exit_code: 2, stderr: "confiscated-note: the sentence isn't UTF-8\n" }

    expect read_file_bytes("note/tune.wav") is none and read_file_bytes("note/packet.svg") is none
  })
}

test "the files are saved in the folder that's named, or in note" with scenarios {
  with_tool(() => {
    expect run_command("/e").exit_code == 0
    expect run_command("/e -o a/b").stdout.ends_with("Saved tune.wav and packet.svg in a/b\n")
    expect read_file_bytes("a/b/tune.wav") == read_file_bytes("note/tune.wav")
    expect read_file_bytes("note/tune.wav")?.size == 44 + (5 + 6 + 5 + 15) * 8820 * 2
    expect read_file("a/b/packet.svg") is some(svg) and svg.contains(">Contents: 1 bell<")
  })
}

test "a tune that no WAV can hold is refused" with scenarios {
  with_tool(() => {
    result = run_command("", input: ".".repeat(each(30_433, 100_000)))
    expect result.exit_code == 2 and result.stderr.contains("too long for a WAV file")
    expect read_file_bytes("note/tune.wav") is none
  })
}

// The claim on `read_poem` would let it refuse anything.
test "the longest sentence that fits in a WAV is read in full" {
  expect read_poem([".".repeat(30_432)]).verses[0].score.places.size == 30_432
}

test "the limit is for the whole poem" with scenarios {
  expect read_poem(["a\n\n".repeat(9739)]).verses.size == 9739
  with_tool(() => {
    result = run_command("", input: "a\n\n".repeat(9740))
    expect result.exit_code == 2 and result.stdout == "" and result.stderr.contains("too long")
    expect read_file_bytes("note/tune.wav") is none
  })
}
