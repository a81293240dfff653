// These tests run the real main on a simulated machine.
import server/scenarios { CommandResult, run_command }

fn with_tool(scene: fn()) { scenarios.run(main, autostart: false, scene) }

test "the sentence comes from the arguments, or from standard input" with scenarios {
  with_tool(() => {
    expect run_command("the") == CommandResult { stdout: "B4 G#4 E4\n" }
    expect run_command("the end") == run_command("", input: "the end\n")
  })
}

test "a sentence that's blank or isn't text is refused" with scenarios {
  with_tool(() => {
    expect run_command("' '") == CommandResult {
      exit_code: 2,
      stderr: "confiscated-note: there's no sentence. Try \"we were here / we were free\"\n",
    }

    expect run_command("", input: [0xff])
      == CommandResult { exit_code: 2, stderr: "confiscated-note: the sentence isn't UTF-8\n" }
  })
}
