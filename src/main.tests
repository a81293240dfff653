// These tests run the real main on a simulated machine.
import server/scenarios { CommandResult, run_command }

fn with_tool(scene: fn()) { scenarios.run(main, autostart: false, scene) }

test "the receipt shows both rounds, and counts the bells" with scenarios {
  with_tool(() => {
    expect run_command("we were here / we were free") == CommandResult {
      stdout: """
        First round:  we were here / w_ w_r_ fr__
        Second round: we were here / w❀ w❀r❀ fr❀❀
        Contents: 5 bells. Lifted at the border. They come up as bells the second time round.

        """,
    }

    expect run_command("/ me").stdout.contains("Contents: 1 bell. ")
  })
}

test "the receipt says why nothing was taken" with scenarios {
  with_tool(() => {
    expect run_command("hello world").stdout.contains("0 bells. This sentence never left home.")
    expect run_command("hello / world").stdout.contains("0 bells. Every E stayed at home")
    expect run_command("a / b").stdout.contains("wave it through.\nStamp: Nothing to declare\n")
  })
}

test "with no words, the sentence comes from standard input" with scenarios {
  with_tool(() => {
    expect run_command("the / end") == run_command("", input: "the / end\n")
  })
}

test "a sentence that's blank or isn't text is refused" with scenarios {
  with_tool(() => {
    expect run_command("' '") == CommandResult {
      exit_code: 2,
      stderr: "confiscated-note: there's no sentence. Try \"we were here / we were free\"\n",
    }

    expect run_command("", input: [0xff])
      == CommandResult { exit_code: 2, stderr: "confiscated-note: the sentence isn't UTF-8\n" }
  })
}
