// Saving both files, on a disk that fails and beside another run.
import server/scenarios {
  check_concurrent, power_loss, read_file, run_command, set_disk_fault, write_file,
}
import ./main { file_names, saved_from, with_tool }

test "two runs at once leave a tune and a packet that belong together" with scenarios {
  with_tool(() => check_concurrent("a", "/e"))
}

test "whatever fails, each file is whole, and the packet is never newer than the tune"
    with scenarios {
  set_time_limit(120s)
  with_tool(() => {
    for command in ["a -o old", "t -o new", "a"] { expect run_command(command).exit_code == 0 }
    result = simulate(() => run_command("t"))
    power_loss()

    saved = saved_from(["old", "new"])
    expect saved == ["old", "old"] or saved == ["new", "old"] or saved == ["new", "new"]
    if result.exit_code == 0 { expect saved == ["new", "new"] }

    expect run_command("t").exit_code == 0
    expect saved_from(["old", "new"]) == ["new", "new"]
  })
}

test "a full disk is reported, and leaves the old files" with scenarios {
  with_tool(() => {
    for command in ["a -o old", "a"] { expect run_command(command).exit_code == 0 }
    set_disk_fault(:full)
    result = run_command("/e")
    expect result.exit_code == 1 and result.stdout == "" and result.stderr.contains("tune.wav")
    expect saved_from(["old"]) == ["old", "old"]
  })
}

test "a packet that can't be saved is reported, and leaves the old tune" with scenarios {
  with_tool(() => {
    write_file("note/tune.wav", "old\n")
    write_file("note/packet.svg/inside", "x\n")
    names = file_names()
    result = run_command("'a / e'")
    expect result.exit_code == 1 and result.stdout == "" and result.stderr.contains("packet.svg")
    expect read_file("note/tune.wav") == "old\n" and file_names() == names
  })
}
