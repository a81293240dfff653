// Folders that can't be saved in, or that are moved during a run. test/folders.py tries links.
import sim
import server/scenarios { main_host, read_file, run_command, write_file }
import ./main { file_names, saved_from, with_tool }

test "a folder that can't be made is reported, with no receipt" with scenarios {
  with_tool(() => {
    write_file("taken", "a file\n")
    result = run_command(each("a -o taken", "-o taken 'a / e'"))
    expect result.exit_code == 1 and result.stdout == "" and result.stderr.contains("taken")
    expect read_file("taken") == "a file\n"
  })
}

// What has the name note once the run's folder has been renamed to kept, and where that leads.
table Successor      | folder: Str {
  nothing            | "note"
  empty_folder       | "note"
  other_pair         | "note"
  link_to_other_pair | "spare"
  link_to_kept       | "kept"
}

fn move_note(successor: Successor) {
  main_host().edit_disk(disk => {
    with Fs, Disk, FileInfo, FileControl = edit disk {
      here = io.Folder.open_to_edit(".").into_handle()
      expect Fs.rename(:path("note"), :path("kept")) is :done
      match successor {
        :nothing => {}
        :empty_folder => expect Fs.mkdir(:path("note"), :default) is :done
        :other_pair => expect Fs.rename(:path("spare"), :path("note")) is :done
        :link_to_other_pair => expect FileControl.symlink_in("spare", here, "note") is :done
        :link_to_kept => expect FileControl.symlink_in("kept", here, "note") is :done
      }
    }
  })
}

test "whenever its folder is moved, a run splits no pair, and any receipt is true" with scenarios {
  set_time_limit(120s)
  successor = each(Successor.all)
  operation = each(1..=100)
  with_tool(() => {
    expect run_command("* -o new").exit_code == 0
    for (folder, pair) in [
      ("old", "old"),
      ("note", "old"),
      ("other", "other"),
      ("spare", "other"),
    ] {
      for name in ["tune.wav", "packet.svg"] { write_file("{folder}/{name}", pair) }
    }

    (result, before_move) = sim.pause_at_file_operation(
      operation,
      1m,
      () => run_command("*"),
      _ => {
        saved = saved_from(["new"])
        move_note(successor)
        saved
      },
    )

    if operation == 100 { expect before_move is none }  // So no operation was left out.

    for out in ["note", "kept", "spare"] {
      saved = saved_from(["old", "other", "new"], out)
      expect saved[0] == saved[1] and saved[0] != "damaged"
    }

    expect not file_names().any(name => name.contains("/."))
    if result.exit_code == 0 {
      // A folder that's moved once it has both files was still the one that got them.
      named = if before_move is none { "note" } else { successor.folder }
      expect saved_from(["new"], named) == ["new", "new"] or before_move == ["new", "new"]
    } else {
      expect result.exit_code == 1 and result.stdout == "" and successor is not :link_to_kept
    }
  })
}
