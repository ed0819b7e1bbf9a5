// Runs README.md's example on a simulated machine. test/readme.sh checks that it's the same code.
import file_details
import io
import server/scenarios {
  CommandResult, check_all_or_nothing, check_concurrent, main_host, read_file, run_command,
  write_file,
}

// Returns the record of a board whose channel 1 is down, and that has this many parts.
fn record_with(parts: Size) -> Text {
  var board = Board.new()
  _ = board.report_short(13)
  _ = board.place(parts) catch e { panic("{e}") }
  board.save()
}

fn with_record(record: Str, scene: fn()) {
  scenarios.run(main, autostart: false, files: [("board.txt", record)], scene)
}

// Starts with the record in lab/oven.txt, and with one link or two that lead there from board.txt.
fn with_linked_record(record: Str, scene: fn()) {
  is_chain = each(false, true)
  scenarios.run(main, autostart: false, files: [("lab/oven.txt", record)], () => {
    main_host().run_function(() => {
      file_details.make_symlink("lab/oven.txt", if is_chain { "middle" } else { "board.txt" })
      if is_chain { file_details.make_symlink("middle", "board.txt") }
      io.sync(".")
    })

    scene()
  })
}

test "a restart keeps the board's parts and its short" with scenarios {
  with_record(record_with(3), () => {
    expect run_command("")
      == CommandResult { stdout: "put the parts in [3, 4, 5, 6, 7, 16, 17, 18, 19, 20]\n" }
    expect read_file("board.txt") == record_with(13)
  })
}

test "a refused record stops the program, and is left as it was" with scenarios {
  (record, words) = each(
    ("", "line 1 of the record can't be read"),
    (record_with(3).replace("shorted: 13", "shorted: 18"), "the record is damaged"),
  )

  with_record(record, () => {
    expect run_command("") == CommandResult { exit_code: 1, stderr: "error: {words}\n" }
    expect read_file("board.txt") == record
  })
}

type Obstacle = renamed | folder_renamed | folder_is_file | is_folder | link_loop | denied

fn make_unreachable(obstacle: Obstacle) {
  match obstacle {
    :renamed => io.rename("lab/oven.txt", "lab/kept.txt")
    :folder_renamed => io.rename("lab", "kept")
    :folder_is_file => {
      io.rename("lab", "kept")
      io.save("lab", "")
    }
    :is_folder => {
      io.rename("lab/oven.txt", "lab/kept.txt")
      io.make_folders("lab/oven.txt")
    }
    :link_loop => {
      io.rename("lab/oven.txt", "lab/kept.txt")
      file_details.make_symlink("../board.txt", "lab/oven.txt")
    }
    :denied => file_details.chmod("lab/oven.txt", 0)
  }
}

fn all_files() -> Map<Text, List<u8>> { main_host().edit_disk(disk => copy disk.files) }

test "a record that can't be reached stops the program, which writes nothing" with scenarios {
  obstacle = each(Obstacle.all)
  with_linked_record(record_with(3), () => {
    main_host().run_function(() => make_unreachable(obstacle))
    files = all_files()
    run = run_command("")
    expect run.exit_code == 1 and run.stdout == ""
    expect run.stderr.lines().size == 1 and run.stderr.contains("board.txt")
    expect all_files() == files
  })
}

test "whichever call on the disk fails, the record isn't taken for a new board" with scenarios {
  good_calls = each(0..100)
  with_linked_record(record_with(3), () => {
    main_host().edit_disk(disk => { disk.failing_calls = [good_calls] })
    run = run_command("")
    expect not run.stdout.contains("new board")
    expect read_file("lab/oven.txt") == record_with(13)
      or (run.exit_code == 1 and read_file("lab/oven.txt") == record_with(3))
  })
}

test "a kill, a power cut or a failing disk leaves the old record or the new one" with scenarios {
  with_record(record_with(3), () => check_all_or_nothing(""))
}

test "a crash leaves the old record or the new one behind a link too" with scenarios {
  with_linked_record(record_with(3), () => check_all_or_nothing(""))
}

test "two copies at once act as if one ran after the other" with scenarios {
  with_record(record_with(3), () => check_concurrent("", ""))
}

test "two copies at once start only one new board" with scenarios {
  scenarios.run(main, autostart: false, () => check_concurrent("", ""))
}

// The simulated machine has one user. To stand in for a second, this takes away all access to each
// file that the group couldn't read and write.
fn change_technician() {
  main_host().run_function(() => {
    for name in io.list_names(".") {
      file: Path = "./{name}"
      if file_details.metadata(file, true) is some(found) and found.mode & 0o060 != 0o060 {
        file_details.chmod(file, 0)
      }
    }
  })
}

test "however a run ends, whoever can use the record can run next" with scenarios {
  umask = each(0o002, 0o077)
  with_record(record_with(3), () => {
    main_host().run_function(() => {
      file_details.chmod("board.txt", 0o664)
      io.sync("board.txt")  // A power cut could otherwise undo that.
    })

    main_host().edit_disk(disk => { disk.default_umask = umask })
    _ = simulate(() => run_command(""))

    change_technician()
    parts = Board.load(read_file("board.txt") else "").occupied.size()
    expect run_command("").exit_code == 0
    expect read_file("board.txt") == record_with(parts + 10)
  })
}

test "a board.lock that an older example left does no harm" with scenarios {
  with_record(record_with(3), () => {
    write_file("board.lock", "")
    main_host().run_function(() => file_details.chmod("board.lock", 0))
    expect run_command("").exit_code == 0
    expect read_file("board.txt") == record_with(13)
  })
}
