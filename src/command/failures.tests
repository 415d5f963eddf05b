// A failing disk, a power cut, and other programs that act during a run.
import sim
import server/scenarios {
  CommandResult, check_all_or_nothing, check_concurrent, main_host, read_file, run_command,
  write_file,
}
import /src/helpers { entry }
import /src/main { all_files, files_in, has_folder, mail, with_files, with_tool }

test "whatever fails, the manifest is the old one or the whole new one" with scenarios {
  with_tool(() => {
    write_file("out", "old")
    check_all_or_nothing("mail --budget 1kB -o out")
  })
}

test "two runs at once don't mix their manifests" with scenarios {
  with_tool(() => {
    write_file("other", mail.lines()[0])
    check_concurrent("mail --budget 1kB -o out", "other --budget 1kB -o out")
  })
}

const pair = entry("Inbox,Tax", body: "One") + entry("Work", body: "Two")

const move = "mail --budget 1kB --maildir M -o out"

fn with_pair(scene: fn()) { with_files([("mail", pair), ("out", "old")], scene) }

// This is more than a delivery of `pair` makes.
const file_operation_limit = 250

// Runs the test once for each file operation of a command, and calls `interrupt` just before that
// operation. Returns the command's result, and what `interrupt` returned if it was called.
fn run_interrupted<T>(command: Str, interrupt: concurrent fn() -> T) -> (CommandResult, T?) {
  operation = each(1..=file_operation_limit)
  (run, answer) =
    sim.pause_at_file_operation(operation, 1m, () => run_command(command), _ => interrupt())
  if operation == file_operation_limit { expect answer is none }  // So no operation was left out.
  (run, answer)
}

test "whatever fails, the Maildir is whole or absent" with scenarios {
  with_pair(() => check_all_or_nothing("mail --budget 1kB --maildir M"))
}

test "of two runs at once, one makes the Maildir and its manifest" with scenarios {
  with_pair(() => {
    write_file("other", entry("Home"))
    check_concurrent(move, "other --budget 1kB --maildir M -o out", busy: ["busy"])
  })
}

test "a manifest that can't be saved leaves no Maildir" with scenarios {
  with_pair(() => {
    write_file("folder/file", "")
    before = all_files()
    run = run_command(
      "mail --budget 1kB --maildir M -o {each("missing/out", "folder", "M", "M/out", "mail")}"
    )
    expect run.exit_code == 2 and run.stdout == ""
    expect all_files() == before and not has_folder("M")
  })
}

test "a folder's name that's too long for the disk leaves nothing behind" with scenarios {
  with_pair(() => {
    before = all_files()
    run = run_command("{move} --rename Work={"w".repeat(300)}")
    expect run.exit_code == 2 and run.stdout == "" and run.stderr.contains("can't be written")
    expect all_files() == before and not has_folder("M")
  })
}

test "whichever write fails, there's both a Maildir and a manifest, or nothing new" with scenarios {
  with_pair(() => {
    expect run_command("mail --budget 1kB --maildir whole -o planned").exit_code == 0
    before = all_files()
    passing = each(0..=60)
    main_host().edit_disk(disk => { disk.failing_changes = [passing] })
    run = run_command(move)
    if passing == 60 { expect run.exit_code == 0 }  // So no write was left out.
    if run.exit_code == 0 {
      expect files_in("M") == files_in("whole") and read_file("out") == read_file("planned")
      return
    }

    expect run.exit_code == 2 and run.stdout == "" and not has_folder("M")
    expect all_files() == before
  })
}

test "a power cut leaves a whole Maildir or none, and no new manifest without it" with scenarios {
  with_pair(() => {
    expect run_command("mail --budget 1kB --maildir whole -o planned").exit_code == 0
    _ = run_interrupted(move, () => main_host().power_loss())
    if has_folder("M") { expect files_in("M") == files_in("whole") }
    expect read_file("out") == "old"
      or (read_file("out") == read_file("planned") and has_folder("M"))
  })
}

test "an mbox that changes before all its mail is written is refused" with scenarios {
  with_pair(() => {
    expect run_command("mail --budget 1kB --maildir whole").exit_code == 0
    before = all_files()
    changed =
      each(pair.replace("Two", "Six"), pair + entry("Late"), entry("Inbox,Tax", body: "One"))
    (run, was_due) = run_interrupted(move, () => {
      write_file("mail", changed)
      files = all_files().keys().filter(path => not before.has(path))
      not files.is_empty() and files.count(path => path.contains("cur/")) < 2
    })

    if run.exit_code == 0 {
      expect was_due != true
      return
    }

    expect run.exit_code == 2 and run.stdout == "" and not has_folder("M")
    write_file("mail", pair)
    expect all_files() == before
  })
}

test "a folder that appears during the run is left as it is" with scenarios {
  with_pair(() => {
    (run, was_first) = run_interrupted(move, () => {
      if has_folder("M") { return false }
      write_file("M/theirs", "x")
      true
    })

    if was_first != true { return }
    expect run.exit_code == 2 and run.stdout == "" and read_file("out") == "old"
    expect all_files().keys().sorted() == ["M/theirs", "mail", "out"]
  })
}

test "a manifest that can't take its name at the very end leaves a whole Maildir, and says so"
    with scenarios {
  with_pair(() => {
    expect run_command("mail --budget 1kB --maildir whole").exit_code == 0
    (run, was_blocked) = run_interrupted("mail --budget 1kB --maildir M -o late", () => {
      if not has_folder("M") or read_file("late") is not none { return false }
      write_file("late/file", "")
      true
    })

    expect files_in("M") == files_in("whole")
    expect run.exit_code == if was_blocked == true { 2 } else { 0 }
    expect run.stderr.contains("the Maildir is whole") == (was_blocked == true)
  })
}
