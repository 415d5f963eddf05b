// These tests run the real main on a simulated machine.
import json
import sim
import server/scenarios {
  CommandResult, check_all_or_nothing, check_concurrent, main_host, read_file, run_command,
  write_file,
}
import ./helpers { entry, refusal }
import ./model { Posted, Sample, check_against_model, check_mbox_against_model }

pub const mail = [
  `{"id":"a","size":100,"read":true,"labels":["Work","Tax 2026"]}`,
  `{"id":"b","size":20,"read":false,"labels":["Work","Sent","Starred"],"in_reply_to":"a"}`,
  `{"id":"c","size":30,"read":true,"labels":["Work","Trash"],"in_reply_to":"b"}`,
].join("\n")

// Runs a scene on a machine that has the command, and `mail` in a file of that name.
pub fn with_tool(scene: fn()) {
  scenarios.run(main, autostart: false, files: [("mail", mail)], scene)
}

// Returns an export of 10-byte messages that have these labels, separated by commas.
pub fn export_of(labels: [Str]) -> Text {
  List
    .filled_by(labels.size, at => {
      names = json.encode(labels[at].split(',').map(name => "{name}"))
      `{"id":"` + "m{at}" + `","size":10,"read":true,"labels":` + names + "}\n"
    })
    .join("")
}

// Returns a label's row in the report, without its padding.
pub fn row_of(title: Str, options: Str) -> Text? {
  printed = run_command("mail --budget 1kB {options}").stdout
  row = try printed.lines().first_where(line => line.starts_with("{title}  "))
  row.words().list().join(" ")
}

// Returns every file on the disk, even in hidden folders.
pub fn all_files() -> Map<Text, List<u8>> { main_host().edit_disk(disk => copy disk.files) }

pub fn has_folder(path: Str) -> Bool { main_host().edit_disk(disk => disk.is_folder(path)) }

// Returns the files below a folder, by their paths inside it.
pub fn files_in(folder: Str) -> Map<Text, List<u8>> {
  inside = all_files().filter((path, _) => path.starts_with("{folder}/"))
  Map.of_pairs(inside.map((path, bytes) => ("{path[folder.size..]}", copy bytes)))
}

test "whatever fails, the manifest is the old one or the whole new one" with scenarios {
  with_tool(() => {
    write_file("out", "old")
    check_all_or_nothing("mail --budget 1kB -o out")
  })
}

test "two runs at once don't mix their manifests" with scenarios {
  with_tool(() => {
    write_file("other", mail.lines()[0])
    check_concurrent("mail --budget 1kB -o out", "other --budget 1kB -o out")
  })
}

test "the manifest and the report match a slow model" (
  samples: List<Sample>,
  options: model.Options,
) with scenarios {
  with_tool(() => check_against_model(samples, options))
}

const trip = [
  entry("Archived,Opened,Trips/Lisbon,Receipts", "Message-ID: <a@x>", "Hotel", 1),
  entry("Sent,Trips/Lisbon", "Message-ID: <b@x>\nIn-Reply-To: <a@x>", "Thanks", 2),
  entry("Trash,Opened,Trips/Lisbon", "Message-ID: <c@x>\nIn-Reply-To: <b@x>", "Rate us", 3),
  entry("Drafts", "Message-ID: <d@x>\nIn-Reply-To: <a@x>", "Late", 4),
  entry("Inbox,Unread,Starred,Receipts", "Message-ID: <e@x>", "Bill", 5),
  entry("Archived,Unread,Café", "Message-ID: <f@x>", "Menu", 6),
  entry(
    "Sent,Café",
    "Message-ID: <g@x>\nIn-Reply-To: <f@x>",
    "A table for two, please, at eight",
    7,
  ),
]

const trip_report = """
  Mail      7 messages in 3 conversations
  Split     1 conversation, by drafts, trash or spam
  Keywords  1 of 1
  Space     622 B of 622 B, with 79 B for 1 copy
            A budget of 721 bytes would fit every copy.
  Maildir   8 files in 6 folders

  Label         Becomes              Complete  Found  Missing  Copies  Guests  Discarded
  Café          folder Café              100%      2        0       0       0          0
  Drafts        folder Drafts            100%      1        0       0       0          0
  Inbox         folder INBOX             100%      1        0       0       0          0
  Receipts      keyword Receipts         100%      2        0       0       0          0
  Sent          folder Sent               50%      1        1       1       0          0
  Starred       flag \\Flagged            100%      1        0       0       0          0
  Trash         folder Trash             100%      1        0       0       0          0
  Trips/Lisbon  folder Trips/Lisbon      100%      2        0       0       0          1

  """

test "an mbox is delivered once, and only if the budget holds it" with scenarios {
  with_tool(() => {
    write_file("mail", trip.join(""))
    before = all_files()
    expect run_command("mail --budget 542 --maildir Maildir")
      == refusal(1, "the budget is too small: the mail needs 543 bytes before any copies")
    expect all_files() == before

    command = "mail --budget 622 --keywords 1 --maildir Maildir -o out"
    expect run_command(command) == CommandResult { stdout: trip_report }
    delivered = all_files()
    expect delivered.keys().count(path => path.contains("/cur/")) == 8
    for (path, at) in [
      (".Trips.Lisbon/cur/1583139660.M1.refolder:2,Sa", 0),
      (".Trips.Lisbon/cur/1583139720.M2.refolder:2,S", 1),
      (".Sent/cur/1583139720.M3.refolder:2,S", 1),
      (".Trash/cur/1583139780.M4.refolder:2,S", 2),
      (".Drafts/cur/1583139840.M5.refolder:2,DS", 3),
      ("cur/1583139900.M6.refolder:2,Fa", 4),
      (".Caf&AOk-/cur/1583139960.M7.refolder:2,", 5),
      (".Caf&AOk-/cur/1583140020.M8.refolder:2,S", 6),
    ].map(((path, at)) => ("Maildir/{path}", at)) {
      expect read_file(path) == trip[at].cut('\n').1?.strip_suffix("\n")
    }

    expect read_file("Maildir/subscriptions") == "Caf&AOk-\nDrafts\nSent\nTrash\nTrips.Lisbon\n"
    expect read_file("Maildir/.Trips.Lisbon/dovecot-keywords") == "0 Receipts\n"
    expect run_command(command) == refusal(2, `--maildir needs a new folder, but "Maildir" exists`)
    expect all_files() == delivered
  })
}

test "a Maildir needs an mbox that's named, and at most 26 keywords" with scenarios {
  with_tool(() => {
    write_file("box", entry("Work"))
    write_file("empty", "")
    write_file("folder/box", entry("Work"))
    before = all_files()
    for source in ["mail", "empty", "folder", "-"] {
      expect run_command("{source} --budget 1kB --maildir M -o out", input: entry("Work"))
        == refusal(2, "--maildir needs an mbox in a regular file, given by its name")
    }

    expect run_command("box --budget 1kB --maildir M --keywords 27")
      == refusal(2, "a Maildir has at most 26 keywords: lower --keywords")
    expect all_files() == before
    expect run_command("box --budget 1kB --keywords 27").exit_code == 0
    expect run_command("box --budget 1kB --maildir M --keywords 26").stdout
      .contains("\nMaildir   1 file in 1 folder\n\n")
  })
}

const pair = entry("Inbox,Tax", body: "One") + entry("Work", body: "Two")

const move = "mail --budget 1kB --maildir M -o out"

fn with_pair(scene: fn()) {
  scenarios.run(main, autostart: false, files: [("mail", pair), ("out", "old")], scene)
}

test "whatever fails, the Maildir is whole or absent" with scenarios {
  with_pair(() => check_all_or_nothing("mail --budget 1kB --maildir M"))
}

test "of two runs at once, one makes the Maildir and its manifest" with scenarios {
  with_pair(() => {
    write_file("other", entry("Home"))
    check_concurrent(move, "other --budget 1kB --maildir M -o out", busy: ["busy"])
  })
}

test "a manifest that can't be saved leaves no Maildir" with scenarios {
  with_pair(() => {
    write_file("folder/file", "")
    before = all_files()
    run = run_command(
      "mail --budget 1kB --maildir M -o {each("missing/out", "folder", "M", "M/out", "mail")}"
    )
    expect run.exit_code == 2 and run.stdout == ""
    expect all_files() == before and not has_folder("M")
  })
}

test "a folder's name that's too long for the disk leaves nothing behind" with scenarios {
  with_pair(() => {
    before = all_files()
    run = run_command("{move} --rename Work={"w".repeat(300)}")
    expect run.exit_code == 2 and run.stdout == "" and run.stderr.contains("can't be written")
    expect all_files() == before and not has_folder("M")
  })
}

test "whichever write fails, there's both a Maildir and a manifest, or nothing new" with scenarios {
  with_pair(() => {
    expect run_command("mail --budget 1kB --maildir whole -o planned").exit_code == 0
    before = all_files()
    passing = each(0..=60)
    main_host().edit_disk(disk => { disk.failing_changes = [passing] })
    run = run_command(move)
    if passing == 60 { expect run.exit_code == 0 }  // So no write was left out.
    if run.exit_code == 0 {
      expect files_in("M") == files_in("whole") and read_file("out") == read_file("planned")
      return
    }

    expect run.exit_code == 2 and run.stdout == "" and not has_folder("M")
    expect all_files() == before
  })
}

test "a power cut leaves a whole Maildir or none, and no new manifest without it" with scenarios {
  with_pair(() => {
    expect run_command("mail --budget 1kB --maildir whole -o planned").exit_code == 0
    operation = each(1..=250)
    (_, cut) = sim.pause_at_file_operation(
      operation,
      1m,
      () => run_command(move),
      _ => main_host().power_loss(),
    )

    if operation == 250 { expect cut is none }  // So no operation was left out.
    if has_folder("M") { expect files_in("M") == files_in("whole") }
    expect read_file("out") == "old"
      or (read_file("out") == read_file("planned") and has_folder("M"))
  })
}

test "an mbox that changes before all its mail is written is refused" with scenarios {
  with_pair(() => {
    expect run_command("mail --budget 1kB --maildir whole").exit_code == 0
    before = all_files()
    changed =
      each(pair.replace("Two", "Six"), pair + entry("Late"), entry("Inbox,Tax", body: "One"))
    operation = each(1..=250)
    (run, was_due) = sim.pause_at_file_operation(
      operation,
      1m,
      () => run_command(move),
      _ => {
        write_file("mail", changed)
        files = all_files().keys().filter(path => not before.has(path))
        not files.is_empty() and files.count(path => path.contains("cur/")) < 2
      },
    )

    if operation == 250 { expect was_due is none }  // So no operation was left out.
    if run.exit_code == 0 {
      expect was_due != true
      return
    }

    expect run.exit_code == 2 and run.stdout == "" and not has_folder("M")
    write_file("mail", pair)
    expect all_files() == before
  })
}

test "a folder that appears during the run is left as it is" with scenarios {
  with_pair(() => {
    (run, was_first) = sim.pause_at_file_operation(
      each(1..=250),
      1m,
      () => run_command(move),
      _ => {
        if has_folder("M") { return false }
        write_file("M/theirs", "x")
        true
      },
    )

    if was_first != true { return }
    expect run.exit_code == 2 and run.stdout == "" and read_file("out") == "old"
    expect all_files().keys().sorted() == ["M/theirs", "mail", "out"]
  })
}

test "an mbox's Maildir, manifest and report match a slow model" (
  first: Posted,
  others: List<Posted>,
  options: model.Options,
) with scenarios {
  with_tool(() => check_mbox_against_model([first] + others, options))
}

test "a manifest that can't take its name at the very end leaves a whole Maildir, and says so"
    with scenarios {
  with_pair(() => {
    expect run_command("mail --budget 1kB --maildir whole").exit_code == 0
    (run, was_blocked) = sim.pause_at_file_operation(
      each(1..=250),
      1m,
      () => run_command("mail --budget 1kB --maildir M -o late"),
      _ => {
        if not has_folder("M") or read_file("late") is not none { return false }
        write_file("late/file", "")
        true
      },
    )

    expect files_in("M") == files_in("whole")
    expect run.exit_code == if was_blocked == true { 2 } else { 0 }
    expect run.stderr.contains("the Maildir is whole") == (was_blocked == true)
  })
}

test "a message that's written in pieces arrives whole, and so do its copy and the next"
    with scenarios {
  with_tool(() => {
    size = each(piece_bytes, piece_bytes + 1, 2 * piece_bytes)
    header = "X-Gmail-Labels: Inbox,Sent\n\n"
    body = "0123456".repeat(size / 7).first_bytes(size - header.size - 1)
    write_file("mail", entry("Inbox,Sent", body: body) + entry("Work"))
    expect run_command("mail --budget 1GB --maildir M").exit_code == 0
    for path in ["M/cur/1583139660.M1.refolder:2,S", "M/.Sent/cur/1583139660.M2.refolder:2,S"] {
      expect read_file(path) == "{header}{body}\n"
    }

    expect read_file("M/.Work/cur/1583139660.M3.refolder:2,S") == "X-Gmail-Labels: Work\n\nHi\n"
  })
}
