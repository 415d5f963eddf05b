// Delivering an mbox to a Maildir. failures.tests has the deliveries that go wrong.
import server/scenarios { CommandResult, read_file, run_command, write_file }
import /src/helpers { entry, refusal }
import /src/main { all_files, has_folder, piece_bytes, with_tool }

const trip = [
  entry("Archived,Opened,Trips/Lisbon,Receipts", "Message-ID: <a@x>", "Hotel", 1),
  entry("Sent,Trips/Lisbon", "Message-ID: <b@x>\nIn-Reply-To: <a@x>", "Thanks", 2),
  entry("Trash,Opened,Trips/Lisbon", "Message-ID: <c@x>\nIn-Reply-To: <b@x>", "Rate us", 3),
  entry("Drafts", "Message-ID: <d@x>\nIn-Reply-To: <a@x>", "Late", 4),
  entry("Inbox,Unread,Starred,Receipts", "Message-ID: <e@x>", "Bill", 5),
  entry("Archived,Unread,Café", "Message-ID: <f@x>", "Menu", 6),
  entry(
    "Sent,Café",
    "Message-ID: <g@x>\nIn-Reply-To: <f@x>",
    "A table for two, please, at eight",
    7,
  ),
]

const trip_report = """
  Mail      7 messages in 3 conversations
  Split     1 conversation, by drafts, trash or spam
  Keywords  1 of 1
  Space     622 B of 622 B, with 79 B for 1 copy
            A budget of 721 bytes would fit every copy.
  Maildir   8 files in 6 folders

  Label         Becomes              Complete  Found  Missing  Copies  Guests  Discarded
  Café          folder Café              100%      2        0       0       0          0
  Drafts        folder Drafts            100%      1        0       0       0          0
  Inbox         folder INBOX             100%      1        0       0       0          0
  Receipts      keyword Receipts         100%      2        0       0       0          0
  Sent          folder Sent               50%      1        1       1       0          0
  Starred       flag \\Flagged            100%      1        0       0       0          0
  Trash         folder Trash             100%      1        0       0       0          0
  Trips/Lisbon  folder Trips/Lisbon      100%      2        0       0       0          1

  """

test "an mbox is delivered once, and only if the budget holds it" with scenarios {
  with_tool(() => {
    write_file("mail", trip.join(""))
    before = all_files()
    expect run_command("mail --budget 542 --maildir Maildir")
      == refusal(1, "the budget is too small: the mail needs 543 bytes before any copies")
    expect all_files() == before

    command = "mail --budget 622 --keywords 1 --maildir Maildir -o out"
    expect run_command(command) == CommandResult { stdout: trip_report }
    delivered = all_files()
    expect delivered.keys().count(path => path.contains("/cur/")) == 8
    for (path, at) in [
      (".Trips.Lisbon/cur/1583139660.M1.refolder:2,Sa", 0),
      (".Trips.Lisbon/cur/1583139720.M2.refolder:2,S", 1),
      (".Sent/cur/1583139720.M3.refolder:2,S", 1),
      (".Trash/cur/1583139780.M4.refolder:2,S", 2),
      (".Drafts/cur/1583139840.M5.refolder:2,DS", 3),
      ("cur/1583139900.M6.refolder:2,Fa", 4),
      (".Caf&AOk-/cur/1583139960.M7.refolder:2,", 5),
      (".Caf&AOk-/cur/1583140020.M8.refolder:2,S", 6),
    ].map(((path, at)) => ("Maildir/{path}", at)) {
      expect read_file(path) == trip[at].cut('\n').1?.strip_suffix("\n")
    }

    expect read_file("Maildir/subscriptions") == "Caf&AOk-\nDrafts\nSent\nTrash\nTrips.Lisbon\n"
    expect read_file("Maildir/.Trips.Lisbon/dovecot-keywords") == "0 Receipts\n"
    expect run_command(command) == refusal(2, `--maildir needs a new folder, but "Maildir" exists`)
    expect all_files() == delivered
  })
}

test "a Maildir needs an mbox that's named, and at most 26 keywords" with scenarios {
  with_tool(() => {
    write_file("box", entry("Work"))
    write_file("empty", "")
    write_file("folder/box", entry("Work"))
    before = all_files()
    for source in ["mail", "empty", "folder", "-"] {
      expect run_command("{source} --budget 1kB --maildir M -o out", input: entry("Work"))
        == refusal(2, "--maildir needs an mbox in a regular file, given by its name")
    }

    expect run_command("box --budget 1kB --maildir M --keywords 27")
      == refusal(2, "a Maildir has at most 26 keywords: lower --keywords")
    expect all_files() == before
    expect run_command("box --budget 1kB --keywords 27").exit_code == 0
    expect run_command("box --budget 1kB --maildir M --keywords 26").stdout
      .contains("\nMaildir   1 file in 1 folder\n\n")
  })
}

test "a manifest inside the Maildir is refused" with scenarios {
  with_tool(() => {
    write_file("mail", entry("Inbox,Unread") + entry("Inbox,Opened", body: "Ho", minute: 2))
    before = all_files()
    expect run_command("mail --budget 900 --maildir Maildir -o Maildir/plan")
      == refusal(2, "the manifest has to be outside the Maildir")
    expect all_files() == before and not has_folder("Maildir")
  })
}

test "a message that's written in pieces arrives whole, and so do its copy and the next"
    with scenarios {
  with_tool(() => {
    size = each(piece_bytes, piece_bytes + 1, 2 * piece_bytes)
    header = "X-Gmail-Labels: Inbox,Sent\n\n"
    body = "0123456".repeat(size / 7).first_bytes(size - header.size - 1)
    write_file("mail", entry("Inbox,Sent", body: body) + entry("Work"))
    expect run_command("mail --budget 1GB --maildir M").exit_code == 0
    for path in ["M/cur/1583139660.M1.refolder:2,S", "M/.Sent/cur/1583139660.M2.refolder:2,S"] {
      expect read_file(path) == "{header}{body}\n"
    }

    expect read_file("M/.Work/cur/1583139660.M3.refolder:2,S") == "X-Gmail-Labels: Work\n\nHi\n"
  })
}
