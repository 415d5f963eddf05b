// Reading an mbox: its labels, repeated entries, stray `From ` lines and a cut-off end.
import json
import server/scenarios { CommandResult, read_file, run_command, write_file }
import /src/helpers { all_read_warning, cut_off_warning, entry, refusal, stray_refusal }
import /src/main { all_files, export_of, has_folder, row_of, with_tool }
import /src/manifest

const takeout_report = """
  Mail      4 messages in 3 conversations
  Split     0 conversations, by drafts, trash or spam
  Keywords  0 of 5
  Space     433 B of 900 B, with 81 B for 1 copy

  Label              Becomes         Complete  Found  Missing  Copies  Guests  Discarded
  Archive            folder Archive         -      0        0       0       1          0
  Category Personal  dropped               0%      0        1       0       0          0
  Category Updates   dropped               0%      0        1       0       0          0
  House              folder House        100%      2        0       0       0          0
  Important          dropped               0%      0        1       0       0          0
  Inbox              folder INBOX        100%      1        0       0       0          0
  Sent               folder Sent         100%      1        0       1       0          0
  Starred            flag \\Flagged       100%      1        0       0       0          0

  """

test "an mbox is planned without Gmail's own labels" with scenarios {
  with_tool(() => {
    entries = [
      entry(
        "Archived,Important,Opened,Category Personal,House",
        "Message-ID: <a@x>",
        "Quote\n>From the roofer\n>>From before",
      ),
      entry("Sent,Opened,House", "Message-ID: <b@x>\nIn-Reply-To: <a@x>", "Yes", 2),
      entry("Archived,Unread,Category Updates", "Message-ID: <c@x>", "Parcel", 3),
      entry("Inbox,Unread,Starred", "Message-ID: <d@x>", "Hello", 4),
    ]
    write_file("mail", entries.join("").replace("\n", "\r\n"))
    expect run_command("mail --budget 900") == CommandResult { stdout: takeout_report }
  })
}

const chosen_report = """
  Mail      3 messages in 2 conversations
  Split     0 conversations, by drafts, trash or spam
  Keywords  2 of 5
  Space     263 B of 900 B, with 0 B for 0 copies

  Label            Becomes                 Complete  Found  Missing  Copies  Guests  Discarded
  Café             folder Café                 100%      1        0       0       1          0
  Category Social  dropped                       0%      0        1       0       0          0
  Category theory  folder Category theory      100%      1        0       0       0          0
  Important        keyword Important           100%      1        0       0       0          0
  Tax, old         keyword Tax__old            100%      1        0       0       0          0

  """

test "a piped mbox has its labels decoded, and Gmail's own can be kept" with scenarios {
  with_tool(() => {
    input = """
      From 1601@xxx Mon Mar 02 09:01:00 +0000 2020
      X-Gmail-Labels: Ungelesen,"Tax, old",
       Important,,Category theory
      Message-ID: <a@x>
      X-Gmail-Labels: Trash

      One

      From 1602@xxx Mon Mar 02 09:02:00 +0000 2020
      x-gmail-labels: =?UTF-8?Q?Caf=C3=A9,OPENED,Category_Social?=
      Message-ID: <b@x>

      Two

      From 1603@xxx Mon Mar 02 09:03:00 +0000 2020
      Message-ID: <c@x>
      References: <gone@x>
      \t<b@x>

      X-Gmail-Labels: Spam


      """
    options = "--rename Ungelesen=Unread --as-keyword Important --as-folder 'Category theory'"
    expect run_command("- --budget 900 {options}", input: input)
      == CommandResult { stdout: chosen_report }
  })
}

test "Gmail's own labels go by their new names, and only in an mbox" with scenarios {
  with_tool(() => {
    write_file("mail", entry("IMPORTANT,Kategorie A,Category"))
    renames = "--keywords 0 --rename Important=Vital --rename 'Kategorie A=category a'"
    expect row_of("IMPORTANT", "") == "IMPORTANT dropped 0% 0 1 0 0 0"
    expect row_of("Vital", renames) == "Vital folder Vital 100% 1 0 1 0 0"
    expect row_of("category a", renames) == "category a dropped 0% 0 1 0 0 0"
    expect row_of("Category", renames) == "Category folder Category 100% 1 0 0 0 0"

    write_file("mail", export_of(["Important", "Unread"]))
    name = each("Important", "Unread")
    expect row_of(name, "") == "{name} folder {name} 100% 1 0 0 0 0"
  })
}

const later_report = """
  Mail      2 messages in 2 conversations
  Split     0 conversations, by drafts, trash or spam
  Keywords  0 of 0
  Space     99 B of 900 B, with 33 B for 1 copy

  Label  Becomes       Complete  Found  Missing  Copies  Guests  Discarded
  Inbox  folder INBOX      100%      2        0       1       0          0
  Later  folder Later      100%      1        0       0       0          0

  """

test "Unread and Opened can be renamed, and unread mail stays unread" with scenarios {
  with_tool(() => {
    write_file("mail", entry("Inbox,Unread") + entry("Inbox,Opened", body: "Ho", minute: 2))
    renames = "--rename Unread=Later --rename Opened=Archived"
    expect run_command("mail --budget 900 --keywords 0 {renames}")
      == CommandResult { stdout: later_report }
  })
}

const german_report = """
  Mail      3 messages in 2 conversations
  Split     0 conversations, by drafts, trash or spam
  Keywords  0 of 0
  Space     362 B of 900 B, with 137 B for 2 copies

  Label       Becomes            Complete  Found  Missing  Copies  Guests  Discarded
  Inbox       folder INBOX           100%      2        0       2       0          0
  Papierkorb  folder Papierkorb      100%      1        0       0       1          0
  Ungelesen   folder Ungelesen       100%      1        0       0       0          0

  """

const translated_report = """
  Mail      3 messages in 2 conversations
  Split     1 conversation, by drafts, trash or spam
  Keywords  0 of 0
  Space     225 B of 900 B, with 0 B for 0 copies

  Label  Becomes       Complete  Found  Missing  Copies  Guests  Discarded
  Inbox  folder INBOX      100%      2        0       0       0          0
  Trash  folder Trash      100%      1        0       0       0          0

  """

test "an export in German gets a warning until its unread label is renamed" with scenarios {
  with_tool(() => {
    entries = [
      entry("Posteingang,Ungelesen", "Message-ID: <a@x>", "Rechnung", 1),
      entry("Posteingang,Geöffnet", "Message-ID: <b@x>", "Hallo", 2),
      entry("Papierkorb,Geöffnet", "Message-ID: <c@x>\nIn-Reply-To: <b@x>", "Werbung", 3),
    ]
    write_file("mail", entries.join("").replace("\n", "\r\n"))
    command = "mail --budget 900 --keywords 0 --rename Posteingang=Inbox --rename Geöffnet=Opened"
    expect run_command(command) == CommandResult { stdout: german_report, stderr: all_read_warning }
    expect run_command("{command} --rename Ungelesen=Unread --rename Papierkorb=Trash")
      == CommandResult { stdout: translated_report }
  })
}

test "an mbox that has no labels in any header is refused" with scenarios {
  with_tool(() => {
    write_file(
      "mail",
      "From 1601@xxx Mon Mar 02 09:01:00 +0000 2020\n"
        + "Message-ID: <a@x>\nStatus: O\n\nX-Gmail-Labels: Inbox\n\n",
    )
    expect run_command("mail --budget 900 -o out")
      == refusal(1, "no message in the mbox has the field X-Gmail-Labels")
    expect read_file("out") is none
    expect run_command("- --budget 900", input: entry("")).exit_code == 0
  })
}

const twins_report = """
  Mail      5 messages in 3 conversations
  Split     1 conversation, by drafts, trash or spam
  Keywords  0 of 5
  Space     200 B of 900 B, with 0 B for 0 copies

  Label  Becomes       Complete  Found  Missing  Copies  Guests  Discarded
  Inbox  folder INBOX      100%      2        0       0       0          0
  Notes  folder Notes      100%      2        0       0       0          0
  Trash  folder Trash      100%      1        0       0       0          0

  """

test "entries of an mbox are one message only if they give the same bytes" with scenarios {
  with_tool(() => {
    id = "Message-ID: <a@x>"
    entries = [
      entry("Inbox", id, "Pay 10", 1),
      entry("Inbox", id, "Pay 10", 2),
      entry("Inbox", id, "Pay 99", 3),
      entry("Trash", id, "Pay 10", 4),
      entry("Notes", "", "Milk", 5),
      entry("Notes", "", "Eggs", 6),
      entry("Notes", "", "Milk", 7),
    ]
    write_file("mail", entries.join(""))
    expect run_command("mail --budget 900 -o out")
      == CommandResult { stdout: twins_report, stderr: all_read_warning }
    saved = read_file("out") else panic("no manifest")
    expect saved.lines().map(line => json.decode_strict<manifest.Filing>(line).id)
      == ["<a@x>", "<a@x>#3", "<a@x>#4", "#5", "#6"]
  })
}

const unquoted_mbox = """
  From 1601@xxx Mon Mar 02 09:01:00 +0000 2020
  X-Gmail-Labels: Inbox,Unread
  Message-ID: <a@x>

  Hello

  From 1602@xxx Mon Mar 02 09:02:00 +0000 2020
  X-Gmail-Labels: Shops,Opened
  Message-ID: <b@x>

  Dear customer,
  From 9:00 until 17:00 in 2020 we are open
  Bye

  From 1603@xxx Mon Mar 02 09:03:00 +0000 2020
  Message-ID: <c@x>

  No labels

  From joe@example.com Mon Mar  2 09:04:00 2020
  X-Gmail-Labels: Work
  Message-ID: <d@x>

  My patch:

  From 3f2a9c Mon Sep 17 00:00:00 2001
  Subject: [PATCH] Fix it

  diff


  """

const quoted_report = """
  Mail      4 messages in 4 conversations
  Split     0 conversations, by drafts, trash or spam
  Keywords  0 of 5
  Space     310 B of 900 B, with 0 B for 0 copies
  Maildir   4 files in 4 folders

  Label    Becomes         Complete  Found  Missing  Copies  Guests  Discarded
  Archive  folder Archive         -      0        0       0       1          0
  Inbox    folder INBOX        100%      1        0       0       0          0
  Shops    folder Shops        100%      1        0       0       0          0
  Work     folder Work         100%      1        0       0       0          0

  """

test "a line of text that would cut its message in two is refused until it's quoted"
    with scenarios {
  with_tool(() => {
    command = "mail --budget 900 --maildir Maildir -o out"
    write_file("mail", unquoted_mbox)
    before = all_files()
    expect run_command(command) == stray_refusal("lines 12, 26")
    expect all_files() == before and not has_folder("Maildir")

    write_file("mail", unquoted_mbox.replace("From 9", ">From 9").replace("From 3", ">From 3"))
    expect run_command(command) == CommandResult { stdout: quoted_report }
  })
}

// Between an empty line and a header field, each of these starts an entry.
table Opening  | text: Str                                      | is_takeouts: Bool {
  takeout      | "From 1601@xxx Mon Mar 02 09:01:00 +0000 2020" | true
  undated      | "From 7@xxx "                                  | true
  no_space     | "From 7@xxx"                                   | false
  no_digits    | "From @xxx Mon Mar 02 09:01:00 +0000 2020"     | false
  not_digits   | "From 7a@xxx Mon Mar 02 09:01:00 +0000 2020"   | false
  other_host   | "From 7@xxx.org Mon Mar 02 09:01:00 2020"      | false
  not_at_start | "From  7@xxx Mon Mar 02 09:01:00 +0000 2020"   | false
  patch        | "From 3f2a9c Mon Sep 17 00:00:00 2001"         | false
  sentence     | "From our website"                             | false
}

// There are few, so that entries often give the same bytes.
table Content   | text: Str                                  | has_labels: Bool {
  labeled       | "X-Gmail-Labels: Inbox\n\nHi\nFrom me\n"   | true
  empty_labels  | "To: me\nx-gmail-labels:\n"                | true
  unlabeled     | "https://example.com\n"                    | false
  labels_inside | "Subject: Hi\n\nX-Gmail-Labels: Inbox\n\n" | false
}

test "only the first entry, Takeout's and those with labels are planned, and the rest are named" (
  first: (Opening, Content),
  others: List<(Opening, Content)>,
  has_cr: Bool,
) with scenarios {
  with_tool(() => {
    drawn = [first] + others
    newline = if has_cr { "\r\n" } else { "\n" }
    var file = "", mended = "", strays = List<Text>()
    for at, (opening, content) in drawn {
      if at > 0 and not opening.is_takeouts and not content.has_labels {
        strays.push("{file.lines().size + 1}")
        mended.add(">")
      }

      piece = "{opening.text}\n{content.text}\n".replace("\n", newline)
      file.add(piece)
      mended.add(piece)
    }

    run = run_command("- --budget 1GB -o out", input: file)
    if not drawn.any(((_, content)) => content.has_labels) {
      expect run == refusal(1, "no message in the mbox has the field X-Gmail-Labels")
    } else if not strays.is_empty() {
      noun = if strays.size == 1 { "line" } else { "lines" }
      expect run == stray_refusal("{noun} {strays.join(", ")}") and read_file("out") is none
      expect run_command("- --budget 1GB", input: mended).exit_code == 0
    } else {
      expect run.exit_code == 0
    }
  })
}

test "the refusal gives every such line, however many" with scenarios {
  with_tool(() => {
    numbers = List.filled_by(2000, at => "{at + 6}").join(", ")
    expect run_command(
      "- --budget 1kB",
      input: entry("Unread") + "From a@b.c\n".repeat(2000) + "\n",
    ) == stray_refusal("lines {numbers}")
  })
}

const cut_off_report = """
  Mail      2 messages in 2 conversations
  Split     0 conversations, by drafts, trash or spam
  Keywords  0 of 5
  Space     118 B of 900 B, with 0 B for 0 copies

  Label  Becomes       Complete  Found  Missing  Copies  Guests  Discarded
  House  folder House      100%      1        0       0       0          0
  Inbox  folder INBOX      100%      1        0       0       0          0

  """

test "an mbox that stops in the middle of a line is planned, with a warning" with scenarios {
  with_tool(() => {
    input = entry("Inbox,Unread", "Message-ID: <a@x>", "Hello", 1)
      + entry("House,Opened", "Message-ID: <b@x>", "The roof will co", 2).trim_end()
    expect run_command("- --budget 900", input: input)
      == CommandResult { stdout: cut_off_report, stderr: cut_off_warning }
  })
}

test "only the last entry's empty line says whether an mbox is whole" with scenarios {
  with_tool(() => {
    input = entry("Unread").trim_end() + "\n" + entry("Work")
    expect run_command("- --budget 1kB", input: input).stderr == ""
  })
}

test "wherever an mbox is cut, there's one warning unless that's just after an empty line"
    with scenarios {
  with_tool(() => {
    // The second entry repeats the first, so it adds no message once it's whole.
    first = entry("Unread").replace("\n", each("\n", "\r\n"))
    second = entry("Unread").replace("\n", each("\n", "\r\n"))
    for size in 0..=second.size {
      input = first + second[..size]
      is_whole = input.ends_with("\n") and input.lines().last() == ""
      run = run_command("- --budget 1kB", input: input)
      expect run.stderr.count(cut_off_warning) == if is_whole { 0 } else { 1 }

      // These are enough to start an entry, but too little to be Takeout's line.
      is_stray =
        second[..size] is "From " | "From 1601@" | "From 1601@x" | "From 1601@xx" | "From 1601@xxx"
      expect run.exit_code == if is_stray { 1 } else { 0 }
    }
  })
}

test "an mbox that's cut inside a From line gets the warning, and then the refusal" with scenarios {
  with_tool(() => {
    expect run_command("- --budget 900", input: entry("Inbox,Unread") + "From 1602@x")
      == CommandResult { exit_code: 1, stderr: cut_off_warning + stray_refusal("line 6").stderr }
  })
}
