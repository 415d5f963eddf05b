// The option --complete.
import server/scenarios { CommandResult, read_file, run_command, write_file }
import /src/helpers { completeness_refusal, entry, refusal }
import /src/main { all_files, export_of, has_folder, with_tool }

const house_mail = [
  `{"id":"quote","size":20,"read":true,"labels":["House","Inbox"]}`,
  `{"id":"contract","size":100,"read":true,"labels":["House","Sent"],"in_reply_to":"quote"}`,
  `{"id":"thanks","size":10,"read":true,"labels":["House","Sent"],"in_reply_to":"contract"}`,
  `{"id":"party","size":30,"read":true,"labels":["Family","Inbox"]}`,
  `{"id":"yes","size":15,"read":true,"labels":["Family","Sent"],"in_reply_to":"party"}`,
].join("\n")

const small_first_report = """
  Mail      5 messages in 2 conversations
  Split     0 conversations, by drafts, trash or spam
  Keywords  0 of 0
  Space     250 B of 320 B, with 75 B for 4 copies
            A budget of 350 bytes would fit every copy.

  Label   Becomes        Complete  Found  Missing  Copies  Guests  Discarded
  Family  folder Family      100%      2        0       0       0          0
  House   folder House       100%      3        0       0       0          0
  Inbox   folder INBOX       100%      2        0       2       0          0
  Sent    folder Sent         66%      2        1       2       0          0

  """

const sent_first_report = """
  Mail      5 messages in 2 conversations
  Split     0 conversations, by drafts, trash or spam
  Keywords  0 of 0
  Space     320 B of 320 B, with 145 B for 4 copies
            A budget of 350 bytes would fit every copy.

  Label   Becomes        Complete  Found  Missing  Copies  Guests  Discarded
  Family  folder Family      100%      2        0       0       0          0
  House   folder House       100%      3        0       0       0          0
  Inbox   folder INBOX        50%      1        1       1       0          0
  Sent    folder Sent        100%      3        0       3       0          0

  """

test "a complete label gets its largest copy, and the others share what's left" with scenarios {
  with_tool(() => {
    write_file("mail", house_mail)
    command = "mail --budget 320 --keywords 0"
    expect run_command(command) == CommandResult { stdout: small_first_report }
    expect run_command("{command} --complete Sent") == CommandResult { stdout: sent_first_report }
  })
}

const tax_mail = [
  `{"id":"a","size":50,"read":true,"labels":["Work","Steuer"]}`,
  `{"id":"b","size":10,"read":true,"labels":["Work"],"in_reply_to":"a"}`,
  `{"id":"c","size":60,"read":true,"labels":["House","Tax"]}`,
  `{"id":"d","size":40,"read":true,"labels":["House","[Gmail]/Sent Mail"],"in_reply_to":"c"}`,
  `{"id":"e","size":5,"read":true,"labels":["House","Inbox"],"in_reply_to":"d"}`,
  `{"id":"f","size":8,"read":true,"labels":["Work","Receipts"],"in_reply_to":"b"}`,
  `{"id":"g","size":7,"read":true,"labels":["House","Receipts"],"in_reply_to":"e"}`,
].join("\n")

const two_complete_report = """
  Mail      7 messages in 2 conversations
  Split     0 conversations, by drafts, trash or spam
  Keywords  1 of 1
  Space     330 B of 333 B, with 150 B for 3 copies
            A budget of 335 bytes would fit every copy.

  Label     Becomes           Complete  Found  Missing  Copies  Guests  Discarded
  House     folder House          100%      4        0       0       0          0
  Inbox     folder INBOX            0%      0        1       0       0          0
  Receipts  keyword Receipts      100%      2        0       0       0          0
  Sent      folder Sent           100%      1        0       1       0          0
  Tax       folder Tax            100%      2        0       2       0          0
  Work      folder Work           100%      3        0       0       0          0

  """

test "a complete label can be renamed, respelled, named twice and named as a folder"
    with scenarios {
  with_tool(() => {
    write_file("mail", tax_mail)
    options =
      "--rename Steuer=Tax --as-folder Tax --complete steuer --complete SENT --complete Sent"
    expect run_command("mail --budget 333 --keywords 1 {options}")
      == CommandResult { stdout: two_complete_report }
  })
}

const shelved_mail = [
  `{"id":"a","size":10,"read":true,"labels":["Work"]}`,
  `{"id":"b","size":30,"read":true,"labels":["Work","Tax"],"in_reply_to":"a"}`,
  `{"id":"c","size":20,"read":true,"labels":["Drafts","Tax"],"in_reply_to":"b"}`,
  `{"id":"d","size":70,"read":true,"labels":["Trash","Tax"],"in_reply_to":"b"}`,
  `{"id":"e","size":80,"read":true,"labels":["Spam","Tax"]}`,
  `{"id":"f","size":5,"read":true,"labels":["Work","Inbox"],"in_reply_to":"a"}`,
].join("\n")

const shelved_report = """
  Mail      6 messages in 2 conversations
  Split     1 conversation, by drafts, trash or spam
  Keywords  1 of 5
  Space     265 B of 268 B, with 50 B for 2 copies

  Label   Becomes        Complete  Found  Missing  Copies  Guests  Discarded
  Drafts  folder Drafts      100%      1        0       0       0          0
  Inbox   folder INBOX       100%      1        0       0       2          0
  Spam    folder Junk        100%      1        0       0       0          0
  Tax     folder Tax         100%      2        0       2       0          2
  Trash   folder Trash       100%      1        0       0       0          0
  Work    keyword Work       100%      3        0       0       0          0

  """

test "a complete label gets a copy of a draft, but none of trash or spam" with scenarios {
  with_tool(() => {
    write_file("mail", shelved_mail)
    fixed = each("", "--complete Trash --complete Spam --complete Drafts")
    expect run_command("mail --budget 268 --complete Tax {fixed}")
      == CommandResult { stdout: shelved_report }
  })
}

const important_report = """
  Mail      3 messages in 1 conversation
  Split     0 conversations, by drafts, trash or spam
  Keywords  0 of 0
  Space     376 B of 396 B, with 122 B for 1 copy
            A budget of 445 bytes would fit every copy.
  Maildir   4 files in 2 folders

  Label             Becomes           Complete  Found  Missing  Copies  Guests  Discarded
  Category Updates  dropped                 0%      0        1       0       0          0
  House             folder House          100%      3        0       0       0          0
  Important         folder Important      100%      1        0       1       0          0
  Sent              folder Sent             0%      0        1       0       0          0

  """

test "Important isn't dropped if it has to be complete, and its copy is delivered" with scenarios {
  with_tool(() => {
    entries = [
      entry("Archived,Opened,House", "Message-ID: <a@x>", "Quote", 1),
      entry("Sent,House", "Message-ID: <b@x>\nIn-Reply-To: <a@x>", "Yes", 2),
      entry(
        "Important,Unread,House,Category Updates",
        "Message-ID: <c@x>\nIn-Reply-To: <b@x>",
        "Here is the signed contract",
        3,
      ),
    ]
    write_file("mail", entries.join(""))
    command = "mail --keywords 0 --complete Important --maildir Maildir"
    before = all_files()
    expect run_command("{command} --budget 375 -o out") == completeness_refusal(254, 376)
    expect all_files() == before and not has_folder("Maildir")

    expect run_command("{command} --budget 396") == CommandResult { stdout: important_report }
    expect read_file("Maildir/.Important/cur/1583139780.M4.refolder:2,")
      == entries[2].cut('\n').1?.strip_suffix("\n")
  })
}

test "a label that can't be a folder can't be complete" with scenarios {
  with_tool(() => {
    write_file("house", house_mail)
    expect run_command("house --budget 900 --complete Taxes")
      == refusal(2, `no message has the label "Taxes"`)
    expect run_command("house --budget 900 {each("--as-keyword", "--drop")} House --complete House")
      == refusal(2, `"House" can only become one thing`)
    expect run_command("mail --budget 900 --complete Starred")
      == refusal(2, `"Starred" has a fixed meaning on the server`)
  })
}

test "a budget that can't hold a complete label is refused, with the one that would"
    with scenarios {
  with_tool(() => {
    write_file("mail", house_mail)
    write_file("out", "old")
    command = "mail --keywords 0 --complete Sent -o out"
    expect run_command("{command} --budget {each(0, 174, 175, 299)}")
      == completeness_refusal(175, 300)
    expect read_file("out") == "old"
    expect run_command("{command} --budget 300").stdout.contains("300 B of 300 B")

    write_file("mail", house_mail.lines()[..3].join("\n"))
    expect run_command("{command} --budget 239") == completeness_refusal(130, 240)
  })
}

test "a budget isn't refused if a leftover keyword brings a complete label's mail home"
    with scenarios {
  with_tool(() => {
    // Work is the rarer label, so the first message lives there until Work is a keyword.
    write_file("mail", export_of(["Work,Tax", "Work", "Work", "Tax", "Tax", "Tax"]))
    expect run_command("mail --budget 70 --complete Tax").stdout.contains("Keywords  0 of 5")
    expect run_command("mail --budget 60 --complete Tax --keywords 0")
      == completeness_refusal(60, 70)

    run = run_command("mail --budget 60 --complete Tax")
    expect run.exit_code == 0 and run == run_command("mail --budget 60 --as-folder Tax")
  })
}
