// Renaming a label, and choosing what it becomes.
import server/scenarios { CommandResult, read_file, run_command, write_file }
import /src/helpers { refusal }
import /src/main { export_of, row_of, with_tool }

test "the user may choose what a label becomes" with scenarios {
  with_tool(() => {
    expect row_of("Tax 2026", "--as-folder 'tax 2026'") == "Tax 2026 folder Tax 2026 100% 1 0 0 1 0"
    expect row_of("Sent", "--as-keyword Sent") == "Sent keyword Sent 100% 1 0 0 0 0"
    expect row_of("Work", "--drop Work") == "Work dropped 0% 0 2 0 0 1"
  })
}

test "a choice that can't be followed is refused" with scenarios {
  with_tool(() => {
    expect run_command("mail --budget 1kB --drop Wrok")
      == refusal(2, `no message has the label "Wrok"`)
    expect run_command("mail --budget 1kB --drop Trash")
      == refusal(2, `"Trash" has a fixed meaning on the server`)
    expect run_command("mail --budget 1kB --as-folder Work --drop work")
      == refusal(2, `"work" can only become one thing`)
    expect run_command("mail --budget 1kB --keywords 0 --as-keyword Work")
      == refusal(2, "--as-keyword names more labels than --keywords allows")
  })
}

test "a label can be renamed, if it exists and gets one new name" with scenarios {
  with_tool(() => {
    expect row_of("Job", "--rename Work=Job") == "Job folder Job 100% 2 0 0 0 1"
    expect run_command("mail --budget 1kB --rename Wrok=Job")
      == refusal(2, `no message has the label "Wrok"`)
    expect run_command("mail --budget 1kB --rename {each("Work=", "Work=A --rename Work=B")}")
      == refusal(2, `--rename needs exactly one new name for "Work"`)
  })
}

const archived_mail = [
  `{"id":"a","size":1,"read":true,"labels":["Archive","Work"]}`,
  `{"id":"b","size":1,"read":true,"labels":["Archive"]}`,
  `{"id":"c","size":1,"read":true,"labels":[]}`,
].join("\n")

test "mail with no other folder lives in Archive, even if that label is dropped" with scenarios {
  with_tool(() => {
    write_file("mail", archived_mail)
    expect row_of("Archive", "--drop Archive -o out") == "Archive dropped 50% 1 1 0 1 0"
    expect read_file("out")
      == [
        `{"id":"a","size":1,"read":true,"flagged":false,"home":"Work","copies":[],"keywords":[]}`,
        `{"id":"b","size":1,"read":true,"flagged":false,"home":"Archive","copies":[],"keywords":[]}`,
        `{"id":"c","size":1,"read":true,"flagged":false,"home":"Archive","copies":[],"keywords":[]}`,
        "",
      ].join("\n")
  })
}

test "mail with no other folder lives in Archive, even if that label is a keyword" with scenarios {
  with_tool(() => {
    write_file("mail", archived_mail)
    expect row_of("Archive", "--as-keyword Archive -o out")
      == "Archive keyword Archive 100% 2 0 0 1 0"
    expect read_file("out")
      == [
        `{"id":"a","size":1,"read":true,"flagged":false,"home":"Work","copies":[],"keywords":["Archive"]}`,
        `{"id":"b","size":1,"read":true,"flagged":false,"home":"Archive","copies":[],"keywords":["Archive"]}`,
        `{"id":"c","size":1,"read":true,"flagged":false,"home":"Archive","copies":[],"keywords":[]}`,
        "",
      ].join("\n")
  })
}

const respelled_report = """
  Mail      6 messages in 6 conversations
  Split     0 conversations, by drafts, trash or spam
  Keywords  1 of 5
  Space     60 B of 60 B, with 0 B for 0 copies

  Label       Becomes             Complete  Found  Missing  Copies  Guests  Discarded
  a.b         folder a_b_2            100%      1        0       0       0          0
  a_b         folder a_b              100%      1        0       0       0          0
  Archive     dropped                 100%      1        0       0       0          0
  Inbox       folder INBOX            100%      2        0       0       0          0
  Jünk        keyword Junk_2          100%      1        0       0       0          0
  Trash/Keep  folder _Trash/Keep      100%      1        0       0       0          0

  """

test "the report gives the names that labels get on the server, beside a dropped Archive"
    with scenarios {
  with_tool(() => {
    write_file("mail", export_of(["a.b", "a_b", "Trash/Keep", "Inbox,Jünk", "Inbox", "Archive"]))
    expect run_command("mail --budget 60 --drop Archive")
      == CommandResult { stdout: respelled_report }
  })
}
