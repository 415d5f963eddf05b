// Budgets that are wrong, tight or huge.
import server/scenarios { CommandResult, read_file, run_command, write_file }
import /src/helpers { refusal }
import /src/main { export_of, with_tool }

test "a budget that can't be used is refused, and nothing is written" with scenarios {
  with_tool(() => {
    expect run_command("mail --budget 149 -o out")
      == refusal(1, "the budget is too small: the mail needs 150 bytes before any copies")
    expect run_command("mail --budget {each("lots", "-1")} -o out")
      == refusal(2, "--budget has to be a size, such as 500MB or 20GiB")
    expect run_command("mail --budget 65PiB -o out") == refusal(2, "--budget can't be over 64PiB")
    expect read_file("out") is none
  })
}

const tight_report = """
  Mail      3 messages in 1 conversation
  Split     1 conversation, by drafts, trash or spam
  Keywords  0 of 0
  Space     150 B of 150 B, with 0 B for 0 copies
            A budget of 270 bytes would fit every copy.

  Label     Becomes          Complete  Found  Missing  Copies  Guests  Discarded
  Sent      folder Sent            0%      0        1       0       0          0
  Starred   flag \\Flagged        100%      1        0       0       0          0
  Tax 2026  folder Tax 2026        0%      0        1       0       0          0
  Trash     folder Trash         100%      1        0       0       0          0
  Work      folder Work          100%      2        0       0       0          1

  """

test "the report shows what a tight server loses, and the budget that would mend it"
    with scenarios {
  with_tool(() => {
    expect run_command("mail --budget 150 --keywords 0") == CommandResult { stdout: tight_report }
  })
}

const one_byte_short_report = """
  Mail      6 messages in 6 conversations
  Split     0 conversations, by drafts, trash or spam
  Keywords  1 of 5
  Space     70 B of 79 B, with 10 B for 1 copy

  Label    Becomes         Complete  Found  Missing  Copies  Guests  Discarded
  A        keyword A           100%      3        0       0       0          0
  Archive  folder Archive         -      0        0       0       2          0
  B        folder B            100%      3        0       1       0          0
  Inbox    folder INBOX        100%      2        0       0       0          0

  """

test "a budget that's one byte short costs one folder, and not all of them" with scenarios {
  with_tool(() => {
    write_file("mail", export_of(["A", "A", "A,Inbox", "B", "B", "B,Inbox"]))
    expect run_command("mail --budget {each(70, 79)}").stdout.contains("Keywords  1 of 5")
    expect run_command("mail --budget 79") == CommandResult { stdout: one_byte_short_report }
    expect run_command("mail --budget 80").stdout.contains("Keywords  0 of 5")
    expect run_command("mail --budget 69").stdout.contains("Keywords  2 of 5")
  })
}

test "the largest message fits the largest budget, with no room for a copy" with scenarios {
  with_tool(() => {
    write_file("mail", `{"id":"a","size":72057594037927936,"read":true,"labels":["Inbox","Sent"]}`)
    expect run_command("mail --budget 64PiB -o out").stdout
      .contains("A budget of 144115188075855872 bytes would fit every copy.")
    expect read_file("out")
      == `{"id":"a","size":72057594037927936,"read":true,"flagged":false,"home":"INBOX","copies":[],"keywords":[]}`
        + "\n"
  })
}
