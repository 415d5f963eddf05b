// Reading an export in JSON Lines, and lines that share an id.
import server/scenarios { CommandResult, read_file, run_command, write_file }
import /src/helpers { entry, refusal, size_refusal }
import /src/main { export_of, mail, with_tool }

const roomy_report = """
  Mail      3 messages in 1 conversation
  Split     1 conversation, by drafts, trash or spam
  Keywords  1 of 5
  Space     170 B of 1.0 kB, with 20 B for 1 copy

  Label     Becomes           Complete  Found  Missing  Copies  Guests  Discarded
  Sent      folder Sent           100%      1        0       1       0          0
  Starred   flag \\Flagged         100%      1        0       0       0          0
  Tax 2026  keyword Tax_2026      100%      1        0       0       0          0
  Trash     folder Trash          100%      1        0       0       0          0
  Work      folder Work           100%      2        0       0       0          1

  """

test "the export comes from a file or from standard input" with scenarios {
  with_tool(() => {
    expect run_command("mail --budget 1kB") == CommandResult { stdout: roomy_report }
    expect run_command("- --budget 1kB", input: mail) == run_command("mail --budget 1kB")
  })
}

test "an export that's missing or damaged is refused" with scenarios {
  with_tool(() => {
    expect run_command("x --budget 1kB") == refusal(2, `"x": no such file or folder`)
    expect run_command("- --budget 1kB", input: `{"id":"a","size":1,"labels":[]}`)
      == refusal(1, `line 1: "read": is needed`)
  })
}

test "a zip archive that's named by mistake is refused at its first line" with scenarios {
  with_tool(() => {
    write_file(
      "takeout.zip",
      "PK\u{3}\u{4}\u{14}\u{8}\u{8}Takeout/Mail/All mail.mbox\n" + entry("Inbox", body: "Hello"),
    )
    expect run_command("takeout.zip --budget 900")
      == refusal(1, "line 1: must be JSON, but has a syntax error at byte 0")
    expect run_command("takeout.zip --budget 900 -o takeout.zip")
      == refusal(2, "the manifest would overwrite the export")
  })
}

const one_message_report = """
  Mail      1 message in 1 conversation
  Split     0 conversations, by drafts, trash or spam
  Keywords  0 of 5
  Space     10 B of 10 B, with 0 B for 0 copies

  Label  Becomes       Complete  Found  Missing  Copies  Guests  Discarded
  Inbox  folder INBOX      100%      1        0       0       0          0

  """

test "a first line with just a byte-order mark is blank" with scenarios {
  with_tool(() => {
    write_file("mail", "\u{feff}\n" + export_of(["Inbox"]))
    expect run_command("mail --budget 10") == CommandResult { stdout: one_message_report }
    expect run_command("- --budget 10", input: "\u{feff}")
      == refusal(1, "the export has no messages")

    // That goes for an earlier manifest too.
    write_file("out", "\u{feff}\n")
    expect run_command("- --budget 1kB -o out", input: mail).exit_code == 0
  })
}

test "lines that disagree about a message get a warning" with scenarios {
  with_tool(() => {
    run = run_command(
      "- --budget 1kB",
      input: mail + "\n" + `{"id":"a","size":100,"read":false,"labels":[]}`,
    )
    expect run == CommandResult {
      stdout: run_command("mail --budget 1kB").stdout,
      stderr: "refolder: warning: merged lines for a that differ in read state or trash\n",
    }
  })
}

test "an id that's no plain word is quoted and escaped in a warning" with scenarios {
  with_tool(() => {
    input = [
      `{"id":"a\nb","size":10,"read":true,"labels":["Trash"]}`,
      "",
      `{"id":"a\nb","size":10,"read":false,"labels":["Inbox"]}`,
      "",
    ].join("\n")
    expect run_command("- --budget 10", input: input) == CommandResult {
      stdout: one_message_report,
      stderr: `refolder: warning: merged lines for "a\x0ab" that differ in read state or trash`
        + "\n",
    }
  })
}

test "lines with one id and different sizes are refused, even in trash or drafts" with scenarios {
  with_tool(() => {
    write_file(
      "mail",
      [
        `{"id":"first@x","size":10,"read":true,"labels":["Inbox"]}`,
        `{"id":"second@x","size":5,"read":true,"labels":["Drafts","Trash"]}`,
        `{"id":"first@x","size":20,"read":true,"labels":["Work"]}`,
        `{"id":"second@x","size":6,"read":true,"labels":["Sent"]}`,
      ].join("\n"),
    )
    expect run_command("mail --budget 100 -o out") == size_refusal(["first@x", "second@x"])
    expect read_file("out") is none
  })
}

test "the refusal names every such id, however many and however long" with scenarios {
  with_tool(() => {
    ids = List.filled_by(20, at => "{at}{"x".repeat(1500)}")
    lines = ids.flat_map(
      id => [1, 2].map(size => "\{\"id\":\"{id}\",\"size\":{size},\"read\":true,\"labels\":[]}")
    )
    expect run_command("- --budget 1kB", input: lines.join("\n")) == size_refusal(ids)
  })
}

test "a sent reply stays with its conversation, though its deleted draft has the same id"
    with scenarios {
  with_tool(() => {
    write_file(
      "mail",
      [
        `{"id":"ask","size":1,"read":true,"labels":["Work"]}`,
        `{"id":"reply","size":1,"read":true,"labels":["Drafts","Trash"],"in_reply_to":"ask"}`,
        `{"id":"reply","size":1,"read":true,"labels":["Sent"],"in_reply_to":"ask"}`,
      ].join("\n"),
    )
    expect run_command("mail --budget 1kB -o out").exit_code == 0
    expect read_file("out")
      == [
        `{"id":"ask","size":1,"read":true,"flagged":false,"home":"Work","copies":[],"keywords":[]}`,
        `{"id":"reply","size":1,"read":true,"flagged":false,"home":"Work","copies":["Sent"],"keywords":[]}`,
        "",
      ].join("\n")
  })
}
