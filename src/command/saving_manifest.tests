// What the manifest says, and which files it may replace.
import server/scenarios { read_file, run_command, write_file }
import /src/helpers { entry, refusal }
import /src/main { all_files, export_of, mail, with_tool }

test "the manifest has a line for each message" with scenarios {
  with_tool(() => {
    expect run_command("mail --budget 1kB -o out") == run_command("mail --budget 1kB")
    expect read_file("out")
      == [
        `{"id":"a","size":100,"read":true,"flagged":false,"home":"Work","copies":[],"keywords":["Tax_2026"]}`,
        `{"id":"b","size":20,"read":false,"flagged":true,"home":"Work","copies":["Sent"],"keywords":[]}`,
        `{"id":"c","size":30,"read":true,"flagged":false,"home":"Trash","copies":[],"keywords":[]}`,
        "",
      ].join("\n")
  })
}

test "a line break in an id or a label adds no line to the manifest or the report" with scenarios {
  with_tool(() => {
    write_file("mail", `{"id":"a\nb","size":1,"read":true,"labels":["x\nWork  folder"]}`)
    expect run_command("mail --budget 1kB -o out").stdout.lines().size == 7
    expect read_file("out")
      == `{"id":"a\nb","size":1,"read":true,"flagged":false,"home":"x_Work  folder","copies":[],"keywords":[]}`
        + "\n"
  })
}

test "the manifest never replaces the export" with scenarios {
  with_tool(() => {
    expect run_command("mail --budget 1kB -o ./mail")
      == refusal(2, "the manifest would overwrite the export")
    expect read_file("mail") == mail
  })
}

test "the manifest never replaces an export that came through a pipe" with scenarios {
  with_tool(() => {
    run = run_command("- --budget 1kB -o mail", input: mail)
    expect read_file("mail") == mail
    expect run == refusal(
      2,
      "the manifest would overwrite a file that may be the export, and is no manifest",
    )
  })
}

test "the manifest never replaces an mbox" with scenarios {
  with_tool(() => {
    write_file("mail", entry("Inbox"))
    run = run_command("{each("mail", "-")} --budget 900 -o mail", input: entry("Inbox"))
    expect run.exit_code == 2 and read_file("mail") == entry("Inbox")
  })
}

test "a manifest that would replace a file is refused before a bad line or a stray one"
    with scenarios {
  with_tool(() => {
    damaged = export_of(["Inbox"]) + `{"id":"b","si` + "\n"
    write_file("mail", damaged)
    write_file("notes.txt", "Buy a disk\n")
    before = all_files()
    expect run_command("mail --budget 900 -o mail")
      == refusal(2, "the manifest would overwrite the export")

    unquoted = entry("Inbox,Unread", body: "Hi\nFrom joe@example.com\nBye")
    expect run_command("- --budget 900 -o notes.txt", input: unquoted) == refusal(
      2,
      "the manifest would overwrite a file that may be the export, and is no manifest",
    )
    expect all_files() == before
  })
}

const planned_fields =
  `"id":"a","size":1,"read":true,"flagged":false,"home":"A","copies":[],"keywords":[]`

type FileLine = planned | blank | exported | planned_and_exported | foreign | damaged

table text_of(line: FileLine) -> Text {
  :planned              => "\{{planned_fields}}"
  :blank                => " "
  :exported             => `{"id":"a","size":1,"read":true,"labels":["A"]}`
  :planned_and_exported => "\{{planned_fields},\"labels\":[]}"
  :foreign              => `{"messageId":"a","bytes":1}`
  :damaged              => `{"id":"a","si`
}

// A filter can turn any file into an export, so what's piped needn't resemble the file.
test "a piped run replaces an earlier manifest, and no other file" (
  drawn: List<FileLine>,
  has_cr: Bool,
) with scenarios {
  with_tool(() => {
    lines = drawn.first_items(4)
    before = lines.map(line => text_of(line)).join(if has_cr { "\r\n" } else { "\n" })
    write_file("out", before)
    expect run_command("mail --budget 1kB -o fresh").exit_code == 0

    run = run_command("- --budget 1kB -o out", input: mail)
    if lines.all(line => line is :planned | :blank) {
      expect run.exit_code == 0 and read_file("out") == read_file("fresh")
    } else {
      expect read_file("out") == before and run.exit_code == 2
    }
  })
}

test "an export with no messages is refused, and the manifest stays as it was" with scenarios {
  with_tool(() => {
    nothing = each("", "\n", " \r\n\n")
    write_file("empty", nothing)
    earlier = text_of(:planned) + "\n"
    write_file("out", earlier)
    command = "{each("-", "empty")} --budget 100 {each("", "--rename Bin=Bins --drop Work")}"
    for target in ["out", "absent"] {
      expect run_command("{command} -o {target}", input: nothing)
        == refusal(1, "the export has no messages")
    }

    expect read_file("out") == earlier and read_file("absent") is none
  })
}
