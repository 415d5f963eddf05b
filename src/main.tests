// These tests run the real main on a simulated machine.
import server/scenarios {
  CommandResult, check_all_or_nothing, check_concurrent, read_file, run_command, write_file,
}

const mail = [
  `{"id":"a","size":100,"read":true,"labels":["Work","Tax 2026"]}`,
  `{"id":"b","size":20,"read":false,"labels":["Work","Sent","Starred"],"in_reply_to":"a"}`,
  `{"id":"c","size":30,"read":true,"labels":["Work","Trash"],"in_reply_to":"b"}`,
].join("\n")

fn with_tool(scene: fn()) {
  scenarios.run(main, autostart: false, files: [("mail", mail)], scene)
}

fn refusal(exit_code: u8, message: Str) -> CommandResult {
  CommandResult { exit_code, stderr: "refolder: {message}\n" }
}

test "the export comes from a file or from standard input" with scenarios {
  with_tool(() => {
    expect run_command("mail") == CommandResult { stdout: "3 messages in 1 conversation\n" }
    expect run_command("-", input: mail) == run_command("mail")
  })
}

test "an export that's missing or damaged is refused" with scenarios {
  with_tool(() => {
    expect run_command("x") == refusal(2, `"x": no such file or folder`)
    expect run_command("-", input: `{"id":"a","size":1,"labels":[]}`)
      == refusal(1, `line 1: "read": is needed`)
  })
}

test "lines that disagree about a message get a warning" with scenarios {
  with_tool(() => {
    run = run_command("-", input: mail + "\n" + `{"id":"a","size":99,"read":true,"labels":[]}`)
    expect run == CommandResult {
      stdout: run_command("mail").stdout,
      stderr: "refolder: warning: merged lines for a that differ in size, read state or trash\n",
    }
  })
}

test "the manifest has a line for each message" with scenarios {
  with_tool(() => {
    expect run_command("mail -o out") == run_command("mail")
    expect read_file("out")
      == [
        `{"id":"a","size":100,"read":true,"flagged":false,"home":"Work","keywords":["Tax_2026"]}`,
        `{"id":"b","size":20,"read":false,"flagged":true,"home":"Work","keywords":[]}`,
        `{"id":"c","size":30,"read":true,"flagged":false,"home":"Trash","keywords":[]}`,
        "",
      ].join("\n")
  })
}

test "the manifest never replaces the export" with scenarios {
  with_tool(() => {
    expect run_command("mail -o ./mail") == refusal(2, "the manifest would overwrite the export")
    expect read_file("mail") == mail
  })
}

test "whatever fails, the manifest is the old one or the whole new one" with scenarios {
  with_tool(() => {
    write_file("out", "old")
    check_all_or_nothing("mail -o out")
  })
}

test "two runs at once don't mix their manifests" with scenarios {
  with_tool(() => {
    write_file("other", mail.lines()[0])
    check_concurrent("mail -o out", "other -o out")
  })
}
