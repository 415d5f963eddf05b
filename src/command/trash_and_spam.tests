// Which labels are taken for trash and spam.
import server/scenarios { CommandResult, read_file, run_command, write_file }
import /src/helpers { clash_refusal, guess_warning }
import /src/main { export_of, with_tool }

test "a label of my own called Bin or Junk is refused beside the real one" with scenarios {
  with_tool(() => {
    expect run_command("- --budget 100 -o out", input: export_of(["Inbox,Bin", "Trash"]))
      == clash_refusal(`for trash ("Bin", "Trash")`)
    expect run_command("- --budget 100 -o out --rename Werbung=Spam", input: export_of([
      "Inbox,Junk", "Werbung",
    ])) == clash_refusal(`for spam ("Junk", "Spam")`)
    expect read_file("out") is none
  })
}

const renamed_report = """
  Mail      5 messages in 5 conversations
  Split     0 conversations, by drafts, trash or spam
  Keywords  1 of 5
  Space     50 B of 100 B, with 0 B for 0 copies

  Label  Becomes       Complete  Found  Missing  Copies  Guests  Discarded
  Bins   keyword Bins      100%      1        0       0       0          0
  Inbox  folder INBOX      100%      1        0       0       0          0
  Spam   folder Junk       100%      2        0       0       0          0
  Trash  folder Trash      100%      2        0       0       0          0

  """

test "a rename keeps such a label's mail, or bins it" with scenarios {
  with_tool(() => {
    write_file("mail", export_of(["Inbox,Bin", "Trash", "TRASH", "Junk", "Spam"]))
    expect run_command("mail --budget 100")
      == clash_refusal(`for trash ("Bin", "Trash") and for spam ("Junk", "Spam")`)
    expect run_command("mail --budget 100 --rename Bin=Bins --rename Junk=Spam")
      == CommandResult { stdout: renamed_report }
  })
}

test "a lone label is taken as trash or spam, with a warning unless it has that name"
    with scenarios {
  with_tool(() => {
    (name, title) = each(("Bin", "Trash"), ("[Gmail]/Trash", "Trash"), ("junk", "Spam"))
    plain = run_command("- --budget 100", input: export_of(["Inbox, {title.upper_ascii()}"]))
    expect plain.exit_code == 0 and plain.stderr == ""

    // An option's name for the label isn't a second label in the export.
    expect run_command("- --budget 100 --as-folder {title}", input: export_of(["Inbox,{name}"]))
      == CommandResult { stdout: plain.stdout, stderr: guess_warning(name, title) }
  })
}

const imap_report = """
  Mail      5 messages in 3 conversations
  Split     1 conversation, by drafts, trash or spam
  Keywords  0 of 5
  Space     50 B of 50 B, with 0 B for 0 copies

  Label        Becomes             Complete  Found  Missing  Copies  Guests  Discarded
  [Imap]/Sent  folder [Imap]/Sent      100%      1        0       0       0          0
  Inbox        folder INBOX            100%      1        0       0       0          0
  Spam         folder Junk             100%      1        0       0       0          0
  Trash        folder Trash            100%      2        0       0       0          0

  """

test "mail in [Imap]/Trash doesn't follow a reply into the inbox" with scenarios {
  with_tool(() => {
    write_file(
      "mail",
      [
        `{"id":"a","size":10,"read":true,"labels":["[Imap]/Trash"]}`,
        `{"id":"b","size":10,"read":true,"labels":["[Imap]/Trash"],"in_reply_to":"a"}`,
        `{"id":"c","size":10,"read":true,"labels":["Inbox"],"in_reply_to":"b"}`,
        `{"id":"d","size":10,"read":true,"labels":["INBOX.Junk"]}`,
        `{"id":"e","size":10,"read":true,"labels":["[Imap]/Sent"]}`,
      ].join("\n"),
    )
    expect run_command("mail --budget 50") == CommandResult {
      stdout: imap_report,
      stderr: guess_warning("[Imap]/Trash", "Trash") + guess_warning("INBOX.Junk", "Spam"),
    }
  })
}

table Prefix | text: Str {
  bare       | ""
  bare_again | ""
  gmail      | "[Gmail]/"
  google     | "[Google Mail]/"
  backslash  | "\\"
  imap       | "[Imap]/"
  nested     | "Inbox/"
  dotted     | "inbox."
}

// `title` is the label that the word stands for, if that's trash or spam.
table Word  | text: Str       | title: Str {
  trash     | "Trash"         | "Trash"
  bin       | "Bin"           | "Trash"
  deleted   | "Deleted Items" | "Trash"
  spam      | "Spam"          | "Spam"
  junk      | "Junk"          | "Spam"
  junk_mail | "Junk E-mail"   | "Spam"
  bins      | "Bins"          | ""
}

data Spelled { prefix: Prefix, word: Word, is_loud: Bool }

fn Spelled.key(self) -> Text { "{@prefix.text}{@word.text}".upper_ascii() }

fn Spelled.name(self) -> Text {
  if @is_loud { @key() } else { "{@prefix.text}{@word.text}" }
}

test "no two labels are taken for trash or for spam, and no other name is taken silently" (
  first: Spelled,
  others: List<Spelled>,
  new_name: Spelled?,
) with scenarios {
  with_tool(() => {
    exported = [first] + others.first_items(2).list()
    names = exported.map(each => each.name())
    write_file("mail", export_of(names.map(name => name[..])))
    write_file("out", "old")
    rename = if new_name is some(new) { "--rename '{first.name()}={new.name()}'" } else { "" }
    run = run_command("mail --budget 100 -o out {rename}")

    renamed =
      exported.map(each => if each.key() == first.key() { new_name else each } else { each })
    var distinct = Map<Text, Spelled>()
    for each in renamed { _ = distinct.get_or_insert(each.key(), each) }
    binned = distinct.values().filter(each => each.word.title != "")
    clashing = binned.filter(a => binned.count(b => b.word.title == a.word.title) > 1)
    for each in clashing { expect run.stderr.contains("\"{each.name()}\"") }
    if not clashing.is_empty() {
      expect run.exit_code == 2 and run.stdout == "" and run.stderr.contains("--rename")
      expect read_file("out") == "old"
      return
    }

    warnings = binned
      .filter(each => each.key() is not "TRASH" | "SPAM")
      .map(each => guess_warning(each.name(), each.word.title))
    expect run.exit_code == 0
      and run.stderr.lines().map(line => "{line}\n").sorted() == warnings.sorted()
    saved = read_file("out") else panic("no manifest")
    for at, line in saved.lines() {
      expect line.contains(`"home":"Trash"`) == (renamed[at].word.title == "Trash")
      expect line.contains(`"home":"Junk"`) == (renamed[at].word.title == "Spam")
    }
  })
}
