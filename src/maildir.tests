import ./helpers { label_list, mail }
import ./messages { Message }
import ./plans { Server }
import ./roles { Roles }

// Lists the items as `ls` might, with each text after its path.
fn listing(listed: [Message], keywords: Str = "", date: Moment? = none) -> List<Text> {
  pins = Roles { keywords: Set.of(label_list(keywords)) }
  plan = plans.make(listed, Server { budget: 1000, keyword_limit: pins.keywords.size }, pins)
  original = Original { at: 0, size: 0, date, digest: [0; 32] }
  lay_out(plan).items(Map.of(listed, message => (message.id, original))).map(item => match item {
    :folder(path) => "{path}/"
    :text(path, text) => "{path}: {text}"
    :mail(path, _) => path
  })
}

test "only INBOX and the folders that get mail are made, with a file for each home and copy" {
  listed = [mail("a", "Trips/Café Tax Sent Bills"), mail("b", "Trips/Café", "a", is_read: false)]
  expect listing(listed, "Tax Bills", Moment.from_seconds(99)) == [
    "subscriptions: Sent\nTrips.Caf&AOk-\n",
    "cur/",
    "new/",
    "tmp/",
    "dovecot-keywords: 0 Bills\n1 Tax\n",
    ".Sent/",
    ".Sent/cur/",
    ".Sent/new/",
    ".Sent/tmp/",
    ".Sent/dovecot-keywords: 0 Bills\n1 Tax\n",
    ".Trips.Caf&AOk-/",
    ".Trips.Caf&AOk-/cur/",
    ".Trips.Caf&AOk-/new/",
    ".Trips.Caf&AOk-/tmp/",
    ".Trips.Caf&AOk-/dovecot-keywords: 0 Bills\n1 Tax\n",
    ".Trips.Caf&AOk-/cur/99.M1.refolder:2,Sab",
    ".Sent/cur/99.M2.refolder:2,Sab",
    ".Trips.Caf&AOk-/cur/99.M3.refolder:2,",
  ]
}

test "INBOX is the Maildir itself, and a name needs no date" {
  expect listing([mail("a", "Inbox Starred")], date: each(none, Moment.from_seconds(-5)))
    == ["subscriptions: ", "cur/", "new/", "tmp/", "cur/0.M1.refolder:2,FS"]
}

test "a draft has D even in its copy, but not in the trash" {
  paths = listing([mail("a", "Drafts Work Starred"), mail("b", "Drafts Trash")])
  expect paths.filter(path => path.contains(":2,")) == [
    ".Drafts/cur/0.M1.refolder:2,DFS",
    ".Work/cur/0.M2.refolder:2,DFS",
    ".Trash/cur/0.M3.refolder:2,S",
  ]
}

test "the last keyword is z" {
  names = List.filled_by(max_keywords, at => "K{(25 - at).zero_pad(2)}").join(" ")
  expect listing([mail("a", names)], names).last()
    == ".Archive/cur/0.M1.refolder:2,Sabcdefghijklmnopqrstuvwxyz"
}

expect modified_utf7("~peter/mail/台北/日本語") == "~peter/mail/&U,BTFw-/&ZeVnLIqe-"
expect modified_utf7("R&D é& 😀") == "R&-D &AOk-&- &2D3eAA-"
