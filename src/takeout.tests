import ./helpers { entry, mail }

fn parsed(entries: [Text], renames: [(Text, Text)] = []) -> Mailbox {
  var spellings = Spellings(renames), file: List<u8>? = copy entries.join("").bytes
  parse(edit spellings, () => file.take())
}

fn ids_in(entries: [Text]) -> List<Text> { parsed(entries).listed.map(message => message.id) }

test "an id that's missing or taken gets its entry's number, and repeated entries count" {
  first = entry("Inbox", "Message-ID: <a@x>", "Pay 10")
  second = entry("Inbox", "Message-ID: <a@x>", "Pay 99")
  expect ids_in([first, first, second, entry("Inbox"), second]) == ["<a@x>", "<a@x>#3", "#4"]
  expect parsed([first, second]).listed[1].links == ["<a@x>"]
}

test "no sender can take a numbered id" {
  ids = ["<a@x>", "<a@x>", "<a@x>#2", "#5", ""]
  expect ids_in(List.filled_by(5, at => entry("", "Message-ID: {ids[at]}", "{at}")))
    == ["<a@x>", "<a@x>#2", "<a@x>#3", "<#5>", "#5"]
}

test "entries that give the same bytes are one message, whatever their From lines" {
  first = entry("Inbox", minute: 1)
  mailbox = parsed([first, entry("Inbox", minute: 2)])
  expect mailbox.listed == [mail("#1", "Inbox", size: 26)]
  expect mailbox.originals["#1"].date == mboxrd.date_of(first)
}

test "Unread, Opened and Archived are no labels, and only Unread makes a message unread" {
  states = parsed([entry("Work,UNREAD,opened,Archived,work"), entry("Archive")]).listed
    .map(message => (message.is_read, message.labels))
  expect states == [(false, [:custom("Work")]), (true, [:archive])]
}

test "renames come first, but none makes unread mail read" {
  renames: List<(Text, Text)> = [
    ("Ungelesen", "unread"),
    ("Geöffnet", "Opened"),
    ("Archived", "Old"),
    ("Unread", "Later"),
  ]
  states = parsed([entry("Ungelesen"), entry("Geöffnet,Archived"), entry("Unread")], renames).listed
    .map(message => (message.is_read, message.labels))
  expect states == [(false, []), (true, [:custom("Old")]), (false, [:custom("Later")])]
}

test "messages that differ in any one byte are two" {
  original = entry("Inbox", "Message-ID: <a@x>", "Pay 10")
  var other = copy original.bytes
  other[each(original.cut('\n').0.size + 1..original.size - 2)] = '!'
  expect Set.of(ids_in([original, other.utf8_lossy()])).size == 2
}

test "a message is found again at its place, unless its bytes have changed" {
  entries = [entry("A"), entry("A"), entry("B", body: ">From me")]
  original = parsed(entries).originals["#3"]
  stored = "{entries.join("")[original.at..original.at + original.size]}"
  expect original.message_in(stored) == "X-Gmail-Labels: B\n\nFrom me\n".bytes
  expect original.message_in(stored.replace("me", "us")) is none
}
