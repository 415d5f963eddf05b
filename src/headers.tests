import csv

fn labels_in(value: Str) -> List<Text>? { parse("X-Gmail-Labels: {value}\n\n").labels }

test "fields are unfolded and found in any case, and only in the header" {
  lines: List<Text> = [
    "x-gmail-labels: Old",
    " Work,",
    "\t\"Tax, old\"",
    "MESSAGE-ID:",
    " <c@x> (mine)",
    "X-Gmail-Labels: Trash",
    "Message-ID: <d@x>",
    "References: <a@x>",
    "\t<b@x>",
    "In-Reply-To: Ann's note <b@x>",
    "",
    "References: <e@x>",
  ]
  expect parse(lines.join(each("\n", "\r\n")))
    == Header { id: "<c@x>", links: ["<a@x>", "<b@x>", "<b@x>"], labels: ["Old Work", "Tax, old"] }
}

test "a field that's missing differs from one that's empty" {
  expect parse(each("", "A: 1\n\nX-Gmail-Labels: Spam\n", "\nX-Gmail-Labels: Spam\n"))
    == Header { id: none, links: [], labels: none }
  expect parse("X-Gmail-Labels:\nMessage-ID:{each("", " <>", " < >")}\nIn-Reply-To: <>\n")
    == Header { id: none, links: [], labels: [] }
}

test "a line that's no field doesn't spoil the labels above it, or hide the fields below" {
  stray = each("From ann Mon Mar  2 09:01:00 2020", "stray\n Trash", "Message-ID")
  expect parse("X-Gmail-Labels: Unread\n{stray}\nMessage-ID: <a@x>\n\n")
    == Header { id: "<a@x>", links: [], labels: ["Unread"] }
}

test "a bare word is an id, but it's a link only if it has an @" {
  expect parse("Message-ID: #2\nIn-Reply-To: null\nReferences: a@x\n")
    == Header { id: "<#2>", links: ["<a@x>"], labels: none }
}

test "labels are decoded before they're split, and blank ones are skipped" {
  expect labels_in("=?UTF-8?Q?Caf=C3=A9,=22a,?=\n =?UTF-8?B?YiI=?=, ,\"\",Thé")
    == ["Café", "a,b", "Thé"]
  expect labels_in("=?UTF-8?Q?x=0ATrash?=") == ["x\nTrash"]
}

test "a stray quote hides no other label" {
  expect labels_in(`5" disks,"Chef" knife,"Oops,Unread`)
    == [`5" disks`, `"Chef" knife`, `"Oops`, "Unread"]
}

table Piece | text: Str {
  letter    | "a"
  accented  | "é"
  comma     | ","
  quote     | "\""
  space     | " "
}

test "labels that the library writes as CSV are read back" (drawn: List<List<Piece>>) {
  cells = drawn.map(pieces => pieces.map(piece => piece.text).join(""))
  var line = ""
  csv.add_exact_row(edit line, cells, ',')
  expect labels_in(line) == cells.map(cell => "{cell.trim()}").filter(cell => cell != "")
}

test "any bytes can be read as a field, and give no blank label or odd id" (value: List<u8>) {
  header = parse(concat(["Message-ID:", value, "\nX-Gmail-Labels:", value]))
  expect (header.labels else []).all(label => not label.is_blank())
  expect header.id is none or (header.id is some(id) and id.size > 2 and id.ends_with(">"))
}
