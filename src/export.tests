fn parsed(export: [u8]) -> List<Message> {
  var spellings = Spellings()
  parse(export, edit spellings)
}

const full_line = `{"id":"c","size":7,"read":true,"labels":["Work","work","INBOX"],"in_reply_to":"b","references":["a"],"subject":"Hi"}`

test "a line gives a message, with each label once" {
  expect parsed(full_line) == [
    Message {
      id: "c",
      size: 7,
      is_read: true,
      labels: [:custom("Work"), :inbox],
      links: ["a", "b"],
    },
  ]
}

test "blank lines, CR LF and a byte-order mark are accepted" {
  expect parsed("\u{feff}{full_line}\r\n\r\n{full_line}").size == 2
  expect parsed("").is_empty()
}

test "a blank or null link is no link" {
  link = each(`"in_reply_to":""`, `"in_reply_to":null`, `"references":[" "]`, `"references":null`)
  expect parsed(`{"id":"a","size":1,"read":true,"labels":[],` + link + "}")[0].links.is_empty()
}

test "a bad line is refused by its number" {
  bad = each(
    `{"id":"a","size":1,"labels":[]}`,
    `{"id":"a","size":1,"read":true}`,
    `{"id":"a","size":1,"read":true,"read":false,"labels":[]}`,
    `{"id":"a","size":-1,"read":true,"labels":[]}`,
    `{"id":"a","size":99999999999999999999,"read":true,"labels":[]}`,
    `{"id":" ","size":1,"read":true,"labels":[]}`,
    `{"id":"a","size":1,"read":true,"labels":[""]}`,
    `{"id":"a","size":1,"re`,
  )

  expect parsed("{full_line}\n\n{bad}\n") fails InvalidLine { number: 3, .. }
}

test "a damaged line is read or refused, and never skipped" (position: u16, new_byte: u8) {
  var export = copy full_line.bytes
  export[Int(position) % export.size] = new_byte
  listed = parsed(export) catch InvalidLine(_) { return }
  expect listed.size == 1
}

table Piece       | text: Str {
  message         | full_line
  newline         | "\n"
  carriage_return | "\r"
  space           | " "
  damage          | "x"
}

test "a byte-order mark changes nothing about how an export is read" (pieces: List<Piece>) {
  export = pieces.map(piece => piece.text).join("")
  listed = parsed(export) catch InvalidLine(line) {
    expect parsed("\u{feff}{export}") fails InvalidLine { number: line.number, .. }
    return
  }

  expect parsed("\u{feff}{export}") == listed
}
