import ./helpers { Chunks }

fn parsed(export: [u8], chunk_size: Size = 65_536) -> List<Message> {
  var spellings = Spellings(), chunks = Chunks { bytes: export, size: chunk_size }
  parse(edit spellings, () => chunks.next())
}

const full_line = `{"id":"c","size":7,"read":true,"labels":["Work","work","INBOX"],"in_reply_to":"b","references":["a"],"subject":"Hi"}`

test "a line gives a message, with each label once" {
  expect parsed(full_line) == [
    Message {
      id: "c",
      size: 7,
      is_read: true,
      labels: [:custom("Work"), :inbox],
      links: ["a", "b"],
    },
  ]
}

test "blank lines, CR LF and a byte-order mark are accepted" {
  expect parsed("\u{feff}{full_line}\r\n\r\n{full_line}").size == 2
  expect parsed("").is_empty()
}

test "a blank or null link is no link" {
  link = each(`"in_reply_to":""`, `"in_reply_to":null`, `"references":[" "]`, `"references":null`)
  expect parsed(`{"id":"a","size":1,"read":true,"labels":[],` + link + "}")[0].links.is_empty()
}

test "a bad line is refused by its number" {
  bad = each(
    `{"id":"a","size":1,"labels":[]}`,
    `{"id":"a","size":1,"read":true}`,
    `{"id":"a","size":1,"read":true,"read":false,"labels":[]}`,
    `{"id":"a","size":-1,"read":true,"labels":[]}`,
    `{"id":"a","size":99999999999999999999,"read":true,"labels":[]}`,
    `{"id":" ","size":1,"read":true,"labels":[]}`,
    `{"id":"a","size":1,"read":true,"labels":[""]}`,
    `{"id":"a","size":1,"re`,
  )

  expect parsed("{full_line}\n\n{bad}\n") fails InvalidLine { number: 3, .. }
}

test "a damaged line is read or refused, and never skipped" (position: u16, new_byte: u8) {
  var export = copy full_line.bytes
  export[Int(position) % export.size] = new_byte
  listed = parsed(export) catch InvalidLine(_) { return }
  expect listed.size == 1
}

table Piece       | text: Str {
  message         | full_line
  newline         | "\n"
  carriage_return | "\r"
  space           | " "
  damage          | "x"
}

test "a byte-order mark changes nothing about how an export is read" (pieces: List<Piece>) {
  export = pieces.map(piece => piece.text).join("")
  listed = parsed(export) catch InvalidLine(line) {
    expect parsed("\u{feff}{export}") fails InvalidLine { number: line.number, .. }
    return
  }

  expect parsed("\u{feff}{export}") == listed
}

test "it doesn't matter where the chunks end" (pieces: List<Piece>, is_marked: Bool, size: u8) {
  export = (if is_marked { "\u{feff}" } else { "" }) + pieces.map(piece => piece.text).join("")
  chunk_size = each(1, Int(size) + 2)
  listed = parsed(export) catch InvalidLine(line) {
    expect parsed(export, chunk_size) fails InvalidLine { number: line.number, reason: line.reason }
    return
  }

  expect parsed(export, chunk_size) == listed
}

test "a good line may be long, and so may a blank one" {
  padding = " ".repeat(2_000_000)
  start = each("", " \t\r", "\u{feff}", "\u{feff} ", padding)
  long_line = start + full_line.replace("Hi", padding)
  expect parsed("{long_line}\n\u{c}{padding}\n{long_line}").size == 2
}

test "what's no export is refused before much of it is read" {
  (start, number) =
    each(("PK", 1), ("PK\n", 1), ("[", 1), (" \u{feff}x", 1), ("{full_line}\n\n", 3))
  var spellings = Spellings(), chunk_count = 0
  expect parse(edit spellings, () => {
    chunk_count += 1
    if chunk_count == 1 { return copy start.bytes }
    if chunk_count > 20 { panic("2 MB have been read") }
    copy "0\{".repeat(50_000).bytes
  }) fails InvalidLine { number: number, .. }
}
