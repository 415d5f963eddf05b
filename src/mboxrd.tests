import time
import ./helpers { Chunks }

const separator = "From 1601@xxx Mon Mar 02 09:01:00 +0000 2020"

fn entries_in(file: [u8], chunk_size: Size = 3) -> List<List<u8>> {
  var entries = List<List<u8>>(), chunks = Chunks { bytes: file, size: chunk_size }
  each_entry(() => chunks.next(), entry => entries.push(copy entry))
  entries
}

fn messages_in(file: Str) -> List<Text> {
  entries_in(file).map(entry => message_of(entry).utf8_lossy())
}

test "a message is what's between its From line and its empty line" {
  n = each("\n", "\r\n")
  expect messages_in("{separator}{n}A: 1{n}{n}x{n}{n}{n}{separator}{n}{n}{separator}{n}B: 2{n}{n}")
    == ["A: 1{n}{n}x{n}{n}", "", "B: 2{n}"]
}

test "one > is taken from a quoted From line, and from no other" {
  expect messages_in("{separator}\n>From a\n>>From b\n> From c\n>From\nx>From d\n\n")
    == ["From a\n>From b\n> From c\n>From\nx>From d\n"]
}

test "an entry that lacks its empty line is taken whole" {
  expect messages_in("{separator}\na\n{separator}\nb") == ["a\n", "b"]
  expect messages_in(each("From ", "From x\n")) == [""]
}

test "a Content-Length that takes in the next entry is ignored" {
  second = "{separator}\nB: 2\n"
  first = "Content-Length: {second.size + 3}\n\nx\n"
  expect messages_in("{separator}\n{first}\n{second}\n") == [first, "B: 2\n"]
}

test "a From line needs no date to start an entry" {
  line = each("From root", "From 1@xxx some day", "From ", "From a Mon Feb 30 09:01:00 +0000 2020")
  expect messages_in("{line}\nA: 1\n\n{line}\nB: 2\n\n") == ["A: 1\n", "B: 2\n"]
  expect date_of("{line}\nA: 1\n\n") is none
}

test "a sentence that wasn't quoted stays in its message" {
  message = each("A: 1\n\nFrom here on\nit is so: wet\n", "A: 1\n\nHi\nFrom me\nPS: bye\n")
  expect messages_in("{separator}\n{message}\n") == [message]
}

test "a date is in UTC unless it gives an offset" {
  date = each(
    "Mon Mar 02 09:01:00 +0000 2020",
    "Mon Mar 02 11:01:00 +0200 2020",
    "Mon Mar  2 09:01:00 2020",
  )
  expect date_of("From 1@xxx {date}{each("\n", "\r\n")}A: 1\n")
    == time.parse("2020-03-02T09:01:00Z")
}

table Piece       | bytes: List<u8> {
  newline         | ['\n']
  newline_again   | ['\n']
  carriage_return | ['\r']
  quote           | ['>']
  from            | copy mark.bytes
  postmark        | copy separator.bytes
  field           | copy "A: 1".bytes
  binary          | [0, 255]
}

test "what the library writes is read back byte for byte, in chunks of any size" (
  drawn: List<List<Piece>>,
  chunk_size: u8,
) {
  written = drawn.map(pieces => pieces.flat_map(piece => piece.bytes) + ['\n'])
  var file = List<u8>()
  for bytes in written { mbox.write(mbox.Message { bytes }, edit file) }
  expect entries_in(file, Int(chunk_size) + 1).map(entry => message_of(entry)) == written
}

test "every byte of a damaged mbox is in one entry" (pieces: List<Piece>) {
  file = concat([mark, pieces.flat_map(piece => piece.bytes)])
  entries = entries_in(file)
  expect entries.flat_map(entry => entry) == file
  expect entries.all(entry => entry.starts_with(mark) and message_of(entry).size < entry.size)
}
