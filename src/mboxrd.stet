// Cuts an mbox into entries, and takes the message out of each. The library's reader isn't used for
// that, since it joins two entries if it doesn't know the form of the `From ` line between them.
import streams
import extra/mbox

// What an mbox and each of its entries begin with.
pub const mark = "From "

// Passes on each entry, from its `From ` line through its empty line, and holds only one at a time.
// `source` returns the next chunk of the mbox, or none at its end.
pub fn each_entry<E>(source: fn() -> List<u8>? fails E, handle: fn([u8]) fails E) {
  var input = streams.Buffer.new()
  while input.fill(1, source) > 0 {
    size = entry_size(edit input, source)
    handle(input.read(size))
  }
}

fn entry_size<E>(edit input: streams.Buffer, source: fn() -> List<u8>? fails E) -> Size {
  var size = line_end(edit input, 0, source), follows_empty_line = false
  loop {
    end = line_end(edit input, size, source)
    if end == size { return size }
    if input.buffered()[size..end].starts_with(mark) {
      next_end = line_end(edit input, end, source)
      lines = input.buffered()
      if starts_entry(lines[size..end], follows_empty_line, lines[end..next_end]) { return size }
    }

    follows_empty_line = is_empty_line(input.buffered()[size..end])
    size = end
  }
}

// Reads until the line that begins at `start` is buffered, and returns where the next one begins.
fn line_end<E>(edit input: streams.Buffer, start: Size, source: fn() -> List<u8>? fails E) -> Size {
  var searched = start
  loop {
    if input.buffered()[searched..].find('\n') is some(at) { return searched + at + 1 }
    searched = input.size()
    if input.fill(searched + 1, source) == searched { return searched }
  }
}

fn is_empty_line(line: [u8]) -> Bool { line == "\n" or line == "\r\n" }

// Every `From ` line in a true mboxrd starts an entry. This only spares a sentence that its writer
// failed to quote, which would otherwise cut its message in two.
fn starts_entry(line: [u8], follows_empty_line: Bool, next_line: [u8]) -> Bool {
  (follows_empty_line and is_field(next_line)) or read_separator(line) is not none
}

fn is_field(line: [u8]) -> Bool {
  (name, some(_)) = line.cut(':') else return false
  not name.is_empty() and name.all(byte => byte is '!'..='~')
}

// To the library, a separator by itself is an mbox with one empty message.
fn read_separator(line: [u8]) -> mbox.Message? {
  var parsed = mbox.parse(line) catch mbox.FormatError(_) { return none }
  parsed.pop()
}

// Returns the date on an entry's `From ` line, if that can be read.
pub fn date_of(entry: [u8]) -> Moment? {
  separator = try read_separator(entry.cut('\n').0)
  separator.received_at
}

// Returns what's between an entry's `From ` line and its empty line, with one `>` of quoting
// undone.
pub fn message_of(entry: [u8]) -> List<u8> {
  (_, some(quoted)) = without_empty_line(entry).cut('\n') else return []
  var message = List<u8>(), is_first = true
  message.reserve(quoted.size)
  for line in quoted.split('\n') {
    if not is_first { message.push('\n') }
    is_first = false
    message.extend(if is_quoted(line) { line[1..] } else { line })
  }

  message
}

pub fn ends_with_empty_line(entry: [u8]) -> Bool { without_empty_line(entry).size < entry.size }

fn without_empty_line(entry: [u8]) -> [u8] {
  if entry.ends_with("\n\n") { return entry[..entry.size - 1] }
  if entry.ends_with("\n\r\n") { entry[..entry.size - 2] } else { entry }
}

fn is_quoted(line: [u8]) -> Bool {
  line.starts_with(">") and line[line.skip(0, ">")..].starts_with(mark)
}
