// Reads an export in JSON Lines, which has a JSON object on each line. takeout.stet reads an mbox.
import json { Json }
import unicode
import ./labels { Spellings }
import ./messages { Message }

type Name = Text where not unicode.trim(it).is_empty(), "can't be blank"

// `read` and `labels` have no default, so that a misspelled field can't silently lose them.
data Line is Json {
  id: Name,
  size: Size,
  read: Bool,
  labels: List<Name>,
  in_reply_to: Text?,
  references: List<Text>?,
}

pub data InvalidLine { number: Int, reason: Text }

const byte_order_mark = "\u{feff}"

// Once a line is this long, it's only read further if it may be a JSON object.
const long_line_bytes = 1_000_000

// Returns a message for each line, so one that's listed twice is returned twice. It holds only one
// line at a time. `source` returns the next chunk of the export, or none at its end.
pub fn parse<E>(edit spellings: Spellings, source: fn() -> List<u8>? fails E) -> List<Message> {
  claim if succeeds {
    every message in result { message.has_each_label_once() }
  }

  // No line is skipped unless it's blank.
  claim if succeeds {
    last next_chunk returned none and result.size == message_count(bytes_read().parts('\n'))
  }

  var parser = Parser {}
  while next_chunk(source) is some(chunk) {
    invariant parser.bytes == bytes_read()

    parser.add(chunk, edit spellings)
  }

  parser.end_line(edit spellings)
  parser.listed
}

// A claim can name this function's calls, but not those of `source`.
fn next_chunk<E>(source: fn() -> List<u8>? fails E) -> List<u8>? { source() }

spec fn bytes_read() -> [u8] {
  next_chunk.calls.flat_map(call => if call.result is some(some(chunk)) { chunk } else { [] })
}

// A leading byte-order mark is no part of the first line.
spec fn message_count(lines: [[u8]]) -> Int {
  first = lines.first() else return 0
  unmarked = if first.starts_with("\u{feff}") { first[3..] } else { first }
  ([unmarked] + lines[1..]).count(text => text.trim().size > 0)
}

// The messages so far, and the line that hasn't ended yet. `bytes` is all that has been read.
type Parser {
  listed: List<Message> = [],
  line: List<u8> = [],
  number: Int = 1,
  bytes: ProofOnly<List<u8>> = proof_only([]),
}
  claim @bytes.parts('\n').size == @number and @bytes.parts('\n')[@number - 1] == @line
  claim @listed.size == message_count(@bytes.parts('\n')[..@number - 1])
  claim every message in @listed { message.has_each_label_once() }

fn Parser.add(edit self, chunk: [u8], edit spellings: Spellings) {
  claim if succeeds { @bytes == old @bytes + chunk }

  var rest = chunk
  loop {
    invariant @bytes + rest == old @bytes + chunk

    (piece, after) = rest.cut('\n')
    @extend_line(piece)
    rest = after else return
    @end_line(edit spellings)
  }
}

// A file that's no export, such as an archive, may have no line end in gigabytes.
fn Parser.extend_line(edit self, piece: [u8]) {
  proved require not piece.has('\n')
  claim @bytes == old @bytes + piece

  proof extends_last_line(@bytes, piece)
  was_short = @line.size < long_line_bytes
  @line.extend(piece)
  @bytes = proof_only(@bytes + piece)
  if was_short
      and @line.size >= long_line_bytes
      and not may_start_object(@line[..long_line_bytes]) {
    fail InvalidLine { number: @number, reason: "must be an object" }
  }
}

proof fn extends_last_line(bytes: [u8], piece: [u8]) {
  require not piece.has('\n')

  spec lines = bytes.parts('\n')
  claim (bytes + piece).parts('\n') == lines[..lines.size - 1] + [lines[lines.size - 1] + piece]
}

fn may_start_object(start: [u8]) -> Bool {
  first = start.first_where(byte => not byte.is_space() and not byte_order_mark.bytes.has(byte))
  first is none or first == '{'
}

fn Parser.end_line(edit self, edit spellings: Spellings) {
  claim if succeeds {
    @bytes == old @bytes + ['\n'] and @listed.size == message_count((old @bytes).parts('\n'))
  }

  text = if @number == 1 { @line.strip_prefix(byte_order_mark) else @line[..] } else { @line[..] }
  if not text.trim().is_empty() {
    line = json.decode_strict<Line>(text, ignores_unknown_names: true) catch e {
      fail InvalidLine { number: @number, reason: "{e}" }
    }

    @listed.push(line.to_message(edit spellings))
  }

  @line.clear()
  @number += 1
  @bytes = proof_only(@bytes + ['\n'])
}

fn Line.to_message(self, edit spellings: Spellings) -> Message {
  claim result.id == @id and result.size == @size and result.is_read == @read
  claim result.has_each_label_once()
  claim every link: Text {
    result.links.has(link)
      == (not link.is_blank()
        and (@in_reply_to == link or (@references is some(ids) and ids.has(link))))
  }

  labels = Set.of(@labels.map(name => spellings.resolve(name))).keys()
  var links = copy @references else []
  if @in_reply_to is some(parent) { links.push(parent) }

  // Some exports write "" for no parent, which mustn't join all such messages in one conversation.
  links.retain(link => not link.is_blank())
  Message { id: @id, size: @size, is_read: @read, labels, links }
}
