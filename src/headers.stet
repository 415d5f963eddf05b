// Reads a message's id, reply links and Gmail labels from its header.
import unicode
import extra/mime

pub const labels_field = "X-Gmail-Labels"

pub data Header {
  id: Text?,
  links: List<Text>,
  labels: List<Text>?,  // This is none if there's no such field.
}

pub fn parse(message: [u8]) -> Header {
  fields = fields_of(message)

  // Some programs write a word such as "null" for no parent, which mustn't join all their mail.
  replies = fields.filter(field => field.is_named("In-Reply-To") or field.is_named("References"))
  links = replies.flat_map(field => ids_in(field.value, allows_bare_word: field.value.has('@')))

  id_field = fields.first_where(field => field.is_named("Message-ID"))
  labels = fields.first_where(field => field.is_named(labels_field))
  Header {
    id: if id_field is some(field) { ids_in(field.value).first() } else { none },
    links,
    labels: labels.map(field => split_labels(mime.decode_header_text(field.value))),
  }
}

// `value` is unfolded.
data Field { name: [u8], value: List<u8> }

fn Field.is_named(self, name: Str) -> Bool { @name.equals_no_case_ascii(name) }

// A line that's no field gets no name. `mime.Headers` would add it to the field above, which may be
// the labels, since Takeout writes those just before the sender's own lines.
fn fields_of(message: [u8]) -> List<Field> {
  var fields = List<Field>()
  for ended_line in message.split('\n') {
    line = ended_line.strip_suffix("\r") else ended_line
    if line.is_empty() { break }
    if line[0] is ' ' | '\t' {
      if not fields.is_empty() { fields[fields.size - 1].value.extend(line) }
    } else {
      fields.push(match line.cut(':') {
        (name, some(value)) => Field { name: name.trim_end(), value }
        else => Field { name: "", value: [] }
      })
    }
  }

  fields
}

// Each id has angle brackets, even if it was written as a bare word.
fn ids_in(value: [u8], allows_bare_word: Bool = true) -> List<Text> {
  is_bare_word = not value.has('<') and value.words().count() == 1
  ids = if is_bare_word and allows_bare_word {
    mime.parse_message_ids(concat(["<", value, ">"]))
  } else {
    mime.parse_message_ids(value)
  }

  ids.map(id => "<{id}>")
}

// Splits like a line of CSV. Unlike the library's reader, it keeps a line break in its cell, and
// reads a cell with a stray quote as it's written, since nobody can mend their export's labels.
fn split_labels(line: Str) -> List<Text> {
  var labels = List<Text>(), rest = line
  while not rest.is_empty() {
    (cell, after) = quoted_cell(rest.trim_start()) else plain_cell(rest)
    label = unicode.trim(cell)
    if not label.is_empty() { labels.push(label) }
    rest = after
  }

  labels
}

// Returns the first cell, and what follows its comma.
fn plain_cell(text: Str) -> (Text, Str) {
  (cell, after) = text.cut(',')
  (cell, after else "")
}

// Returns none unless the whole of the first cell is in quotes.
fn quoted_cell(text: Str) -> (Text, Str)? {
  var cell = "", rest = try text.strip_prefix("\"")
  loop {
    (piece, some(after_quote)) = rest.cut('"') else return none
    cell.add(piece)
    if not after_quote.starts_with("\"") {
      (stray, after) = plain_cell(after_quote)
      return if stray.is_blank() { (cell, after) } else { none }
    }

    cell.push('"')
    rest = after_quote[1..]
  }
}
