// Reads the export, which has a JSON object on each line.
import json { Json }
import unicode
import ./labels { Spellings }
import ./messages { Message }

type Name = Text where not unicode.trim(it).is_empty(), "can't be blank"

// `read` and `labels` have no default, so that a misspelled field can't silently lose them.
data Line is Json {
  id: Name,
  size: Size,
  read: Bool,
  labels: List<Name>,
  in_reply_to: Text?,
  references: List<Text>?,
}

pub data InvalidLine { number: Int, reason: Text }

// Returns a message for each line, so one that's listed twice is returned twice.
pub fn parse(export: [u8], edit spellings: Spellings) -> List<Message> {
  claim if succeeds {
    every message in result { message.has_each_label_once() }
  }

  // No line is skipped unless it's blank. A leading byte-order mark is no part of the first.
  claim if succeeds {
    unmarked = if export.starts_with("\u{feff}") { export[3..] } else { export }
    result.size == unmarked.parts('\n').count(text => text.trim().size > 0)
  }

  var listed = List<Message>(), number = 0
  content = export.strip_prefix("\u{feff}") else export
  for text in content.split('\n') {
    number += 1
    if text.trim().is_empty() { continue }
    line = json.decode_strict<Line>(text, ignores_unknown_names: true) catch e {
      fail InvalidLine { number, reason: "{e}" }
    }

    listed.push(line.to_message(edit spellings))
  }

  listed
}

fn Line.to_message(self, edit spellings: Spellings) -> Message {
  claim result.id == @id and result.size == @size and result.is_read == @read
  claim result.has_each_label_once()
  claim every link: Text {
    result.links.has(link)
      == (not link.is_blank()
        and (@in_reply_to == link or (@references is some(ids) and ids.has(link))))
  }

  labels = Set.of(@labels.map(name => spellings.resolve(name))).keys()
  var links = copy @references else []
  if @in_reply_to is some(parent) { links.push(parent) }

  // Some exports write "" for no parent, which mustn't join all such messages in one conversation.
  links.retain(link => not link.is_blank())
  Message { id: @id, size: @size, is_read: @read, labels, links }
}
