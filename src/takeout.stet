// Reads an mbox, as Google Takeout writes it.
import sha256
import unicode
import ./headers { Header }
import ./labels { Label, Spellings }
import ./mboxrd
import ./messages { Message }
import ./roles { Roles }

const digits = ascii_set("0123456789")

// The mail may not fit in memory, so messages are told apart by their SHA-256.
pub type Digest = [u8; 32]

// The first entry that gave a message. `at` and `size` are its place in the mbox.
pub data Original { at: Size, size: Size, date: Moment?, digest: Digest }

// Returns none if what's now at that place is another message.
pub fn Original.message_in(self, entry: [u8]) -> List<u8>? {
  claim if result is some(bytes) { sha256.sha256(bytes) == @digest }

  bytes = mboxrd.message_of(entry)
  if sha256.sha256(bytes) == @digest { bytes } else { none }
}

// The distinct messages of an mbox, and the signs that it may be damaged.
pub type Mailbox {
  pub readonly listed: List<Message> = [],
  pub readonly originals: Map<Text, Original> = Map(),  // By each message's id.
  pub readonly has_labels_field: Bool = false,
  pub readonly stray_lines: List<Size> = [],  // Where each entry starts that may be just text.
  pub readonly may_be_cut_off: Bool = false,
}
  // No two messages share an id, so planning never merges them.
  claim @listed.all_distinct(message => message.id)
  claim every message in @listed { @originals.has(message.id) and message.has_each_label_once() }

spec fn Mailbox.lists(self, digest: Digest) -> Bool {
  any message in @listed {
    @originals.get(message.id) is some(first) and first.digest == digest
  }
}

// `source` returns the next chunk of the mbox, or none at its end.
pub fn parse<E>(edit spellings: Spellings, source: fn() -> List<u8>? fails E) -> Mailbox {
  var reader = Reader {}
  mboxrd.each_entry(source, entry => reader.add(entry, edit spellings))
  reader.mailbox
}

// Where an entry starts. Entries and lines are numbered from 1.
data Position { entry_number: Size = 1, line_number: Size = 1, offset: Size = 0 }

fn Position.after(self, entry: [u8]) -> Position {
  Position {
    entry_number: @entry_number + 1,
    line_number: @line_number + entry.count(byte => byte == '\n'),
    offset: @offset + entry.size,
  }
}

// The mailbox so far, and what it takes to go on with the next entry.
type Reader {
  mailbox: Mailbox = Mailbox {},
  digests: Set<Digest> = Set(),
  position: Position = Position {},
}
  // An entry is only passed over for a message that's listed.
  claim every digest in @digests { @mailbox.lists(digest) }

fn Reader.add(edit self, entry: [u8], edit spellings: Spellings) {
  // The entry's message is listed, and takes the place of no other.
  claim @mailbox.lists(sha256.sha256(mboxrd.message_of(entry)))
  claim @mailbox.listed.starts_with(old @mailbox.listed)
  claim every id, first in old @mailbox.originals { @mailbox.originals.get(id) == first }

  bytes = mboxrd.message_of(entry)
  header = headers.parse(bytes)
  @mailbox.note_damage(entry, header, @position)

  digest = sha256.sha256(bytes)
  if @digests.add(digest) {
    (is_read, labels) = read_labels(header.labels else [], edit spellings)
    (id, links) = id_and_links(header, @position.entry_number, @mailbox.originals)
    @mailbox.list(
      Message { id, size: bytes.size, is_read, labels, links },
      Original { at: @position.offset, size: entry.size, date: mboxrd.date_of(entry), digest },
    )
  }

  @position = @position.after(entry)
}

// Call this for every entry, since one that repeats a message can be stray or cut off too.
fn Mailbox.note_damage(edit self, entry: [u8], header: Header, position: Position) {
  if header.labels is not none { @has_labels_field = true }
  if is_stray(entry, header, position) { @stray_lines.push(position.line_number) }

  // Each entry overwrites this, since only the last can be cut off. An earlier one that lacks its
  // empty line was still followed by more.
  @may_be_cut_off = not mboxrd.ends_with_empty_line(entry)
}

fn Mailbox.list(edit self, take message: Message, original: Original) {
  proved require message.has_each_label_once()

  if @originals.has(message.id) { panic("no other entry has this number") }
  @originals[message.id] = original
  @listed.push(message)
}

// An id that's missing or taken gets the entry's number, and a taken one becomes a link. A
// Message-ID ends in `>`, so no sender can choose one that looks like a numbered id.
fn id_and_links(
  take header: Header,
  entry_number: Size,
  taken: Map<Text, Original>,
) -> (Text, List<Text>) {
  var links = header.links
  id = header.id else return ("#{entry_number}", links)
  if not taken.has(id) { return (id, links) }
  links.push(id)
  ("{id}#{entry_number}", links)
}

// Whether an entry may be just a piece of the message before it.
fn is_stray(entry: [u8], header: Header, position: Position) -> Bool {
  position.entry_number > 1 and header.labels is none and not starts_as_takeout_does(entry)
}

// Takeout's `From ` lines begin like "From 1601@xxx ".
fn starts_as_takeout_does(entry: [u8]) -> Bool {
  sender = entry[mboxrd.mark.size..]
  digit_count = sender.skip(0, digits)
  digit_count > 0 and sender[digit_count..].starts_with("@xxx ")
}

// Returns whether the message is read, and its labels apart from those that only give its state.
fn read_labels(names: [Text], edit spellings: Spellings) -> (Bool, List<Label>) {
  var is_read = true, labels = Set<Label>()
  for name in names {
    renamed = spellings.mark_seen(name)
    if renamed.old_key == "unread" or renamed.key == "unread" { is_read = false }
    if renamed.key is not "unread" | "opened" | "archived" {
      labels.add(spellings.add_label(renamed))
    }
  }

  (is_read, labels.keys())
}

// Drops the labels that Gmail gives by itself, apart from those whose role the user chose.
pub fn drop_automatic_labels(edit pins: Roles, used: Set<Label>) {
  claim identical(pins.keywords, old pins.keywords)
  claim if (old pins).pins_each_complete_label() { pins.pins_each_complete_label() }
  claim every label in pins.pinned { pins.role(label) == (old pins).role(label) }

  for label in used {
    key = unicode.name_key(label.title())
    is_automatic = key == "important" or key.starts_with("category ")
    if is_automatic and pins.is_open_to_choice(label) { pins.dropped.add(label) }
  }
}
