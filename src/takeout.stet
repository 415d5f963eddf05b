// Reads an mbox, as Google Takeout writes it.
import sha256
import unicode
import ./headers
import ./labels { Label, Spellings }
import ./mboxrd
import ./messages { Message }
import ./roles { Roles }

const digits = ascii_set("0123456789")

// The mail may not fit in memory, so messages are told apart by their SHA-256.
pub type Digest = [u8; 32]

// The first entry that gave a message. `at` and `size` are its place in the mbox.
pub data Original { at: Size, size: Size, date: Moment?, digest: Digest }

// Returns none if what's now at that place is another message.
pub fn Original.message_in(self, entry: [u8]) -> List<u8>? {
  claim if result is some(bytes) { sha256.sha256(bytes) == @digest }

  bytes = mboxrd.message_of(entry)
  if sha256.sha256(bytes) == @digest { bytes } else { none }
}

// The distinct messages of the entries so far.
pub type Mailbox {
  pub readonly listed: List<Message> = [],
  pub readonly originals: Map<Text, Original> = Map(),  // By each message's id.
  pub readonly has_labels_field: Bool = false,
  pub readonly stray_lines: List<Size> = [],  // Where each entry starts that may be just text.
  pub readonly may_be_cut_off: Bool = false,
  digests: Set<Digest> = Set(),
  entry_count: Size = 0,
  lines_read: Size = 0,
  bytes_read: Size = 0,
}
  // No two messages share an id, so planning never merges them.
  claim @listed.all_distinct(message => message.id)
  claim every message in @listed { @originals.has(message.id) and message.has_each_label_once() }
  // An entry is only passed over for a message that's listed.
  claim every digest in @digests { @lists(digest) }

spec fn Mailbox.lists(self, digest: Digest) -> Bool {
  any message in @listed {
    @originals.get(message.id) is some(first) and first.digest == digest
  }
}

// `source` returns the next chunk of the mbox, or none at its end.
pub fn parse<E>(edit spellings: Spellings, source: fn() -> List<u8>? fails E) -> Mailbox {
  var mailbox = Mailbox {}
  mboxrd.each_entry(source, entry => mailbox.add(entry, edit spellings))
  mailbox
}

fn Mailbox.add(edit self, entry: [u8], edit spellings: Spellings) {
  // The entry's message is listed, and takes the place of no other.
  claim @lists(sha256.sha256(mboxrd.message_of(entry)))
  claim @listed.starts_with(old @listed)
  claim every id, first in old @originals { @originals.get(id) == first }

  bytes = mboxrd.message_of(entry)
  digest = sha256.sha256(bytes)
  original = Original { at: @bytes_read, size: entry.size, date: mboxrd.date_of(entry), digest }
  header = headers.parse(bytes)
  if @entry_count > 0 and header.labels is none and not starts_as_takeout_does(entry) {
    @stray_lines.push(@lines_read + 1)
  }

  @entry_count += 1
  @lines_read += entry.count(byte => byte == '\n')
  @bytes_read += entry.size
  @may_be_cut_off = not mboxrd.ends_with_empty_line(entry)
  if not @digests.add(digest) { return }

  if header.labels is not none { @has_labels_field = true }
  (is_read, labels) = read_labels(header.labels else [], edit spellings)

  // A Message-ID ends in `>`, so no sender can choose one that looks like a numbered id.
  var id: Text = header.id else "", links = header.links
  if header.id is none or @originals.has(id) {
    if header.id is some(taken) { links.push(taken) }
    id.add("#{@entry_count}")
  }

  if @originals.has(id) { panic("no other entry has this number") }
  @originals[id] = original
  @listed.push(Message { id, size: bytes.size, is_read, labels, links })
}

// Takeout's `From ` lines begin like "From 1601@xxx ".
fn starts_as_takeout_does(entry: [u8]) -> Bool {
  sender = entry[mboxrd.mark.size..]
  digit_count = sender.skip(0, digits)
  digit_count > 0 and sender[digit_count..].starts_with("@xxx ")
}

// Returns whether the message is read, and its labels apart from those that only give its state.
fn read_labels(names: [Text], edit spellings: Spellings) -> (Bool, List<Label>) {
  var is_read = true, labels = Set<Label>()
  for name in names {
    (old_key, new_key) = spellings.keys_of(name)
    if old_key == "unread" or new_key == "unread" { is_read = false }
    if new_key is not "unread" | "opened" | "archived" { labels.add(spellings.resolve(name)) }
  }

  (is_read, labels.keys())
}

// Drops the labels that Gmail gives by itself, apart from those whose role the user chose.
pub fn drop_automatic_labels(edit pins: Roles, used: Set<Label>) {
  claim identical(pins.keywords, old pins.keywords)
  claim if (old pins).pins_each_complete_label() { pins.pins_each_complete_label() }
  claim every label in pins.pinned { pins.role(label) == (old pins).role(label) }

  for label in used {
    key = unicode.name_key(label.title())
    is_automatic = key == "important" or key.starts_with("category ")
    if is_automatic and pins.is_open_to_choice(label) { pins.dropped.add(label) }
  }
}
