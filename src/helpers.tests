// Short ways to write labels, messages, exports and the command's answers in tests.
import server/scenarios { CommandResult }
import ./labels { Label, standard_label }
import ./messages { Message }

pub fn label(name: Str) -> Label { standard_label(name) else :custom(name) }

// Names and ids are separated by spaces.
pub fn label_list(names: Str) -> List<Label> { names.words().map(name => label(name)) }

pub fn mail(
  id: Str,
  names: Str,
  links: Str = "",
  size: Size = 10,
  is_read: Bool = true,
) -> Message {
  Message {
    id,
    size,
    is_read,
    labels: label_list(names),
    links: links.words().map(link => "{link}"),
  }
}

// A source for the readers, which gives its bytes in chunks of one size.
pub data Chunks { bytes: [u8], size: Size }

pub fn Chunks.next(edit self) -> List<u8>? {
  chunk = @bytes.first_items(@size)
  @bytes = @bytes[chunk.size..]
  if chunk.is_empty() { none } else { copy chunk }
}

pub fn refusal(exit_code: u8, message: Str) -> CommandResult {
  CommandResult { exit_code, stderr: "refolder: {message}\n" }
}

pub fn clash_refusal(clashes: Str) -> CommandResult {
  refusal(
    2,
    "several labels stand {clashes}: use --rename to give them one name, or to keep your own apart",
  )
}

pub fn size_refusal(ids: [Text]) -> CommandResult {
  quoted = ids.map(id => "\"{id}\"").join(", ")
  refusal(1, "lines with one id differ in size, so give each message its own id: {quoted}")
}

pub fn completeness_refusal(home_bytes: Int, needed: Int) -> CommandResult {
  refusal(
    1,
    "the budget is too small: the mail needs {home_bytes} bytes before any copies, "
      + "and {needed} bytes with those for --complete",
  )
}

pub fn stray_refusal(lines: Str) -> CommandResult {
  refusal(
    1,
    "{lines}: a From line that isn't Takeout's starts a message with no X-Gmail-Labels: "
      + "put > before it if it's text",
  )
}

pub fn guess_warning(name: Str, title: Str) -> Text {
  "refolder: warning: read the label \"{name}\" as {title}; if it's your own, use --rename\n"
}

pub const all_read_warning =
  "refolder: warning: no message in the mbox is unread, so all mail counts as read; an export in "
    + "another language needs --rename NAME=Unread, and renames for trash and spam too\n"

pub const cut_off_warning =
  "refolder: warning: the mbox doesn't end with an empty line, so it may be cut off\n"

// Returns an entry of an mbox. `fields` are more lines for its header.
pub fn entry(labels: Str, fields: Str = "", body: Str = "Hi", minute: Int = 1) -> Text {
  more = if fields == "" { "" } else { "{fields}\n" }
  "From {1600 + minute}@xxx Mon Mar 02 09:{minute.zero_pad(2)}:00 +0000 2020\n"
    + "X-Gmail-Labels: {labels}\n{more}\n{body}\n\n"
}
