// Decides whether an export that has been read can be planned, and words the refusals and warnings.
// A warning goes to `warn` at once, since it's still shown if a refusal follows.
import system { unquoted_line }
import unicode
import ./command_line { UsageError, unknown_label }
import ./headers
import ./labels { Label, Spellings }
import ./messages { Message }
import ./takeout { Mailbox }

pub data ExportError { reason: Text }

pub fn check_mbox(mailbox: Mailbox, warn: fn(LogLine)) {
  if not mailbox.has_labels_field {
    fail ExportError { reason: "no message in the mbox has the field {headers.labels_field}" }
  }

  // This comes before the next refusal, since a cut can leave a stray piece of a `From ` line.
  if mailbox.may_be_cut_off {
    warn("the mbox doesn't end with an empty line, so it may be cut off")
  }

  if not mailbox.stray_lines.is_empty() {
    noun = if mailbox.stray_lines.size == 1 { "line" } else { "lines" }
    numbers = mailbox.stray_lines.map(number => "{number}").join(", ")
    fault = "a From line that isn't Takeout's starts a message with no {headers.labels_field}"
    fail ExportError { reason: "{noun} {numbers}: {fault}: put > before it if it's text" }
  }

  if mailbox.listed.all(message => message.is_read) {
    warn(
      unquoted_line(
        "no message in the mbox is unread, so all mail counts as read; an export in another "
          + "language needs --rename NAME=Unread, and renames for trash and spam too"
      )
    )
  }
}

pub fn check_export(
  listed: [Message],
  renames: [(Text, Text)],
  spellings: Spellings,
  warn: fn(LogLine),
) {
  // A pipe looks finished even if the program that fed it failed.
  if listed.is_empty() { fail ExportError { reason: "the export has no messages" } }

  reused = messages.reused_ids(listed)
  if not reused.is_empty() {
    advice = "give each message its own id: {quoted_list(reused)}"
    fail ExportError { reason: "lines with one id differ in size, so {advice}" }
  }

  for (old_name, _) in renames {
    if not spellings.has_seen(old_name) { fail unknown_label(old_name) }
  }

  refuse_rival_bins(spellings)
  warn_of_guessed_bins(spellings, warn)
  for id in messages.conflicting_ids(listed) {
    // The other warnings and refusals put their own quotes around a name. This one leaves that to
    // LogLine, which quotes and escapes an id unless it's a plain word, and cuts it at 1,000 bytes.
    warn("merged lines for {id} that differ in read state or trash")
  }
}

// A mailbox has one trash and one spam, so a second label for either may be the user's own.
fn refuse_rival_bins(spellings: Spellings) {
  var rivals = List<Text>()
  for bin in [Label.trash, :spam] {
    names = spellings.names_of(bin)
    if names.size > 1 {
      rivals.push("for {bin.title().lower_ascii()} ({quoted_list(names)})")
    }
  }

  if rivals.is_empty() { return }
  advice = "use --rename to give them one name, or to keep your own apart"
  fail UsageError { reason: "several labels stand {rivals.join(" and ")}: {advice}" }
}

fn warn_of_guessed_bins(spellings: Spellings, warn: fn(LogLine)) {
  for bin in [Label.trash, :spam] {
    for name in spellings.names_of(bin) {
      if unicode.name_key(name) == unicode.name_key(bin.title()) { continue }
      advice = "if it's your own, use --rename"
      warn(unquoted_line("read the label \"{name}\" as {bin.title()}; {advice}"))
    }
  }
}

fn quoted_list(names: [Text]) -> Text { names.map(name => "\"{name}\"").join(", ") }
