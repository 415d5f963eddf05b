// The command line, the files and the exit codes. No other module uses a port.
import cli
import io
import settings
import system
import unicode
import ./copies
import ./export
import ./headers
import ./labels { Label, Spellings }
import ./manifest
import ./mboxrd
import ./messages { Message }
import ./plans { Plan, Server }
import ./report
import ./roles { Role, Roles }
import ./takeout { Original }

// The plan is for the export's messages, and for the budget and the keywords that the user gave.
claim before plans.make(listed, _, _) {
  (last export.parse returned parsed and parsed == listed)
    or (last takeout.parse returned mailbox and mailbox.listed == listed)
}

claim before plans.make(_, server, _) {
  any cli.read<Options>(_, _, _, _, _) returned options {
    server.keyword_limit == options.keywords and any parse_budget(text) returned budget {
      text == options.budget and server.budget == budget
    }
  }
}

// All that's ever saved is the whole manifest of the plan that was made, and it's never empty.
claim before save(_, text) { last plans.make returned plan and manifest.lists(text, plan) }
claim before save(_, text) { text.size > 0 }
claim never uses files except [files.read, save]

// Plans the move of a mailbox with labels onto a server with folders.
data Options {
  export: cli.FileOrDash,  // an mbox or a list of messages as JSON Lines, or - for standard input
  budget: Text,  // the most that all the mail may take, such as 500MB or 20GiB
  keywords: Size = 5,  // how many keywords the server offers
  manifest: cli.File?,  // write the delivery manifest here
  as_folder: List<Text>,  // make this label a folder
  as_keyword: List<Text>,  // make this label a keyword
  drop: List<Text>,  // spend no folder, keyword or space on this label
  rename: List<(Text, Text)>,  // read the label OLD as NEW, as in Papierkorb=Trash
}

Options is cli.Cli {
  export as "EXPORT",
  budget as "--budget SIZE",
  manifest as "-o --manifest FILE",
  as_folder as "--as-folder LABEL",
  as_keyword as "--as-keyword LABEL",
  drop as "--drop LABEL",
  rename as "--rename OLD=NEW"
}

type UsageError { reason: Text }
type ExportError { reason: Text }

fn parse_budget(text: Str) -> Size {
  bytes = settings.SizeBase.decimal.parse_size(text)
    else fail UsageError { reason: "--budget has to be a size, such as 500MB or 20GiB" }
  Size.of(bytes) else fail UsageError { reason: "--budget can't be over 64PiB" }
}

fn spellings_with(renames: [(Text, Text)]) -> Spellings {
  var renamed = Set<Text>()
  for (old_name, new_name) in renames {
    if unicode.trim(new_name).is_empty() or not renamed.add(unicode.name_key(old_name)) {
      fail UsageError { reason: "--rename needs exactly one new name for \"{old_name}\"" }
    }
  }

  Spellings(renames)
}

// Only an mbox has `originals`.
data Export { listed: List<Message>, originals: Map<Text, Original>? }

fn read_export(options: Options, edit spellings: Spellings) -> Export {
  var (input, source) = open_source(options.export)
  _ = input.fill(mboxrd.mark.size)
  if not input.buffered().starts_with(mboxrd.mark) {
    bytes = input.read_all()
    refuse_to_overwrite(options.manifest, source)
    return Export { listed: export.parse(bytes, edit spellings), originals: none }
  }

  mailbox = takeout.parse(edit spellings, () => input.next())
  refuse_to_overwrite(options.manifest, source)
  if not mailbox.has_labels_field {
    fail ExportError { reason: "no message in the mbox has the field {headers.labels_field}" }
  }

  Export { listed: mailbox.listed, originals: mailbox.originals }
}

// Also returns what the bytes come from, if that's known.
fn open_source(source: cli.FileOrDash) -> (io.Reader, io.Stat?) {
  if source.path() is some(path) { return (io.reader(path), io.stat(path)) }
  redirected = io.open_stdin() else return (io.stdin(), none)
  stat = redirected.stat()
  (redirected.into_reader(), stat)
}

// Call this after the read, since what feeds a pipe may also be writing the file.
fn refuse_to_overwrite(manifest_file: cli.File?, source: io.Stat?) {
  file = manifest_file else return
  path = file.path()
  target = io.stat(path) else return
  if target.kind is not :file { return }  // `save` never replaces anything else.
  if source is some(known) and known.kind is :file {
    if not target.is_same_file(known) { return }
    fail UsageError { reason: "the manifest would overwrite the export" }
  }

  // Any file could have fed a pipe, so only an earlier manifest is safe to replace.
  io.reader(path).each_line(line => {
    if line.trim().is_empty() or manifest.is_entry(line) { return }
    fail UsageError {
      reason: "the manifest would overwrite a file that may be the export, and is no manifest",
    }
  })
}

fn check_export(listed: [Message], options: Options, spellings: Spellings) {
  // A pipe looks finished even if the program that fed it failed.
  if listed.is_empty() { fail ExportError { reason: "the export has no messages" } }

  reused = messages.reused_ids(listed)
  if not reused.is_empty() {
    advice = "give each message its own id: {quoted_list(reused)}"
    fail ExportError { reason: "lines with one id differ in size, so {advice}" }
  }

  for (old_name, _) in options.rename {
    if not spellings.has_seen(old_name) { fail unknown_label(old_name) }
  }

  refuse_rival_bins(spellings)
  warn_of_guessed_bins(spellings)
  for id in messages.conflicting_ids(listed) {
    Log.line("refolder: warning: merged lines for {id} that differ in read state or trash")
  }
}

// A mailbox has one trash and one spam, so a second label for either may be the user's own.
fn refuse_rival_bins(spellings: Spellings) {
  var rivals = List<Text>()
  for bin in [Label.trash, :spam] {
    names = spellings.names_of(bin)
    if names.size > 1 {
      rivals.push("for {bin.title().lower_ascii()} ({quoted_list(names)})")
    }
  }

  if rivals.is_empty() { return }
  advice = "use --rename to give them one name, or to keep your own apart"
  fail UsageError { reason: "several labels stand {rivals.join(" and ")}: {advice}" }
}

fn warn_of_guessed_bins(spellings: Spellings) {
  for bin in [Label.trash, :spam] {
    for name in spellings.names_of(bin) {
      if unicode.name_key(name) == unicode.name_key(bin.title()) { continue }
      warning = "read the label \"{name}\" as {bin.title()}; if it's your own, use --rename"
      Log.line("refolder: warning: {system.unquoted_line(warning)}")
    }
  }
}

fn quoted_list(names: [Text]) -> Text { names.map(name => "\"{name}\"").join(", ") }

fn pinned_roles(options: Options, used: Set<Label>, edit spellings: Spellings) -> Roles {
  var pins = Roles {}
  for (role, names) in [
    (Role.folder, options.as_folder),
    (Role.keyword, options.as_keyword),
    (Role.dropped, options.drop),
  ] {
    for name in names {
      label = spellings.resolve(name)
      if not used.has(label) { fail unknown_label(name) }
      pins.pin(label, role) catch e { fail UsageError { reason: "\"{name}\" {e.reason}" } }
    }
  }

  if pins.keywords.size > options.keywords {
    fail UsageError { reason: "--as-keyword names more labels than --keywords allows" }
  }

  pins
}

fn unknown_label(name: Str) -> UsageError {
  UsageError { reason: "no message has the label \"{name}\"" }
}

// Unlike `io.save`, this refuses a device, which can't be replaced whole.
fn save(path: Path, text: Str) { io.save_with(path, add => add(text)) }

fn run(options: Options) {
  claim if succeeds and options.manifest is not none { save returned _ }

  // A refused run saves nothing. Once the save has begun, only a write can fail.
  claim if save called { succeeds or fails io.Error }

  server = Server { budget: parse_budget(options.budget), keyword_limit: options.keywords }
  var spellings = spellings_with(options.rename)
  exported = read_export(options, edit spellings)
  check_export(exported.listed, options, spellings)
  used = messages.used_labels(exported.listed)
  var pins = pinned_roles(options, used, edit spellings)
  if exported.originals is not none { takeout.drop_automatic_labels(edit pins, used) }
  plan = plans.make(exported.listed, server, pins)
  if options.manifest is some(file) { save(file.path(), manifest.render(plan)) }
  io.with_stdout(add => add(report.render(plan, server)))
}

// Prints the message on standard error, with any control characters escaped, and returns the code.
fn report_error(exit_code: u8, message: Str) -> u8 {
  io.report(exit_code, "refolder: {system.unquoted_line(message)}")
}

fn main() -> u8 {
  options = cli.read<Options>("refolder") catch e { return cli.report(e) }
  run(options) catch e {
    return match e {
      export.InvalidLine(line) => report_error(1, "line {line.number}: {line.reason}")
      ExportError(error) => report_error(1, error.reason)
      copies.BudgetTooSmall(short) => report_error(
        1,
        "the budget is too small: the mail needs {short.needed} bytes before any copies",
      )
      UsageError(error) => report_error(2, error.reason)
      io.Error(error) => report_error(2, "{error}")
    }
  }

  0
}
