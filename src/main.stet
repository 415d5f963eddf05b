// The files, the order of a run and its exit codes. No other module uses a port.
import cli
import error
import file_changes
import file_details
import file_trees
import io
import system
import ./command_line { Options, UsageError, parse_budget, pinned_roles, spellings_with }
import ./copies
import ./json_lines { InvalidLine }
import ./labels { Spellings }
import ./maildir { Item, Layout }
import ./manifest
import ./mboxrd
import ./messages { Message }
import ./plans { Plan, Server }
import ./report
import ./takeout { Mailbox, Original }
import ./checks { ExportError, check_export, check_mbox }

// The plan is for the export's messages, and for the budget and the keywords that the user gave.
claim before plans.make(listed, _, _) {
  (last json_lines.parse returned parsed and parsed == listed)
    or (last takeout.parse returned mailbox and mailbox.listed == listed)
}

// An mbox is never planned once an entry has been found that may be a piece of another message.
claim before plans.make(_, _, _) {
  every takeout.parse returned mailbox { mailbox.stray_lines.is_empty() }
}

claim before plans.make(_, server, _) {
  any cli.read<Options>(_, _, _, _, _) returned options {
    server.keyword_limit == options.keywords and any parse_budget(text) returned budget {
      text == options.budget and server.budget == budget
    }
  }
}

// Apart from the Maildir, all that's saved is the plan's whole manifest, and it's never empty.
claim before save(_, text) { last plans.make returned plan and manifest.lists(text, plan) }
claim before save(_, text) { text.size > 0 }

claim before save_after(_, text, _) {
  text.size > 0 and last plans.make returned plan and manifest.lists(text, plan)
}

// The Maildir that's written is the one that was laid out for the plan.
claim before write_tree(_, items, _) {
  last plans.make returned plan
    and last maildir.lay_out(given) returned layout
    and identical(given, plan)
    and last Layout.items(used, _) returned listed
    and used == layout
    and listed == items
}

claim never uses files except [files.read, save, save_after, write_tree]

type DeliveryError { reason: Text }

type Export = json_lines(List<Message>) | mbox(Mailbox)

fn Export.listed(self) -> [Message] {
  match self {
    :json_lines(listed) => listed
    :mbox(mailbox) => mailbox.listed
  }
}

type Parsed = whole(Export) | stopped_at(InvalidLine)

fn read_export(options: Options, edit spellings: Spellings) -> Export {
  claim if succeeds {
    every message in result.listed() { message.has_each_label_once() }
  }

  var (input, source) = open_source(options.export)
  parsed = parse_export(edit input, edit spellings)
  refuse_to_overwrite(options.manifest, source)
  export = match take parsed {
    :whole(whole) => whole
    :stopped_at(line) => fail line
  }

  if export is :mbox(mailbox) { check_mbox(mailbox, warn) }
  export
}

// A bad line is returned, and isn't yet a failure, since a wrong `-o` has to be refused first.
fn parse_export(edit input: io.Reader, edit spellings: Spellings) -> Parsed {
  _ = input.fill(mboxrd.mark.size)
  if input.buffered().starts_with(mboxrd.mark) {
    return :whole(:mbox(takeout.parse(edit spellings, () => input.next())))
  }

  listed = json_lines.parse(edit spellings, () => input.next()) catch InvalidLine(line) {
    return :stopped_at(line)
  }

  :whole(:json_lines(listed))
}

// Also returns what the bytes come from, if that's known.
fn open_source(source: cli.FileOrDash) -> (io.Reader, io.Stat?) {
  if source.path() is some(path) { return (io.reader(path), io.stat(path)) }
  redirected = io.open_stdin() else return (io.stdin(), none)
  stat = redirected.stat()
  (redirected.into_reader(), stat)
}

// Call this after the read, since what feeds a pipe may also be writing the file.
fn refuse_to_overwrite(manifest_file: cli.File?, source: io.Stat?) {
  file = manifest_file else return
  path = file.path()
  target = io.stat(path) else return
  if target.kind is not :file { return }  // `save` never replaces anything else.
  if source is some(known) and known.kind is :file {
    if not target.is_same_file(known) { return }
    fail UsageError { reason: "the manifest would overwrite the export" }
  }

  // Any file could have fed a pipe, so only an earlier manifest is safe to replace.
  io.reader(path).each_line(line => {
    if line.trim().is_empty() or manifest.is_filing(line) { return }
    fail UsageError {
      reason: "the manifest would overwrite a file that may be the export, and is no manifest",
    }
  })
}

fn warn(warning: LogLine) { Log.line("refolder: warning: {warning}") }

// Unlike `io.save`, this refuses a device, which can't be replaced whole.
fn save(path: Path, text: Str) { io.save_with(path, add => add(text)) }

// Like `save`, but the file only gets its name once `work` has succeeded. It's on the disk before
// that, so a file that can't be written is found out first.
fn save_after<E>(path: Path, text: Str, work: fn() fails E | io.Error) {
  // /dev/null takes everything, and anything else that's no file is refused.
  if io.stat(path) is some(target) and target.kind is not :file {
    io.save_with(path, add => add(text))
    return work()
  }

  file_changes.save_by_writer(path, out => {
    out.add(text)
    out.sync()
    work()
  })
}

// The mbox that `--maildir` reads twice, and its state before the first time.
type Mbox { path: Path, file: io.File, stamp: Stamp }

// A file's status time moves even if its modification time is put back.
data Stamp {
  device: Int,
  inode: Int,
  size: Int,
  modified: system.FileTime,
  status: system.FileTime,
}

fn stamp_of(path: Path) -> Stamp? {
  facts = try file_details.metadata(path, follow: true)
  Stamp {
    device: facts.device,
    inode: facts.inode,
    size: facts.size,
    modified: facts.modified,
    status: facts.changed,
  }
}

// Refuses a delivery that can't be made, before any time goes into reading the mail.
fn open_for_delivery(options: Options, dir: Path) -> Mbox {
  if options.keywords > maildir.max_keywords {
    fail UsageError {
      reason: "a Maildir has at most {maildir.max_keywords} keywords: lower --keywords",
    }
  }

  if io.exists(dir) {
    fail UsageError { reason: "--maildir needs a new folder, but \"{dir.display()}\" exists" }
  }

  if options.manifest is some(file) and io.is_within(file.path(), dir) {
    fail UsageError { reason: "the manifest has to be outside the Maildir" }
  }

  no_mbox = UsageError { reason: "--maildir needs an mbox in a regular file, given by its name" }
  path = options.export.path() else fail no_mbox
  file = file_details.open_regular_file(path) catch e {
    if e.reason is :not_file | :is_folder { fail no_mbox }
    fail e
  }

  stamp = stamp_of(path) else fail mbox_changed()
  if file.read_exact(0, mboxrd.mark.size) != mboxrd.mark.bytes { fail no_mbox }
  Mbox { path, file, stamp }
}

fn mbox_changed() -> DeliveryError { DeliveryError { reason: "the mbox changed during the run" } }

fn Mbox.refuse_if_changed(self) {
  if stamp_of(@path) != @stamp { fail mbox_changed() }
}

fn Mbox.read_again(self, original: Original) -> List<u8> {
  entry = @file.read_exact(original.at, original.size) else fail mbox_changed()
  original.message_in(entry) else fail mbox_changed()
}

// The budget is the only limit.
const private_tree = system.TreeOptions {
  max_total_bytes: Size.largest(),
  max_entries: Size.largest(),
  mode: 0o600,
}

// `save_tree` keeps the room for what it's handed, so a large message goes to it in pieces.
pub const piece_bytes = 1 << 20

// How much of a Maildir has been handed to `save_tree`.
type Progress {
  next_item: Size = 0,
  contents: List<u8> = [],  // Those of the file that's being written.
  written: Size = 0,
  is_done: Bool = false,
}

// Puts the next piece of the current file in `out`, or else starts the next item.
fn Progress.step(edit self, items: [Item], mbox: Mbox, edit out: List<u8>) -> system.UnpackStep {
  if @written < @contents.size {
    piece = @contents[@written..].first_items(piece_bytes)
    out.extend(piece)
    @written += piece.size
    return :bytes
  }

  // This frees one message before the next is read.
  @contents = []
  @written = 0
  item = items.get(@next_item) else {
    mbox.refuse_if_changed()
    @is_done = true
    return :done
  }

  @next_item += 1
  match item {
    :folder(name) => :folder(name, system.EntryMetadata {})
    :text(name, text) => {
      @contents = copy text.bytes
      :file(name, system.EntryMetadata {})
    }
    :mail(name, original) => {
      @contents = mbox.read_again(original)
      :file(name, system.EntryMetadata { modified: original.date?.seconds() })
    }
  }
}

// Builds the Maildir beside `dir`, syncs it, and only then gives it that name.
fn write_tree(dir: Path, items: [Item], mbox: Mbox) {
  var progress = Progress {}
  undated = file_trees.save_tree(dir, private_tree, none, keep_times: true, (_, out) => {
    progress.step(items, mbox, edit out)
  }) catch error.Error(failure) {
    return recover_if_named(dir, items, progress, failure)
  }

  if not undated.is_empty() {
    warn("the disk didn't take the dates of {undated.size} of the files")
  }
}

// If the Maildir has its name, then it's whole, and only the sync of that name failed.
fn recover_if_named(dir: Path, items: [Item], progress: Progress, failure: error.Error) {
  is_named = progress.is_done and failure.code != "exists" and has_last_file(dir, items)
  if not is_named {
    fail DeliveryError { reason: "the mail can't be written: {failure.operator_message()}" }
  }

  warn("the Maildir is whole, but the disk failed as it was named")
  io.sync_parent(dir)
}

// Tells this run's Maildir from a folder that something else has made meanwhile.
fn has_last_file(dir: Path, items: [Item]) -> Bool {
  some(:mail(name, _)) = items.last() else panic("the mail comes last, and there is some")
  io.exists(dir.inside(name) else panic("an item's path is below the Maildir"))
}

// Writes the Maildir and any manifest, or neither. Once the Maildir has its name, the run can only
// go forward, since a removal that's cut short would leave it neither whole nor absent.
fn deliver(dir: Path, plan: Plan, items: [Item], mbox: Mbox, manifest_path: Path?) {
  path = manifest_path else return write_tree(dir, items, mbox)
  text = manifest.render(plan)
  var is_delivered = false
  save_after(path, text, () => {
    write_tree(dir, items, mbox)
    is_delivered = true
  }) catch io.Error(failure) {
    if not is_delivered { fail failure }
    warn("the Maildir is whole, but its manifest has to be saved again")
    save(path, text)
  }
}

fn run(options: Options) {
  claim if succeeds and options.manifest is not none { save returned _ or save_after returned _ }
  claim if succeeds and options.maildir is not none { write_tree returned _ }

  // A refused run saves nothing. Once the save has begun, only a write can fail.
  claim if save called or save_after returned _ or write_tree returned _ {
    succeeds or fails io.Error
  }

  claim if save_after called or write_tree called {
    succeeds or fails io.Error or fails DeliveryError
  }

  server = Server { budget: parse_budget(options.budget), keyword_limit: options.keywords }
  var spellings = spellings_with(options.rename)
  report_text = match options.maildir {
    some(dir) => plan_and_deliver(dir.path(), options, server, edit spellings)
    none => plan_only(options, server, edit spellings)
  }

  io.with_stdout(add => add(report_text))
}

// Saves any manifest, and returns the report.
fn plan_only(options: Options, server: Server, edit spellings: Spellings) -> Text {
  export = read_export(options, edit spellings)
  plan = plan_for(export, options, server, edit spellings)
  if options.manifest is some(file) { save(file.path(), manifest.render(plan)) }
  report.render(plan, server, none)
}

// Writes the Maildir and any manifest, and returns the report.
fn plan_and_deliver(
  dir: Path,
  options: Options,
  server: Server,
  edit spellings: Spellings,
) -> Text {
  mbox = open_for_delivery(options, dir)
  export = read_export(options, edit spellings)
  mbox.refuse_if_changed()
  plan = plan_for(export, options, server, edit spellings)

  // It began as an mbox does when it was opened.
  :mbox(mailbox) = export else fail mbox_changed()
  layout = maildir.lay_out(plan)
  deliver(dir, plan, layout.items(mailbox.originals), mbox, options.manifest?.path())
  report.render(plan, server, layout)
}

fn plan_for(export: Export, options: Options, server: Server, edit spellings: Spellings) -> Plan {
  proved require every message in export.listed() { message.has_each_label_once() }
  proved require server.keyword_limit == options.keywords

  listed = export.listed()
  check_export(listed, options.rename, spellings, warn)
  used = messages.used_labels(listed)
  var pins = pinned_roles(options, used, edit spellings)
  if export is :mbox(_) { takeout.drop_automatic_labels(edit pins, used) }
  plans.make(listed, server, pins)
}

fn describe_shortage(short: copies.BudgetTooSmall) -> Text {
  reason = "the budget is too small: the mail needs {short.home_bytes} bytes before any copies"
  if short.needed == short.home_bytes { return reason }
  "{reason}, and {short.needed} bytes with those for --complete"
}

// Prints the message on standard error, with any control characters escaped, and returns the code.
fn report_error(exit_code: u8, message: Str) -> u8 {
  io.report(exit_code, "refolder: {system.unquoted_line(message)}")
}

fn main() -> u8 {
  options = cli.read<Options>("refolder") catch e { return cli.report(e) }
  run(options) catch e {
    return match e {
      InvalidLine(line) => report_error(1, "line {line.number}: {line.reason}")
      ExportError(refusal) => report_error(1, refusal.reason)
      copies.BudgetTooSmall(short) => report_error(1, describe_shortage(short))
      UsageError(refusal) => report_error(2, refusal.reason)
      DeliveryError(refusal) => report_error(2, refusal.reason)
      io.Error(failure) => report_error(2, "{failure}")
    }
  }

  0
}
