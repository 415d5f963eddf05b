// Reads the export, and reads an mbox's messages again to deliver them.
part of main

type Export = json_lines(List<Message>) | mbox(Mailbox)

fn Export.listed(self) -> [Message] {
  match self {
    :json_lines(listed) => listed
    :mbox(mailbox) => mailbox.listed
  }
}

type Parsed = whole(Export) | stopped_at(InvalidLine)

fn read_export(options: Options, edit spellings: Spellings) -> Export {
  claim if succeeds {
    every message in result.listed() { message.has_each_label_once() }
  }

  var (input, source) = open_source(options.export)
  parsed = parse_export(edit input, edit spellings)
  refuse_to_overwrite(options.manifest, source)
  export = match take parsed {
    :whole(whole) => whole
    :stopped_at(line) => fail line
  }

  if export is :mbox(mailbox) { check_mbox(mailbox, warn) }
  export
}

// A bad line is returned, and isn't yet a failure, since a wrong `-o` has to be refused first.
fn parse_export(edit input: io.Reader, edit spellings: Spellings) -> Parsed {
  _ = input.fill(mboxrd.mark.size)
  if input.buffered().starts_with(mboxrd.mark) {
    return :whole(:mbox(takeout.parse(edit spellings, () => input.next())))
  }

  listed = json_lines.parse(edit spellings, () => input.next()) catch InvalidLine(line) {
    return :stopped_at(line)
  }

  :whole(:json_lines(listed))
}

// Also returns what the bytes come from, if that's known.
fn open_source(source: cli.FileOrDash) -> (io.Reader, io.Stat?) {
  if source.path() is some(path) { return (io.reader(path), io.stat(path)) }
  redirected = io.open_stdin() else return (io.stdin(), none)
  stat = redirected.stat()
  (redirected.into_reader(), stat)
}

// Call this after the read, since what feeds a pipe may also be writing the file.
fn refuse_to_overwrite(manifest_file: cli.File?, source: io.Stat?) {
  file = manifest_file else return
  path = file.path()
  target = io.stat(path) else return
  if target.kind is not :file { return }  // `save` never replaces anything else.
  if source is some(known) and known.kind is :file {
    if not target.is_same_file(known) { return }
    fail UsageError { reason: "the manifest would overwrite the export" }
  }

  // Any file could have fed a pipe, so only an earlier manifest is safe to replace.
  io.reader(path).each_line(line => {
    if line.trim().is_empty() or manifest.is_filing(line) { return }
    fail UsageError {
      reason: "the manifest would overwrite a file that may be the export, and is no manifest",
    }
  })
}

// The mbox that `--maildir` reads twice, and its state before the first time.
type Mbox { path: Path, file: io.File, stamp: Stamp }

// A file's status time moves even if its modification time is put back.
data Stamp {
  device: Int,
  inode: Int,
  size: Int,
  modified: system.FileTime,
  status: system.FileTime,
}

fn stamp_of(path: Path) -> Stamp? {
  facts = try file_details.metadata(path, follow: true)
  Stamp {
    device: facts.device,
    inode: facts.inode,
    size: facts.size,
    modified: facts.modified,
    status: facts.changed,
  }
}

// Refuses a delivery that can't be made, before any time goes into reading the mail.
fn open_for_delivery(options: Options, dir: Path) -> Mbox {
  if options.keywords > maildir.max_keywords {
    fail UsageError {
      reason: "a Maildir has at most {maildir.max_keywords} keywords: lower --keywords",
    }
  }

  if io.exists(dir) {
    fail UsageError { reason: "--maildir needs a new folder, but \"{dir.display()}\" exists" }
  }

  if options.manifest is some(file) and io.is_within(file.path(), dir) {
    fail UsageError { reason: "the manifest has to be outside the Maildir" }
  }

  no_mbox = UsageError { reason: "--maildir needs an mbox in a regular file, given by its name" }
  path = options.export.path() else fail no_mbox
  file = file_details.open_regular_file(path) catch e {
    if e.reason is :not_file | :is_folder { fail no_mbox }
    fail e
  }

  stamp = stamp_of(path) else fail mbox_changed()
  if file.read_exact(0, mboxrd.mark.size) != mboxrd.mark.bytes { fail no_mbox }
  Mbox { path, file, stamp }
}

fn mbox_changed() -> DeliveryError { DeliveryError { reason: "the mbox changed during the run" } }

fn Mbox.refuse_if_changed(self) {
  if stamp_of(@path) != @stamp { fail mbox_changed() }
}

fn Mbox.read_again(self, original: Original) -> List<u8> {
  entry = @file.read_exact(original.at, original.size) else fail mbox_changed()
  original.message_in(entry) else fail mbox_changed()
}
