// Writes the manifest and the Maildir, each whole or not at all.
part of main

// Unlike `io.save`, this refuses a device, which can't be replaced whole.
fn save(path: Path, text: Str) { io.save_with(path, add => add(text)) }

// Like `save`, but the file only gets its name once `work` has succeeded. It's on the disk before
// that, so a file that can't be written is found out first.
fn save_after<E>(path: Path, text: Str, work: fn() fails E | io.Error) {
  // /dev/null takes everything, and anything else that's no file is refused.
  if io.stat(path) is some(target) and target.kind is not :file {
    io.save_with(path, add => add(text))
    return work()
  }

  file_changes.save_by_writer(path, out => {
    out.add(text)
    out.sync()
    work()
  })
}

// The budget is the only limit.
const private_tree = system.TreeOptions {
  max_total_bytes: Size.largest(),
  max_entries: Size.largest(),
  mode: 0o600,
}

// `save_tree` keeps the room for what it's handed, so a large message goes to it in pieces.
pub const piece_bytes = 1 << 20

// How much of a Maildir has been handed to `save_tree`.
type Progress {
  next_item: Size = 0,
  contents: List<u8> = [],  // Those of the file that's being written.
  written: Size = 0,
  is_done: Bool = false,
}

// Puts the next piece of the current file in `out`, or else starts the next item.
fn Progress.step(edit self, items: [Item], mbox: Mbox, edit out: List<u8>) -> system.UnpackStep {
  if @written < @contents.size {
    piece = @contents[@written..].first_items(piece_bytes)
    out.extend(piece)
    @written += piece.size
    return :bytes
  }

  // This frees one message before the next is read.
  @contents = []
  @written = 0
  item = items.get(@next_item) else {
    mbox.refuse_if_changed()
    @is_done = true
    return :done
  }

  @next_item += 1
  match item {
    :folder(name) => :folder(name, system.EntryMetadata {})
    :text(name, text) => {
      @contents = copy text.bytes
      :file(name, system.EntryMetadata {})
    }
    :mail(name, original) => {
      @contents = mbox.read_again(original)
      :file(name, system.EntryMetadata { modified: original.date?.seconds() })
    }
  }
}

// Builds the Maildir beside `dir`, syncs it, and only then gives it that name.
fn write_tree(dir: Path, items: [Item], mbox: Mbox) {
  var progress = Progress {}
  undated = file_trees.save_tree(dir, private_tree, none, keep_times: true, (_, out) => {
    progress.step(items, mbox, edit out)
  }) catch error.Error(failure) {
    return recover_if_named(dir, items, progress, failure)
  }

  if not undated.is_empty() {
    warn("the disk didn't take the dates of {undated.size} of the files")
  }
}

// If the Maildir has its name, then it's whole, and only the sync of that name failed.
fn recover_if_named(dir: Path, items: [Item], progress: Progress, failure: error.Error) {
  is_named = progress.is_done and failure.code != "exists" and has_last_file(dir, items)
  if not is_named {
    fail DeliveryError { reason: "the mail can't be written: {failure.operator_message()}" }
  }

  warn("the Maildir is whole, but the disk failed as it was named")
  io.sync_parent(dir)
}

// Tells this run's Maildir from a folder that something else has made meanwhile.
fn has_last_file(dir: Path, items: [Item]) -> Bool {
  some(:mail(name, _)) = items.last() else panic("the mail comes last, and there is some")
  io.exists(dir.inside(name) else panic("an item's path is below the Maildir"))
}

// Writes the Maildir and any manifest, or neither. Once the Maildir has its name, the run can only
// go forward, since a removal that's cut short would leave it neither whole nor absent.
fn deliver(dir: Path, plan: Plan, items: [Item], mbox: Mbox, manifest_path: Path?) {
  path = manifest_path else return write_tree(dir, items, mbox)
  text = manifest.render(plan)
  var is_delivered = false
  save_after(path, text, () => {
    write_tree(dir, items, mbox)
    is_delivered = true
  }) catch io.Error(failure) {
    if not is_delivered { fail failure }
    warn("the Maildir is whole, but its manifest has to be saved again")
    save(path, text)
  }
}
