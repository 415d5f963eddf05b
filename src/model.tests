// Runs the whole command on generated mailboxes. Its manifest and report are compared with a slow
// model of the rules in README.md and NOTES.md, which calls none of the planner's code.
import json { Json }
import printf
import unicode
import server/scenarios { CommandResult, main_host, read_file, run_command, write_file }
import ./helpers { all_read_warning, completeness_refusal }

// There are few ids and labels, so that duplicates, replies and overlaps are common.
pub type Id = Int where 0 <= it <= 11
pub type Small = Int where 0 <= it <= 3
pub type Spare = Int where 0 <= it <= 12

// What the model knows of a label. A name on the server that's left out is just the title.
pub data Facts {
  title: Text,
  folder: Text? = none,
  keyword: Text? = none,
  directory: Text? = none,     // In the Maildir, if it's not the folder's name with dots.
  gives_way_to: Text? = none,  // Its name ends in _2 if that label has the same role.
  is_readable: Bool = true,    // Whether its keyword is neither cut nor coded.
  is_automatic: Bool = false,  // Whether an mbox drops it, unless it's pinned.
}

pub table Tag | facts: Facts {
  a           | Facts { title: "A" }
  b           | Facts { title: "B" }
  c           | Facts { title: "C" }
  d           | Facts { title: "D" }
  inbox       | Facts { title: "Inbox", folder: "INBOX", directory: "M" }
  sent        | Facts { title: "Sent" }
  other_a     | Facts { title: " a" }
  other_inbox | Facts { title: "\\INBOX" }
  dotted      | Facts { title: "x.y", folder: "x_y", keyword: "x_y", gives_way_to: "x_y" }
  underscored | Facts { title: "x_y" }
  in_trash    | Facts { title: "Trash/Keep", folder: "_Trash/Keep", keyword: "Trash_Keep" }
  imap_sent   | Facts { title: "INBOX/Sent", keyword: "INBOX_Sent" }
  like_junk   | Facts { title: "Jünk", keyword: "Junk_2", directory: "M/.J&APw-nk" }
  coded       | Facts { title: "Я", keyword: "u042f", directory: "M/.&BC8-", is_readable: false }
  longest     | Facts { title: "Work-Customers-Northern-Region-Orders-2019" }
  too_long
    | Facts {
      title: "Work-Customers-Northern-Region-Returns-2019",
      keyword: "Work-Customers-Northern-Region-Returns-201",
      is_readable: false,
    }
}

// These labels are only drawn for an mbox.
pub table Mark | facts: Facts {
  unread       | Facts { title: "Unread" }
  other_unread | Facts { title: "UNREAD" }
  opened       | Facts { title: "Opened" }
  archived     | Facts { title: "archived" }
  important    | Facts { title: "Important", is_automatic: true }
  category     | Facts { title: "Category X", keyword: "Category_X", is_automatic: true }
  coded
    | Facts {
      title: "Category Я",
      keyword: "Category_u042f",
      directory: "M/.Category &BC8-",
      is_readable: false,
      is_automatic: true,
    }
}

// Spam comes from a Shelf, whose other labels keep their titles.
const known: List<Facts> = Tag.all.map(tag => tag.facts)
  + Mark.all.map(mark => mark.facts)
  + [Facts { title: "Spam", folder: "Junk" }]

fn facts_of(label: Text) -> Facts {
  known.first_where(facts => facts.title == label) else Facts { title: label }
}

pub table Shelf | titles: Str {
  plain         | ""
  also_plain    | ""
  plain_again   | ""
  still_plain   | ""
  starred       | "Starred"
  archived      | "Archive"
  draft         | "Drafts"
  trash         | "Trash"
  spam          | "Spam"
  deleted_draft | "Drafts Trash"
  deleted_spam  | "Junk [Gmail]/Bin"
  imap_trash    | "[Imap]/Trash"
  imap_spam     | "INBOX.Spam"
  spam_draft    | "Spam Drafts Starred"
}

pub data Sample { id: Id, size: Small, is_read: Bool, tags: List<Tag>, shelf: Shelf, parent: Id? }

pub table Pin | option: Str {
  folder      | "--as-folder"
  complete    | "--complete"
  keyword     | "--as-keyword"
  drop        | "--drop"
}

// An option names its label by a position among those in the export, so that it always exists.
// A rename with no tag makes its label the trash.
pub data Options { spare: Spare, limit: Small, pins: List<(Id, Pin)>, renames: List<(Id, Tag?)> }

// What the labels become. Any that's neither a keyword nor dropped is a folder.
data Choices {
  labels: List<Text>,
  pinned: List<Text> = [],
  keywords: List<Text> = [],
  dropped: List<Text> = [],
  complete: List<Text> = [],
}

fn Choices.is_folder(self, label: Text) -> Bool {
  label != "Starred" and not @keywords.has(label) and not @dropped.has(label)
}

data Mail is Json { id: Text, size: Int, read: Bool, labels: List<Text>, references: List<Text> }

data Filed is Json {
  id: Text,
  size: Int,
  read: Bool,
  flagged: Bool,
  home: Text,
  copies: List<Text>,
  keywords: List<Text>,
}

fn to_mail(sample: Sample) -> Mail {
  Mail {
    id: "{sample.id}",
    size: sample.size,
    read: sample.is_read,
    labels: sample.tags.map(tag => "{tag.facts.title}")
      + sample.shelf.titles.words().map(word => "{word}"),
    references: if sample.parent is some(id) { ["{id}"] } else { [] },
  }
}

fn Mail.is_binned(self) -> Bool { @labels.has("Trash") or @labels.has("Spam") }

const fixed_roles: List<Text> = ["Trash", "Spam", "Drafts", "Starred"]
const standard: List<Text> = fixed_roles + ["Inbox", "Sent", "Archive"]

fn labels_in(box: [Mail]) -> List<Text> { Set.of(box.flat_map(mail => mail.labels)).keys() }

// Archive is a folder whatever its label becomes, since mail with no other one lives there.
fn Choices.folder_of(self, label: Text) -> Text? {
  if label != "Archive" and not @is_folder(label) { return none }
  facts = facts_of(label)
  name = facts.folder else label
  gives_way = facts.gives_way_to is some(other) and @labels.has(other) and @is_folder(other)
  if gives_way { "{name}_2" } else { name }
}

fn Choices.folder(self, label: Text) -> Text {
  @folder_of(label) else panic("{label} is no folder")
}

fn Choices.keyword_of(self, label: Text) -> Text? {
  if not @keywords.has(label) { return none }
  facts = facts_of(label)
  name = facts.keyword else label
  gives_way = facts.gives_way_to is some(other) and @keywords.has(other)
  if gives_way { "{name}_2" } else { name }
}

fn key_of(spelling: Str) -> Text { spelling.trim().lower_ascii() }

// Returns the label that each spelling in the export stands for. The renames are by key.
fn meanings_of(lines: [Mail], renames: Map<Text, Text>) -> Map<Text, Text> {
  var meanings = Map<Text, Text>(), first_spelling = Map<Text, Text>()
  for spelling in labels_in(lines) {
    name = renames.get(key_of(spelling)) else spelling
    meanings[spelling] = match name {
      "\\INBOX" => "Inbox"
      "[Gmail]/Bin" | "[Imap]/Trash" => "Trash"
      "Junk" | "INBOX.Spam" => "Spam"
      else => first_spelling.get_or_insert(key_of(name), name.trim())
    }
  }

  meanings
}

fn popularity(box: [Mail], label: Text) -> Int {
  box.count(mail => not mail.is_binned() and mail.labels.has(label))
}

fn distinct_mail(lines: [Mail]) -> List<Mail> {
  Set.of(lines.map(line => "{line.id}")).keys().map(id => {
    same = lines.filter(line => line.id == id)
    labels = Set.of(same.flat_map(line => line.labels)).keys()
    kept = same.filter(line => not line.is_binned())
    Mail {
      id,
      size: same[0].size,
      read: same.all(line => line.read),
      labels: labels.filter(
        label => label is not "Trash" | "Spam" | "Drafts"
          or kept.is_empty()
          or kept.any(line => line.labels.has(label))
      ),
      references: same.flat_map(line => line.references),
    }
  })
}

fn thread_of(box: [Mail], start: Mail) -> List<Mail> {
  var ids = Set.of([start.id])
  for _ in box {
    for mail in box {
      named = mail.references + [mail.id]
      if named.any(id => ids.has(id)) { ids.extend(named) }
    }
  }

  box.filter(mail => ids.has(mail.id))
}

fn home_of(box: [Mail], mail: Mail, choices: Choices) -> Text {
  for fixed in ["Trash", "Spam", "Drafts"] {
    if mail.labels.has(fixed) { return fixed }
  }

  votes = votes_of(box, mail, choices)
  votes.min_by(label => (-votes.count(vote => vote == label), popularity(box, label), label[..]))
    else "Archive"
}

fn votes_of(box: [Mail], mail: Mail, choices: Choices) -> List<Text> {
  voters =
    thread_of(box, mail).filter(other => not other.is_binned() and not other.labels.has("Drafts"))
  is_all_sent = voters.all(voter => voter.labels.has("Sent"))
  voters
    .flat_map(voter => voter.labels)
    .filter(label => choices.is_folder(label) and (label != "Sent" or is_all_sent))
}

fn folders_lacking(box: [Mail], mail: Mail, choices: Choices) -> List<Text> {
  home = home_of(box, mail, choices)
  mail.labels.filter(label => not mail.is_binned() and label != home and choices.is_folder(label))
}

// The copies that one more keyword saves, less the messages that it leaves with no folder.
fn worth_of(box: [Mail], choices: Choices, label: Text, keeps_folders: Bool) -> Int {
  more = Choices { ..choices, keywords: choices.keywords + [label] }
  saved = box.sum(
    mail => folders_lacking(box, mail, choices).size - folders_lacking(box, mail, more).size
  )
  if not keeps_folders { return saved }
  saved - box.count(
    mail => mail.labels.has(label)
      and home_of(box, mail, choices) == label
      and votes_of(box, mail, more).is_empty()
  )
}

// Given the spare bytes, it gives up folders, but only until every copy fits.
fn with_more_keywords(box: [Mail], take choices: Choices, limit: Int, spare: Int?) -> Choices {
  keeps_folders = spare is none
  open = labels_in(box)
    .filter(label => facts_of(label).is_readable and not (standard + choices.pinned).has(label))
  while choices.keywords.size < limit {
    if spare is some(bytes) and bytes_of_every_copy(box, choices) <= bytes { break }
    (loss, _, best) = open
        .map(
          label => (
            -worth_of(box, choices, label, keeps_folders),
            popularity(box, label),
            "{label}",
          )
        )
        .min()
      else break
    if loss >= 0 { break }
    choices.keywords.push(best)
  }

  choices
}

fn bytes_of_every_copy(box: [Mail], choices: Choices) -> Int {
  box.sum(mail => mail.size * folders_lacking(box, mail, choices).size)
}

fn expected_choices(box: [Mail], pinned: Choices, spare: Int, limit: Int) -> Choices {
  with_more_keywords(box, with_more_keywords(box, pinned, limit, none), limit, spare)
}

fn bytes_of_complete_copies(box: [Mail], choices: Choices) -> Int {
  box.sum(
    mail => mail.size
      * folders_lacking(box, mail, choices).count(label => choices.complete.has(label))
  )
}

fn expected_manifest(box: [Mail], choices: Choices, spare: Int) -> List<Filed> {
  wanted = box.flat_map(
    mail => folders_lacking(box, mail, choices)
      .map(label => (mail.size * popularity(box, label), "{mail.id}", "{label}", mail.size))
  )
  first = wanted.filter(each => choices.complete.has(each.2))
  others = wanted.filter(each => not choices.complete.has(each.2))
  var left = spare, made = List<(Text, Text)>()
  for (_, id, label, size) in first + others.sorted() {
    if size > left and not choices.complete.has(label) { continue }
    left -= size
    made.push((id, choices.folder(label)))
  }

  box.map(mail => Filed {
    id: mail.id,
    size: mail.size,
    read: mail.read,
    flagged: mail.labels.has("Starred"),
    home: choices.folder(home_of(box, mail, choices)),
    copies: made.filter(pair => pair.0 == mail.id).map(pair => "{pair.1}").sorted(),
    keywords: mail.labels.filter_map(label => choices.keyword_of(label)).sorted(),
  })
}

fn Filed.shows_under(self, label: Text, choices: Choices) -> Bool {
  (@copies + [@home]).any(folder => folder == choices.folder_of(label))
    or @keywords.any(keyword => keyword == choices.keyword_of(label))
    or (label == "Starred" and @flagged)
}

fn size_text(bytes: Int) -> Text { printf.format_size(bytes, :decimal) }

fn expected_summary(
  box: [Mail],
  manifest: [Filed],
  choices: Choices,
  budget: Int,
  limit: Int,
) -> Text {
  threads = Set.of(box.map(mail => thread_of(box, mail).map(member => "{member.id}"))).keys()
  split = threads.count(
    ids => Set.of(manifest.filter(filed => ids.has(filed.id)).map(filed => "{filed.home}")).size > 1
  )
  home_bytes = manifest.sum(filed => filed.size)
  copy_bytes = manifest.sum(filed => filed.size * filed.copies.size)
  copy_count = manifest.sum(filed => filed.copies.size).with_noun("copy", "copies")
  ideal_bytes = home_bytes + bytes_of_every_copy(box, choices)
  "Mail      {box.size.with_noun("message")} in {threads.size.with_noun("conversation")}\n"
    + "Split     {split.with_noun("conversation")}, by drafts, trash or spam\n"
    + "Keywords  {choices.keywords.size} of {limit}\n"
    + "Space     {size_text(home_bytes + copy_bytes)} of {size_text(budget)}, "
    + "with {size_text(copy_bytes)} for {copy_count}\n"
    + if ideal_bytes > budget {
      "          A budget of {ideal_bytes} bytes would fit every copy.\n"
    } else {
      ""
    }
}

fn destination_of(label: Text, choices: Choices) -> Text {
  if label == "Starred" { return "flag \\Flagged" }
  if choices.dropped.has(label) { return "dropped" }
  if choices.keyword_of(label) is some(keyword) { return "keyword {keyword}" }
  "folder {choices.folder(label)}"
}

// Counts what someone who follows the manifest would see under the label.
fn expected_row(label: Text, box: [Mail], manifest: [Filed], choices: Choices) -> List<Text> {
  var found = 0, missing = 0, copies = 0, guests = 0, discarded = 0
  for at, filed in manifest {
    is_at_home = filed.home == choices.folder_of(label)
    if not box[at].labels.has(label) {
      if is_at_home { guests += 1 }
    } else if filed.home is "Trash" | "Junk" and not is_at_home {
      discarded += 1
    } else if filed.shows_under(label, choices) {
      found += 1
    } else {
      missing += 1
    }

    if filed.copies.any(folder => folder == choices.folder_of(label)) { copies += 1 }
  }

  complete = if found + missing == 0 { "-" } else { "{100 * found / (found + missing)}%" }
  cells: List<Text> = [label, destination_of(label, choices), complete]
  cells + [found, missing, copies, guests, discarded].map(count => "{count}")
}

fn expected_table(box: [Mail], manifest: [Filed], choices: Choices) -> Text {
  var shown = Set.of(labels_in(box))
  if manifest.any(filed => filed.home == "Archive") { shown.add("Archive") }

  headings = "Label Becomes Complete Found Missing Copies Guests Discarded"
  var rows: List<List<Text>> = [headings.words().map(word => "{word}")]
  for label in shown.keys().sorted_by(each => each.lower_ascii()) {
    rows.push(expected_row(label, box, manifest, choices))
  }

  unicode.format_table(rows, [:left, :left, :right, :right, :right, :right, :right, :right])
}

// Returns each new name by its old one's key. Like `usable_pins`, it skips any option that the
// command would refuse, since main.tests has a case for each refusal.
fn usable_renames(export: [Mail], options: Options) -> Map<Text, Text> {
  spellings = labels_in(export)
  var renames = Map<Text, Text>()
  for (position, tag) in options.renames.first_items(min(2, spellings.size)) {
    _ = renames.get_or_insert(
      key_of(spellings[position % spellings.size]),
      tag?.facts.title else "Trash",
    )
  }

  renames
}

// Adds the renames that give all the labels for trash one name, and all those for spam another.
fn without_clashes(export: [Mail], renames: Map<Text, Text>) -> Map<Text, Text> {
  meanings = meanings_of(export, renames)
  var mended = copy renames
  for title in ["Trash", "Spam"] {
    keys = meanings.keys().filter(name => meanings[name] == title).map(name => key_of(name))
    if Set.of(keys.map(key => key_of(renames.get(key) else key))).size < 2 { continue }
    for key in keys { mended[key] = title }
  }

  mended
}

// Returns the pins as arguments, and what they choose. A pin spells its label as the export does.
fn usable_pins(box: [Mail], meanings: Map<Text, Text>, options: Options) -> (Text, Choices) {
  spellings = meanings.keys().filter(spelling => not fixed_roles.has(meanings[spelling]))
  var arguments = "", choices = Choices { labels: labels_in(box) }
  for (position, pin) in options.pins.first_items(min(3, spellings.size)) {
    spelling = spellings[position % spellings.size]
    label = meanings[spelling]
    stays_folder = pin is :folder | :complete and choices.is_folder(label)
    if choices.pinned.has(label) and not stays_folder { continue }
    if pin is :keyword and choices.keywords.size == options.limit { continue }
    arguments.add(" {pin.option} '{spelling}'")
    choices.pinned.push(label)
    if pin is :keyword { choices.keywords.push(label) }
    if pin is :complete { choices.complete.push(label) }
    if pin is :drop { choices.dropped.push(label) }
  }

  (arguments, choices)
}

fn rename_arguments(renames: Map<Text, Text>) -> Text {
  renames.map((key, name) => " --rename '{key}={name}'").join("")
}

fn run_on(export: [Mail], renames: Map<Text, Text>, arguments: Str) -> CommandResult {
  run_command(
    "- -o out {arguments}{rename_arguments(renames)}",
    input: export.map(line => json.encode(line)).join("\n"),
  )
}

// Returns the refusal's message.
fn expect_refusal(export: [Mail], renames: Map<Text, Text>, exit_code: Int) -> Text {
  run = run_on(export, renames, "--budget 1GB")
  expect run.exit_code == exit_code and run.stdout == "" and read_file("out") is none
  run.stderr
}

// Expects a refusal that names just the ids with several sizes, and gives each id its largest.
fn with_one_size_each(drawn: [Mail], renames: Map<Text, Text>) -> List<Mail> {
  mended = drawn.map(line => {
    sizes = drawn.filter(other => other.id == line.id).map(other => other.size)
    Mail { ..line, size: sizes.max() else panic("the line has its own id") }
  })

  if mended != drawn {
    message = expect_refusal(drawn, renames, 1)
    for line in drawn {
      expect message.contains("\"{line.id}\"")
        == drawn.any(other => other.id == line.id and other.size != line.size)
    }
  }

  mended
}

// Returns the spare bytes to plan with. If the drawn ones can't hold the complete labels, it
// expects a refusal that gives the least budget that can. `run` takes a budget.
fn with_room_for_complete(
  box: [Mail],
  pinned: Choices,
  spare: Int,
  limit: Int,
  run: fn(Int) -> CommandResult,
) -> Int {
  needed = bytes_of_complete_copies(box, expected_choices(box, pinned, spare, limit))
  if needed <= spare { return spare }

  home_bytes = box.sum(mail => mail.size)
  for too_few in [spare, needed - 1] {
    refused = run(home_bytes + too_few)
    expect refused.exit_code == 1 and refused.stdout == "" and read_file("out") is none
    expect refused.stderr.ends_with(completeness_refusal(home_bytes, home_bytes + needed).stderr)
  }

  needed
}

// An mbox is delivered too. Its messages are larger, so each spare unit is more bytes.
table Format | spare_unit: Int {
  json_lines | 1
  mbox       | 20
}

fn with_automatic_dropped(take pinned: Choices) -> Choices {
  for label in copy pinned.labels {
    if facts_of(label).is_automatic and not pinned.pinned.has(label) {
      pinned.pinned.push(label)
      pinned.dropped.push(label)
    }
  }

  pinned
}

fn expected_maildir_line(manifest: [Filed]) -> Text {
  folders = manifest.flat_map(filed => filed.copies + [filed.home])
  "Maildir   {folders.size.with_noun("file")} in {Set.of(folders).size.with_noun("folder")}\n"
}

// Plans with the drawn pins, keywords and spare bytes, and compares the manifest and the report.
// `lines` have the labels that their spellings stand for, and `run` takes the arguments to add.
// Returns the manifest and the warnings.
fn check_run(
  format: Format,
  lines: [Mail],
  meanings: Map<Text, Text>,
  options: Options,
  run: fn(Str) -> CommandResult,
) -> (List<Filed>, Text) {
  limit = options.limit
  box = distinct_mail(lines)
  var (pin_arguments, pinned) = usable_pins(box, meanings, options)
  if format is :mbox { pinned = with_automatic_dropped(pinned) }

  arguments = "--keywords {limit}{pin_arguments}"
  spare = with_room_for_complete(
    box,
    pinned,
    options.spare * format.spare_unit,
    limit,
    bytes => run("--budget {bytes} {arguments}"),
  )
  budget = box.sum(mail => mail.size) + spare
  ended = run("--budget {budget} {arguments}")
  expect ended.exit_code == 0

  saved = read_file("out") else panic("no manifest")
  manifest = saved.lines().map(line => json.decode_strict<Filed>(line))
  choices = expected_choices(box, pinned, spare, limit)
  expect manifest == expected_manifest(box, choices, spare)
  expect ended.stdout
    == expected_summary(box, manifest, choices, budget, limit)
      + (if format is :mbox { expected_maildir_line(manifest) } else { "" })
      + "\n"
      + expected_table(box, manifest, choices)

  expect_no_harm(manifest, lines, choices, budget, limit)
  (manifest, ended.stderr)
}

// These harms are ruled out whatever the model says.
fn expect_no_harm(manifest: [Filed], lines: [Mail], choices: Choices, budget: Int, limit: Int) {
  expect manifest.sum(filed => filed.size * (1 + filed.copies.size)) <= budget
  expect Set.of(manifest.flat_map(filed => filed.keywords)).size <= limit
  for filed in manifest {
    folders = filed.copies + [filed.home]
    expect Set.of(folders).size == folders.size
    is_in_bin = folders.any(folder => folder.cut('/').0 is "Trash" | "Junk")
    expect is_in_bin == lines.all(line => line.id != filed.id or line.is_binned())
    expect not filed.keywords.has("Junk")
    for line in lines.filter(line => line.id == filed.id and not is_in_bin) {
      for label in line.labels.filter(label => choices.complete.has(label)) {
        expect folders.has(choices.folder(label))
      }
    }
  }
}

// Call this inside a scenario that runs main. What's refused is mended as the user would mend it,
// so that a plan is still compared.
pub fn check_against_model(samples: [Sample], options: Options) {
  drawn = samples.map(sample => to_mail(sample))
  if drawn.is_empty() {
    expect expect_refusal(drawn, Map(), 1).contains("no messages")
    return
  }

  drawn_renames = usable_renames(drawn, options)
  renames = without_clashes(drawn, drawn_renames)
  export = with_one_size_each(drawn, renames)
  if renames != drawn_renames { _ = expect_refusal(export, drawn_renames, 2) }

  meanings = meanings_of(export, renames)
  lines = export.map(line => Mail { ..line, labels: line.labels.map(name => "{meanings[name]}") })
  _ = check_run(
    :json_lines,
    lines,
    meanings,
    options,
    arguments => run_on(export, renames, arguments),
  )
}

// An entry of an mbox. Its sample's size picks its body, and `repeats` an earlier entry to repeat.
pub data Posted { sample: Sample, marks: List<Mark>, has_id: Bool, has_cr: Bool, repeats: Id? }

const bodies: List<Text> = ["", "Pay 10\n", "Pay 99\n", "\nFrom me\n>From you\n\n"]

// A message, its fields, and the line ending that it and its entry have.
data Letter { text: Text, id: Text?, links: List<Text>, labels: List<Text>, newline: Text }

fn to_letter(posted: Posted) -> Letter {
  mail = to_mail(posted.sample)
  labels = mail.labels + posted.marks.first_items(2).map(mark => "{mark.facts.title}")
  links = mail.references.map(id => "<{id}@x>")
  id: Text? = if posted.has_id { "<{mail.id}@x>" } else { none }
  var text = "X-Gmail-Labels: {labels.join(",")}\n"
  if id is some(own) { text.add("Message-ID: {own}\n") }
  for link in links { text.add("In-Reply-To: {link}\n") }
  text.add("\n{bodies[mail.size]}")
  newline = if posted.has_cr { "\r\n" } else { "\n" }
  Letter { text: text.replace("\n", newline), id, links, labels, newline }
}

fn Letter.entry(self) -> Text {
  quoted = @text.replace("\n>From ", "\n>>From ").replace("\nFrom ", "\n>From ")
  "From 1@xxx Mon Mar 02 09:01:00 +0000 2020{@newline}{quoted}{@newline}"
}

// Returns each distinct message, with its labels as they're spelled, and its text by its id.
fn distinct_letters(letters: [Letter]) -> (List<Mail>, Map<Text, Text>) {
  var export = List<Mail>(), texts = Map<Text, Text>()
  for at, letter in letters {
    if letters[..at].any(earlier => earlier.text == letter.text) { continue }
    is_numbered = letter.id is none or letters[..at].any(earlier => earlier.id == letter.id)
    id = "{letter.id else ""}{if is_numbered { "#{at + 1}" } else { "" }}"
    texts[id] = letter.text
    export.push(Mail {
      id,
      size: letter.text.size,
      read: not letter.labels.any(name => key_of(name) == "unread"),
      labels: letter.labels,
      references: letter.links + if letter.id is some(own) { [own] } else { [] },
    })
  }

  (export, texts)
}

// A file of mail as Dovecot would see it.
type Stored = (Text, List<u8>, Text, List<Text>)

fn directory_of(folder: Str) -> Text {
  known.first_where(facts => (facts.folder else facts.title) == folder)?.directory
    else "M/.{folder.replace("/", ".")}"
}

fn expected_files(manifest: [Filed], texts: Map<Text, Text>) -> List<Stored> {
  manifest.flat_map(filed => {
    flags = [(filed.home == "Drafts", "D"), (filed.flagged, "F"), (filed.read, "S")]
      .map(((is_set, letter)) => if is_set { "{letter}" } else { "" })
      .join("")
    (filed.copies + [filed.home]).map(
      folder => (directory_of(folder), copy texts[filed.id].bytes, copy flags, copy filed.keywords)
    )
  })
}

fn delivered_files() -> List<Stored> {
  var stored = List<Stored>()
  for path, bytes in main_host().edit_disk(disk => copy disk.files) {
    (directory, some(name)) = path.cut_text("/cur/") else continue
    flags = name.cut_text(":2,").1 else panic("{name} has no flags")
    expect flags.bytes.is_sorted()

    index = read_file("{directory}/dovecot-keywords") else ""
    keywords = flags.bytes.filter(letter => letter >= 'a').map(letter => {
      named = index.lines().filter_map(line => line.strip_prefix("{letter - 'a'} "))
      "{named[0]}"
    })

    stored.push(
      (directory, bytes, flags.bytes.filter(letter => letter < 'a').utf8_lossy(), keywords.sorted())
    )
  }

  stored
}

// Like `check_against_model`, but for an mbox, and it compares the Maildir too.
pub fn check_mbox_against_model(drawn: [Posted], options: Options) {
  var letters = List<Letter>()
  for at, posted in drawn {
    letters.push(if posted.repeats is some(n) and n < at { letters[n] } else { to_letter(posted) })
  }

  (export, texts) = distinct_letters(letters)
  renames = without_clashes(export, usable_renames(export, options))
  meanings = meanings_of(export, renames)
    .filter((_, label) => key_of(label) is not "unread" | "opened" | "archived")
  lines = export.map(mail => Mail {
    ..mail,
    labels: Set.of(mail.labels.filter_map(name => copy meanings.get(name))).keys(),
  })

  write_file("mbox", letters.map(letter => letter.entry()).join(""))
  command = "mbox --maildir M -o out{rename_arguments(renames)}"
  (manifest, warnings) =
    check_run(:mbox, lines, meanings, options, arguments => run_command("{command} {arguments}"))
  expect warnings.count(all_read_warning) == if manifest.all(filed => filed.read) { 1 } else { 0 }

  files = expected_files(manifest, texts)
  directories = Set.of(files.map(file => file.0)).keys()
  expect delivered_files().sorted() == files.sorted()
  expect (read_file("M/subscriptions") else panic("none")).lines().map(line => "M/.{line}").sorted()
    == directories.filter(directory => directory != "M").sorted()
}
