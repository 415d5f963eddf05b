// Says which folders and files carry out a plan, as a Maildir++ for Dovecot.
import codec
import ./manifest { Filing }
import ./plans { Plan }
import ./takeout { Original }

// A file's name has a letter for each keyword.
pub const max_keywords = 26

// A home or a copy. `folder` is as in the manifest.
pub data MailFile { id: Text, folder: Text, flags: Text }

// Every folder gives `keywords` their letters in this order.
pub data Layout { keywords: List<Text>, files: List<MailFile> }

// Whether a file's flags give just the state that's in the manifest.
spec fn are_flags_for(flags: [u8], filing: Filing, keywords: [Text]) -> Bool {
  flags.has('D') == (filing.home == "Drafts")
    and flags.has('F') == filing.flagged
    and flags.has('S') == filing.read
    and (every at, keyword in keywords {
      (any flag in flags { flag == 97 + at }) == filing.keywords.has(keyword)
    })
    and every flag in flags { flag is 'D' | 'F' | 'S' or 97 <= flag < 97 + keywords.size }
}

spec fn MailFile.is_for(self, filing: Filing, keywords: [Text]) -> Bool {
  @id == filing.id
    and (@folder == filing.home or filing.copies.has(@folder))
    and are_flags_for(@flags, filing, keywords)
}

spec fn has_file(files: [MailFile], id: Text, folder: Text) -> Bool {
  any file in files { file.id == id and file.folder == folder }
}

spec fn is_filed(files: [MailFile], filing: Filing) -> Bool {
  has_file(files, filing.id, filing.home)
    and every folder in filing.copies { has_file(files, filing.id, folder) }
}

pub fn lay_out(plan: Plan) -> Layout {
  require plan.names.keywords.size <= max_keywords

  // Each home and copy has a file with the planned state, and there's no other file.
  claim every delivery in plan.deliveries {
    any filing: Filing {
      filing.describes(delivery, plan) and is_filed(result.files, filing)
    }
  }

  claim every file in result.files {
    any delivery in plan.deliveries {
      any filing: Filing {
        filing.describes(delivery, plan) and file.is_for(filing, result.keywords)
      }
    }
  }

  claim result.files.size == plan.deliveries.sum(delivery => 1 + delivery.copies.size)
  claim every _, name in plan.names.keywords { result.keywords.has(name) }

  keywords = plan.names.keywords.values().sorted()
  var files = List<MailFile>()
  for delivery in plan.deliveries {
    files.append(files_for(manifest.filing_for(plan, delivery), keywords))
  }

  Layout { keywords, files }
}

fn files_for(filing: Filing, keywords: [Text]) -> List<MailFile> {
  require keywords.size <= max_keywords
  claim result.size == 1 + filing.copies.size and is_filed(result, filing)
  claim every file in result { file.is_for(filing, keywords) }

  flags = flags_for(filing, keywords)
  var folders: List<Text> = [filing.home]
  folders.extend(filing.copies)
  folders.map(folder => MailFile { id: filing.id, folder, flags })
}

fn flags_for(filing: Filing, keywords: [Text]) -> Text {
  require keywords.size <= max_keywords
  claim are_flags_for(result, filing, keywords)

  var flags = ""
  if filing.home == "Drafts" { flags.push('D') }
  if filing.flagged { flags.push('F') }
  if filing.read { flags.push('S') }
  for at, keyword in keywords {
    if filing.keywords.has(keyword) { flags.push('a' + u8(at)) }
  }

  flags
}

// The folders that hold some mail.
pub fn Layout.folders(self) -> Set<Text> { Set.of(@files.map(file => file.folder)) }

// Something to make, with its path below the Maildir.
pub type Item = folder(Text) | text(Text, Text) | mail(Text, Original)

// Each folder comes before what's in it.
pub fn Layout.items(self, originals: Map<Text, Original>) -> List<Item> {
  subfolders = @folders().keys().filter(folder => folder != "INBOX").sorted()
  subscriptions = subfolders.map(folder => "{dovecot_name(folder)}\n").join("")
  var items: List<Item> = [:text("subscriptions", subscriptions)]
  add_folder(edit items, "INBOX", @keywords)
  for folder in subfolders {
    items.push(:folder(".{dovecot_name(folder)}"))
    add_folder(edit items, folder, @keywords)
  }

  for at, file in @files {
    original = originals[file.id]
    name = "{unique_name(original.date, at + 1)}:2,{file.flags}"
    items.push(:mail(path_in(file.folder, "cur/{name}"), original))
  }

  items
}

fn add_folder(edit items: List<Item>, folder: Str, keywords: [Text]) {
  for name in ["cur", "new", "tmp"] { items.push(:folder(path_in(folder, name))) }
  if keywords.is_empty() { return }
  lines = List.filled_by(keywords.size, at => "{at} {keywords[at]}\n")
  items.push(:text(path_in(folder, "dovecot-keywords"), lines.join("")))
}

// Dovecot puts new files in order by the time at the start of their names, which has no sign.
fn unique_name(date: Moment?, number: Int) -> Text {
  seconds = if date is some(known) and known >= Moment.epoch() { known.seconds() } else { 0 }
  "{seconds}.M{number}.refolder"
}

fn path_in(folder: Str, name: Str) -> Text {
  if folder == "INBOX" { name } else { ".{dovecot_name(folder)}/{name}" }
}

// No folder's name has a dot of its own, so two can't become one.
fn dovecot_name(folder: Str) -> Text { modified_utf7(folder.replace("/", ".")) }

// This is from RFC 3501, section 5.1.3.
fn modified_utf7(name: Str) -> Text {
  var encoded = "", waiting = ""
  for c in name.chars {
    if c is ' '..='~' {
      encoded.add(shifted(waiting))
      waiting.clear()
      encoded.push_char(c)
      if c == '&' { encoded.push('-') }
    } else {
      waiting.push_char(c)
    }
  }

  encoded + shifted(waiting)
}

fn shifted(text: Str) -> Text {
  if text.is_empty() { return "" }
  var units = List<u16>(), bytes = List<u8>()
  units.extend_utf16(text)
  for unit in units { bytes.put_be16(unit) }
  digits = codec.base64_with(bytes, codec.Base64Options { url: false, padded: false })
  "&{digits.replace("/", ",")}-"
}
