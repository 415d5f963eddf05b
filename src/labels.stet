// The old mailbox's labels, and how their spellings are told apart.
import unicode

// The labels that every mail service has, and those that the user made. A label also stands for
// the folder or the keyword that it becomes.
pub type Label = inbox | sent | drafts | archive | trash | spam | starred | custom(Text)

pub fn Label.title(self) -> Str {
  match self {
    :inbox => "Inbox"
    :sent => "Sent"
    :drafts => "Drafts"
    :archive => "Archive"
    :trash => "Trash"
    :spam => "Spam"
    :starred => "Starred"
    :custom(name) => name
  }
}

pub fn Label.is_trash_or_spam(self) -> Bool { self is :trash | :spam }

// After one of these, only trash and spam are known. Any other name there is the user's own.
const imap_prefixes: List<Text> = ["[imap]/", "inbox/", "inbox."]

// Returns the standard label that mail services know by this name, if there is one.
pub fn standard_label(name: Str) -> Label? {
  key = unicode.name_key(name)
  for prefix in imap_prefixes {
    rest = key.strip_prefix(prefix) else continue
    return if english_label(rest) is some(label) and label.is_trash_or_spam() {
      label
    } else {
      none
    }
  }

  english_label(key.trim_prefix("[gmail]/").trim_prefix("[google mail]/").trim_prefix("\\"))
}

fn english_label(key: Str) -> Label? {
  match key {
    "inbox" => :inbox
    "sent" | "sent mail" | "sent items" | "sent messages" => :sent
    "drafts" | "draft" => :drafts
    "archive" | "archived" => :archive
    "trash" | "bin" | "deleted items" | "deleted messages" => :trash
    "spam" | "junk" | "junk email" | "junk e-mail" | "junk mail" => :spam
    "starred" | "flagged" => :starred
    else => none
  }
}

// A name in the export, after any rename, and the label that it stands for.
data Spelling { name: Text, label: Label }

// Gives all the spellings of a label, such as "Work" and "work ", the one that was seen first.
pub type Spellings {
  by_key: Map<Text, Spelling> = Map(),
  renames: Map<Text, Text>,
  seen: Set<Text> = Set(),
}

// Each rename is an old name and a new one. They don't chain, so two labels can trade names.
pub fn Spellings.new(renames: [(Text, Text)] = []) -> Spellings {
  Spellings {
    renames: Map.of(renames, ((old_name, new_name)) => (unicode.name_key(old_name), new_name)),
  }
}

// A name after any rename, with its key before and after.
pub data Renamed { name: Text, key: Text, old_key: Text }

// Notes that a name was seen, and applies any rename. That makes no label yet.
pub fn Spellings.mark_seen(edit self, old_name: Str) -> Renamed {
  old_key = unicode.name_key(old_name)
  @seen.add(old_key)
  name = @renames.get(old_key) else return Renamed { name: old_name, key: old_key, old_key }
  Renamed { name, key: unicode.name_key(name), old_key }
}

// Returns the label that a name stands for, and makes it if it's new.
pub fn Spellings.add_label(edit self, renamed: Renamed) -> Label {
  @by_key.get_or_insert_by(renamed.key, () => first_spelling(unicode.trim(renamed.name))).label
}

pub fn Spellings.resolve(edit self, old_name: Str) -> Label {
  renamed = @mark_seen(old_name)
  @add_label(renamed)
}

fn first_spelling(name: Str) -> Spelling {
  Spelling { name, label: standard_label(name) else :custom(name) }
}

// Returns the different names that have stood for a label so far, after renames.
pub fn Spellings.names_of(self, label: Label) -> List<Text> {
  @by_key.values().filter(each => each.label == label).map(each => "{each.name}")
}

pub fn Spellings.has_seen(self, name: Str) -> Bool { @seen.has(unicode.name_key(name)) }

test "a standard label is known by each service's name for it" {
  expect standard_label(each("Trash", " TRASH", "[Gmail]/Bin", "\\Trash", "Deleted Items"))
    == :trash
  expect standard_label(each("Spam", "Junk", "[Google Mail]/Spam")) == :spam
  expect standard_label(each("Trash talk", "Work/Trash", "")) is none
}

test "every English name is known after a service's prefix, but only trash and spam after IMAP's" {
  prefix = each("", "[Gmail]/", "[Google Mail]/", "\\")
  parent = each("[Imap]/", "[IMAP]/", "INBOX/", "inbox/", "INBOX.", "Inbox.")
  for (label, names) in [
    (Label.inbox, "Inbox"),
    (Label.sent, "Sent,Sent Mail,Sent Items,Sent Messages"),
    (Label.drafts, "Drafts,Draft"),
    (Label.archive, "Archive,Archived"),
    (Label.trash, "Trash,Bin,Deleted Items,Deleted Messages"),
    (Label.spam, "Spam,Junk,Junk Email,Junk E-mail,Junk Mail"),
    (Label.starred, "Starred,Flagged"),
  ] {
    for name in names.split(',') {
      expect standard_label("{prefix}{name}") == label
      expect standard_label("{parent}{name}") == if label is :trash | :spam { label } else { none }
      for other in ["{parent}{name}/Old", "{parent}Work/{name}", "{parent}{parent}{name}"] {
        expect standard_label(other) is none
      }
    }
  }
}

test "spellings that differ in case, spaces or Unicode form are one label" {
  var spellings = Spellings()
  expect spellings.resolve(" Café") == :custom("Café")
  expect spellings.resolve("CAFE\u{301}") == :custom("Café")
  expect spellings.resolve("Cafe") == :custom("Cafe")
  expect spellings.resolve("INBOX") == :inbox
}

test "a rename can merge labels, swap them or make one standard" {
  var spellings = Spellings([("Job", "work"), ("A", "B"), ("B", "A"), ("Papierkorb", "Trash")])
  expect spellings.resolve("Work") == :custom("Work")
  expect spellings.resolve("JOB") == :custom("Work")
  expect spellings.resolve("A") == :custom("B")
  expect spellings.resolve("B") == :custom("A")
  expect spellings.resolve("Papierkorb") == :trash
}
