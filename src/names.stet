// Gives labels names that an IMAP server accepts, and keeps different labels' names apart.
import unicode
import ./labels { Label, standard_label }
import ./roles { Roles }

// Dovecot refuses keywords over 50 bytes, and this leaves room for a number after a clash.
const max_keyword_bytes = 42

// Mail clients read these keywords as verdicts on spam.
const reserved_keywords: List<Text> = ["junk", "nonjunk", "notjunk"]

// These keep their names whatever their labels become, since Archive holds mail even then.
const standard_folders: List<(Label, Text)> = [
  (:inbox, "INBOX"),
  (:sent, "Sent"),
  (:drafts, "Drafts"),
  (:archive, "Archive"),
  (:trash, "Trash"),
  (:spam, "Junk"),
]

pub type Names { pub readonly folders: Map<Label, Text>, pub readonly keywords: Map<Label, Text> }
  // No two labels share a folder or a keyword, so only trash and spam get these two names.
  claim are_apart(@folders) and are_apart(@keywords)
  claim @folders.get(:trash) == "Trash" and @folders.get(:spam) == "Junk"
  claim every _, name in @keywords { not reserved_keywords.has(unicode.name_key(name)) }

// Whether the names all differ. Many servers ignore case, so one that the user made differs from
// the others in more than that.
pub spec fn are_apart(names: Map<Label, Text>) -> Bool {
  every a, a_name in names {
    every b, b_name in names {
      if a != b {
        a_name != b_name
          and if a is :custom(_) { unicode.name_key(a_name) != unicode.name_key(b_name) }
      }
    }
  }
}

// Names these labels and the standard folders.
pub fn assign(used: [Label], roles: Roles) -> Names {
  claim every label in used {
    if roles.has_folder(label) { result.folders.has(label) }
  }

  claim result.folders.has(:archive)
  claim result.keywords.size <= roles.keywords.size
  claim every label: Label {
    result.keywords.has(label) == (used.has(label) and roles.role(label) is :keyword)
  }

  var folders = Map.of_pairs(standard_folders), keywords = Map<Label, Text>()
  custom = used.filter(label => label is :custom(_) and roles.role(label) is :folder)
  add_names(edit folders, custom.map(label => (label, folder_name(label.title()))), [])

  chosen = used.filter(label => roles.role(label) is :keyword)
  add_names(
    edit keywords,
    chosen.map(label => (label, keyword_name(label.title()))),
    reserved_keywords,
  )
  proof no_more_names_than_labels(keywords, roles.keywords)
  Names { folders, keywords }
}

proof fn no_more_names_than_labels(names: Map<Label, Text>, labels: Set<Label>) {
  require every label, _ in names { labels.has(label) }
  claim names.size <= labels.size

  pigeonhole(names.entry_list(), entry => entry.key, labels.items().map(entry => entry.key))
}

// Gives each label the name that it prefers, with a number if that's taken or reserved.
fn add_names(edit names: Map<Label, Text>, preferred: [(Label, Text)], reserved: [Text]) {
  proved require are_apart(names)
  claim are_apart(names)
  claim every label: Label {
    names.has(label) == ((old names).has(label) or any pair in preferred { pair.0 == label })
  }

  claim every label, name in names {
    (old names).get(label) == name
      or ((any pair in preferred { pair.0 == label }) and not reserved.has(unicode.name_key(name)))
  }

  var taken = Set.of(reserved)
  for _, name in names { taken.add(unicode.name_key(name)) }

  // In a clash, a label that needs no respelling goes first, and so keeps its name.
  for (label, wanted) in preferred.sorted_by(
    ((label, name)) => (name != label.title(), label.title())
  ) {
    invariant every _, name in names { taken.has(unicode.name_key(name)) }
    invariant every key in reserved { taken.has(key) }
    invariant are_apart(names)

    var name = wanted, number = 1
    while taken.has(unicode.name_key(name)) {
      number += 1
      name = "{wanted}_{number}"
    }

    key = unicode.name_key(name)

    // These steps keep the search short: the new name is apart from each earlier one.
    prove every _, other in names { unicode.name_key(other) != key and other != name }
    taken.add(key)
    prove every _, other in names { taken.has(unicode.name_key(other)) }
    names[label] = name
  }
}

// Slashes still nest, but never inside the trash or spam, which people and servers empty.
fn folder_name(title: Str) -> Text {
  levels = title.split('/').map(level => folder_level(unicode.trim(level)))
  path = levels.join("/")
  if standard_label(levels[0]) is some(top) and top.is_trash_or_spam() { "_{path}" } else { path }
}

// Maildir nests folders with dots, and the rest mean something to IMAP.
fn folder_level(level: Str) -> Text {
  var name = ""
  for c in level.chars {
    is_special = c is '.' | '*' | '%' | '\\' | '"' or (name.is_empty() and c is '#' | '~')
    name.push_char(if is_special or c.is_unsafe_to_print() { '_' } else { c })
  }

  if name.is_empty() { "_" } else { name }
}

// Whether a label's keyword would be whole, and have no code in place of a character.
pub fn has_readable_keyword(label: Label) -> Bool {
  plain = without_accents(label.title())
  plain.is_ascii() and plain.size <= max_keyword_bytes
}

// A keyword has to be ASCII, so accents are dropped and other letters are written as their codes.
fn keyword_name(title: Str) -> Text {
  var name = ""
  for c in without_accents(title).chars {
    match c {
      'a'..='z' | 'A'..='Z' | '0'..='9' | '-' => name.push_char(c)
      '\u{0}'..='\u{7f}' => name.push('_')
      else => name.add("u{Int(c).hex(4)}")
    }
  }

  if name.is_empty() { "_" } else { name.first_bytes(max_keyword_bytes) }
}

fn without_accents(title: Str) -> Text {
  var plain = ""
  for c in unicode.nfkd(title).chars {
    if c is not '\u{300}'..='\u{36f}' { plain.push_char(c) }
  }

  plain
}
