// Gives labels names that an IMAP server accepts, and keeps different labels' names apart.
import unicode
import ./labels { Label, standard_label }
import ./roles { Role, Roles }

// Dovecot refuses keywords over 50 bytes, and this leaves room for a number after a clash.
const max_keyword_bytes = 42

// Mail clients read these keywords as verdicts on spam.
const reserved_keywords: List<Text> = ["junk", "nonjunk", "notjunk"]

const standard_labels: List<Label> = [:inbox, :sent, :drafts, :archive, :trash, :spam, :starred]

pub type Names = Map<Label, Text>

// Names these labels and the standard ones.
pub fn assign(used: [Label], roles: Roles) -> Names {
  // In a clash, a label that needs no respelling goes first, and so keeps its name.
  custom = used
    .filter(label => label is :custom(_))
    .sorted_by(label => (preferred_name(label, roles) != label.title(), label.title()))

  var names = Map<Label, Text>()
  var taken: Set<(Role, Text)> = Set.of(reserved_keywords.map(name => (Role.keyword, "{name}")))
  for label in standard_labels + custom {
    preferred = preferred_name(label, roles)
    var name = preferred, number = 1
    while not taken.add((roles.role(label), unicode.name_key(name))) {
      number += 1
      name = "{preferred}_{number}"
    }

    names[label] = name
  }

  names
}

fn preferred_name(label: Label, roles: Roles) -> Text {
  match roles.role(label) {
    :folder | :dropped => if label is :custom(title) {
      folder_name(title)
    } else {
      standard_folder(label)
    }
    :keyword => keyword_name(label.title())
    :flag => "\\Flagged"
  }
}

fn standard_folder(label: Label) -> Text {
  match label {
    :inbox => "INBOX"
    :spam => "Junk"
    else => label.title()
  }
}

// Slashes still nest, but never inside the trash or spam, which people and servers empty.
fn folder_name(title: Str) -> Text {
  levels = title.split('/').map(level => folder_level(unicode.trim(level)))
  path = levels.join("/")
  if standard_label(levels[0]) is some(top) and top.is_trash_or_spam() { "_{path}" } else { path }
}

// Maildir nests folders with dots, and the rest mean something to IMAP.
fn folder_level(level: Str) -> Text {
  var name = ""
  for c in level.chars {
    is_special = c is '.' | '*' | '%' | '\\' | '"' or (name.is_empty() and c is '#' | '~')
    name.push_char(if is_special or c.is_unsafe_to_print() { '_' } else { c })
  }

  if name.is_empty() { "_" } else { name }
}

// A keyword has to be ASCII, so accents are dropped and other letters are written as their codes.
fn keyword_name(title: Str) -> Text {
  var name = ""
  for c in unicode.nfkd(title).chars {
    match c {
      'a'..='z' | 'A'..='Z' | '0'..='9' | '-' => name.push_char(c)
      '\u{0}'..='\u{7f}' => name.push('_')
      '\u{300}'..='\u{36f}' => {}
      else => name.add("u{Int(c).hex(4)}")
    }
  }

  if name.is_empty() { "_" } else { name.first_bytes(max_keyword_bytes) }
}
