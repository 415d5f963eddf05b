// The options, and what they mean for planning.
import cli
import settings
import unicode
import ./labels { Label, Spellings }
import ./roles { Role, Roles }

// Moves a mailbox with labels onto a server with folders.
pub data Options {
  export: cli.FileOrDash,  // an mbox or a list of messages as JSON Lines, or - for standard input
  budget: Text,  // the most that all the mail may take, such as 500MB or 20GiB
  keywords: Size = 5,  // how many keywords the server offers
  manifest: cli.File?,  // write the delivery manifest here
  maildir: cli.File?,  // deliver an mbox's mail to this new Maildir
  as_folder: List<Text>,  // make this label a folder
  complete: List<Text>,  // make this label a folder with all its mail, before other copies
  as_keyword: List<Text>,  // make this label a keyword
  drop: List<Text>,  // spend no folder, keyword or space on this label
  rename: List<(Text, Text)>,  // read the label OLD as NEW, as in Papierkorb=Trash
}

pub Options is cli.Cli {
  export as "EXPORT",
  budget as "--budget SIZE",
  manifest as "-o --manifest FILE",
  maildir as "--maildir DIR",
  as_folder as "--as-folder LABEL",
  complete as "--complete LABEL",
  as_keyword as "--as-keyword LABEL",
  drop as "--drop LABEL",
  rename as "--rename OLD=NEW"
}

pub data UsageError { reason: Text }

pub fn parse_budget(text: Str) -> Size {
  bytes = settings.SizeBase.decimal.parse_size(text)
    else fail UsageError { reason: "--budget has to be a size, such as 500MB or 20GiB" }
  Size.of(bytes) else fail UsageError { reason: "--budget can't be over 64PiB" }
}

pub fn spellings_with(renames: [(Text, Text)]) -> Spellings {
  var renamed = Set<Text>()
  for (old_name, new_name) in renames {
    if unicode.trim(new_name).is_empty() or not renamed.add(unicode.name_key(old_name)) {
      fail UsageError { reason: "--rename needs exactly one new name for \"{old_name}\"" }
    }
  }

  Spellings(renames)
}

pub fn pinned_roles(options: Options, used: Set<Label>, edit spellings: Spellings) -> Roles {
  claim if succeeds {
    result.keywords.size <= options.keywords and result.pins_each_complete_label()
  }

  var pins = Roles {}
  for (role, names, is_complete) in [
    (Role.folder, options.as_folder, false),
    (Role.folder, options.complete, true),
    (Role.keyword, options.as_keyword, false),
    (Role.dropped, options.drop, false),
  ] {
    for name in names {
      label = spellings.resolve(name)
      if not used.has(label) { fail unknown_label(name) }
      pins.pin(label, role) catch e { fail UsageError { reason: "\"{name}\" {e.reason}" } }
      if is_complete { pins.complete.add(label) }
    }
  }

  if pins.keywords.size > options.keywords {
    fail UsageError { reason: "--as-keyword names more labels than --keywords allows" }
  }

  pins
}

pub fn unknown_label(name: Str) -> UsageError {
  UsageError { reason: "no message has the label \"{name}\"" }
}
