// What each label becomes on the server.
import ./labels { Label }

// A flag is IMAP's own \Flagged, which doesn't use up a keyword.
pub type Role = folder | keyword | flag

pub data Roles { keywords: Set<Label> = Set() }

pub fn Roles.role(self, label: Label) -> Role {
  if label is :starred { return :flag }
  if @keywords.has(label) { :keyword } else { :folder }
}

// Whether planning may turn this label into a keyword.
pub fn Roles.is_open_to_choice(self, label: Label) -> Bool {
  label is :custom(_) and @role(label) is :folder
}
