// What each label becomes on the server.
import ./labels { Label }

// A flag is IMAP's own \Flagged, which doesn't use up a keyword.
pub type Role = folder | keyword | flag | dropped

pub data Roles {
  keywords: Set<Label> = Set(),
  dropped: Set<Label> = Set(),
  pinned: Set<Label> = Set(),    // The labels whose role the user chose.
  complete: Set<Label> = Set(),  // The pinned folders that may not miss a message.
}

pub fn Roles.role(self, label: Label) -> Role {
  // Many claims call this, so they'd all share a slip in it.
  claim (result is :flag) == (label is :starred)
  claim (result is :keyword) == (label is not :starred and @keywords.has(label))
  claim (result is :folder)
    == not (label is :starred or @keywords.has(label) or @dropped.has(label))

  if label is :starred { return :flag }
  if @keywords.has(label) { return :keyword }
  if @dropped.has(label) { :dropped } else { :folder }
}

// Whether mail may be filed under this label. Archive takes the mail that has no other folder, even
// if the label is dropped or becomes a keyword.
pub fn Roles.has_folder(self, label: Label) -> Bool {
  label is :archive | :trash | :spam | :drafts or @role(label) is :folder
}

// Whether planning may turn this label into a keyword.
pub fn Roles.is_open_to_choice(self, label: Label) -> Bool {
  label is :custom(_) and @role(label) is :folder and not @pinned.has(label)
}

pub spec fn Roles.pins_each_complete_label(self) -> Bool {
  every label in @complete { @pinned.has(label) and @role(label) is :folder }
}

pub table PinError | reason: Str {
  fixed_role       | "has a fixed meaning on the server"
  two_roles        | "can only become one thing"
}

pub fn Roles.pin(edit self, label: Label, role: Role) {
  require role is not :flag
  claim if succeeds { @role(label) == role and not @is_open_to_choice(label) }

  if role != @role(label) {
    if label is :drafts | :trash | :spam | :starred { fail PinError.fixed_role }
    if @pinned.has(label) { fail PinError.two_roles }
  }

  @pinned.add(label)
  if role is :keyword { @keywords.add(label) } else { @keywords.swap_remove(label) }
  if role is :dropped { @dropped.add(label) } else { @dropped.swap_remove(label) }
}
