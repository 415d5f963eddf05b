// Where a message goes, and the disk space that takes.
import ./labels { Label }
import ./messages { Message }
import ./roles { Roles }

pub data Delivery { message: Message, home: Label, copies: List<Label> = [] }

pub spec fn stored_bytes(deliveries: [Delivery]) -> Int {
  deliveries.sum(delivery => delivery.message.size * (1 + delivery.copies.size))
}

// The size of each message at home, and again in each complete label's folder that isn't its home.
pub spec fn required_bytes(deliveries: [Delivery], roles: Roles) -> Int {
  deliveries.sum(delivery => delivery.message.size * (1 + delivery.required_copy_count(roles)))
}

pub spec fn Delivery.required_copy_count(self, roles: Roles) -> Int {
  @message.labels.count(label => roles.complete.has(label) and @may_copy_to(label, roles))
}

pub spec fn Delivery.may_copy_to(self, folder: Label, roles: Roles) -> Bool {
  @message.labels.has(folder)
    and roles.role(folder) is :folder
    and folder != @home
    and folder is not :trash | :spam
    and not @message.is_in_bin()
}

pub spec fn Delivery.has_fitting_copies(self, roles: Roles) -> Bool {
  @copies.all_distinct(folder => folder) and every folder in @copies { @may_copy_to(folder, roles) }
}

// Whether a message is in the folder of each complete label that it had, unless it's trash or spam.
pub spec fn Delivery.is_in_complete_folders(self, roles: Roles) -> Bool {
  @message.is_in_bin() or every label in @message.labels {
    if roles.complete.has(label) { @home == label or @copies.has(label) }
  }
}
