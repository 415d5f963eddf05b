// Where a message goes, and the disk space that takes.
import ./labels { Label }
import ./messages { Message }
import ./roles { Roles }

pub data Delivery { message: Message, home: Label, copies: List<Label> = [] }

pub spec fn stored_bytes(deliveries: [Delivery]) -> Int {
  deliveries.sum(delivery => delivery.message.size * (1 + delivery.copies.size))
}

// The size of each message at home, and again in each complete label's folder that isn't its home.
pub spec fn required_bytes(deliveries: [Delivery], roles: Roles) -> Int {
  deliveries.sum(delivery => {
    copy_count = delivery.message.labels.count(
      label => roles.complete.has(label) and delivery.may_copy_to(label, roles)
    )
    delivery.message.size * (1 + copy_count)
  })
}

pub spec fn Delivery.may_copy_to(self, folder: Label, roles: Roles) -> Bool {
  @message.labels.has(folder)
    and roles.role(folder) is :folder
    and folder != @home
    and folder is not :trash | :spam
    and not @message.is_in_bin()
}

pub spec fn Delivery.has_fitting_copies(self, roles: Roles) -> Bool {
  @copies.all_distinct(folder => folder) and every folder in @copies { @may_copy_to(folder, roles) }
}
