// Where a message goes, and the disk space that takes.
import ./labels { Label }
import ./messages { Message }

pub data Delivery { message: Message, home: Label, copies: List<Label> = [] }

pub spec fn stored_bytes(deliveries: [Delivery]) -> Int {
  deliveries.sum(delivery => delivery.message.size * (1 + delivery.copies.size))
}

pub spec fn Delivery.may_copy_to(self, folder: Label) -> Bool {
  @message.labels.has(folder) and folder != @home and folder is not :trash | :spam
}

pub spec fn Delivery.has_fitting_copies(self) -> Bool {
  every folder in @copies { @may_copy_to(folder) }
}
