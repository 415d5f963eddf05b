// Measures how completely each old label can still be found.
import ./deliveries { Delivery }
import ./labels { Label }
import ./roles { Roles }

pub data Coverage {
  direct: Int = 0,  // Found by their home, a keyword or a flag.
  copied: Int = 0,
  missing: Int = 0,
  discarded: Int = 0,  // In trash or spam, where the label didn't show them before either.
  guests: Int = 0,     // In the label's folder without having had the label.
}

pub fn Coverage.found(self) -> Int { @direct + @copied }
pub fn Coverage.total(self) -> Int { @found() + @missing }

pub fn measure(planned: [Delivery], roles: Roles) -> Map<Label, Coverage> {
  var by_label = Map<Label, Coverage>()
  for delivery in planned {
    for label in delivery.message.labels {
      by_label.get_or_insert(label, Coverage {}).count_in(delivery, label, roles)
    }

    if not delivery.message.labels.has(delivery.home) {
      by_label.get_or_insert(delivery.home, Coverage {}).guests += 1
    }
  }

  by_label
}

fn Coverage.count_in(edit self, delivery: Delivery, label: Label, roles: Roles) {
  if delivery.home == label {
    @direct += 1
  } else if delivery.message.is_discarded() {
    @discarded += 1
  } else if roles.role(label) is :keyword | :flag {
    @direct += 1
  } else if delivery.copies.has(label) {
    @copied += 1
  } else {
    @missing += 1
  }
}
