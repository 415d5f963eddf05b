// Spends the space that the main homes leave on extra copies.
import ./deliveries { Delivery, required_bytes, stored_bytes }
import ./labels { Label }
import ./messages { LabelSizes }
import ./roles { Roles }

pub data Usage { home_bytes: Size, total_bytes: Size, ideal_bytes: i128 }

pub fn Usage.is_short(self) -> Bool { @ideal_bytes > @total_bytes }

// `needed` is the homes together with the copies for complete labels.
pub data BudgetTooSmall { home_bytes: i128, needed: i128 }

// A folder that lacks the message at a position.
data Gap { at: Size, folder: Label, cost: i128 }

// Whether one of a message's labels needs a copy to show it. Trash and spam aren't copied, since
// that would bring them back.
fn wants_copy(delivery: Delivery, label: Label, roles: Roles) -> Bool {
  label != delivery.home and roles.role(label) is :folder and not delivery.message.is_discarded()
}

// The total if every copy that's wanted were made.
pub fn ideal_bytes(planned: [Delivery], roles: Roles) -> i128 {
  planned.sum(delivery => {
    wanted = delivery.message.labels.count(label => wants_copy(delivery, label, roles))
    i128(delivery.message.size) * (1 + wanted)
  })
}

pub fn add(edit planned: List<Delivery>, roles: Roles, sizes: LabelSizes, budget: Size) -> Usage {
  proved require every delivery in planned { delivery.copies.is_empty() }
  proved require every delivery in planned { delivery.message.has_each_label_once() }
  proved require roles.pins_each_complete_label()
  claim fails == (required_bytes(old planned, roles) > budget)
  claim if succeeds {
    result.total_bytes == stored_bytes(planned) and result.total_bytes <= budget
  }

  claim only_copies_differ(planned, old planned)
  claim every delivery in planned { delivery.has_fitting_copies(roles) }
  claim every delivery in planned { delivery.is_in_complete_folders(roles) }

  // Neither a complete label nor the budget may give way to the other.
  add_required(edit planned, roles)
  home_bytes = planned.sum(delivery => i128(delivery.message.size))
  needed = planned.sum(delivery => i128(delivery.message.size) * (1 + delivery.copies.size))
  if needed > budget { fail BudgetTooSmall { home_bytes, needed } }

  wanted = gaps(planned, roles, sizes)
  var total_bytes = Size(needed)
  for done, gap in wanted {
    invariant only_copies_differ(planned, old planned)
    invariant every i in done..wanted.size {
      not planned[wanted[i].at].copies.has(wanted[i].folder)
    }

    size = planned[gap.at].message.size
    if size > budget - total_bytes { continue }
    total_bytes += size
    planned[gap.at].copies.push(gap.folder)
  }

  Usage { home_bytes: Size(home_bytes), total_bytes, ideal_bytes: ideal_bytes(planned, roles) }
}

fn add_required(edit planned: List<Delivery>, roles: Roles) {
  proved require every delivery in planned { delivery.message.has_each_label_once() }
  proved require roles.pins_each_complete_label()
  claim only_copies_differ(planned, old planned)
  claim stored_bytes(planned) == required_bytes(old planned, roles)
  claim every delivery in planned {
    delivery.has_fitting_copies(roles) and delivery.is_in_complete_folders(roles)
  }

  for edit delivery in planned { delivery.copies = required_copies(delivery, roles) }
}

fn required_copies(delivery: Delivery, roles: Roles) -> List<Label> {
  claim result.size == delivery.required_copy_count(roles)

  delivery.message.labels.filter(
    label => roles.complete.has(label) and wants_copy(delivery, label, roles)
  )
}

pub spec fn only_copies_differ(a: [Delivery], b: [Delivery]) -> Bool {
  a.size == b.size
    and every i in 0..a.size { a[i].message == b[i].message and a[i].home == b[i].home }
}

// Returns first the gaps that raise a label's percentage most for their bytes, so that a huge label
// can't starve a small one.
fn gaps(planned: [Delivery], roles: Roles, sizes: LabelSizes) -> List<Gap> {
  proved require every delivery in planned { delivery.message.has_each_label_once() }
  claim result.all_distinct(gap => (gap.at, gap.folder))
  claim every gap in result {
    gap.at < planned.size
      and planned[gap.at].may_copy_to(gap.folder, roles)
      and not planned[gap.at].copies.has(gap.folder)
  }

  var found = List<Gap>()
  for at, delivery in planned {
    message = delivery.message
    for done, folder in message.labels {
      invariant every gap in found {
        gap.at < at or (gap.at == at and message.labels[..done].has(gap.folder))
      }

      if delivery.copies.has(folder) or not wants_copy(delivery, folder, roles) { continue }
      found.push(Gap { at, folder, cost: i128(message.size) * sizes[folder].count })
    }
  }

  found.sorted_by(gap => (gap.cost, planned[gap.at].message.id[..], gap.folder.title()))
}
