// Measures how completely each old label can still be found.
import ./deliveries { Delivery }
import ./labels { Label }
import ./manifest { Filing }
import ./plans { Plan }
import ./roles { Roles }

pub data Coverage {
  direct: Int = 0,  // Found by their home, a keyword or a flag.
  copied: Int = 0,
  missing: Int = 0,
  discarded: Int = 0,  // In trash or spam, where the label didn't show them before either.
  guests: Int = 0,     // In the label's folder without having had the label.
}

pub fn Coverage.found(self) -> Int { @direct + @copied }
pub fn Coverage.total(self) -> Int { @found() + @missing }

// Whether the folder, the keyword or the flag that a label becomes shows a message that had it.
pub spec fn shows(delivery: Delivery, label: Label, roles: Roles) -> Bool {
  delivery.home == label or delivery.copies.has(label) or roles.role(label) is :keyword | :flag
}

pub spec fn was_visible(delivery: Delivery, label: Label) -> Bool {
  delivery.message.labels.has(label)
    and (delivery.home == label or not delivery.message.is_in_bin())
}

// Whether these are the true counts for a label.
pub spec fn Coverage.is_right(self, label: Label, planned: [Delivery], roles: Roles) -> Bool {
  @direct + @copied == planned.count(each => was_visible(each, label) and shows(each, label, roles))
    and @missing
      == planned.count(each => was_visible(each, label) and not shows(each, label, roles))
    and @copied == planned.count(each => each.copies.has(label))
    and @guests == planned.count(each => each.home == label and not each.message.labels.has(label))
    and @discarded
      == planned.count(each => each.message.labels.has(label) and not was_visible(each, label))
}

// A message counts as found just when its line in the manifest puts it under the label.
pub proof fn agrees_with_manifest(plan: Plan, at: Size, filing: Filing, label: Label) {
  require at < plan.deliveries.size, filing.describes(plan.deliveries[at], plan)
  require plan.deliveries[at].message.labels.has(label)

  claim shows(plan.deliveries[at], label, plan.roles)
    == ((plan.names.folders.get(label) is some(folder)
        and (filing.home == folder or filing.copies.has(folder)))
      or (plan.names.keywords.get(label) is some(keyword) and filing.keywords.has(keyword))
      or (label is :starred and filing.flagged))
}

pub fn measure(planned: [Delivery], roles: Roles) -> Map<Label, Coverage> {
  proved require every delivery in planned {
    delivery.message.has_each_label_once() and delivery.has_fitting_copies(roles)
  }

  claim every label, counts in result { counts.is_right(label, planned, roles) }
  claim every delivery in planned {
    every label in delivery.message.labels { result.has(label) }
  }

  var by_label = Map<Label, Coverage>()
  for at, delivery in planned {
    invariant every label: Label {
      (by_label.get(label) else Coverage {}).is_right(label, planned[..at], roles)
    }

    invariant every done in planned[..at] {
      every label in done.message.labels { by_label.has(label) }
    }

    for count, label in delivery.message.labels {
      invariant every each: Label {
        (by_label.get(each) else Coverage {}).is_right(
          each,
          planned[..if delivery.message.labels[..count].has(each) { at + 1 } else { at }],
          roles,
        )
      }

      invariant every done in planned[..at] {
        every each in done.message.labels { by_label.has(each) }
      }

      invariant every each in delivery.message.labels[..count] { by_label.has(each) }

      by_label.get_or_insert(label, Coverage {}).count_in(delivery, label, roles)
    }

    if not delivery.message.labels.has(delivery.home) {
      by_label.get_or_insert(delivery.home, Coverage {}).guests += 1
    }
  }

  by_label
}

fn Coverage.count_in(edit self, delivery: Delivery, label: Label, roles: Roles) {
  if delivery.home == label {
    @direct += 1
  } else if delivery.message.is_discarded() {
    @discarded += 1
  } else if roles.role(label) is :keyword | :flag {
    @direct += 1
  } else if delivery.copies.has(label) {
    @copied += 1
  } else {
    @missing += 1
  }
}
