// Puts the steps of planning together.
import ./conversations { Conversations, joins_links, joins_only_links }
import ./copies { Usage }
import ./deliveries { Delivery, required_bytes, stored_bytes }
import ./homes
import ./keywords
import ./labels { Label }
import ./messages { LabelSizes, Message }
import ./names { Names }
import ./roles { Roles }

pub type Plan {
  pub readonly deliveries: List<Delivery>,
  pub readonly conversations: Conversations,
  pub readonly roles: Roles,
  pub readonly names: Names,
  pub readonly usage: Usage,
}
  // No message is delivered twice.
  claim @deliveries.all_distinct(delivery => delivery.message.id)
  // A message is in trash or spam exactly when its own labels say so.
  claim every delivery in @deliveries {
    delivery.message.may_live_in(delivery.home) and @roles.has_folder(delivery.home)
  }
  claim every delivery in @deliveries {
    delivery.message.has_each_label_once() and delivery.has_fitting_copies(@roles)
  }
  // No message is missing from a complete label's folder.
  claim every delivery in @deliveries { delivery.is_in_complete_folders(@roles) }
  // Each folder and keyword that's used has a name.
  claim every delivery in @deliveries {
    @names.folders.has(delivery.home) and every label in delivery.message.labels {
      (if @roles.has_folder(label) { @names.folders.has(label) })
        and @names.keywords.has(label) == (@roles.role(label) is :keyword)
    }
  }
  // The conversations are just what the reply links make them, and each shares a home.
  claim joins_links(@deliveries.map(delivery => delivery.message), @conversations.of_message)
  claim joins_only_links(@deliveries.map(delivery => delivery.message), @conversations.of_message)
  claim @conversations.is_kept_together(@deliveries.map(delivery => delivery.home))

pub data Server { budget: Size, keyword_limit: Size }

pub fn make(listed: [Message], server: Server, pins: Roles = Roles {}) -> Plan {
  proved require pins.keywords.size <= server.keyword_limit
  proved require pins.pins_each_complete_label()
  proved require every listing in listed { listing.has_each_label_once() }
  proved require messages.has_one_size_per_id(listed)

  // It's refused only if the budget can't hold the chosen homes and the complete labels' copies.
  claim last send_home returned chosen and fails == (required_bytes(chosen, pins) > server.budget)

  // With no complete label, it's refused only if the budget can't hold each message once.
  claim if pins.complete.is_empty() {
    fails == (messages.merge_duplicates(listed).sum(message => message.size) > server.budget)
  }

  // Every distinct message is delivered as its lines describe it, and nothing else is.
  claim if succeeds {
    every listing in listed {
      any delivery in result.deliveries { messages.stands_for(delivery.message, listing) }
    }
  }

  claim if succeeds {
    every delivery in result.deliveries { messages.comes_from(delivery.message, listed) }
  }

  // Lines of different sizes are never planned as one message.
  claim if succeeds {
    every delivery in result.deliveries {
      every line in listed {
        if line.id == delivery.message.id { line.size == delivery.message.size }
      }
    }
  }

  // Drafts holds just the messages that the old mailbox showed there.
  claim if succeeds {
    every delivery in result.deliveries {
      (delivery.home is :drafts)
        == any line in listed { line.id == delivery.message.id and line.is_live_draft() }
    }
  }

  claim if succeeds { stored_bytes(result.deliveries) <= server.budget }
  claim if succeeds {
    result.names.keywords.size <= result.roles.keywords.size <= server.keyword_limit
  }

  // A keyword is only cut or coded if the user asked for it.
  claim if succeeds {
    keywords.are_readable_or_asked_for(result.roles.keywords, pins.keywords)
  }

  claim if succeeds { identical(result.roles.complete, pins.complete) }

  // What the user chose for a label stands, and planning makes no standard label a keyword.
  claim if succeeds {
    every label: Label {
      if label is not :custom(_) or pins.pinned.has(label) {
        result.roles.role(label) == pins.role(label)
      }
    }
  }

  merged = messages.merge_duplicates(listed)
  sizes = messages.label_sizes(merged)
  grouped = conversations.group(merged)

  var roles = pins
  keywords.choose(edit roles, grouped.all, sizes, server.keyword_limit, :keep_folders)
  var planned = send_home(merged, grouped, roles, sizes)

  // When space is short, finding a label's mail matters more than keeping it as a folder.
  excess = copies.ideal_bytes(planned, roles) - server.budget
  if excess > 0 and roles.keywords.size < server.keyword_limit {
    keywords.choose(edit roles, grouped.all, sizes, server.keyword_limit, :save_bytes(excess))
    planned = send_home(merged, grouped, roles, sizes)
  }

  // This lets the claims above, which only know the pins, say when the next step fails.
  proof only_complete_labels_require_copies(planned, roles, pins)

  // Those keywords can move homes, so only now is it known whether the complete labels fit.
  usage = copies.add(edit planned, roles, sizes, server.budget)
  Plan {
    deliveries: planned,
    conversations: grouped,
    roles,
    names: name_labels(merged, roles),
    usage,
  }
}

fn send_home(
  merged: [Message],
  grouped: Conversations,
  roles: Roles,
  sizes: LabelSizes,
) -> List<Delivery> {
  proved require grouped.of_message.size == merged.size and grouped.counts_own_labels(merged)

  // This is why `name_labels` needn't look at the homes.
  claim every delivery in result {
    delivery.home is :archive or any message in merged { message.labels.has(delivery.home) }
  }

  chosen = homes.choose(merged, grouped, roles, sizes)
  List.filled_by(merged.size, at => Delivery { message: merged[at], home: chosen[at] })
}

fn name_labels(merged: [Message], roles: Roles) -> Names {
  claim result.folders.has(:archive) and result.keywords.size <= roles.keywords.size
  claim every message in merged {
    every label in message.labels {
      (if roles.has_folder(label) { result.folders.has(label) })
        and result.keywords.has(label) == (roles.role(label) is :keyword)
    }
  }

  names.assign(messages.used_labels(merged).keys(), roles)
}

// The final roles require the same bytes as the pins do, since planning never makes a keyword of a
// complete label.
proof fn only_complete_labels_require_copies(planned: [Delivery], roles: Roles, pins: Roles) {
  require roles.complete == pins.complete
  require roles.pins_each_complete_label(), pins.pins_each_complete_label()
  claim required_bytes(planned, roles) == required_bytes(planned, pins)
  claim if pins.complete.is_empty() {
    required_bytes(planned, roles) == planned.sum(delivery => delivery.message.size)
  }

  prove every delivery in planned {
    delivery.required_copy_count(roles) == delivery.required_copy_count(pins)
  }
}
