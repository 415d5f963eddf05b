// Puts the steps of planning together.
import ./conversations { Conversations }
import ./copies { Usage }
import ./deliveries { Delivery, stored_bytes }
import ./homes
import ./keywords
import ./messages { LabelSizes, Message }
import ./names { Names }
import ./roles { Roles }

pub data Plan {
  deliveries: List<Delivery>,
  roles: Roles,
  names: Names,
  usage: Usage,
  conversation_count: Int,
  split_count: Int,
}

pub data Server { budget: Size, keyword_limit: Size }

pub fn make(listed: [Message], server: Server, pins: Roles = Roles {}) -> Plan {
  proved require pins.keywords.size <= server.keyword_limit
  proved require every listing in listed { listing.has_each_label_once() }

  // It's refused only if the budget can't hold each message once.
  claim fails == (messages.merge_duplicates(listed).sum(message => message.size) > server.budget)

  // Every distinct message is delivered exactly once, as its lines describe it, and nothing else
  // is.
  claim if succeeds {
    every i, a in result.deliveries {
      every j, b in result.deliveries { i == j or a.message.id != b.message.id }
    }
  }

  claim if succeeds {
    every listing in listed {
      any delivery in result.deliveries { messages.stands_for(delivery.message, listing) }
    }
  }

  claim if succeeds {
    every delivery in result.deliveries { messages.comes_from(delivery.message, listed) }
  }

  // Only a message's own labels put it in trash or spam.
  claim if succeeds {
    every delivery in result.deliveries {
      delivery.has_fitting_copies(result.roles)
        and if delivery.home is :trash | :spam { delivery.message.labels.has(delivery.home) }
    }
  }

  claim if succeeds { stored_bytes(result.deliveries) <= server.budget }
  claim if succeeds { result.roles.keywords.size <= server.keyword_limit }

  merged = messages.merge_duplicates(listed)
  sizes = messages.label_sizes(merged)
  grouped = conversations.group(merged)

  var roles = pins
  keywords.choose(edit roles, grouped.all, sizes, server.keyword_limit, :keep_folders)
  var planned = send_home(merged, grouped, roles, sizes)
  var usage = copies.add(edit planned, roles, sizes, server.budget)

  // When space is short, finding a label's mail matters more than keeping it as a folder.
  if usage.is_short() and roles.keywords.size < server.keyword_limit {
    keywords.choose(edit roles, grouped.all, sizes, server.keyword_limit, :fewest_copies)
    planned = send_home(merged, grouped, roles, sizes)
    usage = copies.add(edit planned, roles, sizes, server.budget)
  }

  split_count = grouped.split_count(planned.map(delivery => delivery.home))
  Plan {
    deliveries: planned,
    roles,
    names: names.assign(messages.used_labels(merged).keys(), roles),
    usage,
    conversation_count: grouped.all.size,
    split_count,
  }
}

fn send_home(
  merged: [Message],
  grouped: Conversations,
  roles: Roles,
  sizes: LabelSizes,
) -> List<Delivery> {
  chosen = homes.choose(merged, grouped, roles, sizes)
  List.filled_by(merged.size, at => Delivery { message: merged[at], home: chosen[at] })
}
