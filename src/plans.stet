// Puts the steps of planning together.
import ./conversations
import ./homes
import ./keywords
import ./labels { Label }
import ./messages { Message }
import ./names { Names }
import ./roles { Roles }

pub data Delivery { message: Message, home: Label }

pub data Plan { deliveries: List<Delivery>, roles: Roles, names: Names, conversation_count: Int }

pub data Server { keyword_limit: Size }

pub fn make(listed: [Message], server: Server) -> Plan {
  // Every distinct message is delivered exactly once, with its read state, and nothing else is.
  claim every i, a in result.deliveries {
    every j, b in result.deliveries { i == j or a.message.id != b.message.id }
  }

  claim every listing in listed {
    any delivery in result.deliveries { messages.stands_for(delivery.message, listing) }
  }

  claim every delivery in result.deliveries {
    any listing in listed {
      listing.id == delivery.message.id and listing.is_read == delivery.message.is_read
    }
  }

  // Only a message's own labels put it in trash or spam.
  claim every delivery in result.deliveries {
    if delivery.home is :trash | :spam { delivery.message.labels.has(delivery.home) }
  }

  claim result.roles.keywords.size <= server.keyword_limit

  merged = messages.merge_duplicates(listed)
  sizes = messages.label_sizes(merged)
  grouped = conversations.group(merged)
  var roles = Roles {}
  keywords.choose(edit roles, grouped.all, sizes, server.keyword_limit, :keep_folders)
  chosen = homes.choose(merged, grouped, roles, sizes)
  deliveries = List.filled_by(merged.size, at => Delivery { message: merged[at], home: chosen[at] })
  Plan {
    deliveries,
    roles,
    names: names.assign(messages.used_labels(merged).keys(), roles),
    conversation_count: grouped.all.size,
  }
}
