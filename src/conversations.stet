// Groups messages into conversations by their reply links.
import graph
import ./labels { Label }
import ./messages { Message }

// Counts only the messages that follow the conversation to its home.
pub data Conversation { size: Int = 0, label_counts: Map<Label, Int> = Map() }

pub data Conversations {
  all: List<Conversation>,
  of_message: List<Size>,  // Each message's conversation, as a position in `all`.
}

pub fn group(messages: [Message]) -> Conversations {
  var by_root = Map<Size, Conversation>(), of_message = List<Size>()
  for at, root in roots(messages) {
    position = by_root.position_or_insert(root, Conversation {})
    of_message.push(position)
    by_root.value_at(position).count_in(messages[at])
  }

  Conversations { all: by_root.values(), of_message }
}

// Counts the conversations that have more than one home, given each message's.
pub fn Conversations.split_count(self, homes: [Label]) -> Int {
  var first_home = Map<Size, Label>(), split = Set<Size>()
  for at, conversation in @of_message {
    if first_home.get_or_insert(conversation, homes[at]) != homes[at] { split.add(conversation) }
  }

  split.size
}

fn Conversation.count_in(edit self, message: Message) {
  if message.fixed_home() is not none { return }
  @size += 1
  for label in message.labels { @label_counts.increment(label) }
}

// Returns a number for each message, which it shares with those that a chain of links joins it to.
// An id that isn't in the export counts too, so replies to a lost message still meet.
fn roots(messages: [Message]) -> List<Size> {
  var nodes = Map<Text, Size>(), joined = graph.UnionFind()
  for message in messages {
    node = nodes.get_or_insert(message.id, nodes.size)
    for link in message.links {
      _ = joined.union(node, nodes.get_or_insert(link, nodes.size))
    }
  }

  messages.map(message => joined.find(nodes[message.id]))
}
