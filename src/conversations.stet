// Groups messages into conversations by their reply links.
import graph
import ./labels { Label }
import ./messages { Message, Tally, are_linked }

// Counts only the messages that follow the conversation to its home.
pub data Conversation { size: Int = 0, label_counts: Map<Label, Tally> = Map() }

pub data Conversations {
  all: List<Conversation>,
  of_message: List<Size>,  // Each message's conversation, as a position in `all`.
}

// Whether linked messages have the same number, as all of a chain of them then do.
pub spec fn joins_links(messages: [Message], numbers: [Size]) -> Bool {
  numbers.size == messages.size and every i, a in messages {
    every j, b in messages {
      if are_linked(a, b) { numbers[i] == numbers[j] }
    }
  }
}

// Whether no link leads into or out of a set of ids.
pub spec fn is_isolated(ids: Set<Text>, messages: [Message]) -> Bool {
  every message in messages {
    every link in message.links { ids.has(link) == ids.has(message.id) }
  }
}

// Whether messages have different numbers unless a chain of links joins them.
pub spec fn joins_only_links(messages: [Message], numbers: [Size]) -> Bool {
  numbers.size == messages.size and every ids: Set<Text> {
    if is_isolated(ids, messages) {
      every i, a in messages {
        every j, b in messages {
          if numbers[i] == numbers[j] { ids.has(a.id) == ids.has(b.id) }
        }
      }
    }
  }
}

// Whether some message of a conversation has a label.
pub spec fn has_label(
  messages: [Message],
  numbers: [Size],
  conversation: Int,
  label: Label,
) -> Bool {
  any i, message in messages { numbers.get(i) == conversation and message.labels.has(label) }
}

pub spec fn Conversations.counts_own_labels(self, messages: [Message]) -> Bool {
  every at, conversation in @all {
    every label, _ in conversation.label_counts { has_label(messages, @of_message, at, label) }
  }
}

pub fn group(messages: [Message]) -> Conversations {
  claim result.counts_own_labels(messages)
  claim joins_links(messages, result.of_message)
  claim joins_only_links(messages, result.of_message)

  var by_root = Map<Size, Conversation>(), of_message = List<Size>()
  found = roots(messages)
  for at, root in found {
    invariant of_message.size == at
    invariant every i in 0..at {
      of_message[i] < by_root.size and by_root.key_at(of_message[i]) == found[i]
    }

    invariant every position in 0..by_root.size {
      every label, _ in by_root.value_at(position).label_counts {
        has_label(messages, of_message, position, label)
      }
    }

    position = by_root.position_or_insert(root, Conversation {})
    of_message.push(position)
    by_root.value_at(position).count_in(messages[at])
  }

  Conversations { all: by_root.values(), of_message }
}

// Whether each conversation has one home, apart from its drafts, trash and spam.
pub spec fn Conversations.is_kept_together(self, homes: [Label]) -> Bool {
  homes.size == @of_message.size and every i, a in homes {
    every j, b in homes {
      if @of_message[i] == @of_message[j] {
        a == b or a is :trash | :spam | :drafts or b is :trash | :spam | :drafts
      }
    }
  }
}

// Counts the conversations that have more than one home, given each message's.
pub fn Conversations.split_count(self, homes: [Label]) -> Int {
  var first_home = Map<Size, Label>(), split = Set<Size>()
  for at, conversation in @of_message {
    if first_home.get_or_insert(conversation, homes[at]) != homes[at] { split.add(conversation) }
  }

  split.size
}

fn Conversation.count_in(edit self, message: Message) {
  claim every label, _ in @label_counts {
    (old @label_counts).has(label) or message.labels.has(label)
  }

  if message.fixed_home() is not none { return }
  @size += 1
  for label in message.labels { @label_counts.get_or_insert(label, Tally {}).add(message) }
}

// Returns a number for each message, which it shares with those that a chain of links joins it to.
// An id that isn't in the export counts too, so replies to a lost message still meet.
fn roots(messages: [Message]) -> List<Size> {
  claim joins_links(messages, result)
  claim joins_only_links(messages, result)

  var threads = Threads {}
  for at, message in messages {
    invariant every done in messages[..at] {
      threads.nodes.has(done.id) and every link in done.links { threads.joins(done.id, link) }
    }

    invariant every ids: Set<Text> {
      if is_isolated(ids, messages) { threads.keeps_apart(ids) }
    }

    threads.add(message)
  }

  roots = threads.joined.labels(threads.nodes.size)
  messages.map(message => roots[threads.nodes[message.id]])
}

// The ids that have been seen, and which of them links have joined.
type Threads { nodes: Map<Text, Size> = Map(), joined: graph.UnionFind = graph.UnionFind() }
  claim every i in 0..@nodes.size { @nodes.value_at(i) == i }
  claim every k: Size {
    if k < @nodes.size {
      @joined.smallest_in_set(k) < @nodes.size
    } else {
      @joined.smallest_in_set(k) == k
    }
  }

spec fn Threads.joins(self, a: Text, b: Text) -> Bool {
  @nodes.has(a)
    and @nodes.has(b)
    and @joined.smallest_in_set(@nodes[a]) == @joined.smallest_in_set(@nodes[b])
}

spec fn Threads.keeps_apart(self, ids: Set<Text>) -> Bool {
  every a: Text {
    every b: Text {
      if @joins(a, b) { ids.has(a) == ids.has(b) }
    }
  }
}

fn Threads.add(edit self, message: Message) {
  claim @nodes.has(message.id) and every link in message.links { @joins(message.id, link) }
  claim every a: Text {
    every b: Text {
      if (old self).joins(a, b) { @joins(a, b) }
    }
  }

  claim every ids: Set<Text> {
    if (old self).keeps_apart(ids)
        and (every link in message.links { ids.has(link) == ids.has(message.id) }) {
      @keeps_apart(ids)
    }
  }

  node = @nodes.get_or_insert(message.id, @nodes.size)
  for at, link in message.links {
    // `node` stays this message's number while the links add others.
    invariant @nodes.get(message.id) == node
    invariant every done in message.links[..at] { @joins(message.id, done) }

    _ = @joined.union(node, @nodes.get_or_insert(link, @nodes.size))
  }
}
