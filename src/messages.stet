// A message, as much of it as planning needs.
import ./labels { Label }

pub data Message {
  id: Text,
  size: Size,
  is_read: Bool,
  labels: List<Label>,
  links: List<Text> = [],  // The ids of earlier messages in its conversation.
}

pub fn Message.is_discarded(self) -> Bool { @labels.has(:trash) or @labels.has(:spam) }

// Claims use this in place of `is_discarded`, so that a slip there can't change them too.
pub spec fn Message.is_in_bin(self) -> Bool { @labels.has(:trash) or @labels.has(:spam) }

pub spec fn Message.is_live_draft(self) -> Bool { @labels.has(:drafts) and not @is_in_bin() }

pub spec fn Message.has_each_label_once(self) -> Bool { @labels.all_distinct(label => label) }

// Whether a message may live in a folder. Trash, spam and drafts live in their own, and nothing
// else does.
pub spec fn Message.may_live_in(self, home: Label) -> Bool {
  (home is :trash) == @labels.has(:trash)
    and (home is :spam) == (@labels.has(:spam) and not @labels.has(:trash))
    and (home is :drafts) == @is_live_draft()
}

// Whether one replies to the other, or both reply to one id, even if the export lacks it.
pub spec fn are_linked(a: Message, b: Message) -> Bool {
  a.links.has(b.id) or b.links.has(a.id) or any link in a.links { b.links.has(link) }
}

// Trash, spam and drafts stay what they are, wherever their conversation goes.
pub fn Message.fixed_home(self) -> Label? {
  if @labels.has(:trash) { return :trash }
  if @labels.has(:spam) { return :spam }
  if @labels.has(:drafts) { return :drafts }
  none
}

// Hosted mail hides trash and spam from their other labels, so nobody looks for them there.
pub fn Message.visible_labels(self) -> List<Label> {
  if @is_discarded() { @labels.filter(label => label.is_trash_or_spam()) } else { @labels }
}

pub fn used_labels(messages: [Message]) -> Set<Label> {
  claim every message in messages {
    every label in message.labels { result.has(label) }
  }

  var used = Set<Label>()
  for message in messages { used.extend(message.labels) }
  used
}

// How many messages there are of some kind, and their total size.
pub data Tally { count: Int = 0, bytes: i128 = 0 }

pub fn Tally.add(edit self, message: Message) {
  @count += 1
  @bytes += message.size
}

// The messages that were visible under each label.
pub type LabelSizes = Map<Label, Tally>

pub fn label_sizes(messages: [Message]) -> LabelSizes {
  var sizes = Map<Label, Tally>()
  for message in messages {
    for label in message.visible_labels() { sizes.get_or_insert(label, Tally {}).add(message) }
  }

  sizes
}

pub spec fn has_one_size_per_id(listed: [Message]) -> Bool {
  every a in listed {
    every b in listed {
      if a.id == b.id { a.size == b.size }
    }
  }
}

pub spec fn has_two_sizes(id: Text, listed: [Message]) -> Bool {
  any a in listed {
    any b in listed { a.id == id and b.id == id and a.size != b.size }
  }
}

// Returns the ids whose listings differ in size, and so can't all be the same message.
pub fn reused_ids(listed: [Message]) -> List<Text> {
  claim result.is_empty() == has_one_size_per_id(listed)
  claim every id: Text { result.has(id) == has_two_sizes(id, listed) }

  var first_size = Map<Text, Size>(), reused = Set<Text>()
  for at, listing in listed {
    invariant every id, size in first_size {
      any line in listed { line.id == id and line.size == size }
    }

    invariant every id in reused { has_two_sizes(id, listed) }
    invariant every done in listed[..at] {
      reused.has(done.id) or first_size.get(done.id) == done.size
    }

    if first_size.get_or_insert(listing.id, listing.size) != listing.size { reused.add(listing.id) }
  }

  reused.keys()
}

// Takes in another listing of the same message. Where the two disagree, the side that loses least
// wins: unread mail still gets noticed, and deleting a duplicate doesn't delete the original. A
// deleted draft doesn't make a draft of the message that was kept.
fn Message.absorb(edit self, other: Message) {
  claim @id == old @id and @size == old @size
  claim @is_read == (old @is_read and other.is_read)
  claim @is_in_bin() == ((old self).is_in_bin() and other.is_in_bin())
  claim if (old self).has_each_label_once() { @has_each_label_once() }
  claim @links == old @links + other.links
  claim every label: Label {
    @labels.has(label)
      == (((old @labels).has(label) or other.labels.has(label))
        and (label is not :trash | :spam or @is_in_bin())
        and (label is not :drafts
          or @is_in_bin()
          or (old self).is_live_draft()
          or other.is_live_draft()))
  }

  is_kept = not @is_discarded() or not other.is_discarded()
  is_draft = @fixed_home() == :drafts or other.fixed_home() == :drafts
  @is_read = @is_read and other.is_read
  @links.extend(other.links)
  for label in other.labels { @labels.push_unique(label) }
  if is_kept {
    @labels.retain(label => not label.is_trash_or_spam() and (label is not :drafts or is_draft))
  }
}

// Whether a message keeps all that one of its lines says, apart from what `absorb` settles.
pub spec fn stands_for(message: Message, listing: Message) -> Bool {
  message.id == listing.id
    and message.size == listing.size
    and (listing.is_read or not message.is_read)
    and (listing.is_in_bin() or not message.is_in_bin())
    and (every link in listing.links { message.links.has(link) })
    and every label in listing.labels {
      message.labels.has(label)
        or (label is :trash | :spam | :drafts and listing.is_in_bin() and not message.is_in_bin())
    }
}

// Whether each fact about a message is on one of its own lines, so that none was made up.
pub spec fn comes_from(message: Message, listed: [Message]) -> Bool {
  id = message.id
  (any line in listed { line.id == id and line.is_read == message.is_read })
    and (any line in listed { line.id == id and line.size == message.size })
    and (any line in listed { line.id == id and line.is_in_bin() == message.is_in_bin() })
    and (any line in listed {
      line.id == id and line.is_live_draft() == message.is_live_draft()
    })
    and (every label in message.labels {
      any line in listed { line.id == id and line.labels.has(label) }
    })
    and every link in message.links {
      any line in listed { line.id == id and line.links.has(link) }
    }
}

// Returns one message for each id, in the order that the ids first appear.
pub fn merge_duplicates(listed: [Message]) -> List<Message> {
  proved require every listing in listed { listing.has_each_label_once() }
  proved require has_one_size_per_id(listed)
  claim every message in result { message.has_each_label_once() }
  claim every i in 0..result.size {
    every j in 0..i { result[i].id != result[j].id }
  }

  claim every listing in listed {
    any message in result { stands_for(message, listing) }
  }

  claim every message in result { comes_from(message, listed) }

  var by_id = Map<Text, Message>()
  for at, listing in listed {
    invariant every done in listed[..at] {
      by_id.get(done.id) is some(message) and stands_for(message, done)
    }

    invariant every id, message in by_id { message.id == id and comes_from(message, listed) }
    invariant every _, message in by_id { message.has_each_label_once() }

    if edit by_id.get(listing.id) is some(message) {
      message.absorb(listing)
    } else {
      by_id[listing.id] = listing
    }
  }

  by_id.values()
}

// Returns the ids whose listings disagree on something that `merge_duplicates` has to choose.
pub fn conflicting_ids(listed: [Message]) -> List<Text> {
  var first_seen = Map<Text, (Bool, Bool)>(), conflicting = Set<Text>()
  for listing in listed {
    facts = (listing.is_read, listing.is_discarded())
    if first_seen.get_or_insert(listing.id, facts) != facts { conflicting.add(listing.id) }
  }

  conflicting.keys()
}
