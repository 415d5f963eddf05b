// Chooses each message's main home.
import ./conversations { Conversation, Conversations, has_label }
import ./labels { Label }
import ./messages { LabelSizes, Message }
import ./roles { Roles }

// A folder that a conversation could live in, and the count and size of its mail with that label.
pub data Candidate { folder: Label, votes: Int, bytes: i128 }

// Whether a whole conversation may be filed in a folder that some or all of it is labeled with.
table can_hold(folder: Label, is_unanimous: Bool) -> Bool {
  :inbox or :archive or :custom(_)       | _     => true
  :sent                                  | true  => true
  :sent                                  | false => false
  :drafts or :trash or :spam or :starred | _     => false
}

// Returns the best home first. A tie goes to the rarer label, as the more specific one.
pub fn candidates(conversation: Conversation, roles: Roles, sizes: LabelSizes) -> List<Candidate> {
  claim every candidate in result {
    can_hold(candidate.folder, true)
      and roles.role(candidate.folder) is :folder
      and conversation.label_counts.has(candidate.folder)
  }

  conversation.label_counts
    .map((folder, tally) => Candidate { folder, votes: tally.count, bytes: tally.bytes })
    .filter(
      each => roles.role(each.folder) is :folder
        and can_hold(each.folder, each.votes == conversation.size)
    )
    .sorted_by(each => (-each.votes, sizes[each.folder].count, each.folder.title()))
}

fn shared_home(conversation: Conversation, roles: Roles, sizes: LabelSizes) -> Label {
  claim result is not :trash | :spam | :drafts
  claim roles.has_folder(result)
  claim result is :archive or conversation.label_counts.has(result)

  candidates(conversation, roles, sizes).first()?.folder else :archive
}

// Returns each message's home.
pub fn choose(
  messages: [Message],
  conversations: Conversations,
  roles: Roles,
  sizes: LabelSizes,
) -> List<Label> {
  proved require conversations.of_message.size == messages.size
  proved require conversations.counts_own_labels(messages)
  claim result.size == messages.size
  claim every i, home in result { messages[i].may_live_in(home) and roles.has_folder(home) }
  claim every i, home in result {
    home is :archive
      or has_label(messages, conversations.of_message, conversations.of_message[i], home)
  }

  claim conversations.is_kept_together(result)

  shared_homes = conversations.all.map(conversation => shared_home(conversation, roles, sizes))
  List.filled_by(messages.size, at => {
    shared = shared_homes[conversations.of_message[at]]
    messages[at].fixed_home() else shared
  })
}
