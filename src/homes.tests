import ./helpers { label_list, mail }

// Returns the homes of one conversation's messages, which have these labels.
fn homes_of(labels: [Str], others: [Message] = [], roles: Roles = Roles {}) -> List<Label> {
  everything = List.filled_by(labels.size, at => mail("{at}", labels[at], "root")) + others
  chosen =
    choose(everything, conversations.group(everything), roles, messages.label_sizes(everything))
  copy chosen[..labels.size]
}

test "a conversation lives where most of it is labeled" {
  expect homes_of(["Work", "Work Tax", "Sent"]) == label_list("Work Work Work")
}

test "a tie goes to the rarer label, and then to the first by name" {
  expect homes_of(["Inbox Work"], [mail("x", "Inbox")]) == label_list("Work")
  expect homes_of(["Inbox Work"], [mail("x", "Work")]) == label_list("Inbox")
  expect homes_of([each("Work Tax", "Tax Work")]) == label_list("Tax")
}

test "mail with no folder to go to is archived" {
  expect homes_of(["", "Starred"]) == label_list("Archive Archive")
  expect homes_of(["Tax"], roles: Roles { keywords: Set.of(label_list("Tax")) })
    == label_list("Archive")
}

test "trash, spam and drafts take nothing with them, even as a majority" {
  name = each("Trash", "Spam", "Drafts")
  expect homes_of([name, "Work {name}", ""]) == label_list("{name} {name} Archive")
  expect homes_of([name, name, "Sent"]) == label_list("{name} {name} Sent")
}

test "a deleted draft or deleted spam is trash" {
  expect homes_of(["Drafts Trash", "Spam Trash"]) == label_list("Trash Trash")
}

test "received mail doesn't follow its replies into Sent" {
  expect homes_of(["Sent", "Sent", ""]) == label_list("Archive Archive Archive")
  expect homes_of(["Sent", "Sent"]) == label_list("Sent Sent")
}
