import ./helpers { label_list, mail }

// No test has this much mail to save.
const fewest_copies = Goal.save_bytes(1000)

// Returns the keywords for unrelated messages that have these labels.
fn chosen(labels: [Str], limit: Size, goal: Goal = :keep_folders) -> List<Label> {
  everything = List.filled_by(labels.size, at => mail("{at}", labels[at]))
  var roles = Roles {}
  choose(
    edit roles,
    conversations.group(everything).all,
    messages.label_sizes(everything),
    limit,
    goal,
  )
  roles.keywords.keys()
}

test "the label that cuts across the others becomes the keyword" {
  expect chosen(
    ["Work Todo", "Home Todo", "Work", "Home"],
    5,
    each(Goal.keep_folders, fewest_copies),
  ) == label_list("Todo")
}

test "the limit is kept, and goes to the labels that save most" {
  labels = ["Inbox A", "Inbox B", "Inbox B", "Inbox C", "Inbox C", "Inbox C"]
  limit = each(0..=3)
  expect chosen(labels, limit) == label_list("C B A")[..limit]
}

test "of two labels that only overlap each other, one stays a folder" {
  expect chosen(["A B", "A B"], 5, each(Goal.keep_folders, fewest_copies)) == label_list("A")
}

test "a label that mostly stands alone stays a folder, unless only copies count" {
  labels = ["Work Inbox", "Work", "Work"]
  expect chosen(labels, 5).is_empty()
  expect chosen(labels, 5, fewest_copies) == label_list("Work")
}

test "no keyword is spent on standard labels or on trash" {
  expect chosen(["Inbox Sent Starred", "Trash A B"], 5, each(Goal.keep_folders, fewest_copies))
    .is_empty()
}

test "a draft's label is worth a keyword, since a draft can't move" {
  expect chosen(["Drafts Work"], 5) == label_list("Work")
}

test "a keyword saves only the bytes of copies, and not those of the mail that lived there" {
  labels = ["A Inbox", "A", "B Inbox", "B", "Inbox"]
  expect chosen(labels, 5, :save_bytes(each(1, 10))) == label_list("A")
  expect chosen(labels, 5, :save_bytes(each(11, 20, 21))) == label_list("A B")
}
