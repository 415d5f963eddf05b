// Chooses the labels that become keywords. A keyword reaches all of its messages for free, while a
// folder needs a copy of each one that lives elsewhere.
import ./conversations { Conversation }
import ./homes { Candidate }
import ./labels { Label }
import ./messages { LabelSizes }
import ./roles { Roles }

// A keyword is worth the copies that it saves. With `keep_folders`, each message that it would
// leave with no folder but Archive counts against that.
pub type Goal = keep_folders | fewest_copies

// Adds keywords one at a time, the one that's worth most first, while any is worth something.
pub fn choose(
  edit roles: Roles,
  conversations: [Conversation],
  sizes: LabelSizes,
  limit: Size,
  goal: Goal,
) {
  claim roles.keywords.size <= max(limit, old roles.keywords.size)
  claim identical(roles.pinned, old roles.pinned)
  claim every label: Label {
    if label is not :custom(_) or roles.pinned.has(label) {
      roles.role(label) == (old roles).role(label)
    }
  }

  var contests = conversations.map(conversation => homes.candidates(conversation, roles, sizes))

  // A label is first taken to need a copy of every message, and then corrected where it's the home.
  var worth = copy sizes, entered = Map<Label, List<Size>>()
  for at, candidates in contests {
    if correction(candidates, goal) is some((home, amount)) { worth[home] -= amount }
    for candidate in candidates { entered.get_or_insert(candidate.folder, []).push(at) }
  }

  while roles.keywords.size < limit {
    keyword = worthiest(worth, roles, sizes) else break
    roles.keywords.add(keyword)
    for at in entered.get(keyword) else continue {
      edit candidates = contests[at]
      if correction(candidates, goal) is some((home, amount)) { worth[home] += amount }
      candidates.retain(candidate => candidate.folder != keyword)
      if correction(candidates, goal) is some((home, amount)) { worth[home] -= amount }
    }
  }
}

// A conversation's home needs no copies of it. If that label became a keyword, the runner-up would
// be the home, so it's the runner-up's copies that would be saved.
fn correction(candidates: [Candidate], goal: Goal) -> (Label, Int)? {
  home = try candidates.first()
  true_worth = match candidates.get(1) {
    some(runner_up) => runner_up.votes
    none => if goal is :keep_folders { -home.votes } else { 0 }
  }

  (home.folder, home.votes - true_worth)
}

// A tie goes to the rarer label, so that the broader one stays a folder.
fn worthiest(worth: Map<Label, Int>, roles: Roles, sizes: LabelSizes) -> Label? {
  open = worth.keys().filter(label => roles.is_open_to_choice(label) and worth[label] > 0)
  open.min_by(label => (-worth[label], sizes[label], label.title()))
}
