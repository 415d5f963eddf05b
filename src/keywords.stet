// Chooses the labels that become keywords. A keyword reaches all of its messages for free, while a
// folder needs a copy of each one that lives elsewhere.
import ./conversations { Conversation }
import ./homes { Candidate }
import ./labels { Label }
import ./messages { LabelSizes }
import ./names
import ./roles { Roles }

// A keyword is worth the copies that it saves. With `keep_folders`, each message that it would
// leave with no folder but Archive counts against that. With `save_bytes` it doesn't, and the goal
// is met once the copies that are saved come to that size.
pub type Goal = keep_folders | save_bytes(i128)

fn Goal.is_met(self, saved_bytes: i128) -> Bool {
  self is :save_bytes(bytes) and saved_bytes >= bytes
}

// Whether the only keywords that would be cut or coded are among those that were asked for.
pub spec fn are_readable_or_asked_for(keywords: Set<Label>, asked_for: Set<Label>) -> Bool {
  every label in keywords {
    if names.has_readable_keyword(label) returns is_readable { is_readable or asked_for.has(label) }
  }
}

// Adds keywords one at a time, the one that's worth most first, until the goal is met or none is
// worth anything. A label stays a folder if its keyword would be cut or coded.
pub fn choose(
  edit roles: Roles,
  conversations: [Conversation],
  sizes: LabelSizes,
  limit: Size,
  goal: Goal,
) {
  claim roles.keywords.size <= max(limit, old roles.keywords.size)
  claim identical(roles.pinned, old roles.pinned)
  claim every label: Label {
    if label is not :custom(_) or roles.pinned.has(label) {
      roles.role(label) == (old roles).role(label)
    }
  }

  claim are_readable_or_asked_for(roles.keywords, old roles.keywords)

  readable = sizes.keys().filter(label => names.has_readable_keyword(label))
  var contests = conversations.map(conversation => homes.candidates(conversation, roles, sizes))

  // A label is first taken to need a copy of every message, and then corrected where it's the home.
  var worth = Map.of_pairs(sizes.map((label, tally) => (label, tally.count)))
  var entered = Map<Label, List<Size>>()
  for at, candidates in contests {
    if correction(candidates, goal) is some((home, amount)) { worth[home] -= amount }
    for candidate in candidates { entered.get_or_insert(candidate.folder, []).push(at) }
  }

  // Bytes are counted in the same way, so that no keyword needs a new plan to see whether it fits.
  var saved_bytes: i128 = 0
  while roles.keywords.size < limit and not goal.is_met(saved_bytes) {
    invariant every label in roles.keywords {
      (old roles).keywords.has(label) or readable.has(label)
    }

    keyword = worthiest(readable, worth, roles, sizes) else break
    roles.keywords.add(keyword)
    saved_bytes += sizes[keyword].bytes
    for at in entered.get(keyword) else continue {
      edit candidates = contests[at]
      if correction(candidates, goal) is some((home, amount)) { worth[home] += amount }
      saved_bytes -= bytes_at_home(candidates)
      candidates.retain(candidate => candidate.folder != keyword)
      saved_bytes += bytes_at_home(candidates)
      if correction(candidates, goal) is some((home, amount)) { worth[home] -= amount }
    }
  }
}

// A conversation's home needs no copies of it. If that label became a keyword, the runner-up would
// be the home, so it's the runner-up's copies that would be saved.
fn correction(candidates: [Candidate], goal: Goal) -> (Label, Int)? {
  home = try candidates.first()
  true_worth = match candidates.get(1) {
    some(runner_up) => runner_up.votes
    none => if goal is :keep_folders { -home.votes } else { 0 }
  }

  (home.folder, home.votes - true_worth)
}

// The size of the mail that needs no copy, because its label is the conversation's home.
fn bytes_at_home(candidates: [Candidate]) -> i128 { candidates.first()?.bytes else 0 }

// A tie goes to the rarer label, so that the broader one stays a folder.
fn worthiest(labels: [Label], worth: Map<Label, Int>, roles: Roles, sizes: LabelSizes) -> Label? {
  open = labels.filter(label => roles.is_open_to_choice(label) and worth[label] > 0)
  open.min_by(label => (-worth[label], sizes[label].count, label.title()))
}
