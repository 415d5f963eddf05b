import ./coverage
import ./helpers { label, label_list, mail }

test "a folder gives way to a spare keyword only when copies don't fit" {
  listed = [mail("a", "Work Inbox"), mail("b", "Work"), mail("c", "Work")]
  roomy = make(listed, Server { budget: 40, keyword_limit: 1 })
  expect roomy.roles.keywords.is_empty() and roomy.deliveries[0].copies == label_list("Work")

  tight = make(listed, Server { budget: 39, keyword_limit: 1 })
  expect tight.roles.keywords.keys() == label_list("Work") and not tight.usage.is_short()
}

type Topic = a | b | c | d | inbox | sent | drafts | trash
type Small = Int where 0 <= it <= 5
data Drawn { size: Small, topics: List<Topic>, thread: Small? }

fn mail_for(drawn: [Drawn]) -> List<Message> {
  // Each label also has mail of its own, so that it stays a folder while there's room.
  var listed = List.filled_by(12, at => mail("own {at}", Topic.all[at % 4].name, size: 1))
  for at, each in drawn.first_items(8) {
    names = Set.of(each.topics.first_items(3).map(topic => "{topic.name}")).keys().join(" ")
    links = if each.thread is some(thread) { "thread{thread}" } else { "" }
    listed.push(mail("{at}", names, links, size: each.size))
  }

  listed
}

test "at every budget, leftover keywords go in one order, and just until the copies fit" (
  drawn: List<Drawn>,
) {
  listed = mail_for(drawn)
  roomy = make(listed, Server { budget: 999, keyword_limit: 4 })
  order = make(listed, Server { budget: roomy.usage.home_bytes, keyword_limit: 4 }).roles.keywords
  for budget in roomy.usage.home_bytes..=roomy.usage.total_bytes {
    plan = make(listed, Server { budget, keyword_limit: 4 })
    spent = plan.roles.keywords.size
    expect plan.roles.keywords.keys() == order.keys()[..spent]
    if plan.usage.is_short() { expect spent == order.size }
    if spent > roomy.roles.keywords.size {
      expect make(listed, Server { budget, keyword_limit: spent - 1 }).usage.is_short()
    }
  }
}

test "at every budget, complete labels miss nothing and move no home, or the budget is refused" (
  drawn: List<Drawn>,
  first: Topic,
  second: Topic,
) {
  listed = mail_for(drawn)
  named = Set.of([label(first.name), label(second.name)])
  as_folders = Roles { pinned: named }
  pins = Roles { pinned: named, complete: named }
  roomy = make(listed, Server { budget: 999, keyword_limit: 2 }, as_folders).usage
  var least = 0
  for budget in roomy.home_bytes..=roomy.total_bytes {
    server = Server { budget, keyword_limit: 2 }
    plan = make(listed, server, pins) catch short {
      if least == 0 { least = Int(short.needed) }
      expect budget < least and short.needed == least
      continue
    }

    expect budget >= least and plan.usage.total_bytes <= budget
    plain = make(listed, server, as_folders)
    expect plan.roles.keywords == plain.roles.keywords
    expect plan.deliveries.map(each => each.home) == plain.deliveries.map(each => each.home)
    for each, counts in coverage.measure(plan.deliveries, plan.roles) {
      if named.has(each) { expect counts.missing == 0 }
    }
  }

  expect least <= roomy.total_bytes
}
