import ./helpers { label_list, mail }

test "a folder gives way to a spare keyword only when copies don't fit" {
  listed = [mail("a", "Work Inbox"), mail("b", "Work"), mail("c", "Work")]
  roomy = make(listed, Server { budget: 40, keyword_limit: 1 })
  expect roomy.roles.keywords.is_empty() and roomy.deliveries[0].copies == label_list("Work")

  tight = make(listed, Server { budget: 39, keyword_limit: 1 })
  expect tight.roles.keywords.keys() == label_list("Work") and not tight.usage.is_short()
}
