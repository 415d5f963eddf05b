import ./helpers { label, label_list, mail }
import ./messages { Message }

// Returns the copies that these messages get, if they all live in one folder.
fn copies_of(everything: [Message], budget: Size, home: Str = "Home") -> List<Text> {
  var planned = everything.map(message => Delivery { message, home: label(home) })
  roles = Roles { keywords: Set.of(label_list("Todo")) }
  _ = add(edit planned, roles, messages.label_sizes(everything), budget)
  planned.map(delivery => delivery.copies.map(folder => "{folder.title()}").join(" "))
}

test "copies may fill the budget to the last byte, and no further" {
  everything = [mail("a", "Home A B", size: 10)]
  expect copies_of(everything, 9) fails BudgetTooSmall { home_bytes: 10, needed: 10 }
  expect copies_of(everything, each(10, 19)) == [""]
  expect copies_of(everything, each(20, 29)) == ["A"]
  expect copies_of(everything, each(30, 999)) == ["A B"]
}

test "a small label is made whole before a large one gains a little" {
  everything = [mail("a", "Sent"), mail("b", "Sent"), mail("c", "Sent"), mail("d", "Tax", size: 20)]
  expect copies_of(everything, 80) == ["Sent", "", "", "Tax"]

  // A copy that doesn't fit is passed over for one that does.
  expect copies_of(everything, 69) == ["Sent", "", "", ""]
}

test "keywords and stars need no copies" {
  expect copies_of([mail("a", "Todo Starred")], 999) == [""]
}

test "trash and spam get no copies" {
  expect copies_of([mail("a", each("Trash A", "Spam A", "Trash Spam"))], 999, "Trash") == [""]
}

test "sizes that add up to more than 64 bits are refused like any others" {
  everything = List.filled(256, mail("a", "", size: 1 << 56))
  expect copies_of(everything, 1 << 56) fails BudgetTooSmall { .. }
}

test "the ideal size counts each home, and each copy that's wanted" {
  planned = [
    Delivery { message: mail("a", "Home A B Starred", size: 100), home: label("Home") },
    Delivery { message: mail("b", "A", size: 10), home: label("Home") },
    Delivery { message: mail("c", "Trash A", size: 1), home: :trash },
  ]
  expect ideal_bytes(planned, Roles {}) == 321
  expect ideal_bytes(planned, Roles { keywords: Set.of(label_list("A")) }) == 211
}
