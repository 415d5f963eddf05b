import ./helpers { mail }

test "replies join their conversation, in whatever order they're listed" {
  messages = [mail("c", "", "b"), mail("other", ""), mail("a", ""), mail("b", "", "a")]
  expect group(messages).of_message == [0, 1, 0, 0]
}

test "replies to a message that's missing still meet" {
  expect group([mail("a", "", "lost"), mail("b", "", "gone lost")]).of_message == [0, 0]
}

test "links may form a loop" {
  expect group([mail("a", "", "b"), mail("b", "", "a"), mail("c", "", "c")]).of_message == [0, 0, 1]
}

test "drafts, trash and spam link a conversation, but aren't counted in it" {
  between = mail("b", each("Drafts Tax", "Trash Tax", "Spam Tax"), "a")
  conversations = group([mail("a", "Inbox"), between, mail("c", "Inbox Sent", "b")])
  expect conversations.all == [
    Conversation {
      size: 2,
      label_counts: Map.of_pairs([
        (Label.inbox, Tally { count: 2, bytes: 20 }),
        (Label.sent, Tally { count: 1, bytes: 10 }),
      ]),
    },
  ]
}
