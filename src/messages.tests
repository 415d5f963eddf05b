import ./helpers { mail }

test "listings of one id become one message with all their labels and links" {
  listed = [mail("a", "Work", "x"), mail("b", ""), mail("a", "Tax Work", "y")]
  expect merge_duplicates(listed) == [mail("a", "Work Tax", "x y"), mail("b", "")]
  expect conflicting_ids(listed).is_empty()
}

test "listings that disagree are reported, and merge the safe way in either order" {
  safe = mail("a", "Work", size: 10, is_read: false)
  other = each(
    mail("a", "Work", is_read: true),
    mail("a", "Trash", is_read: false),
    mail("a", "Work Spam", is_read: false),
  )

  listed = each([safe, other, other], [other, safe, other])
  expect merge_duplicates(listed) == [safe]
  expect conflicting_ids(listed) == ["a"]
}

test "listings that differ in size give their id once, in either order" {
  (large, small) = (mail("a", "Work", size: 10), mail("a", "Work", size: 9))
  expect reused_ids(each([large, small, small], [small, large, small])) == ["a"]
  expect reused_ids([large, mail("b", "Work", size: 9), large]).is_empty()
}

test "a message that every listing discards stays discarded" {
  expect merge_duplicates([mail("a", "Trash"), mail("a", "Spam")]) == [mail("a", "Trash Spam")]
}

test "a message that's kept is a draft only if a listing that's kept says so" {
  deleted_draft = mail("a", each("Drafts Trash", "Drafts Spam"))
  kept = mail("a", each("Sent", "Drafts"))
  expect merge_duplicates(each([deleted_draft, kept], [kept, deleted_draft])) == [kept]
}

test "a draft stays one when it's listed again without that label" {
  again = mail("a", each("", "Trash"))
  draft = mail("a", "Drafts")
  expect merge_duplicates(each([draft, again], [again, draft])) == [draft]
}
