import ./helpers { label, label_list }

test "a folder keeps its label's name, apart from what a server would misread" {
  expect folder_name("Café/Tax 2026") == "Café/Tax 2026"
  expect folder_name("shop.example / 50%") == "shop_example/50_"
  expect folder_name("/../a\nb") == "_/__/a_b"
  expect folder_name("~C#") == "_C#"
}

test "no folder is made inside the trash or spam" {
  expect folder_name("Trash/Keep") == "_Trash/Keep"
  expect folder_name("junk /Shop") == "_junk/Shop"
  expect folder_name("House/Trash") == "House/Trash"
}

test "a keyword is short and ASCII" {
  expect keyword_name("Café/Tax 2026") == "Cafe_Tax_2026"
  expect keyword_name("\\Seen") == "_Seen"
  expect keyword_name("日本") == "u65e5u672c"
  expect keyword_name("\u{301}") == "_"
  expect keyword_name("x".repeat(99)).size == 42
}

test "in a clash, the label that needed no respelling keeps its name" {
  used = label_list("a.b a%b A_B")
  names = assign(used, Roles {}).folders
  expect used.map(each => "{names[each]}") == ["a_b_3", "a_b_2", "A_B"]
}

test "the standard labels get the names that a server expects" {
  expect assign([], Roles {}).folders.values().join(" ") == "INBOX Sent Drafts Archive Trash Junk"
}

test "Archive keeps its folder's name when it's dropped or a keyword" {
  archive = Set.of([Label.archive])
  used = [Label.archive, :custom("archive")]
  names = assign(used, each(Roles { dropped: archive }, Roles { keywords: archive })).folders
  expect used.map(each => "{names[each]}") == ["Archive", "archive_2"]
}

test "no keyword marks mail as spam, or as not spam" {
  (title, expected) = each(("Jünk", "Junk_2"), ("NonJunk", "NonJunk_2"), ("notjunk", "notjunk_2"))
  used = label_list(title)
  expect assign(used, Roles { keywords: Set.of(used) }).keywords[used[0]] == expected
}

test "any title gives names that a server accepts" (title: Text) {
  keyword = keyword_name(title)
  expect 1 <= keyword.size <= 42
  expect keyword.bytes.all(byte => byte is 'a'..='z' | 'A'..='Z' | '0'..='9' | '-' | '_')
  for level in folder_name(title).split('/') {
    expect not level.is_empty() and level[0] is not '#' | '~'
    expect level.bytes.all(byte => byte is not 0..=31 | 127 | '.' | '*' | '%' | '\\' | '"')
  }
}

// Titles are built from few pieces, so that their names often clash.
table Piece | text: Str {
  letter    | "a"
  dot       | "."
  line      | "_"
  two       | "2"
  slash     | "/"
  trash     | "Trash"
  space     | " "
}

test "no two folders share a name, and no two keywords" (titles: List<(List<Piece>, Bool)>) {
  var used = Set<Label>(), roles = Roles {}
  for (pieces, is_keyword) in titles {
    made = label(pieces.first_items(3).map(piece => piece.text).join(""))
    used.add(made)
    if is_keyword and made is :custom(_) { roles.keywords.add(made) }
  }

  Names { folders, keywords } = assign(used.keys(), roles)
  expect used.all(each => if roles.keywords.has(each) {
    keywords.has(each)
  } else {
    folders.has(each)
  })

  for names in [folders, keywords] {
    expect Set.of(names.map((_, name) => name.lower_ascii())).size == names.size
  }

  expect folders[:trash] == "Trash"
    and not (folders.values() + keywords.values()).any(name => name.starts_with("Trash/"))
}

// `spelled` is how a keyword has to show the text.
table Part  | text: Str      | spelled: Str   | is_coded: Bool {
  word      | "Customers-20" | "Customers-20" | false
  letter    | "x"            | "x"            | false
  slash     | "/"            | "_"            | false
  accented  | "é"            | "e"            | false
  accent    | "\u{301}"      | ""             | false
  ligature  | "ﬃ"            | "ffi"          | false
  no_break  | "\u{a0}"       | "_"            | false
  lookalike | "u0420"        | "u0420"        | false
  sharp_s   | "ß"            | "u00df"        | true
  cyrillic  | "й"            | "u0438"        | true
  emoji     | "\u{1f4ec}"    | "u1f4ec"       | true
}

test "a keyword counts as readable just if it's whole and has no code" (parts: List<Part>) {
  for padding in 1..=43 {
    title = "a".repeat(padding) + parts.map(part => part.text).join("")
    whole = "a".repeat(padding) + parts.map(part => part.spelled).join("")
    expect keyword_name(title) == whole.first_bytes(42)
    expect has_readable_keyword(:custom(title))
      == (keyword_name(title) == whole and not parts.any(part => part.is_coded))
  }
}
