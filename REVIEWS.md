# Reviews

## 2027-01-09, at 8329cab
Two small bugs, and neither loses or misfiles mail. I found none in `--complete`.

### What I tried
All of it was with the built program. Dovecot wasn't run.
- 1,500 random exports of both kinds, each at three budgets, with `--complete`, `--drop` and `--as-keyword`. A checker of my own found that the budget, read state, trash and complete labels always held. Homes and keywords matched `--as-folder`, a refusal's budget worked and one byte less didn't, and each Maildir read back byte for byte.
- 6,000 damaged or cut-off exports, with no panic. Also odd labels, charsets, ids and dates, CR LF, an mbox quoted in a message, and the same entry twice.
- `-o` and `--maildir` through links, pipes and devices, and aimed at the export or at each other.
- Two deliveries at once, a kill and a rerun, and an mbox that grew or was replaced, or a DIR that appeared, during a delivery.
- 300,000 messages in one conversation, under one id, or with 10,000 labels and keywords, and a message of 300 MB. None took over 8 seconds.

### Bugs
1. **A manifest that links to DIR isn't refused, and the failed run leaves a Maildir.**
   - Input: `ln -s Maildir plan`, with no Maildir yet, and then `refolder demo/mail.mbox --budget 1MB --maildir Maildir -o plan`.
   - Right: a refusal that makes nothing, as `-o Maildir` gets. NOTES.md says "The manifest has to be outside the Maildir. If it can't be written, there's no Maildir either", and no disk failed.
   - Got: the whole Maildir, no manifest and no report. It warns that the manifest "has to be saved again", and exits with 2 and `"Maildir": it's a folder`.
2. **A message that gets a copy takes three times its size in memory.**
   - Input: an mbox with one message of 100 MB, labeled `Inbox,Work`, and `--budget 1GB --keywords 0 --maildir Maildir`.
   - Right: about 200 MB. README.md says "Memory has to hold the largest message twice".
   - Got: a peak of 294 MB, against 197 MB with just the label Inbox. For a message of 300 MB, it was 880 MB against 589 MB.

### For the owner to decide
None of these breaks a rule in README.md or NOTES.md, but each could hurt a user. I saw them all. The first five give no warning.
1. **An export in another language loses its unread state.** A message labeled `Posteingang,Ungelesen` is planned as read, and one labeled `Papierkorb` follows its conversation into Posteingang. Should there be a warning when no message has Unread or Opened?
2. **An unquoted `From ` line in a body can cut a message in two.** `From 9:00 until 17:00 in 2020 we are open` does, and so do `From joe@example.com`, the first line of a git patch, and `From our website` between an empty line and `https://example.com`. That line is lost, and the rest goes to Archive as a read message of its own. A true mboxrd quotes such lines. Should an entry with no X-Gmail-Labels, among others that have it, be warned about?
3. **A cut-off mbox passes as whole,** even if it stops in the middle of a line. demo/mail.mbox without its last 15 bytes still reports 7 messages, all at 100%, so README.md's advice to check the count doesn't catch it. Should a missing last empty line be warned about?
4. **A label of the user's own called Draft makes drafts.** Received mail labeled `Inbox,Draft` lives in Drafts, and has `D` there and in INBOX, even when the export also has the real Drafts. Flagged likewise becomes Starred.
5. **Anything in angle brackets is a reply link.** Two unrelated messages with `In-Reply-To: <null>` become one conversation, and so share a home. So do two with the old form `In-Reply-To: Message from Joe <joe@x> of "Mon" <p@x>`, whatever their last ids.
6. **`--complete Bin` doesn't save a lone label of the user's own called Bin.** Its mail goes to Trash and leaves its other labels, with the usual warning and exit code 0. Naming the label suggests that the user wants that mail, so should this be refused?
7. **A label with `=` in its name can't be renamed.** `--rename a=b=c` is refused with `no message has the label "a"`. The docs don't name this gap, but a rename is their cure for several others.

## 2027-01-09, second review, at dcaf220
Four small bugs, and none loses mail. The code is the same as in the review above, so I looked where that one didn't.

### What I tried
All of it was with the built program. Dovecot wasn't run.
- Which homes, keywords and copies are picked. On 4,000 random exports in JSON Lines, with ties, empty messages and each option that gives a label a role, they matched a model of my own of "How it decides". Shuffling the lines and labels changed neither the plan nor the report. In the 1,264 that were short of space, the budget that the report advised was the least that fit every copy.
- About 1,900 runs on a real disk, in which `strace` failed one file call, failed it from then on, or killed the run there. The Maildir was always whole or absent, the manifest was old or whole, and a rerun cleared what an unfinished delivery had left.
- Odd names for DIR and `-o`, umasks, low limits on files, and the hidden folder as a link, as a copy, or with the export inside it.
- Renames to and from Gmail's own labels, folded and encoded labels, odd forms of date, id and budget, odd JSON in ignored fields, and empty entries.
- Memory with long threads and long lines, 5,000 folders, 5,000 keywords that clash, and headers made to be slow. None took over 4 seconds.

### Bugs
1. **Memory grows with reply links and with the size of a file that's no mbox.**
   - Input: an mbox of 100,000 tiny messages in threads of 20, or of 100. Each has a Message-ID of Gmail's length, 68 bytes, and its thread's earlier ids in References. Also 50,000 lines of JSON, each with an ignored `body` of 20 kB.
   - Right: about 100 MB, and 50 MB for the JSON. README.md says "Memory has to hold the largest message twice, and about 1 kB for each of the others", and a basement server may be sized by that.
   - Got: peaks of 442 MB and 1,752 MB, against 120 MB with no replies, and 1,020 MB for the JSON. A binary file of 2 GB, as when Takeout's archive is named by mistake, took 2 GB before it was refused at line 1.
2. **A run without `--maildir` can fail as if it were refused, and yet replace the manifest.**
   - Input: an existing `plan`, and a disk that fails as its folder is synced: `strace -f -o /dev/null -e inject=fsync:error=EIO:when=2 refolder demo/mail.mbox --budget 1MB -o plan`.
   - Right: the old manifest, or a warning that the new one is in place, as a delivery gives. README.md lists a file that can't be written among the refusals, which leave "the file named by `-o` as it was" (rule 10). NOTES.md excepts only a report that can't be printed and a Maildir that has its name.
   - Got: exit code 2, no report, and just `"plan": the system reported an error`. The old manifest is gone, and the whole new one is there.
3. **Message-IDs that differ only in bytes that aren't UTF-8 are taken for one.**
   - Input: two messages with no reply links. One is labeled Inbox and has `Message-ID: <caf\xe9@x>`, and the other is labeled Work and has `<caf\xe8@x>`, where `\xNN` is one byte.
   - Right: two conversations, with homes in INBOX and Work, since no link joins them and their ids differ.
   - Got: one conversation, all in INBOX, with Work as a keyword. The manifest has `<caf�@x>` and `<caf�@x>#2`, which is neither message's id.
4. **The hidden folder of a killed run can stay for good, with mail in it.**
   - Input: kill a delivery, run `chmod -R g+rX .` on the folder above DIR or copy that folder with `cp -a`, and deliver again there.
   - Right: it's removed, or there's a warning. README.md says that "the next delivery to DIR removes it".
   - Got: exit code 0 and no warning. `.partial-tree-of-M` still had all 9 files of demo/mail.mbox's mail, so the mail took twice its space.

### For the owner to decide
None of these breaks a rule, and none gives a warning. I saw them all.
1. **Two exports joined with `cat` deliver a message twice if its labels changed between them,** since X-Gmail-Labels is among its bytes (rule 12). `Inbox,Unread` and then `Inbox,Opened` put it in INBOX twice, once unread. `Inbox,Unread` and then `Trash` bring deleted mail back. JSON Lines would merge these and warn. Should an mbox warn too?
2. **Keywords can be unreadable, and planning picks them by itself.** Работа/Проекты 2019 and 2020 become `u0420u0430u0431u043eu0442u0430_u041fu0440u` and the same with `_2`. Long English labels lose their ends too, such as the year. Each counts as 100% found, and only the report says which is which. Should such labels stay folders?
3. **A label of the user's own that begins with `Category ` is dropped,** such as Category Theory or Category Theory/Papers, even with room to spare. Its mail goes to Archive, and only its row in the report shows it. Should just Gmail's own categories be dropped?
4. **`[Imap]/Drafts` and `[Imap]/Sent` are ordinary labels,** though `[Imap]/Trash` is trash. Those drafts get no `D` and aren't in Drafts, and that sent mail became the keyword `_Imap__Sent`.
5. **A date with a named zone, or with no seconds, is lost.** Mail whose `From ` line has `Mon Mar  2 09:01:00 PST 2020` or `Mon Mar 2 09:01 2020` arrives today. A date that the disk won't take gets a warning, so should this?
6. **The Maildir can take more disk than the budget,** since each file is rounded up to whole blocks. With `--budget 5.1MB`, 1,000 messages of 5 kB took 8.3 MB. NOTES.md says that overhead isn't counted, but README.md doesn't, and a user may give their free space as the budget.
