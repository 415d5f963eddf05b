# Reviews

## 2027-01-09, at 8329cab
Two small bugs, and neither loses or misfiles mail. I found none in `--complete`.

### What I tried
All of it was with the built program. Dovecot wasn't run.
- 1,500 random exports of both kinds, each at three budgets, with `--complete`, `--drop` and `--as-keyword`. A checker of my own found that the budget, read state, trash and complete labels always held. Homes and keywords matched `--as-folder`, a refusal's budget worked and one byte less didn't, and each Maildir read back byte for byte.
- 6,000 damaged or cut-off exports, with no panic. Also odd labels, charsets, ids and dates, CR LF, an mbox quoted in a message, and the same entry twice.
- `-o` and `--maildir` through links, pipes and devices, and aimed at the export or at each other.
- Two deliveries at once, a kill and a rerun, and an mbox that grew or was replaced, or a DIR that appeared, during a delivery.
- 300,000 messages in one conversation, under one id, or with 10,000 labels and keywords, and a message of 300 MB. None took over 8 seconds.

### Bugs
1. **A manifest that links to DIR isn't refused, and the failed run leaves a Maildir.**
   - Input: `ln -s Maildir plan`, with no Maildir yet, and then `refolder demo/mail.mbox --budget 1MB --maildir Maildir -o plan`.
   - Right: a refusal that makes nothing, as `-o Maildir` gets. NOTES.md says "The manifest has to be outside the Maildir. If it can't be written, there's no Maildir either", and no disk failed.
   - Got: the whole Maildir, no manifest and no report. It warns that the manifest "has to be saved again", and exits with 2 and `"Maildir": it's a folder`.
2. **A message that gets a copy takes three times its size in memory.**
   - Input: an mbox with one message of 100 MB, labeled `Inbox,Work`, and `--budget 1GB --keywords 0 --maildir Maildir`.
   - Right: about 200 MB. README.md says "Memory has to hold the largest message twice".
   - Got: a peak of 294 MB, against 197 MB with just the label Inbox. For a message of 300 MB, it was 880 MB against 589 MB.

### For the owner to decide
None of these breaks a rule in README.md or NOTES.md, but each could hurt a user. I saw them all. The first five give no warning.
1. **An export in another language loses its unread state.** A message labeled `Posteingang,Ungelesen` is planned as read, and one labeled `Papierkorb` follows its conversation into Posteingang. Should there be a warning when no message has Unread or Opened?
2. **An unquoted `From ` line in a body can cut a message in two.** `From 9:00 until 17:00 in 2020 we are open` does, and so do `From joe@example.com`, the first line of a git patch, and `From our website` between an empty line and `https://example.com`. That line is lost, and the rest goes to Archive as a read message of its own. A true mboxrd quotes such lines. Should an entry with no X-Gmail-Labels, among others that have it, be warned about?
3. **A cut-off mbox passes as whole,** even if it stops in the middle of a line. demo/mail.mbox without its last 15 bytes still reports 7 messages, all at 100%, so README.md's advice to check the count doesn't catch it. Should a missing last empty line be warned about?
4. **A label of the user's own called Draft makes drafts.** Received mail labeled `Inbox,Draft` lives in Drafts, and has `D` there and in INBOX, even when the export also has the real Drafts. Flagged likewise becomes Starred.
5. **Anything in angle brackets is a reply link.** Two unrelated messages with `In-Reply-To: <null>` become one conversation, and so share a home. So do two with the old form `In-Reply-To: Message from Joe <joe@x> of "Mon" <p@x>`, whatever their last ids.
6. **`--complete Bin` doesn't save a lone label of the user's own called Bin.** Its mail goes to Trash and leaves its other labels, with the usual warning and exit code 0. Naming the label suggests that the user wants that mail, so should this be refused?
7. **A label with `=` in its name can't be renamed.** `--rename a=b=c` is refused with `no message has the label "a"`. The docs don't name this gap, but a rename is their cure for several others.
