# Notes

## Open questions
None.

## Rules that must always hold
1. Every distinct message of mine has exactly one main home.
2. What I had read stays read, and what I hadn't stays unread.
3. Extra copies never push the total past my byte budget.
4. A message is never filed in trash or spam just because others in its conversation were.
5. A conversation shares one home, apart from its drafts, trash and spam.
6. My server is never asked for more keywords than it offers.
7. The report never counts a message as found under a label unless the manifest puts it there.
8. Two labels are never both taken for trash, or both for spam, unless I renamed them to one name.
9. Lines of different sizes are never planned as one message.
10. A refused run never changes my manifest.
11. The Maildir is whole or absent, even after a power cut: each message is there byte for byte, in just the folders and with just the state that the plan gives it.
12. Messages of an mbox that differ in any byte are never taken for one.
13. A label that I name with `--complete` has no message missing from its folder. Trash and spam count as discarded, not as missing.
14. No piece of an mbox is planned as a message unless it comes first, or has Takeout's `From ` line or X-Gmail-Labels.
15. I never get a cut or coded keyword unless I asked for it.

## Other rules
- The export is an mbox if it begins with `From `, and otherwise JSON Lines. Where lines of one message disagree, the side that loses least wins: unread over read, and kept over trash or spam.
- A message that one line has as a draft and another as sent lives in Drafts, with no warning, unless that draft is in trash or spam.
- Blank lines in the export are skipped, and so is a byte-order mark at its start.
- JSON Lines are only read as far as their first bad line. One that runs to 1 MB and doesn't begin with `{` is refused there, with "must be an object".
- Ids in JSON Lines are compared exactly, so `<a@x>` and `a@x` differ. A blank link is no link.
- Links join messages through ids that the export lacks, and through trash, spam and drafts.
- Labels that differ only in case, outer spaces or Unicode form are one label, spelled as it first appears. Case follows Unicode's folding, so Maße and Masse are one label too.
- Standard labels are known by their common English names, with or without `[Gmail]/` or `\`. So Bin and Deleted Items are Trash, and Junk is Spam.
- After `[Imap]/`, `INBOX/` or `INBOX.`, a name of trash or spam has to come at once and end the label. So `INBOX/[Gmail]/Trash` and `INBOX/Trash/Old` are ordinary.
- Only names of trash and spam are refused or warned about. Draft, Archived and Flagged are silently Drafts, Archive and Starred, though Archived is no label in an mbox.
- That refusal and that warning name the labels as they are after renames. TRASH counts as just Trash, and `[Gmail]/Trash` doesn't.
- Trash and spam keep their keywords and their flag in the manifest, though the report counts them as discarded.
- For a message that has several, Trash wins over Spam, and Spam over Drafts.
- A conversation comes before a label. A message follows it even out of its own label's folder, and gets a copy there if there's room.
- If Archive is dropped or made a keyword, it's still the home of mail with no other folder. The label then wins no conversation and gets no copies. Its row in the report says what it became, and still counts the mail that lives there.
- A tie between homes or between keywords goes to the rarer label, and then to the first by name. A tie between copies goes by id, and then by label.
- A keyword is first worth the copies that it saves, less its messages that it leaves with no folder. If the copies then don't all fit, leftover keywords go by the copies saved alone, and only until every copy that's still wanted fits.
- The copies for `--complete` come first, drafts included. Any other copy that doesn't fit is passed over for later ones that do.
- A budget that can't hold each message once, and the copies for `--complete`, is refused with the least number of bytes that would do. That's judged after leftover keywords are spent, since they can move a conversation into a complete label's folder.
- `--complete` names a label, and chooses homes and keywords, just as `--as-folder` does. So no conversation is moved to make the complete copies fit, Starred is refused, and Trash, Spam and Drafts are accepted and change nothing.
- The budget counts the export's sizes, and none of the server's overhead. kB, MB and GB are powers of 1,000, and KiB, MiB and GiB of 1,024.
- A label is named by itself, and a folder's name is never cut, though a server may refuse a very long one. So `work/Tax` isn't put under `Work`, `Inbox/Tax` isn't respelled to `INBOX/Tax`, and if `a.b` has to become `a_b_2`, then `a.b/c` lands under the other label's `a_b`.
- In a folder's name, `_` replaces `. * % \ "`, control characters, a leading `#` or `~`, and an empty level.
- A label such as Trash/Keep becomes the folder _Trash/Keep, so that emptying the trash can't take it.
- A keyword is ASCII, and its 42 bytes don't count a number that it gets in a clash. It's never Junk, NonJunk or NotJunk, which mail clients act on.
- Names that clash get `_2`, `_3` and so on.
- Trash, Spam, Drafts and Starred can't be given another role. An option that names a label which no message has is refused.
- A rename goes by the export's spelling, so `--rename Sent=Mine` doesn't match `[Gmail]/Sent Mail`. It doesn't rename the labels nested under it.
- Renames don't chain, so two labels can trade names. They apply to the labels in `--as-folder`, `--complete`, `--as-keyword` and `--drop` too.
- Percentages round down, so 100% means that nothing is missing.
- The manifest is in the export's order. It has to be a regular file, and not the export itself.
- The manifest is saved before the report is printed. A report that can't be printed is no refusal, so that run fails with the new manifest in place.
- If the export comes through a pipe, the manifest replaces only an earlier manifest or a blank file, since any other could have fed the pipe.
- In an mbox, a `From ` line starts an entry if it looks like a separator, with a time and a year or just an address, or if it's between an empty line and a header field. Any other is text that wasn't quoted, and stays in its message.
- An entry that lacks its empty line is taken whole.
- An mbox that's cut off inside a `From ` line, as at `From 1601@x`, can end in a stray entry. It then gets the warning that it may be cut off, and is refused by rule 14.
- An mbox with no X-Gmail-Labels gets its refusal and no warning.
- A Message-ID is the first id in the first such field, without spaces or comments. One that's a single word with no angle brackets gets them, and so does such a link if it has an `@`.
- In X-Gmail-Labels, a quote that isn't closed at the end of its label is part of the label.
- A message with the label Unread stays unread even if that label is renamed, and then has the new label too.
- A date on a `From ` line is in UTC unless it gives an offset. If it can't be read, the file has the time of the run.
- The Maildir has one list of keywords, in order of name, so a letter means the same in every folder. Copies of a draft have its `D`.
- The folder above the Maildir has to exist.
- The mbox counts as changed if it's replaced, or if its size, its times or a delivered message's bytes change, until its last message has been copied. A run without `--maildir` doesn't check.
- The manifest has to be outside the Maildir. If it can't be written, there's no Maildir either.
- The Maildir gets its name just before the manifest does, and is then never removed. If the disk fails after that, the step is tried again, with a warning. If it fails again, that's no refusal, so the run exits with 2 and the whole Maildir stays.
