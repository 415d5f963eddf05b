# Notes

## Rules that must always hold
1. Every distinct message of mine has exactly one main home.
2. What I had read stays read, and what I hadn't stays unread.
3. Extra copies never push the total past my byte budget.
4. A message is never filed in trash or spam just because others in its conversation were.
5. A conversation shares one home, apart from its drafts, trash and spam.
6. My server is never asked for more keywords than it offers.
7. The report never counts a message as found under a label unless the manifest puts it there.
8. Two labels are never both taken for trash, or both for spam, unless I renamed them to one name.
9. Lines of different sizes are never planned as one message.
10. A refused run never changes my manifest.
11. The Maildir is whole or absent, even after a power cut: each message is there byte for byte, in just the folders and with just the state that the plan gives it.
12. Messages of an mbox that differ in any byte are never taken for one.
13. A label that I name with `--complete` has no message missing from its folder. Trash and spam count as discarded, not as missing.
14. No piece of an mbox is planned as a message unless it comes first, or has Takeout's `From ` line or X-Gmail-Labels.
15. I never get a cut or coded keyword unless I asked for it.

## Other rules
These are the ones that neither SPEC.md nor README.md gives.

### Reading JSON Lines
- A byte-order mark at the start is skipped.
- They're only read as far as their first bad line. One that runs to 1 MB and doesn't begin with `{` is refused there, with "must be an object".
- Ids are compared exactly, so `<a@x>` and `a@x` differ. A blank link is no link.

### Reading an mbox
- A `From ` line starts an entry if it looks like a separator, with a time and a year or just an address, or if it's between an empty line and a header field. Any other is text that wasn't quoted, and stays in its message. An entry that lacks its empty line is taken whole.
- The warning that an mbox may be cut off comes after the refusal for having no X-Gmail-Labels, and before the one for stray lines. So a cut inside a `From ` line, as at `From 1601@x`, can get that warning and also be refused by rule 14.
- A Message-ID is the first id in the first such field, without spaces or comments. One that's a single word with no angle brackets gets them, and so does such a link if it has an `@`.
- In X-Gmail-Labels, a quote that isn't closed at the end of its label is part of the label.
- A date on a `From ` line is in UTC unless it gives an offset. Any that can't be read gives the file the time of the run.

### Labels
- Labels that differ only in case, outer spaces or Unicode form are one label, spelled as it first appears. Case follows Unicode's folding, so Maße and Masse are one label too.
- All the standard labels are known by their common English names, with or without `[Gmail]/` or `\`. In JSON Lines, Archived is Archive. Only names of trash and spam are refused or warned about.
- After `[Imap]/`, `INBOX/` or `INBOX.`, a name of trash or spam has to come at once and end the label. So `INBOX/[Gmail]/Trash` and `INBOX/Trash/Old` are ordinary.
- The refusal and the warning about trash and spam name the labels as they are after renames. TRASH counts as just Trash, and `[Gmail]/Trash` doesn't.
- For a message that has several, Trash wins over Spam, and Spam over Drafts. Trash and spam keep their keywords and their flag in the manifest.

### Options
- An option that names a label which no message has is refused, and so is one that gives Trash, Spam, Drafts or Starred another role.
- A rename goes by the export's spelling, so `--rename Sent=Mine` doesn't match `[Gmail]/Sent Mail`, and it leaves nested labels alone. Renames don't chain, so two labels can trade names, and they apply to the labels in the other options too. Renaming Unread leaves its messages unread, and gives them the new label.
- `--complete` chooses homes and keywords just as `--as-folder` does, so no conversation is moved to make its copies fit. Drafts get those copies too, and naming Trash, Spam or Drafts changes nothing. Whether the copies fit is judged after leftover keywords are spent, since those can move a conversation into the label's folder.
- In `--budget`, kB, MB and GB are powers of 1,000, and KiB, MiB and GiB of 1,024.

### Planning
- Links join messages through ids that the export lacks, and through trash, spam and drafts.
- If Archive is dropped or made a keyword, it wins no conversation and gets no copies, but is still the home of mail with no other folder. Its row in the report says what it became, and still counts the mail that lives there.
- A keyword is first worth the copies that it saves, less its messages that it leaves with no folder. Leftover keywords go by the copies saved alone.
- A tie between homes or between keywords goes to the rarer label, and then to the first by name. A tie between copies goes by id, and then by label. A copy that doesn't fit is passed over for later ones that do.

### Names on the server
- A label is named by itself, and a folder's name is never cut. So `work/Tax` isn't put under `Work`, `Inbox/Tax` isn't respelled to `INBOX/Tax`, and if `a.b` has to become `a_b_2`, then `a.b/c` lands under the other label's `a_b`.
- In a folder's name, `_` replaces `. * % \ "`, control characters, a leading `#` or `~`, and an empty level. A label such as Trash/Keep becomes _Trash/Keep, so that emptying the trash can't take it.
- A keyword is ASCII. It's never Junk, NonJunk or NotJunk, which mail clients act on.
- Names that clash get `_2`, `_3` and so on, which don't count toward a keyword's 42 bytes.

### Writing
- The report's percentages round down.
- The manifest is in the export's order. It has to be a regular file whose path is outside the Maildir, and not the export itself. If the export comes through a pipe, the manifest replaces only an earlier manifest or a blank file, since any other could have fed the pipe.
- The folder above the Maildir has to exist.
- The Maildir has one list of keywords, in order of name, so a letter means the same in every folder. Copies of a draft have its `D`.
- With `--maildir`, the mbox counts as changed if it's replaced, or if its size, its times or a delivered message's bytes change, until its last message has been copied.
- The manifest is written before the Maildir, so if that write fails there's neither. The Maildir then gets its name, and is never removed. The manifest gets its name next, and the report is printed last. A step that fails after the Maildir has its name is tried again with a warning, apart from the report. A failure once either has its name is no refusal under rule 10: the run exits with 2, and what's in place stays.
