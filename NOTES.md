# Notes

## Open questions
- **What does the export look like?** The spec names no format. We read JSON Lines, as README.md describes.
- **What makes two messages distinct?** We go by the id alone. Lines that share an id are one message, even if their sizes differ.
- **What if those lines disagree?** We take the side that loses least: unread over read, the larger size, and kept over trash or spam.
- **What if the budget can't hold each message once?** We refuse, say how much is needed and write nothing, since that plan couldn't be delivered.
- **Which comes first, a conversation or a label?** The conversation does. A message follows it even out of its own label's folder, and gets a copy there if there's room.
- **Where does mail with no folder go if Archive is dropped or made a keyword?** Still to the folder Archive, since every message needs a home. The label then wins no conversation and gets no copies. Its row in the report says what the label became, and still counts the mail that lives there.

## Rules that must always hold
1. Every distinct message of mine has exactly one main home.
2. What I had read stays read, and what I hadn't stays unread.
3. Extra copies never push the total past my byte budget.
4. A message is never filed in trash or spam just because others in its conversation were.
5. A conversation shares one home, apart from its drafts, trash and spam.
6. My server is never asked for more keywords than it offers.
7. The report never counts a message as found under a label unless the manifest puts it there.

## Other rules
- Ids are compared exactly, so `<a@x>` and `a@x` differ. A blank link is no link.
- Links join messages through ids that the export lacks, and through trash, spam and drafts.
- Labels that differ only in case, outer spaces or Unicode form are one label, spelled as it first appears.
- Standard labels are known by their common English names, with or without `[Gmail]/` or `\`. So Bin and Deleted Items are Trash, and Junk is Spam.
- For a message that has several, Trash wins over Spam, and Spam over Drafts.
- A tie between homes or between keywords goes to the rarer label, and then to the first by name. A tie between copies goes by id, and then by label.
- A keyword is first worth the copies that it saves, less its messages that it leaves with no folder. If the copies then don't all fit, leftover keywords go by the copies saved alone.
- A copy that doesn't fit is passed over for later ones that do.
- The budget counts the export's sizes, and none of the server's overhead. kB, MB and GB are powers of 1,000, and KiB, MiB and GiB of 1,024.
- In a folder's name, `_` replaces `. * % \ "`, control characters, a leading `#` or `~`, and an empty level.
- A label such as Trash/Keep becomes the folder _Trash/Keep, so that emptying the trash can't take it.
- A keyword is ASCII and cut to 42 bytes. It's never Junk, NonJunk or NotJunk, which mail clients act on.
- Names that clash get `_2`, `_3` and so on.
- Trash, Spam, Drafts and Starred can't be given another role. An option that names a label which no message has is refused.
- Renames don't chain, so two labels can trade names. They apply to the labels in `--as-folder`, `--as-keyword` and `--drop` too.
- Percentages round down, so 100% means that nothing is missing.
- The manifest is in the export's order. It has to be a regular file, and not the export itself.
- If the export comes through a pipe, the manifest replaces only an earlier manifest or a blank file, since any other could have fed the pipe.
