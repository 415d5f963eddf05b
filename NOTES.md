# Notes

## Open questions
- **What does the export look like?** The spec names no format. We read JSON Lines, as README.md describes.
- **What makes two messages distinct?** We go by the id alone. Lines that share an id are one message, even if their sizes differ.
- **What if those lines disagree?** We take the side that loses least: unread over read, the larger size, and kept over trash or spam.
- **What if the budget can't hold each message once?** We refuse, say how much is needed and write nothing, since that plan couldn't be delivered.
- **Which comes first, a conversation or a label?** The conversation does. A message follows it even out of its own label's folder, and gets a copy there if there's room.

## Rules that must always hold
1. Every distinct message of mine has exactly one main home.
2. What I had read stays read, and what I hadn't stays unread.
3. Extra copies never push the total past my byte budget.
4. A message is never filed in trash or spam just because others in its conversation were.
5. A conversation shares one home, apart from its drafts, trash and spam.
6. My server is never asked for more keywords than it offers.
7. The report never counts a message as found under a label unless the manifest puts it there.
