# refolder

Plans the move of a mailbox whose messages carry many labels onto a server with ordinary folders and a few keywords. It decides which labels become folders and which become keywords, keeps conversations together, and spends spare space on extra copies. It writes a delivery manifest for your import script to follow, and shows how completely each old label can still be found. It doesn't touch the mail or the server.

## Running it

    stet build -o tmp/refolder
    tmp/refolder demo/export.jsonl --budget 1.2MB --keywords 1 -o tmp/manifest.jsonl

That prints:

    Mail      10 messages in 6 conversations
    Split     1 conversation, by drafts, trash or spam
    Keywords  1 of 1
    Space     1.0 MB of 1.2 MB, with 7.0 kB for 2 copies
              A budget of 1807000 bytes would fit every copy.

    Label         Becomes              Complete  Found  Missing  Copies  Guests  Discarded
    Family        folder Family            100%      2        0       0       0          0
    House         folder House             100%      2        0       0       1          1
    Inbox         folder INBOX             100%      1        0       0       0          0
    Receipts      keyword Receipts         100%      3        0       0       0          0
    Sent          folder Sent              100%      2        0       2       0          0
    Spam          folder Junk              100%      1        0       0       0          0
    Starred       flag \Flagged            100%      1        0       0       0          0
    Trash         folder Trash             100%      1        0       0       0          0
    Trips/Lisbon  folder Trips/Lisbon       66%      2        1       0       0          0

*Found* and *Missing* count the label's messages that its folder or keyword will and won't show, and *Copies* those that are found by an extra copy. *Guests* live in the folder without having had the label. *Discarded* messages had the label but are in trash or spam, and don't count against it.

| Option | |
|-|-|
| `--budget SIZE` | The most that homes and copies may take together, such as `123456`, `500MB` or `20GiB`. Required. |
| `--keywords N` | How many keywords the server offers. 5 by default. |
| `-o FILE` | Where to write the manifest. Leave it out to see just the report. |
| `--as-folder LABEL`, `--as-keyword LABEL` | Choose what a label becomes. |
| `--drop LABEL` | Spend nothing on a label, such as "All Mail". Its messages are still delivered. Mail with no other folder lives in Archive even if you drop that label. |
| `--rename OLD=NEW` | Rename a label, or merge it into another. If your trash or spam label isn't in English, name it this way: `--rename Papierkorb=Trash`. |

The options for labels can be repeated. It exits with 1 if the export has a bad line, no messages or an id with two sizes, or if the budget can't hold each message once. It exits with 2 for a wrong option, two labels for trash or for spam, or a file that can't be read or written. A refused run prints no report, and leaves the file named by `-o` as it was.

## The export
It has a JSON object on each line, as in [demo/export.jsonl](demo/export.jsonl). `-` reads it from standard input.

    {"id":"accept","size":4000,"read":true,"labels":["House","Sent"],"in_reply_to":"quote"}

`id`, `size` (in bytes), `read` and `labels` are required. `in_reply_to` (an id) and `references` (a list of ids) are optional, and other fields are ignored. Lines with the same id and size are one message, with all their labels. If their read state or trash differs, you get a warning: the message is unread if any line says so, and is trash or spam only if every line says so. A draft in the trash or spam doesn't make a draft of a message that another line keeps. If an id's lines differ in size, even in trash, spam or drafts, the run is refused and names every such id, so that you can give the messages ids of their own.

Trash and spam are known by their common English names, such as Bin, Deleted Items and Junk, even after `[Gmail]/`, `[Imap]/`, `INBOX/` or `INBOX.`. If two labels stand for trash after your renames, or two for spam, the run is refused with exit code 2, since one may be your own. Then `--rename Bin=Bins` keeps its mail, and `--rename Bin=Trash` bins it. A single such label is taken as trash or spam, with a warning unless it's called just Trash or Spam.

## The manifest
It has a line for each distinct message. Deliver the message to `home` and to each folder in `copies`, with the same read state, flag and keywords in all of them. Folder names are UTF-8, and nest with `/`.

    {"id":"accept","size":4000,"read":true,"flagged":false,"home":"House","copies":["Sent"],"keywords":[]}

## How it decides
1. **Keywords** go to the labels that cut across others, and so save the most copies. A label that mostly stands alone stays a folder, unless space is short and a keyword is left over. Leftover keywords are spent only until every copy fits. Inbox, Sent, Drafts, Archive, Trash and Spam stay folders, and Starred becomes the `\Flagged` flag, which uses no keyword.
2. **Homes.** A conversation lives in the folder that most of its messages are labeled with, or in Archive if there's none. It lives in Sent only if you sent all of it. Trash, spam and drafts stay in their own folders, and have no say in where the rest goes.
3. **Copies** put messages into their other labels' folders while there's room. Those that raise a label's percentage most for their bytes come first. Trash and spam are never copied.

These choices are greedy, so the plan may not be the best possible one. A million messages take about 5 seconds and 1 GB of memory.

## Limits
- A lone label of your own called Bin or Junk is only warned about. Rename it, or its mail is filed as trash or spam.
- Other names of trash and spam, such as Deleted, Bulk or Papierkorb, need `--rename`. Until then they're ordinary labels, whose mail can follow its conversation into the inbox.
- Two messages with one id and one size count as one.
- An export that's cut off at the end of a line can't be noticed. Check the report's count of messages.

## What's proved and what's tested
The proofs start from the export's lines, once each has been decoded and its labels recognized. They end at the text of the manifest and the cells of the report's table. They cover every run that finishes, and rely on the claims of Stet's libraries.

**Messages**
- No line is skipped unless it's blank. Each id is planned exactly once, with one main home, and no other id is.
- Lines of different sizes are never planned as one message. The ids that are found for the refusal are exactly those whose lines differ in size.
- A message is read exactly when all its lines say so. It has the size that they all give, and just their labels and reply links. If one of its lines is outside trash and spam, it loses those two labels, and Drafts too unless such a line has it.

**Homes and copies**
- A message lives in trash or spam exactly when all its own lines have one of those labels. It lives in Drafts exactly when one of its lines is a draft that's not in trash or spam.
- Two messages are in one conversation exactly when a chain of reply links joins them. A conversation shares one home, apart from its drafts, trash and spam.
- Homes and copies together fit the budget. Planning refuses a budget only if it can't hold each message once.
- A copy only goes to the folder of a label that the message had. It never goes to its home, to trash or spam, or twice to one folder, and trash and spam get no copies.
- Planning never changes what you chose for a label.

**Names**
- No two labels share a folder or a keyword, even if case is ignored in the names that you made. Only trash and spam get the folders `Trash` and `Junk`.
- The manifest uses no more keywords than the server offers.

**The manifest and the report**
- The only thing that's saved is the plan's whole manifest, which has one line for each message. A line reads back with the planned id, size, read state, flag, home, copies and keywords.
- An empty manifest is never saved. A run that's refused for its export, its options or its budget saves nothing.
- Each label of a planned message has a row, whose Complete, Found, Missing, Copies, Guests and Discarded are right. A message counts as found only if its line in the manifest puts it under that label. A row says 100% only if nothing is missing.

**Only tested**
- Decoding the lines, of which the proofs only check that each gives one message.
- Reading the options, and passing your choices for labels on to planning.
- Which label a spelling or a rename stands for. That includes recognizing the names of trash and spam, and refusing two labels for either.
- Which homes, keywords and copies are picked among those that the rules allow. A plan with no keywords or copies, and every conversation in Archive, would satisfy the proofs. So it's only tested that leftover keywords stop once the copies fit.
- How names are respelled, so that they have no character that a server would misread and no folder is inside the trash or spam.
- The lines above the report's table, its Becomes column, its order and its layout, that it's printed, the warnings, and each refusal's words and exit code.
- That the manifest's text reaches the file that you named, whole or not at all, and never replaces the export.

The tests compare the whole manifest and report with a slow model, on generated mailboxes with generated options and labels that need respelling. They also cut the power as the command saves, and run it on 100,000 messages. It isn't proved that the command never panics: some indexes and counts are checked as it runs.
