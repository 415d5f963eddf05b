# refolder

Plans the move of a mailbox whose messages carry many labels onto a server with ordinary folders and a few keywords. It decides which labels become folders and which become keywords, keeps conversations together, and spends spare space on extra copies. It writes a delivery manifest for your import script to follow, and shows how completely each old label can still be found. It doesn't touch the mail or the server.

## Running it

    stet build -o tmp/refolder
    tmp/refolder demo/export.jsonl --budget 1.2MB --keywords 1 -o tmp/manifest.jsonl

That prints:

    Mail      10 messages in 6 conversations
    Split     1 conversation, by drafts, trash or spam
    Keywords  1 of 1
    Space     1.0 MB of 1.2 MB, with 7.0 kB for 2 copies
              A budget of 1807000 bytes would fit every copy.

    Label         Becomes              Complete  Found  Missing  Copies  Guests  Discarded
    Family        folder Family            100%      2        0       0       0          0
    House         folder House             100%      2        0       0       1          1
    Inbox         folder INBOX             100%      1        0       0       0          0
    Receipts      keyword Receipts         100%      3        0       0       0          0
    Sent          folder Sent              100%      2        0       2       0          0
    Spam          folder Junk              100%      1        0       0       0          0
    Starred       flag \Flagged            100%      1        0       0       0          0
    Trash         folder Trash             100%      1        0       0       0          0
    Trips/Lisbon  folder Trips/Lisbon       66%      2        1       0       0          0

*Found* and *Missing* count the label's messages that its folder or keyword will and won't show, and *Copies* those that are found by an extra copy. *Guests* live in the folder without having had the label. *Discarded* messages had the label but are in trash or spam, and don't count against it.

| Option | |
|-|-|
| `--budget SIZE` | The most that homes and copies may take together, such as `123456`, `500MB` or `20GiB`. Required. |
| `--keywords N` | How many keywords the server offers. 5 by default. |
| `-o FILE` | Where to write the manifest. Leave it out to see just the report. |
| `--as-folder LABEL`, `--as-keyword LABEL` | Choose what a label becomes. |
| `--drop LABEL` | Spend nothing on a label, such as "All Mail". Its messages are still delivered. |
| `--rename OLD=NEW` | Rename a label, or merge it into another. If your trash or spam label isn't in English, name it this way: `--rename Papierkorb=Trash`. |

The options for labels can be repeated. It exits with 1 if the export has a bad line or the budget can't hold each message once, and with 2 for a wrong option or a file that can't be read or written.

## The export
It has a JSON object on each line, as in [demo/export.jsonl](demo/export.jsonl). `-` reads it from standard input.

    {"id":"accept","size":4000,"read":true,"labels":["House","Sent"],"in_reply_to":"quote"}

`id`, `size` (in bytes), `read` and `labels` are required. `in_reply_to` (an id) and `references` (a list of ids) are optional, and other fields are ignored. Lines with the same id are one message, with all their labels. If they disagree, you get a warning: the message takes the largest size, is unread if any line says so, and is trash or spam only if every line says so.

## The manifest
It has a line for each distinct message. Deliver the message to `home` and to each folder in `copies`, with the same read state, flag and keywords in all of them. Folder names are UTF-8, and nest with `/`.

    {"id":"accept","size":4000,"read":true,"flagged":false,"home":"House","copies":["Sent"],"keywords":[]}

## How it decides
1. **Keywords** go to the labels that cut across others, and so save the most copies. A label that mostly stands alone stays a folder, unless space is short and a keyword is left over. Inbox, Sent, Drafts, Archive, Trash and Spam stay folders, and Starred becomes the `\Flagged` flag, which uses no keyword.
2. **Homes.** A conversation lives in the folder that most of its messages are labeled with, or in Archive if there's none. It lives in Sent only if you sent all of it. Trash, spam and drafts stay in their own folders, and have no say in where the rest goes.
3. **Copies** put messages into their other labels' folders while there's room. Those that raise a label's percentage most for their bytes come first. Trash and spam are never copied.

These choices are greedy, so the plan may not be the best possible one. A million messages take about 5 seconds and 1 GB of memory.

## What's proved and what's tested
Proved, for every plan that's made:
- Each id in the export is planned exactly once, with one main home, and no other id is.
- A message is read exactly when all the lines that list it say so.
- Homes and copies together fit the budget. Planning refuses a budget only if it can't hold each message once.
- A message's home is trash or spam only if all its own lines have one of those labels, and no copy goes to either.
- A copy only goes to a label that the message had, and never to its home.
- No more labels become keywords than the server offers.
- A manifest line reads back with the planned id, size, read state, home and number of copies.

Only tested: reading the export and the options, recognizing the names of trash and spam, finding conversations and keeping them together, which homes, keywords and copies are picked, the names of folders and keywords, the report, and saving the manifest whole or not at all. The tests compare the command with a slow model on generated mailboxes, cut the power as it saves, and run it on 100,000 messages.
