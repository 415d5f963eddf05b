# refolder

In Gmail a message can have many labels, but on an ordinary mail server it sits in one folder. refolder moves a mailbox from the first kind to the second, such as Dovecot on a machine of your own.

It gives each message one *home* folder, and keeps conversations together. It has two ways to keep a message's other labels. A label can become a *keyword*, which is a tag that takes no space, though a server offers only a few. Or the message can get a *copy* in that label's folder, as long as all the mail fits the disk *budget* that you set.

It then shows how completely each old label can still be found. It can deliver the mail to a Maildir, which is the folder that Dovecot reads, or write a *manifest*, which lists where each message goes, for a script of yours to follow. It never changes the export.

## Moving a mailbox
Run these commands from the top of this project.

1. Export your mail with Google Takeout, and unpack the `.mbox` file from the archive. [demo/mail.mbox](demo/mail.mbox) stands in for it here.
2. Build the command, and look at the plan. This one allows 622 bytes and one keyword, where a real mailbox would have a budget such as `20GB`. Planning writes nothing, so change the options until you like the report.

       stet build -o tmp/refolder
       tmp/refolder demo/mail.mbox --budget 622 --keywords 1

3. Add `--maildir`, with a folder that doesn't exist yet. Run it as the user who will own the mail, since nobody else can read it.

       tmp/refolder demo/mail.mbox --budget 622 --keywords 1 --maildir tmp/Maildir

   That prints this report:

       Mail      7 messages in 3 conversations
       Split     1 conversation, by drafts, trash or spam
       Keywords  1 of 1
       Space     622 B of 622 B, with 79 B for 1 copy
                 A budget of 721 bytes would fit every copy.
       Maildir   8 files in 6 folders

       Label         Becomes              Complete  Found  Missing  Copies  Guests  Discarded
       Café          folder Café              100%      2        0       0       0          0
       Drafts        folder Drafts            100%      1        0       0       0          0
       Inbox         folder INBOX             100%      1        0       0       0          0
       Receipts      keyword Receipts         100%      2        0       0       0          0
       Sent          folder Sent               50%      1        1       1       0          0
       Starred       flag \Flagged            100%      1        0       0       0          0
       Trash         folder Trash             100%      1        0       0       0          0
       Trips/Lisbon  folder Trips/Lisbon      100%      2        0       0       0          1

4. Put the folder where Dovecot looks for your mail, such as `~/Maildir`, before you first log in. If you copy it, keep the files' times, as `rsync -a` does, since they're the dates of arrival. The setting is `mail_location = maildir:~/Maildir` in Dovecot 2.3, and `mail_driver = maildir` with `mail_path = ~/Maildir` in 2.4.
5. Log in, and compare the folders with the report. Keep the mbox until you have.

### Reading the report
Each row is one of your old labels.
- *Found* and *Missing* count the label's messages that its folder or keyword will and won't show, and *Complete* is the share that's found. A missing message isn't lost. It's still in its home, like the one here that there was no room to copy to Sent.
- *Copies* counts those that are found by an extra copy.
- *Guests* live in the folder without having had the label.
- *Discarded* messages had the label but are in trash or spam, and don't count against it.

### Options
The options that name a label can be repeated.

| Option | What it does |
|-|-|
| `--budget SIZE` | Give the most that homes and copies may take together, such as `123456`, `500MB` or `20GiB`. This option is required. |
| `--keywords N` | Say how many keywords the server offers. The default is 5. |
| `--maildir DIR` | Deliver the mail to this new folder. It needs an mbox in a regular file that you name, and at most 26 keywords. |
| `-o FILE` | Write the manifest to this file, with or without `--maildir`. |
| `--as-folder LABEL`, `--as-keyword LABEL` | Choose what a label becomes. |
| `--complete LABEL` | Make a label a folder, as `--as-folder` does, and leave none of its mail missing, apart from trash and spam. Its copies come first, whatever their size. If they don't fit, the run is refused, and gives the least budget that would do. |
| `--drop LABEL` | Spend nothing on a label, such as "All Mail". Its messages are still delivered. Mail with no other folder lives in Archive even if you drop that label. |
| `--rename OLD=NEW` | Rename a label, or merge it into another. If your trash or spam label isn't in English, name it this way: `--rename Papierkorb=Trash`. |

### If a run is refused
A refused run says why. It prints no report, makes no Maildir, and leaves the file named by `-o` as it was.
- It exits with 1 if the export has a bad line, no messages or an id with two sizes, if an mbox has no X-Gmail-Labels or a stray `From ` line, or if the budget can't hold each message once and the copies for `--complete`.
- It exits with 2 for a wrong option, two labels for trash or for spam, a file that can't be read or written, anything that exists at DIR, or an mbox that changes while it's delivered.

A run that fails at its very last steps also exits with 2, but may leave a whole Maildir or the new manifest. [Writing to the disk](#writing-to-the-disk) lists those cases.

## Limits
Look through these before you trust a move.

### Labels
- An export in another language needs renames, such as `--rename Ungelesen=Unread`. Without that one, all your mail counts as read, with a warning. The warning stops once any message is unread, so look in the report for the other names of Gmail's labels, such as Papierkorb, Posteingang, Geöffnet and Wichtig.
- Names of trash and spam such as Deleted, Bulk or Papierkorb need `--rename`. Until then they're ordinary labels, whose mail can follow its conversation into the inbox.
- A lone label of your own called Bin or Junk is only warned about, and its mail is filed as trash or spam. Rename it, since `--complete Bin` doesn't save it.
- A label of your own called Draft or Flagged is taken for Gmail's, with no warning, unless you rename it. In an mbox, one that begins with `Category ` is dropped, unless you choose what it becomes.
- `[Imap]/Drafts` and `[Imap]/Sent` are ordinary labels.
- A label with `=` in its name can't be renamed.

### Messages
- Two mboxes that are joined by `cat` deliver a message twice if its labels changed between the exports.
- Anything in angle brackets in In-Reply-To or References is a reply link, even `<null>`, so unrelated messages can share a conversation. Messages whose ids differ only in bytes that aren't UTF-8 share one too.
- If the date on a `From ` line has a named zone, such as PST, or no seconds, the message's file gets the time of the run.
- An unquoted `From ` line in a body cuts its message in two, unnoticed, if it begins as Takeout's do, or if an X-Gmail-Labels field follows it before the next empty line. A piece of an export that was pasted into a message can do that.
- An mbox that's cut off just after an empty line can't be noticed, even if that line is inside a message, and nor can JSON Lines that are cut off at the end of a line. Check the report's count of messages.
- In JSON Lines, two messages with one id and one size count as one.

### Writing to the disk
- The budget counts the messages' own bytes, and leaves out the disk's blocks and the server's overhead. 1,000 messages of 5 kB took 8.3 MB, so don't give it all your free space.
- A folder whose name is too long for the disk, or begins with `partial-tree-`, can't be written. Rename its label.
- If the run is killed, as by Ctrl-C or a power cut, the hidden folder `.partial-tree-of-NAME` stays beside DIR, with some of your mail. Only you can read it, and the next delivery to DIR removes it. But once `chmod` has opened it up, you have to remove it yourself.
- A kill or a failing disk at the very end can leave the whole Maildir with the old manifest. Run the command again without `--maildir` to get the new one.
- A manifest that's a link to DIR isn't refused. The run leaves a whole Maildir and no manifest, and exits with 2.
- Without `--maildir`, a disk that fails at the last sync gives exit code 2 with the new manifest in place. With or without it, a report that can't be printed leaves all that was written.

## What's proved and what's tested
A proof covers every input, while a test covers only those that it tries. The proofs here are about the plan. They start once the export and the options have been read, and end with what's handed over to be written or printed. They cover every run that finishes, and rely on the claims of Stet's libraries. Below, a *line* is a line of JSON or a distinct message of an mbox, and a *complete label* is one that you name with `--complete`.

### Proved
**Messages**
- No line of JSON is skipped unless it's blank. Each id is planned exactly once, with one main home, and no other id is.
- Lines of different sizes are never planned as one message. Every id that has such lines is found, and no other.
- A message is read exactly when all its lines say so. It has their size, and just their labels and reply links. If only some of its lines are in trash or spam, the labels Trash, Spam and Drafts on those lines don't count.
- Each message that's found in an mbox is listed, under an id that no other has. For an id with `#`, that's checked on every call. Messages are told apart by their SHA-256, and no two different ones are known to share one.
- An mbox is never planned if a stray `From ` line was found in it. Finding them is only tested.

**Homes and copies**
- A message lives in trash or spam exactly when all its own lines have one of those labels. It lives in Drafts exactly when one of its lines is a draft that's not in trash or spam.
- Two messages are in one conversation exactly when a chain of reply links joins them, going by the ids and links as they were read. A conversation shares one home, apart from its drafts, trash and spam.
- The sizes of the homes and copies together fit the budget. Planning refuses a budget only if it can't hold the homes that were chosen, and the copies that complete labels then need.
- Each message with a complete label is in that label's folder, as its home or as a copy, unless it's in trash or spam. The label's row has 0 under Missing.
- A copy only goes to the folder of a label that the message had. It never goes to its home, to trash or spam, or twice to one folder, and trash and spam get no copies.
- Planning never changes what you chose for a label.

**Names**
- No two labels share a folder or a keyword. The names for your own labels differ even on a server that ignores case.
- Trash and spam get the folders `Trash` and `Junk`, and nothing else does.
- The manifest uses no more keywords than the server offers.
- Planning only picks a keyword by itself if the label passes a check that it would be readable. It's only tested that this check rules out just the cut and coded ones.

**The manifest and the report**
- Apart from the Maildir, the only thing that's saved is the plan's whole manifest, which has one line for each message. A line reads back with the planned id, size, read state, flag, home, copies and keywords.
- An empty manifest is never saved. A run that's refused for its export, its options or its budget saves nothing.
- Each label of a planned message has a row, whose Complete, Found, Missing, Copies, Guests and Discarded are right. A message counts as found only if its line in the manifest puts it under that label. A row says 100% only if nothing is missing.

**The Maildir**
- The list of files to write has one for each home and each copy in the plan, and no other. Each has just the planned flag, read state and keywords, and is marked as a draft exactly when its message's home is the folder named `Drafts`.

### Only tested
- The reading of an export is only tested. That covers decoding a line of JSON, cutting an mbox into messages, measuring their sizes, reading their ids, links, labels, read state and dates, and setting Gmail's own labels aside.
- So is the reading of the options, such as how many bytes `--budget` means, and that your choices for labels reach planning, including which are complete.
- Tests check which label a spelling or a rename stands for. That includes recognizing the names of trash and spam, and refusing two labels for either.
- The proofs don't say which homes, keywords and copies are picked among those that the rules allow. A plan with no keywords, no copies but those for complete labels, and every conversation in Archive, would satisfy them. So it's only tested that leftover keywords stop once the copies fit, that `--complete` gives the same homes and keywords as `--as-folder`, and that a refusal gives the least budget that would do.
- The proofs don't say which name a folder or a keyword gets, apart from `Trash` and `Junk`. So it's only tested that the inbox becomes `INBOX`, that the folder named `Drafts` is the one with your drafts, that your own labels keep their names, that no name has a character that a server would misread, and that no folder is inside the trash or spam.
- It's only tested that a good export, with good options, isn't refused.
- The writing of the Maildir from its list of files is only tested. That covers its paths, modes, times, `subscriptions` and `dovecot-keywords`, and that each file gets its message's bytes. Those are checked against the message's SHA-256 every time that they're copied.
- It's only tested that the Maildir is whole or absent, that a delivery which makes no Maildir leaves the manifest as it was, and that a change to the mbox is noticed.
- It's only tested that the manifest's text reaches the file that you named, whole or not at all, and never replaces the export.
- Tests check the lines above the report's table, its Becomes column, its order and its layout, and that it's printed. They also check the warnings, and each refusal's words and exit code.

The tests compare the whole manifest, report and Maildir with a slow model, on generated mailboxes with generated options and labels that need respelling. They also cut the power, fail the disk and change the mbox as the command writes. They plan 100,000 messages, and deliver 5,000 to a real disk. Memory is only measured by hand, with `PROGRAM=tmp/refolder slow/memory.py`. No test runs Dovecot itself. It isn't proved that the command never panics: some indexes and counts are checked as it runs.

To check all this yourself, run `stet prove --thorough` and then `stet test --thorough --scripts`.

## How it decides
1. **Keywords** go to the labels that cut across others, and so save the most copies. A label that mostly stands alone stays a folder, unless space is short and a keyword is left over. Leftover keywords are spent only until every copy fits. Inbox, Sent, Drafts, Archive, Trash and Spam stay folders, and Starred becomes the `\Flagged` flag, which uses no keyword. A label also stays a folder, however short space is, if its keyword would be cut to 42 bytes or have a code such as `u0420` for a character. A dropped accent or a `_` is fine. This is judged after renames, so give such a label a short Latin name, or ask for the keyword with `--as-keyword`.
2. **Homes** are chosen for whole conversations. Each lives in the folder that most of its messages are labeled with, or in Archive if there's none. It lives in Sent only if you sent all of it. Trash, spam and drafts stay in their own folders, and have no say in where the rest goes.
3. **Copies** put messages into their other labels' folders while there's room. Those for `--complete` are all made first. Next come those that raise a label's percentage most for their bytes, so a label tends to miss its largest messages. Trash and spam are never copied.

These choices are greedy, so the plan may not be the best possible one. A million messages take about 5 seconds and 1 GB of memory to plan from JSON Lines. An mbox of 10 GB with 200,000 messages took 14 seconds to plan, and a minute and 0.3 GB to deliver.

## Memory
Allow 20 MB, and twice the size of the largest message or line of JSON.
- Add 1.5 kB for each message.
- Add 350 bytes for each id in a message's References or In-Reply-To, if ids have 68 bytes, as Gmail's do. A reply usually lists all of its thread's earlier ids, so long threads can take far more than all the rest.
- With `--maildir`, add 0.5 kB for each home and each copy.

[slow/memory.py](slow/memory.py) measured these peaks. Each message that's delivered there gets a copy or two.

| Export | To plan | To deliver |
|-|-:|-:|
| An mbox of 100,000 tiny messages, with no replies | 139 MB | 202 MB |
| The same in threads of 20, each with its thread's earlier ids in References | 438 MB | 454 MB |
| The same in threads of 100 | 1,736 MB | 1,765 MB |
| An mbox with a message of 100 MB | 202 MB | 202 MB |
| 50,000 lines of JSON, each with an ignored field of 20 kB | 40 MB | |
| A zip archive of 2 GB, which is refused | under 20 MB | |

## The export
The export is either an mbox or a list of messages in JSON Lines. To read it from standard input, give `-` as its name.

### An mbox
An export that begins with `From ` is an mbox (mboxrd), with LF or CR LF. It's a series of *entries*, each with a `From ` line, a message and an empty line. It may be larger than memory. If it doesn't end with an empty line, you get a warning that it may be cut off, and its last entry is taken as it is.
- A message is the bytes between its `From ` line and the empty line that ends its entry, with one `>` of quoting undone. Content-Length is ignored. Entries that give the same bytes are one message, and all others differ.
- A `From ` line is stray if it starts an entry after the first that has no X-Gmail-Labels field, and doesn't begin as Takeout's do: `From `, digits, `@xxx` and a space. It may be text that wasn't quoted, so the run is refused, and gives each such line's number. Put `>` before the line if it's text, or add `X-Gmail-Labels:` below it if it does start a message.
- A message's id is its Message-ID. If it has none, or an earlier message took it, `#` and its entry's number are added, as in `<a@x>#7` or `#7`. Messages with one Message-ID share a conversation, and In-Reply-To and References give links.
- Its labels are in its first X-Gmail-Labels field. It's unread just if it has the label Unread, or one that you rename to that. If no message is unread, you get a warning.
- After renames, Unread, Opened and Archived are no labels. Important and labels that begin with `Category ` are dropped, unless `--as-folder`, `--complete` or `--as-keyword` names them.

### JSON Lines
Any other export has a JSON object on each line, as in [demo/export.jsonl](demo/export.jsonl).

    {"id":"accept","size":4000,"read":true,"labels":["House","Sent"],"in_reply_to":"quote"}

`id`, `size` (in bytes), `read` and `labels` are required. `in_reply_to` (an id) and `references` (a list of ids) are optional, and other fields are ignored. Lines with the same id and size are one message, with all their labels. If their read state or trash differs, you get a warning: the message is unread if any line says so, and is trash or spam only if every line says so. A draft in the trash or spam doesn't make a draft of a message that another line keeps. If an id's lines differ in size, even in trash, spam or drafts, the run is refused and names every such id, so that you can give the messages ids of their own.

JSON Lines give a plan and a manifest, but no Maildir. Here is an example:

    tmp/refolder demo/export.jsonl --budget 1.2MB --keywords 1 -o tmp/manifest.jsonl

That prints this report:

    Mail      10 messages in 6 conversations
    Split     1 conversation, by drafts, trash or spam
    Keywords  1 of 1
    Space     1.0 MB of 1.2 MB, with 7.0 kB for 2 copies
              A budget of 1807000 bytes would fit every copy.

    Label         Becomes              Complete  Found  Missing  Copies  Guests  Discarded
    Family        folder Family            100%      2        0       0       0          0
    House         folder House             100%      2        0       0       1          1
    Inbox         folder INBOX             100%      1        0       0       0          0
    Receipts      keyword Receipts         100%      3        0       0       0          0
    Sent          folder Sent              100%      2        0       2       0          0
    Spam          folder Junk              100%      1        0       0       0          0
    Starred       flag \Flagged            100%      1        0       0       0          0
    Trash         folder Trash             100%      1        0       0       0          0
    Trips/Lisbon  folder Trips/Lisbon       66%      2        1       0       0          0

### Trash and spam
Trash and spam are known by their common English names, such as Bin, Deleted Items and Junk, even after `[Gmail]/`, `[Imap]/`, `INBOX/` or `INBOX.`. If two labels stand for trash after your renames, or two for spam, the run is refused with exit code 2, since one may be your own. Then `--rename Bin=Bins` keeps its mail, and `--rename Bin=Trash` bins it. A single such label is taken as trash or spam, with a warning unless it's called just Trash or Spam.

## The manifest
The manifest has a line for each distinct message. Deliver the message to `home` and to each folder in `copies`, with the same read state, flag and keywords in all of them. Folder names are UTF-8, and nest with `/`.

    {"id":"accept","size":4000,"read":true,"flagged":false,"home":"House","copies":["Sent"],"keywords":[]}

## The Maildir
The Maildir has the layout called Maildir++. INBOX is DIR itself, Trips/Lisbon is `DIR/.Trips.Lisbon`, and Café is `DIR/.Caf&AOk-`. Only INBOX and the folders that get mail are made, and `DIR/subscriptions` lists the latter.

Each home and each copy is a file of its own in `cur`, whose time is the date on its first entry's `From ` line. Its name ends in `:2,`, then `D` for a draft, `F` if flagged, `S` if read, and a letter for each keyword, which the folder's `dovecot-keywords` explains.

The Maildir is built in a hidden folder beside DIR, and only gets its name once all of it is on the disk.

## Changing the program
[NOTES.md](NOTES.md) has the rules that must always hold, and the finer ones that this page leaves out. Start reading at [src/main.stet](src/main.stet), which has the order of a run, and [src/plans.stet](src/plans.stet), which has the steps of planning. A module's tests are beside it, and those of the whole command are in [src/command/](src/command/), by subject.
