From 1601@xxx Mon Mar 02 09:01:00 +0000 2020
X-Gmail-Labels: Archived,Opened,Trips/Lisbon,Receipts
Message-ID: <a@x>

Hotel

From 1602@xxx Mon Mar 02 09:02:00 +0000 2020
X-Gmail-Labels: Sent,Trips/Lisbon
Message-ID: <b@x>
In-Reply-To: <a@x>

Thanks

From 1603@xxx Mon Mar 02 09:03:00 +0000 2020
X-Gmail-Labels: Trash,Opened,Trips/Lisbon
Message-ID: <c@x>
In-Reply-To: <b@x>

Rate us

From 1604@xxx Mon Mar 02 09:04:00 +0000 2020
X-Gmail-Labels: Drafts
Message-ID: <d@x>
In-Reply-To: <a@x>

Late

From 1605@xxx Mon Mar 02 09:05:00 +0000 2020
X-Gmail-Labels: Inbox,Unread,Starred,Receipts
Message-ID: <e@x>

Bill

From 1606@xxx Mon Mar 02 09:06:00 +0000 2020
X-Gmail-Labels: Archived,Unread,Café
Message-ID: <f@x>

Menu

From 1607@xxx Mon Mar 02 09:07:00 +0000 2020
X-Gmail-Labels: Sent,Café
Message-ID: <g@x>
In-Reply-To: <f@x>

A table for two, please, at eight

