{"id":"quote","size":90000,"read":true,"labels":["House","Receipts"]}
{"id":"accept","size":4000,"read":true,"labels":["House","Sent"],"in_reply_to":"quote"}
{"id":"away","size":2000,"read":true,"labels":["House","Trash"],"in_reply_to":"accept"}
{"id":"date","size":3000,"read":false,"labels":["Starred"],"references":["quote","accept"]}
{"id":"tickets","size":60000,"read":true,"labels":["Trips/Lisbon","Receipts"]}
{"id":"hotel","size":8000,"read":true,"labels":["Trips/Lisbon"]}
{"id":"photos","size":800000,"read":true,"labels":["Family","Trips/Lisbon"]}
{"id":"thanks","size":3000,"read":true,"labels":["Family","Sent"],"in_reply_to":"photos"}
{"id":"disks","size":20000,"read":false,"labels":["Inbox","Receipts"]}
{"id":"prize","size":10000,"read":false,"labels":["Spam"]}
