t=3015 event=recv id=halt
t=3200 event=stopped
