t=20020 event=recv id=job1
t=20030 event=send id=ack1
t=35100 event=send id=hello
