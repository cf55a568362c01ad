t=60000 event=send id=job1 to=amy shelf=A4
t=60050 event=recv id=ack1
t=61000 event=send id=halt to=all
t=75030 event=recv id=hello
t=75040 event=send id=job2 to=amy shelf=C1
