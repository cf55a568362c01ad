t=0 event=boot
t=20020 event=recv id=job1
t=20030 event=send id=ack1
t=20900 event=fault note="battery low"
t=0 event=boot
t=800 event=fault note="battery low"
t=0 event=boot
t=5000 event=send id=hello
t=5060 event=recv id=job2
