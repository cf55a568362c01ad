# Stretches. A line's merged time is t + offset, in ms on the clock of base.log#1.
stretch=base.log#1 lines=1-5 offset=0 min=0 max=0 uncertainty=0
stretch=amy.log#1 lines=1-4 offset=40000 min=39980 max=40020 uncertainty=20
stretch=amy.log#2 lines=5-6 unplaced
stretch=amy.log#3 lines=7-9 offset=70005 min=69980 max=70030 uncertainty=25
stretch=bob.log#1 lines=1-2 offset=57985 min=57985 max=unbounded uncertainty=unbounded

# Merged log
at=40000 uncertainty=20 stretch=amy.log#1 line=1 | t=0 event=boot
at=60000 uncertainty=0 stretch=base.log#1 line=1 | t=60000 event=send id=job1 to=amy shelf=A4
at=60020 uncertainty=20 stretch=amy.log#1 line=2 | t=20020 event=recv id=job1
at=60030 uncertainty=20 stretch=amy.log#1 line=3 | t=20030 event=send id=ack1
at=60050 uncertainty=0 stretch=base.log#1 line=2 | t=60050 event=recv id=ack1
at=60900 uncertainty=20 stretch=amy.log#1 line=4 | t=20900 event=fault note="battery low"
at=61000 uncertainty=0 stretch=base.log#1 line=3 | t=61000 event=send id=halt to=all
at=61000 uncertainty=unbounded stretch=bob.log#1 line=1 | t=3015 event=recv id=halt
at=61185 uncertainty=unbounded stretch=bob.log#1 line=2 | t=3200 event=stopped
at=70005 uncertainty=25 stretch=amy.log#3 line=7 | t=0 event=boot
at=75005 uncertainty=25 stretch=amy.log#3 line=8 | t=5000 event=send id=hello
at=75030 uncertainty=0 stretch=base.log#1 line=4 | t=75030 event=recv id=hello
at=75040 uncertainty=0 stretch=base.log#1 line=5 | t=75040 event=send id=job2 to=amy shelf=C1
at=75065 uncertainty=25 stretch=amy.log#3 line=9 | t=5060 event=recv id=job2

# Unplaced. No chain of messages joins these to the merged log.
stretch=amy.log#2 line=5 | t=0 event=boot
stretch=amy.log#2 line=6 | t=800 event=fault note="battery low"
