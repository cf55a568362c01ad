// The merged log with --drift.
import server/scenarios { CommandResult, run_command, write_file }
import ./fixtures { cut_warning, gaining_amy, two_rounds, with_tool }

test "with --drift, each line has its own offset and uncertainty" with scenarios {
  with_tool(() => {
    write_file("base.log", two_rounds)
    write_file("amy.log", gaining_amy)
    expect run_command("--drift 100 base.log amy.log") == CommandResult {
      stdout: """
        # Stretches. Merged times are in ms on the clock of base.log#1. The others may drift by 100 ppm.
        stretch=base.log#1 lines=1-4 first_offset=0 last_offset=0 min=0 max=0 uncertainty=0
        stretch=amy.log#1 lines=1-6 first_offset=40000 last_offset=39970 min=39605 max=40334 uncertainty=365

        # Merged log
        at=100000 uncertainty=0 stretch=base.log#1 line=1 | t=100000 event=send id=m1
        at=100004 uncertainty=5 stretch=amy.log#1 line=1 | t=60004 event=recv id=m1
        at=100006 uncertainty=5 stretch=amy.log#1 line=2 | t=60006 event=send id=a1
        at=100010 uncertainty=0 stretch=base.log#1 line=2 | t=100010 event=recv id=a1
        at=400005 uncertainty=20 stretch=amy.log#1 line=3 | t=360020 shelf=A4
        at=700000 uncertainty=0 stretch=base.log#1 line=3 | t=700000 event=send id=m2
        at=700004 uncertainty=5 stretch=amy.log#1 line=4 | t=660034 event=recv id=m2
        at=700006 uncertainty=5 stretch=amy.log#1 line=5 | t=660036 event=send id=a2
        at=700010 uncertainty=0 stretch=base.log#1 line=4 | t=700010 event=recv id=a2
        at=4300006 uncertainty=365 stretch=amy.log#1 line=6 | t=4260036 event=fault

        """,
    }
  })
}

test "with --drift, only what's printed is rounded" with scenarios {
  with_tool(() => {
    write_file("base.log", "t=100000 event=send id=m1\nt=100010 event=recv id=a1\n")
    write_file(
      "amy.log",
      """
        t=60004 event=recv id=m1
        t=60006 event=send id=a1
        t=62506 n=1
        t=65006 n=2
        t=67506 n=3
        t=70006 n=4
        t=72506 n=5

        """,
    )
    expect run_command("--drift 100 base.log amy.log") == CommandResult {
      stdout: """
        # Stretches. Merged times are in ms on the clock of base.log#1. The others may drift by 100 ppm.
        stretch=base.log#1 lines=1-2 first_offset=0 last_offset=0 min=0 max=0 uncertainty=0
        stretch=amy.log#1 lines=1-7 first_offset=40000 last_offset=40000 min=39994 max=40006 uncertainty=6

        # Merged log
        at=100000 uncertainty=0 stretch=base.log#1 line=1 | t=100000 event=send id=m1
        at=100004 uncertainty=5 stretch=amy.log#1 line=1 | t=60004 event=recv id=m1
        at=100006 uncertainty=5 stretch=amy.log#1 line=2 | t=60006 event=send id=a1
        at=100010 uncertainty=0 stretch=base.log#1 line=2 | t=100010 event=recv id=a1
        at=102506 uncertainty=5 stretch=amy.log#1 line=3 | t=62506 n=1
        at=105006 uncertainty=5 stretch=amy.log#1 line=4 | t=65006 n=2
        at=107506 uncertainty=5 stretch=amy.log#1 line=5 | t=67506 n=3
        at=110006 uncertainty=6 stretch=amy.log#1 line=6 | t=70006 n=4
        at=112506 uncertainty=6 stretch=amy.log#1 line=7 | t=72506 n=5

        """,
    }
  })
}

test "with --drift, all clocks but the reference's wander" with scenarios {
  with_tool(() => {
    write_file(
      "base.log",
      """
        t=100000 event=send id=m1
        t=100010 event=recv id=a1
        t=300000 event=send id=m2
        t=300012 event=recv id=b1

        """,
    )
    write_file(
      "amy.log",
      """
        t=60004 event=recv id=m1
        t=60006 event=send id=a1
        t=460000 battery=70

        """,
    )
    write_file(
      "bob.log",
      """
        t=5004 event=recv id=m2
        t=5006 event=send id=b1
        t=105006 event=fault

        """,
    )
    expect run_command("--drift 50 --reference amy.log#1 base.log amy.log bob.log")
      == CommandResult {
        stdout: """
          # Stretches. Merged times are in ms on the clock of amy.log#1. The others may drift by 50 ppm.
          stretch=base.log#1 lines=1-4 first_offset=-40000 last_offset=-40000 min=-40015 max=-39985 uncertainty=15
          stretch=amy.log#1 lines=1-3 first_offset=0 last_offset=0 min=0 max=0 uncertainty=0
          stretch=bob.log#1 lines=1-3 first_offset=255001 last_offset=255001 min=254977 max=255026 uncertainty=25

          # Merged log
          at=60000 uncertainty=5 stretch=base.log#1 line=1 | t=100000 event=send id=m1
          at=60004 uncertainty=0 stretch=amy.log#1 line=1 | t=60004 event=recv id=m1
          at=60006 uncertainty=0 stretch=amy.log#1 line=2 | t=60006 event=send id=a1
          at=60010 uncertainty=5 stretch=base.log#1 line=2 | t=100010 event=recv id=a1
          at=260000 uncertainty=14 stretch=base.log#1 line=3 | t=300000 event=send id=m2
          at=260005 uncertainty=20 stretch=bob.log#1 line=1 | t=5004 event=recv id=m2
          at=260007 uncertainty=20 stretch=bob.log#1 line=2 | t=5006 event=send id=b1
          at=260012 uncertainty=15 stretch=base.log#1 line=4 | t=300012 event=recv id=b1
          at=360007 uncertainty=25 stretch=bob.log#1 line=3 | t=105006 event=fault
          at=460000 uncertainty=0 stretch=amy.log#1 line=3 | t=460000 battery=70

          """,
      }
  })
}

test "with --drift, reboots and one-way messages still bound the clocks" with scenarios {
  with_tool(() => {
    write_file(
      "base.log",
      """
        t=100000 event=send id=m1
        t=100010 event=recv id=a1
        t=400000 event=recv id=a2

        """,
    )
    write_file(
      "amy.log",
      """
        t=60004 event=recv id=m1
        t=60006 event=send id=a1
        t=160006 battery=5
        t=1000 event=boot
        t=100000 battery=4
        t=2000 event=boot
        t=90000 event=send id=a2

        """,
    )
    write_file(
      "bob.log",
      """
        t=10000 battery=80
        t=20100 event=recv id=a1
        t=70100 battery=79
        t=70200 note="lo
        """,
    )
    expect run_command("--drift 1000 base.log amy.log bob.log") == CommandResult {
      stdout: """
        # Stretches. Merged times are in ms on the clock of base.log#1. The others may drift by 1000 ppm.
        stretch=base.log#1 lines=1-3 first_offset=0 last_offset=0 min=0 max=0 uncertainty=0
        stretch=amy.log#1 lines=1-3 first_offset=40000 last_offset=40000 min=39895 max=40104 uncertainty=105
        stretch=amy.log#2 lines=4-5 unplaced
        stretch=amy.log#3 lines=6-7 first_offset=304944 last_offset=304856 min=299711 max=310088 uncertainty=5145
        stretch=bob.log#1 lines=1-3 first_offset=79896 last_offset=79856 min=79851 max=unbounded uncertainty=unbounded

        # Merged log
        at=89896 uncertainty=unbounded stretch=bob.log#1 line=1 | t=10000 battery=80
        at=100000 uncertainty=0 stretch=base.log#1 line=1 | t=100000 event=send id=m1
        at=100004 uncertainty=5 stretch=amy.log#1 line=1 | t=60004 event=recv id=m1
        at=100006 uncertainty=5 stretch=amy.log#1 line=2 | t=60006 event=send id=a1
        at=100006 uncertainty=unbounded stretch=bob.log#1 line=2 | t=20100 event=recv id=a1
        at=100010 uncertainty=0 stretch=base.log#1 line=2 | t=100010 event=recv id=a1
        at=149956 uncertainty=unbounded stretch=bob.log#1 line=3 | t=70100 battery=79
        at=200006 uncertainty=105 stretch=amy.log#1 line=3 | t=160006 battery=5
        at=306944 uncertainty=5145 stretch=amy.log#3 line=6 | t=2000 event=boot
        at=394856 uncertainty=5145 stretch=amy.log#3 line=7 | t=90000 event=send id=a2
        at=400000 uncertainty=0 stretch=base.log#1 line=3 | t=400000 event=recv id=a2

        # Unplaced. No chain of messages joins these to the merged log.
        stretch=amy.log#2 line=4 | t=1000 event=boot
        stretch=amy.log#2 line=5 | t=100000 battery=4

        # Cut short. These last lines can't be read.
        log=bob.log line=4 | t=70200 note="lo

        """,
      stderr: cut_warning("bob.log:4"),
    }
  })
}

test "the largest times don't overflow with the largest drift" with scenarios {
  with_tool(() => {
    most = Int.max_value()
    write_file("a", "t={most} event=send id=x\n")
    write_file("b", "t=0 event=recv id=x\nt={most}\nt=0 event=recv id=x\nt={most}\n")

    // That's 2.8 times the largest, since each of b's clocks may have run a tenth too fast.
    expect run_command("a b --drift 100000").stdout
      .ends_with("at=25825441703193372260 uncertainty=unbounded stretch=b#2 line=4 | t={most}\n")
  })
}
