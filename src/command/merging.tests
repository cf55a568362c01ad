// The merged log with fixed offsets, and the choice of its reference.
import server/scenarios { CommandResult, run_command, write_file }
import ./fixtures { amy_log, base_log, bob_log, refusal, with_tool, write_round_trip }

const merged_example: [u8] = embed "../../examples/merged.txt"

test "README.md's example prints examples/merged.txt" with scenarios {
  with_tool(() => {
    write_file("base.log", base_log)
    write_file("amy.log", amy_log)
    write_file("bob.log", bob_log)
    expect run_command("base.log amy.log bob.log")
      == CommandResult { stdout: merged_example.utf8_lossy() }
  })
}

test "the largest group is merged, even if the base station isn't in it" with scenarios {
  with_tool(() => {
    write_file("base.log", "t=1000 event=send id=charge\n")
    write_file("dock.log", "t=50 event=recv id=charge\n")
    write_file("amy.log", "t=9000 event=send id=a\nt=9030 event=recv id=b\n")
    write_file(
      "bob.log",
      "# bob\r\nt=4010 event=recv id=a\r\nt=4020 event=send id=b\r\n"
        + "t=5000 event=send id=c\r\nt=5051 event=recv id=d\r\n",
    )
    write_file("cal.log", "t=120 event=recv id=c\nt=130 event=send id=d\n")
    expect run_command("base.log dock.log amy.log bob.log cal.log") == CommandResult {
      stdout: """
        # Stretches. A line's merged time is t + offset, in ms on the clock of amy.log#1.
        stretch=base.log#1 lines=1-1 unplaced
        stretch=dock.log#1 lines=1-1 unplaced
        stretch=amy.log#1 lines=1-2 offset=0 min=0 max=0 uncertainty=0
        stretch=bob.log#1 lines=2-5 offset=5000 min=4990 max=5010 uncertainty=10
        stretch=cal.log#1 lines=1-2 offset=9900 min=9870 max=9931 uncertainty=31

        # Merged log
        at=9000 uncertainty=0 stretch=amy.log#1 line=1 | t=9000 event=send id=a
        at=9010 uncertainty=10 stretch=bob.log#1 line=2 | t=4010 event=recv id=a
        at=9020 uncertainty=10 stretch=bob.log#1 line=3 | t=4020 event=send id=b
        at=9030 uncertainty=0 stretch=amy.log#1 line=2 | t=9030 event=recv id=b
        at=10000 uncertainty=10 stretch=bob.log#1 line=4 | t=5000 event=send id=c
        at=10020 uncertainty=31 stretch=cal.log#1 line=1 | t=120 event=recv id=c
        at=10030 uncertainty=31 stretch=cal.log#1 line=2 | t=130 event=send id=d
        at=10051 uncertainty=10 stretch=bob.log#1 line=5 | t=5051 event=recv id=d

        # Unplaced. No chain of messages joins these to the merged log.
        stretch=base.log#1 line=1 | t=1000 event=send id=charge
        stretch=dock.log#1 line=1 | t=50 event=recv id=charge

        """,
    }
  })
}

test "--reference chooses the clock" with scenarios {
  with_tool(() => {
    write_round_trip()
    expect run_command("a b --reference b#1") == CommandResult {
      stdout: """
        # Stretches. A line's merged time is t + offset, in ms on the clock of b#1.
        stretch=a#1 lines=1-2 offset=-900 min=-909 max=-890 uncertainty=10
        stretch=b#1 lines=1-2 offset=0 min=0 max=0 uncertainty=0

        # Merged log
        at=100 uncertainty=10 stretch=a#1 line=1 | t=1000 event=send id=ping
        at=110 uncertainty=0 stretch=b#1 line=1 | t=110 event=recv id=ping
        at=121 uncertainty=0 stretch=b#1 line=2 | t=121 event=send id=pong
        at=130 uncertainty=10 stretch=a#1 line=2 | t=1030 event=recv id=pong

        """,
    }
  })
}

test "a stretch that only a reboot joins to the others can't be the reference" with scenarios {
  with_tool(() => {
    write_file("base.log", "t=9000 event=recv id=a\n")
    write_file("amy.log", "t=800 event=send id=a\nt=0 event=boot\n")
    expect run_command("--reference amy.log#2 base.log amy.log")
      == refusal("--reference: amy.log#2 exchanged no message with another stretch")
  })
}

test "a reboot limits a listener's offset, even through an unplaced stretch" with scenarios {
  with_tool(() => {
    write_file("base.log", "t=1000 event=send id=x\nt=1100 event=send id=y\n")
    write_file(
      "bob.log",
      "t=10 event=recv id=x\nt=40 event=recv id=z\n"
        + "t=0 event=boot\nt=5000 battery=9\nt=10 event=recv id=y\n",
    )
    write_file("cal.log", "t=700 event=send id=z\nt=900 event=bump\n")
    expect run_command("base.log bob.log cal.log") == CommandResult {
      stdout: """
        # Stretches. A line's merged time is t + offset, in ms on the clock of base.log#1.
        stretch=base.log#1 lines=1-2 offset=0 min=0 max=0 uncertainty=0
        stretch=bob.log#1 lines=1-2 offset=990 min=990 max=unbounded uncertainty=unbounded
        stretch=bob.log#2 lines=3-4 unplaced
        stretch=bob.log#3 lines=5-5 offset=6030 min=6030 max=unbounded uncertainty=unbounded
        stretch=cal.log#1 lines=1-2 offset=330 min=unbounded max=unbounded uncertainty=unbounded

        # Merged log
        at=1000 uncertainty=0 stretch=base.log#1 line=1 | t=1000 event=send id=x
        at=1000 uncertainty=unbounded stretch=bob.log#1 line=1 | t=10 event=recv id=x
        at=1030 uncertainty=unbounded stretch=cal.log#1 line=1 | t=700 event=send id=z
        at=1030 uncertainty=unbounded stretch=bob.log#1 line=2 | t=40 event=recv id=z
        at=1100 uncertainty=0 stretch=base.log#1 line=2 | t=1100 event=send id=y
        at=1230 uncertainty=unbounded stretch=cal.log#1 line=2 | t=900 event=bump
        at=6040 uncertainty=unbounded stretch=bob.log#3 line=5 | t=10 event=recv id=y

        # Unplaced. No chain of messages joins these to the merged log.
        stretch=bob.log#2 line=3 | t=0 event=boot
        stretch=bob.log#2 line=4 | t=5000 battery=9

        """,
    }
  })
}

test "a base station that rebooted is pinned by its message" with scenarios {
  with_tool(() => {
    write_file("base.log", "t=1000 event=send id=job\nt=0 event=boot\nt=500 event=send id=halt\n")
    write_file(
      "bob.log",
      "t=500 event=recv id=job\nt=3600500 event=recv id=halt\nt=3600600 event=collision\n",
    )
    expect run_command("base.log bob.log") == CommandResult {
      stdout: """
        # Stretches. A line's merged time is t + offset, in ms on the clock of base.log#1.
        stretch=base.log#1 lines=1-1 offset=0 min=0 max=0 uncertainty=0
        stretch=base.log#2 lines=2-3 offset=3600500 min=1000 max=unbounded uncertainty=unbounded
        stretch=bob.log#1 lines=1-3 offset=500 min=500 max=unbounded uncertainty=unbounded

        # Merged log
        at=1000 uncertainty=0 stretch=base.log#1 line=1 | t=1000 event=send id=job
        at=1000 uncertainty=unbounded stretch=bob.log#1 line=1 | t=500 event=recv id=job
        at=3600500 uncertainty=unbounded stretch=base.log#2 line=2 | t=0 event=boot
        at=3601000 uncertainty=unbounded stretch=base.log#2 line=3 | t=500 event=send id=halt
        at=3601000 uncertainty=unbounded stretch=bob.log#1 line=2 | t=3600500 event=recv id=halt
        at=3601100 uncertainty=unbounded stretch=bob.log#1 line=3 | t=3600600 event=collision

        """,
    }
  })
}

test "a listener that rebooted is pinned by its messages, from either stretch" with scenarios {
  with_tool(() => {
    write_file("base.log", "t=1000 event=send id=halt\nt=3601000 event=send id=go\n")
    write_file(
      "bob.log",
      "t=500 event=recv id=halt\nt=600 event=collision\nt=0 event=boot\nt=500 event=recv id=go\n",
    )
    expect run_command("--zero bob.log:2 base.log bob.log") == CommandResult {
      stdout: """
        # Stretches. A line's merged time is t + offset, in ms on the clock of base.log#1.
        # Time 0 is line 2 of bob.log#1.
        stretch=base.log#1 lines=1-2 offset=-1100 min=unbounded max=-1100 uncertainty=unbounded
        stretch=bob.log#1 lines=1-2 offset=-600 min=-600 max=-600 uncertainty=0
        stretch=bob.log#2 lines=3-4 offset=3599400 min=0 max=unbounded uncertainty=unbounded

        # Merged log
        at=-100 uncertainty=unbounded stretch=base.log#1 line=1 | t=1000 event=send id=halt
        at=-100 uncertainty=0 stretch=bob.log#1 line=1 | t=500 event=recv id=halt
        at=0 uncertainty=0 stretch=bob.log#1 line=2 | t=600 event=collision
        at=3599400 uncertainty=unbounded stretch=bob.log#2 line=3 | t=0 event=boot
        at=3599900 uncertainty=unbounded stretch=base.log#1 line=2 | t=3601000 event=send id=go
        at=3599900 uncertainty=unbounded stretch=bob.log#2 line=4 | t=500 event=recv id=go

        """,
    }

    expect run_command("--drift 50 --zero bob.log:4 base.log bob.log") == CommandResult {
      stdout: """
        # Stretches. Merged times are in ms on the clock of base.log#1. The others may drift by 50 ppm.
        # Time 0 is line 4 of bob.log#2.
        stretch=base.log#1 lines=1-2 first_offset=-3601000 last_offset=-3601000 min=unbounded max=-3601000 uncertainty=unbounded
        stretch=bob.log#1 lines=1-2 first_offset=-3600500 last_offset=-3600500 min=unbounded max=-1099 uncertainty=unbounded
        stretch=bob.log#2 lines=3-4 first_offset=-500 last_offset=-500 min=-501 max=-499 uncertainty=1

        # Merged log
        at=-3600000 uncertainty=unbounded stretch=base.log#1 line=1 | t=1000 event=send id=halt
        at=-3600000 uncertainty=unbounded stretch=bob.log#1 line=1 | t=500 event=recv id=halt
        at=-3599900 uncertainty=unbounded stretch=bob.log#1 line=2 | t=600 event=collision
        at=-500 uncertainty=1 stretch=bob.log#2 line=3 | t=0 event=boot
        at=0 uncertainty=unbounded stretch=base.log#1 line=2 | t=3601000 event=send id=go
        at=0 uncertainty=0 stretch=bob.log#2 line=4 | t=500 event=recv id=go

        """,
    }

    expect run_command("--reference bob.log#2 base.log bob.log").stdout
      .contains("stretch=bob.log#1 lines=1-2 offset=-3600000 ")
  })
}

test "a name that could be misread is quoted" with scenarios {
  with_tool(() => {
    write_file("x|y", "t=1")
    expect run_command("x|y").stdout.ends_with("\nstretch=\"x|y#1\" line=1 | t=1\n")
  })
}

test "the largest times don't overflow, even across reboots" with scenarios {
  with_tool(() => {
    most = Int.max_value()
    write_file("a", "t={most} event=send id=x\n")
    write_file("b", "t=0 event=recv id=x\nt={most}\nt=0 event=recv id=x\nt={most}\n")
    expect run_command("a b").stdout
      .ends_with("at=27670116110564327421 uncertainty=unbounded stretch=b#2 line=4 | t={most}\n")
  })
}
