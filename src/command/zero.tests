// Counting time from a line, with --zero.
import server/scenarios { CommandResult, run_command, write_file }
import ./fixtures { contradicted, cut_warning, with_tool, write_round_trip }

const estop_base = """
  t=60000 event=send id=job1
  t=60100 event=recv id=ack1
  t=75000 event=estop zone=A
  t=75400 event=all_clear

  """

const bumping_amy = """
  t=0 event=boot
  t=20020 event=recv id=job1
  t=20080 event=send id=ack1
  t=34700 event=bump

  """

const hasty_amy = "# amy, second run\nt=20020 event=recv id=job1\nt=20170 event=send id=ack1\n"

test "--zero counts time from a line" with scenarios {
  with_tool(() => {
    write_file("base.log", estop_base)
    write_file("amy.log", bumping_amy)
    expect run_command("--zero base.log:3 base.log amy.log") == CommandResult {
      stdout: """
        # Stretches. A line's merged time is t + offset, in ms on the clock of base.log#1.
        # Time 0 is line 3 of base.log#1.
        stretch=base.log#1 lines=1-4 offset=-75000 min=-75000 max=-75000 uncertainty=0
        stretch=amy.log#1 lines=1-4 offset=-35000 min=-35020 max=-34980 uncertainty=20

        # Merged log
        at=-35000 uncertainty=20 stretch=amy.log#1 line=1 | t=0 event=boot
        at=-15000 uncertainty=0 stretch=base.log#1 line=1 | t=60000 event=send id=job1
        at=-14980 uncertainty=20 stretch=amy.log#1 line=2 | t=20020 event=recv id=job1
        at=-14920 uncertainty=20 stretch=amy.log#1 line=3 | t=20080 event=send id=ack1
        at=-14900 uncertainty=0 stretch=base.log#1 line=2 | t=60100 event=recv id=ack1
        at=-300 uncertainty=20 stretch=amy.log#1 line=4 | t=34700 event=bump
        at=0 uncertainty=0 stretch=base.log#1 line=3 | t=75000 event=estop zone=A
        at=400 uncertainty=0 stretch=base.log#1 line=4 | t=75400 event=all_clear

        """,
    }
  })
}

test "--zero works with --reference, and the last one counts" with scenarios {
  with_tool(() => {
    write_file("base.log", estop_base)
    write_file(
      "amy.log",
      """
        t=5000 event=idle
        t=9000 event=fault

        # power cycled
        t=0 event=boot
        t=20020 event=recv id=job1
        t=20081 event=send id=ack1
        t=34700 event=bump

        """,
    )
    expect run_command("--zero base.log:1 --reference amy.log#2 --zero amy.log:8 base.log amy.log")
      == CommandResult {
        stdout: """
          # Stretches. A line's merged time is t + offset, in ms on the clock of amy.log#2.
          # Time 0 is line 8 of amy.log#2.
          stretch=base.log#1 lines=1-4 offset=-74700 min=-74719 max=-74680 uncertainty=20
          stretch=amy.log#1 lines=1-2 unplaced
          stretch=amy.log#2 lines=5-8 offset=-34700 min=-34700 max=-34700 uncertainty=0

          # Merged log
          at=-34700 uncertainty=0 stretch=amy.log#2 line=5 | t=0 event=boot
          at=-14700 uncertainty=20 stretch=base.log#1 line=1 | t=60000 event=send id=job1
          at=-14680 uncertainty=0 stretch=amy.log#2 line=6 | t=20020 event=recv id=job1
          at=-14619 uncertainty=0 stretch=amy.log#2 line=7 | t=20081 event=send id=ack1
          at=-14600 uncertainty=20 stretch=base.log#1 line=2 | t=60100 event=recv id=ack1
          at=0 uncertainty=0 stretch=amy.log#2 line=8 | t=34700 event=bump
          at=300 uncertainty=20 stretch=base.log#1 line=3 | t=75000 event=estop zone=A
          at=700 uncertainty=20 stretch=base.log#1 line=4 | t=75400 event=all_clear

          # Unplaced. No chain of messages joins these to the merged log.
          stretch=amy.log#1 line=1 | t=5000 event=idle
          stretch=amy.log#1 line=2 | t=9000 event=fault

          """,
      }
  })
}

test "--zero works with --drift" with scenarios {
  with_tool(() => {
    write_file(
      "base.log",
      """
        t=60000 event=send id=job1
        t=60100 event=recv id=ack1
        t=61000 event=send id=all
        t=175000 event=estop zone=A

        """,
    )
    write_file(
      "amy.log",
      "t=20020 event=recv id=job1\nt=20080 event=send id=ack1\nt=140080 event=bump\n",
    )
    write_file("bob.log", "t=3000 event=recv id=all\nt=3500 event=move\nt=3600 note=\"batt")
    expect run_command("--drift 100 --zero base.log:4 base.log amy.log bob.log") == CommandResult {
      stdout: """
        # Stretches. Merged times are in ms on the clock of base.log#1. The others may drift by 100 ppm.
        # Time 0 is line 4 of base.log#1.
        stretch=base.log#1 lines=1-4 first_offset=-175000 last_offset=-175000 min=-175000 max=-175000 uncertainty=0
        stretch=amy.log#1 lines=1-3 first_offset=-135000 last_offset=-135000 min=-135033 max=-134968 uncertainty=33
        stretch=bob.log#1 lines=1-2 first_offset=-117000 last_offset=-117000 min=-117001 max=unbounded uncertainty=unbounded

        # Merged log
        at=-115000 uncertainty=0 stretch=base.log#1 line=1 | t=60000 event=send id=job1
        at=-114980 uncertainty=21 stretch=amy.log#1 line=1 | t=20020 event=recv id=job1
        at=-114920 uncertainty=21 stretch=amy.log#1 line=2 | t=20080 event=send id=ack1
        at=-114900 uncertainty=0 stretch=base.log#1 line=2 | t=60100 event=recv id=ack1
        at=-114000 uncertainty=0 stretch=base.log#1 line=3 | t=61000 event=send id=all
        at=-114000 uncertainty=unbounded stretch=bob.log#1 line=1 | t=3000 event=recv id=all
        at=-113500 uncertainty=unbounded stretch=bob.log#1 line=2 | t=3500 event=move
        at=0 uncertainty=0 stretch=base.log#1 line=4 | t=175000 event=estop zone=A
        at=5080 uncertainty=33 stretch=amy.log#1 line=3 | t=140080 event=bump

        # Cut short. These last lines can't be read.
        log=bob.log line=3 | t=3600 note="batt

        """,
      stderr: cut_warning("bob.log:3"),
    }
  })
}

test "the log that --zero names may have colons" with scenarios {
  with_tool(() => {
    write_file("base.log", "t=5000 event=send id=a\nt=5010 event=recv id=b\nt=5900 event=estop\n")
    write_file(
      "amy 12:30.log",
      "t=1000 event=recv id=a\nt=1010 event=send id=b\nt=1500 event=bump\n",
    )
    expect run_command("--zero 'amy 12:30.log:3' base.log 'amy 12:30.log'") == CommandResult {
      stdout: """
        # Stretches. A line's merged time is t + offset, in ms on the clock of base.log#1.
        # Time 0 is line 3 of "amy 12:30.log#1".
        stretch=base.log#1 lines=1-3 offset=-5500 min=-5500 max=-5500 uncertainty=0
        stretch="amy 12:30.log#1" lines=1-3 offset=-1500 min=-1500 max=-1500 uncertainty=0

        # Merged log
        at=-500 uncertainty=0 stretch=base.log#1 line=1 | t=5000 event=send id=a
        at=-500 uncertainty=0 stretch="amy 12:30.log#1" line=1 | t=1000 event=recv id=a
        at=-490 uncertainty=0 stretch="amy 12:30.log#1" line=2 | t=1010 event=send id=b
        at=-490 uncertainty=0 stretch=base.log#1 line=2 | t=5010 event=recv id=b
        at=0 uncertainty=0 stretch="amy 12:30.log#1" line=3 | t=1500 event=bump
        at=400 uncertainty=0 stretch=base.log#1 line=3 | t=5900 event=estop

        """,
    }
  })
}

// Amy's bump may have come 20 ms either side of where the merged log puts it.
test "with --zero on a robot's line, its times are exact and the reference's aren't"
    with scenarios {
  with_tool(() => {
    write_file("base.log", estop_base)
    write_file("amy.log", bumping_amy)
    expect run_command("--zero amy.log:{each("4", "004")} base.log amy.log") == CommandResult {
      stdout: """
        # Stretches. A line's merged time is t + offset, in ms on the clock of base.log#1.
        # Time 0 is line 4 of amy.log#1.
        stretch=base.log#1 lines=1-4 offset=-74700 min=-74720 max=-74680 uncertainty=20
        stretch=amy.log#1 lines=1-4 offset=-34700 min=-34700 max=-34700 uncertainty=0

        # Merged log
        at=-34700 uncertainty=0 stretch=amy.log#1 line=1 | t=0 event=boot
        at=-14700 uncertainty=20 stretch=base.log#1 line=1 | t=60000 event=send id=job1
        at=-14680 uncertainty=0 stretch=amy.log#1 line=2 | t=20020 event=recv id=job1
        at=-14620 uncertainty=0 stretch=amy.log#1 line=3 | t=20080 event=send id=ack1
        at=-14600 uncertainty=20 stretch=base.log#1 line=2 | t=60100 event=recv id=ack1
        at=0 uncertainty=0 stretch=amy.log#1 line=4 | t=34700 event=bump
        at=300 uncertainty=20 stretch=base.log#1 line=3 | t=75000 event=estop zone=A
        at=700 uncertainty=20 stretch=base.log#1 line=4 | t=75400 event=all_clear

        """,
    }
  })
}

test "with --zero on a robot that only listened, the others are unbounded" with scenarios {
  with_tool(() => {
    write_round_trip()
    write_file("-c", "t=5 event=recv id=ping\nt=25 event=bump\n")
    expect run_command("--zero -c:2 -- a b -c") == CommandResult {
      stdout: """
        # Stretches. A line's merged time is t + offset, in ms on the clock of a#1.
        # Time 0 is line 2 of -c#1.
        stretch=a#1 lines=1-2 offset=-1020 min=unbounded max=-1020 uncertainty=unbounded
        stretch=b#1 lines=1-2 offset=-111 min=unbounded max=-111 uncertainty=unbounded
        stretch=-c#1 lines=1-2 offset=-25 min=-25 max=-25 uncertainty=0

        # Merged log
        at=-20 uncertainty=unbounded stretch=a#1 line=1 | t=1000 event=send id=ping
        at=-20 uncertainty=0 stretch=-c#1 line=1 | t=5 event=recv id=ping
        at=-1 uncertainty=unbounded stretch=b#1 line=1 | t=110 event=recv id=ping
        at=0 uncertainty=0 stretch=-c#1 line=2 | t=25 event=bump
        at=10 uncertainty=unbounded stretch=b#1 line=2 | t=121 event=send id=pong
        at=10 uncertainty=unbounded stretch=a#1 line=2 | t=1030 event=recv id=pong

        """,
    }
  })
}

test "a line that isn't merged can't be time 0, even if the logs contradict each other"
    with scenarios {
  with_tool(() => {
    write_file("base.log", estop_base)
    amy = each(hasty_amy, hasty_amy.replace("20170", "20080"))
    write_file("amy.log", "{amy}\nt=0 event=boot\nt=800 event=fault\nt=")
    drift = each("", " --drift 100")
    for (number, reason) in [
      ("0", "is before the log's first line, which is 1"),
      ("1", "is blank or a comment"),
      ("4", "is blank or a comment"),
      ("6", "is unplaced, so it has no merged time"),
      ("7", "is cut short, so it isn't merged"),
      ("8", "is past the log's end"),
      ("99999999999999999999", "is past the log's end"),
    ] {
      expect run_command("--zero amy.log:{number} base.log amy.log{drift}") == CommandResult {
        exit_code: 2,
        stderr: "{cut_warning("amy.log:7")}clock-align: --zero: amy.log:{number} {reason}\n",
      }
    }
  })
}

test "a valid --zero leaves a contradiction as it is" with scenarios {
  with_tool(() => {
    write_file("base.log", estop_base)
    write_file("amy.log", hasty_amy)
    expect run_command("--zero base.log:3 base.log amy.log") == contradicted("""
      # Contradiction. No offsets fit all of these, and they miss by 50 ms.
      # This message says that amy.log#1 started at least 39980 ms after base.log#1:
      stretch=base.log#1 line=1 | t=60000 event=send id=job1
      stretch=amy.log#1 line=2 | t=20020 event=recv id=job1
      # This message says that amy.log#1 started at most 39930 ms after base.log#1:
      stretch=amy.log#1 line=3 | t=20170 event=send id=ack1
      stretch=base.log#1 line=2 | t=60100 event=recv id=ack1

      # There may be other contradictions behind these.

      """)
  })
}

test "the largest times don't overflow when they count back from the last" with scenarios {
  with_tool(() => {
    most = Int.max_value()
    write_file("a", "t={most} event=send id=x\n")
    write_file("b", "t=0 event=recv id=x\nt={most}\nt=0 event=recv id=x\nt={most}\n")

    // That's twice the largest. With drift it's 1.9 times, as b#1 sits as close as it can to b#2.
    (drift, at) = each(("", "-18446744073709551614"), (" --drift 100000", "-17524406870024074033"))
    expect run_command("a b --zero b:4{drift}").stdout
      .contains("\nat={at} uncertainty=unbounded stretch=a#1 line=1 | ")
  })
}
