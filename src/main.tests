// These tests run the real main on a simulated machine.
import file_details
import server/scenarios { CommandResult, run_command, start_command, write_file }
import ./command/fixtures {
  amy_log, base_log, bob_log, contradicted, cut_warning, gaining_amy, refusal, two_rounds,
  with_tool, write_round_trip,
}

const merged_example: [u8] = embed "../examples/merged.txt"

const estop_base = """
  t=60000 event=send id=job1
  t=60100 event=recv id=ack1
  t=75000 event=estop zone=A
  t=75400 event=all_clear

  """

const bumping_amy = """
  t=0 event=boot
  t=20020 event=recv id=job1
  t=20080 event=send id=ack1
  t=34700 event=bump

  """

const hasty_amy = "# amy, second run\nt=20020 event=recv id=job1\nt=20170 event=send id=ack1\n"

test "README.md's example prints examples/merged.txt" with scenarios {
  with_tool(() => {
    write_file("base.log", base_log)
    write_file("amy.log", amy_log)
    write_file("bob.log", bob_log)
    expect run_command("base.log amy.log bob.log")
      == CommandResult { stdout: merged_example.utf8_lossy() }
  })
}

test "--reference chooses the clock" with scenarios {
  with_tool(() => {
    write_round_trip()
    expect run_command("a b --reference b#1") == CommandResult {
      stdout: """
        # Stretches. A line's merged time is t + offset, in ms on the clock of b#1.
        stretch=a#1 lines=1-2 offset=-900 min=-909 max=-890 uncertainty=10
        stretch=b#1 lines=1-2 offset=0 min=0 max=0 uncertainty=0

        # Merged log
        at=100 uncertainty=10 stretch=a#1 line=1 | t=1000 event=send id=ping
        at=110 uncertainty=0 stretch=b#1 line=1 | t=110 event=recv id=ping
        at=121 uncertainty=0 stretch=b#1 line=2 | t=121 event=send id=pong
        at=130 uncertainty=10 stretch=a#1 line=2 | t=1030 event=recv id=pong

        """,
    }
  })
}

test "--reference needs a stretch's whole name" with scenarios {
  with_tool(() => {
    write_round_trip()
    name = each("a", "a#", "#1", "a#01", "a#10", "A#1")
    expect run_command("a b --reference {name}")
      == refusal("--reference: there's no stretch {name}. Write LOG#1, LOG#2 and so on")
  })
}

test "a name that could be misread is quoted" with scenarios {
  with_tool(() => {
    write_file("x|y", "t=1")
    expect run_command("x|y").stdout.ends_with("\nstretch=\"x|y#1\" line=1 | t=1\n")
  })
}

test "bad input is refused, with its place" with scenarios {
  with_tool(() => {
    write_round_trip()
    write_file("bad", "t=1\nt=x\n")
    write_file("again", "\nt=1 event=send id=ping\n")
    write_file("quiet", "t=1\n")
    expect run_command("a x") == refusal("x: no such file or folder")
    expect run_command("a b a") == refusal("a is named twice")
    expect run_command("a bad")
      == refusal("bad:2: t= must be a whole number of milliseconds, from 0 to 2^63 - 1")
    expect run_command("a b again")
      == refusal("again:2: this id was also sent by another stretch, at a:1")
    expect run_command("a b --reference a#2")
      == refusal("--reference: there's no stretch a#2. Write LOG#1, LOG#2 and so on")
    expect run_command("a b quiet --reference quiet#1")
      == refusal("--reference: quiet#1 exchanged no message with another stretch")
    expect run_command("").exit_code == 2
    expect run_command("--help").stdout.contains("usage")
  })
}

test "one log isn't merged twice under two names" with scenarios {
  with_tool(() => {
    write_round_trip()
    write_file("c", "t=5 event=recv id=ping\n")
    file_details.make_symlink("c", "latest")
    file_details.make_hard_link("c", "linked")
    name = each("./c", "latest", "linked")
    expect run_command("a b c {name}") == refusal("{name} is the same file as c")
  })
}

test "two robots may have written the same lines" with scenarios {
  with_tool(() => {
    write_round_trip()
    for name in ["c", "d"] { write_file(name, "t=5 event=recv id=ping\n") }
    expect run_command("a b c d").stdout.count("| t=5 event=recv id=ping\n") == 2
  })
}

test "the largest times don't overflow, even across reboots" with scenarios {
  with_tool(() => {
    most = Int.max_value()
    write_file("a", "t={most} event=send id=x\n")
    write_file("b", "t=0 event=recv id=x\nt={most}\nt=0 event=recv id=x\nt={most}\n")
    expect run_command("a b").stdout
      .ends_with("at=27670116110564327421 uncertainty=unbounded stretch=b#2 line=4 | t={most}\n")
  })
}

test "a reader that goes away ends the tool with 141" with scenarios {
  with_tool(() => {
    write_round_trip()
    process = start_command("a b")
    process.close_output()
    expect process.wait_for_exit(1m) == 141
  })
}

test "with --drift, each line has its own offset and uncertainty" with scenarios {
  with_tool(() => {
    write_file("base.log", two_rounds)
    write_file("amy.log", gaining_amy)
    expect run_command("--drift 100 base.log amy.log") == CommandResult {
      stdout: """
        # Stretches. Merged times are in ms on the clock of base.log#1. The others may drift by 100 ppm.
        stretch=base.log#1 lines=1-4 first_offset=0 last_offset=0 min=0 max=0 uncertainty=0
        stretch=amy.log#1 lines=1-6 first_offset=40000 last_offset=39970 min=39605 max=40334 uncertainty=365

        # Merged log
        at=100000 uncertainty=0 stretch=base.log#1 line=1 | t=100000 event=send id=m1
        at=100004 uncertainty=5 stretch=amy.log#1 line=1 | t=60004 event=recv id=m1
        at=100006 uncertainty=5 stretch=amy.log#1 line=2 | t=60006 event=send id=a1
        at=100010 uncertainty=0 stretch=base.log#1 line=2 | t=100010 event=recv id=a1
        at=400005 uncertainty=20 stretch=amy.log#1 line=3 | t=360020 shelf=A4
        at=700000 uncertainty=0 stretch=base.log#1 line=3 | t=700000 event=send id=m2
        at=700004 uncertainty=5 stretch=amy.log#1 line=4 | t=660034 event=recv id=m2
        at=700006 uncertainty=5 stretch=amy.log#1 line=5 | t=660036 event=send id=a2
        at=700010 uncertainty=0 stretch=base.log#1 line=4 | t=700010 event=recv id=a2
        at=4300006 uncertainty=365 stretch=amy.log#1 line=6 | t=4260036 event=fault

        """,
    }
  })
}

test "with --drift, only what's printed is rounded" with scenarios {
  with_tool(() => {
    write_file("base.log", "t=100000 event=send id=m1\nt=100010 event=recv id=a1\n")
    write_file(
      "amy.log",
      """
        t=60004 event=recv id=m1
        t=60006 event=send id=a1
        t=62506 n=1
        t=65006 n=2
        t=67506 n=3
        t=70006 n=4
        t=72506 n=5

        """,
    )
    expect run_command("--drift 100 base.log amy.log") == CommandResult {
      stdout: """
        # Stretches. Merged times are in ms on the clock of base.log#1. The others may drift by 100 ppm.
        stretch=base.log#1 lines=1-2 first_offset=0 last_offset=0 min=0 max=0 uncertainty=0
        stretch=amy.log#1 lines=1-7 first_offset=40000 last_offset=40000 min=39994 max=40006 uncertainty=6

        # Merged log
        at=100000 uncertainty=0 stretch=base.log#1 line=1 | t=100000 event=send id=m1
        at=100004 uncertainty=5 stretch=amy.log#1 line=1 | t=60004 event=recv id=m1
        at=100006 uncertainty=5 stretch=amy.log#1 line=2 | t=60006 event=send id=a1
        at=100010 uncertainty=0 stretch=base.log#1 line=2 | t=100010 event=recv id=a1
        at=102506 uncertainty=5 stretch=amy.log#1 line=3 | t=62506 n=1
        at=105006 uncertainty=5 stretch=amy.log#1 line=4 | t=65006 n=2
        at=107506 uncertainty=5 stretch=amy.log#1 line=5 | t=67506 n=3
        at=110006 uncertainty=6 stretch=amy.log#1 line=6 | t=70006 n=4
        at=112506 uncertainty=6 stretch=amy.log#1 line=7 | t=72506 n=5

        """,
    }
  })
}

test "with --drift, all clocks but the reference's wander" with scenarios {
  with_tool(() => {
    write_file(
      "base.log",
      """
        t=100000 event=send id=m1
        t=100010 event=recv id=a1
        t=300000 event=send id=m2
        t=300012 event=recv id=b1

        """,
    )
    write_file(
      "amy.log",
      """
        t=60004 event=recv id=m1
        t=60006 event=send id=a1
        t=460000 battery=70

        """,
    )
    write_file(
      "bob.log",
      """
        t=5004 event=recv id=m2
        t=5006 event=send id=b1
        t=105006 event=fault

        """,
    )
    expect run_command("--drift 50 --reference amy.log#1 base.log amy.log bob.log")
      == CommandResult {
        stdout: """
          # Stretches. Merged times are in ms on the clock of amy.log#1. The others may drift by 50 ppm.
          stretch=base.log#1 lines=1-4 first_offset=-40000 last_offset=-40000 min=-40015 max=-39985 uncertainty=15
          stretch=amy.log#1 lines=1-3 first_offset=0 last_offset=0 min=0 max=0 uncertainty=0
          stretch=bob.log#1 lines=1-3 first_offset=255001 last_offset=255001 min=254977 max=255026 uncertainty=25

          # Merged log
          at=60000 uncertainty=5 stretch=base.log#1 line=1 | t=100000 event=send id=m1
          at=60004 uncertainty=0 stretch=amy.log#1 line=1 | t=60004 event=recv id=m1
          at=60006 uncertainty=0 stretch=amy.log#1 line=2 | t=60006 event=send id=a1
          at=60010 uncertainty=5 stretch=base.log#1 line=2 | t=100010 event=recv id=a1
          at=260000 uncertainty=14 stretch=base.log#1 line=3 | t=300000 event=send id=m2
          at=260005 uncertainty=20 stretch=bob.log#1 line=1 | t=5004 event=recv id=m2
          at=260007 uncertainty=20 stretch=bob.log#1 line=2 | t=5006 event=send id=b1
          at=260012 uncertainty=15 stretch=base.log#1 line=4 | t=300012 event=recv id=b1
          at=360007 uncertainty=25 stretch=bob.log#1 line=3 | t=105006 event=fault
          at=460000 uncertainty=0 stretch=amy.log#1 line=3 | t=460000 battery=70

          """,
      }
  })
}

test "with --drift, reboots and one-way messages still bound the clocks" with scenarios {
  with_tool(() => {
    write_file(
      "base.log",
      """
        t=100000 event=send id=m1
        t=100010 event=recv id=a1
        t=400000 event=recv id=a2

        """,
    )
    write_file(
      "amy.log",
      """
        t=60004 event=recv id=m1
        t=60006 event=send id=a1
        t=160006 battery=5
        t=1000 event=boot
        t=100000 battery=4
        t=2000 event=boot
        t=90000 event=send id=a2

        """,
    )
    write_file(
      "bob.log",
      """
        t=10000 battery=80
        t=20100 event=recv id=a1
        t=70100 battery=79
        t=70200 note="lo
        """,
    )
    expect run_command("--drift 1000 base.log amy.log bob.log") == CommandResult {
      stdout: """
        # Stretches. Merged times are in ms on the clock of base.log#1. The others may drift by 1000 ppm.
        stretch=base.log#1 lines=1-3 first_offset=0 last_offset=0 min=0 max=0 uncertainty=0
        stretch=amy.log#1 lines=1-3 first_offset=40000 last_offset=40000 min=39895 max=40104 uncertainty=105
        stretch=amy.log#2 lines=4-5 unplaced
        stretch=amy.log#3 lines=6-7 first_offset=304944 last_offset=304856 min=299711 max=310088 uncertainty=5145
        stretch=bob.log#1 lines=1-3 first_offset=79896 last_offset=79856 min=79851 max=unbounded uncertainty=unbounded

        # Merged log
        at=89896 uncertainty=unbounded stretch=bob.log#1 line=1 | t=10000 battery=80
        at=100000 uncertainty=0 stretch=base.log#1 line=1 | t=100000 event=send id=m1
        at=100004 uncertainty=5 stretch=amy.log#1 line=1 | t=60004 event=recv id=m1
        at=100006 uncertainty=5 stretch=amy.log#1 line=2 | t=60006 event=send id=a1
        at=100006 uncertainty=unbounded stretch=bob.log#1 line=2 | t=20100 event=recv id=a1
        at=100010 uncertainty=0 stretch=base.log#1 line=2 | t=100010 event=recv id=a1
        at=149956 uncertainty=unbounded stretch=bob.log#1 line=3 | t=70100 battery=79
        at=200006 uncertainty=105 stretch=amy.log#1 line=3 | t=160006 battery=5
        at=306944 uncertainty=5145 stretch=amy.log#3 line=6 | t=2000 event=boot
        at=394856 uncertainty=5145 stretch=amy.log#3 line=7 | t=90000 event=send id=a2
        at=400000 uncertainty=0 stretch=base.log#1 line=3 | t=400000 event=recv id=a2

        # Unplaced. No chain of messages joins these to the merged log.
        stretch=amy.log#2 line=4 | t=1000 event=boot
        stretch=amy.log#2 line=5 | t=100000 battery=4

        # Cut short. These last lines can't be read.
        log=bob.log line=4 | t=70200 note="lo

        """,
      stderr: cut_warning("bob.log:4"),
    }
  })
}

test "--drift is a whole number from 0 to 100000" with scenarios {
  with_tool(() => {
    write_round_trip()
    for ppm in ["0", "100000"] { expect run_command("--drift {ppm} a b").exit_code == 0 }
    for ppm in ["100001", "-1", "1.5", "1e3", "0x10", "20ppm", "''", "99999999999999999999", ""] {
      outcome = run_command("a b --drift {ppm}")
      expect outcome.exit_code == 2 and outcome.stdout == "" and outcome.stderr.contains("--drift")
    }
  })
}

test "the largest times don't overflow with the largest drift" with scenarios {
  with_tool(() => {
    most = Int.max_value()
    write_file("a", "t={most} event=send id=x\n")
    write_file("b", "t=0 event=recv id=x\nt={most}\nt=0 event=recv id=x\nt={most}\n")

    // That's 2.8 times the largest, since each of b's clocks may have run a tenth too fast.
    expect run_command("a b --drift 100000").stdout
      .ends_with("at=25825441703193372260 uncertainty=unbounded stretch=b#2 line=4 | t={most}\n")
  })
}

test "--zero counts time from a line" with scenarios {
  with_tool(() => {
    write_file("base.log", estop_base)
    write_file("amy.log", bumping_amy)
    expect run_command("--zero base.log:3 base.log amy.log") == CommandResult {
      stdout: """
        # Stretches. A line's merged time is t + offset, in ms on the clock of base.log#1.
        # Time 0 is line 3 of base.log#1.
        stretch=base.log#1 lines=1-4 offset=-75000 min=-75000 max=-75000 uncertainty=0
        stretch=amy.log#1 lines=1-4 offset=-35000 min=-35020 max=-34980 uncertainty=20

        # Merged log
        at=-35000 uncertainty=20 stretch=amy.log#1 line=1 | t=0 event=boot
        at=-15000 uncertainty=0 stretch=base.log#1 line=1 | t=60000 event=send id=job1
        at=-14980 uncertainty=20 stretch=amy.log#1 line=2 | t=20020 event=recv id=job1
        at=-14920 uncertainty=20 stretch=amy.log#1 line=3 | t=20080 event=send id=ack1
        at=-14900 uncertainty=0 stretch=base.log#1 line=2 | t=60100 event=recv id=ack1
        at=-300 uncertainty=20 stretch=amy.log#1 line=4 | t=34700 event=bump
        at=0 uncertainty=0 stretch=base.log#1 line=3 | t=75000 event=estop zone=A
        at=400 uncertainty=0 stretch=base.log#1 line=4 | t=75400 event=all_clear

        """,
    }
  })
}

test "--zero works with --reference, and the last one counts" with scenarios {
  with_tool(() => {
    write_file("base.log", estop_base)
    write_file(
      "amy.log",
      """
        t=5000 event=idle
        t=9000 event=fault

        # power cycled
        t=0 event=boot
        t=20020 event=recv id=job1
        t=20081 event=send id=ack1
        t=34700 event=bump

        """,
    )
    expect run_command("--zero base.log:1 --reference amy.log#2 --zero amy.log:8 base.log amy.log")
      == CommandResult {
        stdout: """
          # Stretches. A line's merged time is t + offset, in ms on the clock of amy.log#2.
          # Time 0 is line 8 of amy.log#2.
          stretch=base.log#1 lines=1-4 offset=-74700 min=-74719 max=-74680 uncertainty=20
          stretch=amy.log#1 lines=1-2 unplaced
          stretch=amy.log#2 lines=5-8 offset=-34700 min=-34700 max=-34700 uncertainty=0

          # Merged log
          at=-34700 uncertainty=0 stretch=amy.log#2 line=5 | t=0 event=boot
          at=-14700 uncertainty=20 stretch=base.log#1 line=1 | t=60000 event=send id=job1
          at=-14680 uncertainty=0 stretch=amy.log#2 line=6 | t=20020 event=recv id=job1
          at=-14619 uncertainty=0 stretch=amy.log#2 line=7 | t=20081 event=send id=ack1
          at=-14600 uncertainty=20 stretch=base.log#1 line=2 | t=60100 event=recv id=ack1
          at=0 uncertainty=0 stretch=amy.log#2 line=8 | t=34700 event=bump
          at=300 uncertainty=20 stretch=base.log#1 line=3 | t=75000 event=estop zone=A
          at=700 uncertainty=20 stretch=base.log#1 line=4 | t=75400 event=all_clear

          # Unplaced. No chain of messages joins these to the merged log.
          stretch=amy.log#1 line=1 | t=5000 event=idle
          stretch=amy.log#1 line=2 | t=9000 event=fault

          """,
      }
  })
}

test "--zero works with --drift" with scenarios {
  with_tool(() => {
    write_file(
      "base.log",
      """
        t=60000 event=send id=job1
        t=60100 event=recv id=ack1
        t=61000 event=send id=all
        t=175000 event=estop zone=A

        """,
    )
    write_file(
      "amy.log",
      "t=20020 event=recv id=job1\nt=20080 event=send id=ack1\nt=140080 event=bump\n",
    )
    write_file("bob.log", "t=3000 event=recv id=all\nt=3500 event=move\nt=3600 note=\"batt")
    expect run_command("--drift 100 --zero base.log:4 base.log amy.log bob.log") == CommandResult {
      stdout: """
        # Stretches. Merged times are in ms on the clock of base.log#1. The others may drift by 100 ppm.
        # Time 0 is line 4 of base.log#1.
        stretch=base.log#1 lines=1-4 first_offset=-175000 last_offset=-175000 min=-175000 max=-175000 uncertainty=0
        stretch=amy.log#1 lines=1-3 first_offset=-135000 last_offset=-135000 min=-135033 max=-134968 uncertainty=33
        stretch=bob.log#1 lines=1-2 first_offset=-117000 last_offset=-117000 min=-117001 max=unbounded uncertainty=unbounded

        # Merged log
        at=-115000 uncertainty=0 stretch=base.log#1 line=1 | t=60000 event=send id=job1
        at=-114980 uncertainty=21 stretch=amy.log#1 line=1 | t=20020 event=recv id=job1
        at=-114920 uncertainty=21 stretch=amy.log#1 line=2 | t=20080 event=send id=ack1
        at=-114900 uncertainty=0 stretch=base.log#1 line=2 | t=60100 event=recv id=ack1
        at=-114000 uncertainty=0 stretch=base.log#1 line=3 | t=61000 event=send id=all
        at=-114000 uncertainty=unbounded stretch=bob.log#1 line=1 | t=3000 event=recv id=all
        at=-113500 uncertainty=unbounded stretch=bob.log#1 line=2 | t=3500 event=move
        at=0 uncertainty=0 stretch=base.log#1 line=4 | t=175000 event=estop zone=A
        at=5080 uncertainty=33 stretch=amy.log#1 line=3 | t=140080 event=bump

        # Cut short. These last lines can't be read.
        log=bob.log line=3 | t=3600 note="batt

        """,
      stderr: cut_warning("bob.log:3"),
    }
  })
}

test "the log that --zero names may have colons" with scenarios {
  with_tool(() => {
    write_file("base.log", "t=5000 event=send id=a\nt=5010 event=recv id=b\nt=5900 event=estop\n")
    write_file(
      "amy 12:30.log",
      "t=1000 event=recv id=a\nt=1010 event=send id=b\nt=1500 event=bump\n",
    )
    expect run_command("--zero 'amy 12:30.log:3' base.log 'amy 12:30.log'") == CommandResult {
      stdout: """
        # Stretches. A line's merged time is t + offset, in ms on the clock of base.log#1.
        # Time 0 is line 3 of "amy 12:30.log#1".
        stretch=base.log#1 lines=1-3 offset=-5500 min=-5500 max=-5500 uncertainty=0
        stretch="amy 12:30.log#1" lines=1-3 offset=-1500 min=-1500 max=-1500 uncertainty=0

        # Merged log
        at=-500 uncertainty=0 stretch=base.log#1 line=1 | t=5000 event=send id=a
        at=-500 uncertainty=0 stretch="amy 12:30.log#1" line=1 | t=1000 event=recv id=a
        at=-490 uncertainty=0 stretch="amy 12:30.log#1" line=2 | t=1010 event=send id=b
        at=-490 uncertainty=0 stretch=base.log#1 line=2 | t=5010 event=recv id=b
        at=0 uncertainty=0 stretch="amy 12:30.log#1" line=3 | t=1500 event=bump
        at=400 uncertainty=0 stretch=base.log#1 line=3 | t=5900 event=estop

        """,
    }
  })
}

// Amy's bump may have come 20 ms either side of where the merged log puts it.
test "with --zero on a robot's line, its times are exact and the reference's aren't"
    with scenarios {
  with_tool(() => {
    write_file("base.log", estop_base)
    write_file("amy.log", bumping_amy)
    expect run_command("--zero amy.log:{each("4", "004")} base.log amy.log") == CommandResult {
      stdout: """
        # Stretches. A line's merged time is t + offset, in ms on the clock of base.log#1.
        # Time 0 is line 4 of amy.log#1.
        stretch=base.log#1 lines=1-4 offset=-74700 min=-74720 max=-74680 uncertainty=20
        stretch=amy.log#1 lines=1-4 offset=-34700 min=-34700 max=-34700 uncertainty=0

        # Merged log
        at=-34700 uncertainty=0 stretch=amy.log#1 line=1 | t=0 event=boot
        at=-14700 uncertainty=20 stretch=base.log#1 line=1 | t=60000 event=send id=job1
        at=-14680 uncertainty=0 stretch=amy.log#1 line=2 | t=20020 event=recv id=job1
        at=-14620 uncertainty=0 stretch=amy.log#1 line=3 | t=20080 event=send id=ack1
        at=-14600 uncertainty=20 stretch=base.log#1 line=2 | t=60100 event=recv id=ack1
        at=0 uncertainty=0 stretch=amy.log#1 line=4 | t=34700 event=bump
        at=300 uncertainty=20 stretch=base.log#1 line=3 | t=75000 event=estop zone=A
        at=700 uncertainty=20 stretch=base.log#1 line=4 | t=75400 event=all_clear

        """,
    }
  })
}

test "with --zero on a robot that only listened, the others are unbounded" with scenarios {
  with_tool(() => {
    write_round_trip()
    write_file("-c", "t=5 event=recv id=ping\nt=25 event=bump\n")
    expect run_command("--zero -c:2 -- a b -c") == CommandResult {
      stdout: """
        # Stretches. A line's merged time is t + offset, in ms on the clock of a#1.
        # Time 0 is line 2 of -c#1.
        stretch=a#1 lines=1-2 offset=-1020 min=unbounded max=-1020 uncertainty=unbounded
        stretch=b#1 lines=1-2 offset=-111 min=unbounded max=-111 uncertainty=unbounded
        stretch=-c#1 lines=1-2 offset=-25 min=-25 max=-25 uncertainty=0

        # Merged log
        at=-20 uncertainty=unbounded stretch=a#1 line=1 | t=1000 event=send id=ping
        at=-20 uncertainty=0 stretch=-c#1 line=1 | t=5 event=recv id=ping
        at=-1 uncertainty=unbounded stretch=b#1 line=1 | t=110 event=recv id=ping
        at=0 uncertainty=0 stretch=-c#1 line=2 | t=25 event=bump
        at=10 uncertainty=unbounded stretch=b#1 line=2 | t=121 event=send id=pong
        at=10 uncertainty=unbounded stretch=a#1 line=2 | t=1030 event=recv id=pong

        """,
    }
  })
}

test "--zero needs a given log's name, a colon and digits" with scenarios {
  with_tool(() => {
    write_round_trip()
    for value in ["amy.log#1", "a", "1", "a:", "a:+1", "a:-1", "a:1.0", "a:1:", "'a: 1'", "''"] {
      expect run_command("--zero {value} a b")
        == refusal("--zero: write LOG:LINE, with LINE in digits, as in amy.log:57")
    }

    for name in ["c", "./a", "a#1", "a:1", ""] {
      expect run_command("--zero {name}:1 a b") == refusal(
        "--zero: there's no log {name}. Write its name just as it is on the command line"
      )
    }

    expect run_command("--zero nonsense a b --zero a:1").exit_code == 0
    expect run_command("--help").stdout.contains("--zero LOG:LINE")
  })
}

test "a line that isn't merged can't be time 0, even if the logs contradict each other"
    with scenarios {
  with_tool(() => {
    write_file("base.log", estop_base)
    amy = each(hasty_amy, hasty_amy.replace("20170", "20080"))
    write_file("amy.log", "{amy}\nt=0 event=boot\nt=800 event=fault\nt=")
    drift = each("", " --drift 100")
    for (number, reason) in [
      ("0", "is before the log's first line, which is 1"),
      ("1", "is blank or a comment"),
      ("4", "is blank or a comment"),
      ("6", "is unplaced, so it has no merged time"),
      ("7", "is cut short, so it isn't merged"),
      ("8", "is past the log's end"),
      ("99999999999999999999", "is past the log's end"),
    ] {
      expect run_command("--zero amy.log:{number} base.log amy.log{drift}") == CommandResult {
        exit_code: 2,
        stderr: "{cut_warning("amy.log:7")}clock-align: --zero: amy.log:{number} {reason}\n",
      }
    }
  })
}

test "a valid --zero leaves a contradiction as it is" with scenarios {
  with_tool(() => {
    write_file("base.log", estop_base)
    write_file("amy.log", hasty_amy)
    expect run_command("--zero base.log:3 base.log amy.log") == contradicted("""
      # Contradiction. No offsets fit all of these, and they miss by 50 ms.
      # This message says that amy.log#1 started at least 39980 ms after base.log#1:
      stretch=base.log#1 line=1 | t=60000 event=send id=job1
      stretch=amy.log#1 line=2 | t=20020 event=recv id=job1
      # This message says that amy.log#1 started at most 39930 ms after base.log#1:
      stretch=amy.log#1 line=3 | t=20170 event=send id=ack1
      stretch=base.log#1 line=2 | t=60100 event=recv id=ack1

      # There may be other contradictions behind these.

      """)
  })
}

test "the largest times don't overflow when they count back from the last" with scenarios {
  with_tool(() => {
    most = Int.max_value()
    write_file("a", "t={most} event=send id=x\n")
    write_file("b", "t=0 event=recv id=x\nt={most}\nt=0 event=recv id=x\nt={most}\n")

    // That's twice the largest. With drift it's 1.9 times, as b#1 sits as close as it can to b#2.
    (drift, at) = each(("", "-18446744073709551614"), (" --drift 100000", "-17524406870024074033"))
    expect run_command("a b --zero b:4{drift}").stdout
      .contains("\nat={at} uncertainty=unbounded stretch=a#1 line=1 | ")
  })
}

test "a base station that rebooted is pinned by its message" with scenarios {
  with_tool(() => {
    write_file("base.log", "t=1000 event=send id=job\nt=0 event=boot\nt=500 event=send id=halt\n")
    write_file(
      "bob.log",
      "t=500 event=recv id=job\nt=3600500 event=recv id=halt\nt=3600600 event=collision\n",
    )
    expect run_command("base.log bob.log") == CommandResult {
      stdout: """
        # Stretches. A line's merged time is t + offset, in ms on the clock of base.log#1.
        stretch=base.log#1 lines=1-1 offset=0 min=0 max=0 uncertainty=0
        stretch=base.log#2 lines=2-3 offset=3600500 min=1000 max=unbounded uncertainty=unbounded
        stretch=bob.log#1 lines=1-3 offset=500 min=500 max=unbounded uncertainty=unbounded

        # Merged log
        at=1000 uncertainty=0 stretch=base.log#1 line=1 | t=1000 event=send id=job
        at=1000 uncertainty=unbounded stretch=bob.log#1 line=1 | t=500 event=recv id=job
        at=3600500 uncertainty=unbounded stretch=base.log#2 line=2 | t=0 event=boot
        at=3601000 uncertainty=unbounded stretch=base.log#2 line=3 | t=500 event=send id=halt
        at=3601000 uncertainty=unbounded stretch=bob.log#1 line=2 | t=3600500 event=recv id=halt
        at=3601100 uncertainty=unbounded stretch=bob.log#1 line=3 | t=3600600 event=collision

        """,
    }
  })
}

test "a listener that rebooted is pinned by its messages, from either stretch" with scenarios {
  with_tool(() => {
    write_file("base.log", "t=1000 event=send id=halt\nt=3601000 event=send id=go\n")
    write_file(
      "bob.log",
      "t=500 event=recv id=halt\nt=600 event=collision\nt=0 event=boot\nt=500 event=recv id=go\n",
    )
    expect run_command("--zero bob.log:2 base.log bob.log") == CommandResult {
      stdout: """
        # Stretches. A line's merged time is t + offset, in ms on the clock of base.log#1.
        # Time 0 is line 2 of bob.log#1.
        stretch=base.log#1 lines=1-2 offset=-1100 min=unbounded max=-1100 uncertainty=unbounded
        stretch=bob.log#1 lines=1-2 offset=-600 min=-600 max=-600 uncertainty=0
        stretch=bob.log#2 lines=3-4 offset=3599400 min=0 max=unbounded uncertainty=unbounded

        # Merged log
        at=-100 uncertainty=unbounded stretch=base.log#1 line=1 | t=1000 event=send id=halt
        at=-100 uncertainty=0 stretch=bob.log#1 line=1 | t=500 event=recv id=halt
        at=0 uncertainty=0 stretch=bob.log#1 line=2 | t=600 event=collision
        at=3599400 uncertainty=unbounded stretch=bob.log#2 line=3 | t=0 event=boot
        at=3599900 uncertainty=unbounded stretch=base.log#1 line=2 | t=3601000 event=send id=go
        at=3599900 uncertainty=unbounded stretch=bob.log#2 line=4 | t=500 event=recv id=go

        """,
    }

    expect run_command("--drift 50 --zero bob.log:4 base.log bob.log") == CommandResult {
      stdout: """
        # Stretches. Merged times are in ms on the clock of base.log#1. The others may drift by 50 ppm.
        # Time 0 is line 4 of bob.log#2.
        stretch=base.log#1 lines=1-2 first_offset=-3601000 last_offset=-3601000 min=unbounded max=-3601000 uncertainty=unbounded
        stretch=bob.log#1 lines=1-2 first_offset=-3600500 last_offset=-3600500 min=unbounded max=-1099 uncertainty=unbounded
        stretch=bob.log#2 lines=3-4 first_offset=-500 last_offset=-500 min=-501 max=-499 uncertainty=1

        # Merged log
        at=-3600000 uncertainty=unbounded stretch=base.log#1 line=1 | t=1000 event=send id=halt
        at=-3600000 uncertainty=unbounded stretch=bob.log#1 line=1 | t=500 event=recv id=halt
        at=-3599900 uncertainty=unbounded stretch=bob.log#1 line=2 | t=600 event=collision
        at=-500 uncertainty=1 stretch=bob.log#2 line=3 | t=0 event=boot
        at=0 uncertainty=unbounded stretch=base.log#1 line=2 | t=3601000 event=send id=go
        at=0 uncertainty=0 stretch=bob.log#2 line=4 | t=500 event=recv id=go

        """,
    }

    expect run_command("--reference bob.log#2 base.log bob.log").stdout
      .contains("stretch=bob.log#1 lines=1-2 offset=-3600000 ")
  })
}

test "the largest group is merged, even if the base station isn't in it" with scenarios {
  with_tool(() => {
    write_file("base.log", "t=1000 event=send id=charge\n")
    write_file("dock.log", "t=50 event=recv id=charge\n")
    write_file("amy.log", "t=9000 event=send id=a\nt=9030 event=recv id=b\n")
    write_file(
      "bob.log",
      "# bob\r\nt=4010 event=recv id=a\r\nt=4020 event=send id=b\r\n"
        + "t=5000 event=send id=c\r\nt=5051 event=recv id=d\r\n",
    )
    write_file("cal.log", "t=120 event=recv id=c\nt=130 event=send id=d\n")
    expect run_command("base.log dock.log amy.log bob.log cal.log") == CommandResult {
      stdout: """
        # Stretches. A line's merged time is t + offset, in ms on the clock of amy.log#1.
        stretch=base.log#1 lines=1-1 unplaced
        stretch=dock.log#1 lines=1-1 unplaced
        stretch=amy.log#1 lines=1-2 offset=0 min=0 max=0 uncertainty=0
        stretch=bob.log#1 lines=2-5 offset=5000 min=4990 max=5010 uncertainty=10
        stretch=cal.log#1 lines=1-2 offset=9900 min=9870 max=9931 uncertainty=31

        # Merged log
        at=9000 uncertainty=0 stretch=amy.log#1 line=1 | t=9000 event=send id=a
        at=9010 uncertainty=10 stretch=bob.log#1 line=2 | t=4010 event=recv id=a
        at=9020 uncertainty=10 stretch=bob.log#1 line=3 | t=4020 event=send id=b
        at=9030 uncertainty=0 stretch=amy.log#1 line=2 | t=9030 event=recv id=b
        at=10000 uncertainty=10 stretch=bob.log#1 line=4 | t=5000 event=send id=c
        at=10020 uncertainty=31 stretch=cal.log#1 line=1 | t=120 event=recv id=c
        at=10030 uncertainty=31 stretch=cal.log#1 line=2 | t=130 event=send id=d
        at=10051 uncertainty=10 stretch=bob.log#1 line=5 | t=5051 event=recv id=d

        # Unplaced. No chain of messages joins these to the merged log.
        stretch=base.log#1 line=1 | t=1000 event=send id=charge
        stretch=dock.log#1 line=1 | t=50 event=recv id=charge

        """,
    }
  })
}

test "a reboot limits a listener's offset, even through an unplaced stretch" with scenarios {
  with_tool(() => {
    write_file("base.log", "t=1000 event=send id=x\nt=1100 event=send id=y\n")
    write_file(
      "bob.log",
      "t=10 event=recv id=x\nt=40 event=recv id=z\n"
        + "t=0 event=boot\nt=5000 battery=9\nt=10 event=recv id=y\n",
    )
    write_file("cal.log", "t=700 event=send id=z\nt=900 event=bump\n")
    expect run_command("base.log bob.log cal.log") == CommandResult {
      stdout: """
        # Stretches. A line's merged time is t + offset, in ms on the clock of base.log#1.
        stretch=base.log#1 lines=1-2 offset=0 min=0 max=0 uncertainty=0
        stretch=bob.log#1 lines=1-2 offset=990 min=990 max=unbounded uncertainty=unbounded
        stretch=bob.log#2 lines=3-4 unplaced
        stretch=bob.log#3 lines=5-5 offset=6030 min=6030 max=unbounded uncertainty=unbounded
        stretch=cal.log#1 lines=1-2 offset=330 min=unbounded max=unbounded uncertainty=unbounded

        # Merged log
        at=1000 uncertainty=0 stretch=base.log#1 line=1 | t=1000 event=send id=x
        at=1000 uncertainty=unbounded stretch=bob.log#1 line=1 | t=10 event=recv id=x
        at=1030 uncertainty=unbounded stretch=cal.log#1 line=1 | t=700 event=send id=z
        at=1030 uncertainty=unbounded stretch=bob.log#1 line=2 | t=40 event=recv id=z
        at=1100 uncertainty=0 stretch=base.log#1 line=2 | t=1100 event=send id=y
        at=1230 uncertainty=unbounded stretch=cal.log#1 line=2 | t=900 event=bump
        at=6040 uncertainty=unbounded stretch=bob.log#3 line=5 | t=10 event=recv id=y

        # Unplaced. No chain of messages joins these to the merged log.
        stretch=bob.log#2 line=3 | t=0 event=boot
        stretch=bob.log#2 line=4 | t=5000 battery=9

        """,
    }
  })
}

test "a stretch that only a reboot joins to the others can't be the reference" with scenarios {
  with_tool(() => {
    write_file("base.log", "t=9000 event=recv id=a\n")
    write_file("amy.log", "t=800 event=send id=a\nt=0 event=boot\n")
    expect run_command("--reference amy.log#2 base.log amy.log")
      == refusal("--reference: amy.log#2 exchanged no message with another stretch")
  })
}
