// Lines that are read, and lines that stop the run.
import server/scenarios { CommandResult, run_command, write_file }
import ./fixtures {
  amy_log, base_log, cut_warning, merged_reply, one_reply, out_of_order, refusal, two_requests,
  with_tool, write_round_trip,
}

test "a comment inside a stretch counts toward its line numbers" with scenarios {
  with_tool(() => {
    write_round_trip()
    write_file("b", "t=110 event=recv id=ping\n# note\n\nt=121 event=send id=pong\n# end\n")
    output = run_command("a b").stdout
    expect output.contains("\nstretch=b#1 lines=1-4 ")
    expect output.contains(" stretch=b#1 line=4 | t=121 event=send id=pong\n")
  })
}

test "a log with no lines gets a warning, and the others are merged" with scenarios {
  with_tool(() => {
    write_file("base.log", two_requests)
    write_file("amy.log", one_reply)
    write_file("bob.log", "t=10000 battery=80\nt=9899 battery=79\nt=9898 event=boot\n")
    write_file("cal.log", each("# nothing yet\n\n", "", "\u{feff}", " \r\n# no LF"))
    expect run_command("base.log amy.log bob.log cal.log") == CommandResult {
      stdout: """
        # Stretches. A line's merged time is t + offset, in ms on the clock of base.log#1.
        stretch=base.log#1 lines=1-3 offset=0 min=0 max=0 uncertainty=0
        stretch=amy.log#1 lines=1-2 offset=40000 min=39996 max=40004 uncertainty=4
        stretch=bob.log#1 lines=1-1 unplaced
        stretch=bob.log#2 lines=2-2 unplaced
        stretch=bob.log#3 lines=3-3 unplaced

        {merged_reply}

        # Unplaced. No chain of messages joins these to the merged log.
        stretch=bob.log#1 line=1 | t=10000 battery=80
        stretch=bob.log#2 line=2 | t=9899 battery=79
        stretch=bob.log#3 line=3 | t=9898 event=boot

        """,
      stderr: "clock-align: warning: cal.log has no lines\n",
    }
  })
}

test "a line that follows a bare CR isn't lost in the one before it" with scenarios {
  with_tool(() => {
    write_round_trip()
    write_file("b", "# robot b\rt=110 event=recv id=ping\rt=121 event=send id=pong\r")
    expect run_command("a b")
      == refusal("b:1: the comment goes on after a CR. Lines must end with LF or CR LF")
  })
}

test "a line that follows a bare CR doesn't take the time of the one before it" with scenarios {
  with_tool(() => {
    write_round_trip()
    write_file("b", "t=110 event=recv id=ping\nt=111 battery=80\rt=121 event=send id=pong\n")
    expect run_command("a b") == refusal("b:2: the line has t=, event= or id= twice")
  })
}

test "a line that's slightly out of order isn't taken for a reboot" with scenarios {
  with_tool(() => {
    write_file("base.log", two_requests)
    write_file("amy.log", "{one_reply}t=60005 battery=80\nt=60505 event=recv id=m2\n")
    expect run_command("base.log amy.log") == out_of_order("amy.log:3")
  })
}

test "a cut line that ran into the next startup's isn't taken for its boot line" with scenarios {
  with_tool(() => {
    exchange = "t=20020 event=recv id=a\nt=20030 event=send id=b\n"
    startup = "t=0 event=boot\nt=5020 event=recv id=c\n"
    write_file(
      "base.log",
      "t=60000 event=send id=a\nt=60050 event=recv id=b\nt=70000 event=send id=c\n",
    )
    write_file("amy.log", "{exchange}t=20900 battery=lo{startup}")
    expect run_command("base.log amy.log")
      == refusal("amy.log:3: t= steps back after this event=boot, so it may be two lines joined")

    write_file("amy.log", "{exchange}t=20900 battery=lo\n{startup}")
    expect run_command("base.log amy.log").stdout.contains("#2 lines=4-5 offset=64980 min=64980 ")
  })
}

test "a backslash before a closing quote doesn't hide a receipt" with scenarios {
  with_tool(() => {
    line = `t=7990 dir="C:\maps\" event=recv id=halt note="ok"`
    write_file("base.log", "t=1000 event=send id=a\nt=9000 event=send id=halt\n")
    write_file("amy.log", "t=10 event=recv id=a\n{line}\n")
    expect run_command("base.log amy.log") == refusal(
      "amy.log:2: a backslash escapes a quote, and no space follows the quote that closes the value"
    )

    write_file("amy.log", "t=10 event=recv id=a\n{line}")
    outcome = run_command("base.log amy.log")
    expect outcome.exit_code == 0 and outcome.stderr == cut_warning("amy.log:2")
    expect outcome.stdout.ends_with("\nlog=amy.log line=2 | {line}\n")
  })
}

test "escapes are read, and a last line that breaks their rule is cut short" with scenarios {
  with_tool(() => {
    amy = [
      "t=500 event=boot",
      "t=510 event=boot",
      "t=300 event=boot",
      `t=300 note="say \"hi\"" data={"k": "a\"b", "n": 1} msg="ok",`,
      `t=20020 dir="C:\\maps\\" event=recv id=a note="ok"`,
      `t=20030 event=send id=b note="a \"b\""`,
      `t=20900 dir="C:\maps\" note="o`,
    ]
    write_file(
      "base.log",
      "t=60000 event=send id=a\nt=60050 event=recv id=b\nt=70000 event=send id=c\n",
    )
    write_file("amy.log", amy.join("\n"))
    expect run_command("base.log amy.log") == CommandResult {
      stdout: """
        # Stretches. A line's merged time is t + offset, in ms on the clock of base.log#1.
        stretch=base.log#1 lines=1-3 offset=0 min=0 max=0 uncertainty=0
        stretch=amy.log#1 lines=1-1 unplaced
        stretch=amy.log#2 lines=2-2 unplaced
        stretch=amy.log#3 lines=3-6 offset=40000 min=39980 max=40020 uncertainty=20

        # Merged log
        at=40300 uncertainty=20 stretch=amy.log#3 line=3 | t=300 event=boot
        at=40300 uncertainty=20 stretch=amy.log#3 line=4 | {amy[3]}
        at=60000 uncertainty=0 stretch=base.log#1 line=1 | t=60000 event=send id=a
        at=60020 uncertainty=20 stretch=amy.log#3 line=5 | {amy[4]}
        at=60030 uncertainty=20 stretch=amy.log#3 line=6 | {amy[5]}
        at=60050 uncertainty=0 stretch=base.log#1 line=2 | t=60050 event=recv id=b
        at=70000 uncertainty=0 stretch=base.log#1 line=3 | t=70000 event=send id=c

        # Unplaced. No chain of messages joins these to the merged log.
        stretch=amy.log#1 line=1 | t=500 event=boot
        stretch=amy.log#2 line=2 | t=510 event=boot

        # Cut short. These last lines can't be read.
        log=amy.log line=7 | {amy[6]}

        """,
      stderr: cut_warning("amy.log:7"),
    }
  })
}

test "of several bad lines of any kind, the first is named" with scenarios {
  with_tool(() => {
    write_file("base.log", two_requests)
    write_file("bob.log", "t=10000 battery=80\n# a comment\nt=9900 battery=79\nno time here\n")
    write_file("cal.log", "t=10000\nno time here\nt=9900\n")
    expect run_command("base.log bob.log") == out_of_order("bob.log:3")
    expect run_command("bob.log cal.log") == out_of_order("bob.log:3")
    expect run_command("cal.log bob.log") == refusal("cal.log:2: the line has no t=")
  })
}

// Changes one byte of a log, or cuts the log short there, as a flat battery might.
test "a damaged log is merged whole, or else the reason is given" (position: u16, new_byte: u8?)
    with scenarios {
  var damaged = copy amy_log
  at = Int(position) % damaged.size
  if new_byte is some(byte) { damaged[at] = byte } else { damaged.truncate(at) }
  with_tool(() => {
    write_file("base.log", base_log)
    write_file("amy.log", damaged)
    outcome = run_command("base.log amy.log")
    match outcome.exit_code {
      0 => {
        kept = damaged.split('\n').filter(line => line.trim().first() is some(c) and c != '#')
        printed = outcome.stdout.lines().filter(line => line.contains(" line="))
        expect printed.count(line => line.contains("stretch=amy.log#"))
            + printed.count(line => line.starts_with("log=amy.log "))
          == kept.size
      }
      1 => expect outcome.stdout.starts_with("# Contradiction.")
      else => expect outcome.exit_code == 2 and outcome.stderr.starts_with("clock-align: amy.log:")
    }
  })
}
