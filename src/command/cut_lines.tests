// Logs whose last lines are cut short.
import server/scenarios { CommandResult, run_command, write_file }
import ./fixtures {
  amy_log, base_log, bob_log, cut_warning, merged_reply, one_reply, out_of_order, refusal,
  two_requests, with_tool,
}

fn run_with_amy(contents: [u8]) -> CommandResult {
  write_file("amy.log", contents)
  run_command("base.log amy.log bob.log")
}

test "a log that's cut short in a quote is still merged" with scenarios {
  with_tool(() => {
    write_file("base.log", two_requests)
    write_file("amy.log", one_reply + `t=60900 event=fault note="battery lo`)
    expect run_command("base.log amy.log") == CommandResult {
      stdout: """
        # Stretches. A line's merged time is t + offset, in ms on the clock of base.log#1.
        stretch=base.log#1 lines=1-3 offset=0 min=0 max=0 uncertainty=0
        stretch=amy.log#1 lines=1-2 offset=40000 min=39996 max=40004 uncertainty=4

        {merged_reply}

        # Cut short. These last lines can't be read.
        log=amy.log line=3 | t=60900 event=fault note="battery lo

        """,
      stderr: cut_warning("amy.log:3"),
    }
  })
}

test "lines that are cut short come last, and one that can be read is believed" with scenarios {
  with_tool(() => {
    write_file("base.log", "{two_requests}t=100600 event=recv id=")
    write_file("amy.log", "{one_reply}t=0 event=boot\nt=40 battery=12")
    write_file("bob 2.log", "t=")
    expect run_command("base.log amy.log 'bob 2.log'") == CommandResult {
      stdout: """
        # Stretches. A line's merged time is t + offset, in ms on the clock of base.log#1.
        stretch=base.log#1 lines=1-3 offset=0 min=0 max=0 uncertainty=0
        stretch=amy.log#1 lines=1-2 offset=40000 min=39996 max=40004 uncertainty=4
        stretch=amy.log#2 lines=3-4 unplaced

        {merged_reply}

        # Unplaced. No chain of messages joins these to the merged log.
        stretch=amy.log#2 line=3 | t=0 event=boot
        stretch=amy.log#2 line=4 | t=40 battery=12

        # Cut short. These last lines can't be read.
        log=base.log line=4 | t=100600 event=recv id=
        log="bob 2.log" line=1 | t=

        """,
      stderr: cut_warning("base.log:4") + cut_warning("bob 2.log:1"),
    }
  })
}

test "a bad last line stops the run if it has a CR or an LF, or is out of order" with scenarios {
  with_tool(() => {
    write_file("base.log", two_requests)
    ending = each("\n", "\r", "\r\n")
    write_file("amy.log", "{one_reply}t=60900 event=fault note=\"battery lo{ending}")
    expect run_command("base.log amy.log") == refusal("amy.log:3: a quote isn't closed")
    write_file("amy.log", "t=60004 event=recv id=m1\rt=60006 event=send id=a1")
    expect run_command("base.log amy.log")
      == refusal("amy.log:1: the line has t=, event= or id= twice")
    write_file("amy.log", "{one_reply}t=60005")
    expect run_command("base.log amy.log") == out_of_order("amy.log:3")
  })
}

// A line can't be read if it's refused even with its LF. No cut leaves one of these out of order.
test "wherever a log is cut, its last line is believed, or else changes nothing" with scenarios {
  with_tool(() => {
    write_file("base.log", base_log)
    write_file("bob.log", bob_log)
    for size in 0..amy_log.size {
      left = amy_log[..size]
      outcome = run_with_amy(left)
      with_lf = run_with_amy(concat([left, "\n"]))
      if with_lf.exit_code != 2 {
        expect outcome == with_lf
        continue
      }

      rows = left.split('\n').list()
      stump = rows[rows.size - 1]
      without = run_with_amy(left[..size - stump.size])
      expect outcome.exit_code == 0 and outcome.stderr.contains(cut_warning("amy.log:{rows.size}"))
      expect outcome.stdout
        == "{without.stdout}\n# Cut short. These last lines can't be read.\n"
          + "log=amy.log line={rows.size} | {stump.utf8_lossy()}\n"
    }
  })
}
