// Acts out a small trial, step by step. It writes the robots' logs, and knows what really happened.

pub const robot_count = 3

// Each log starts with lines that aren't printed, but still count toward the line numbers.
pub const preambles: List<List<Text>> = [[], ["# t=9 event=boot"], ["", " #"]]

// Last lines that can't be read. Most would change the result if they were believed.
pub const stumps: List<Text> = [
  "t=",
  "event=boot",
  "t=0 event=send id=",
  `t=0 event=boot note="`,
  `t=0 event=recv id=m0 note="lo`,
  `t=9000 event=send id=m0 note="lo`,
]

pub type Stump = Int where 0 <= it < stumps.size
pub type Robot = Int where 0 <= it < robot_count
pub type Pause = Int where 0 <= it <= 5

pub type Step =
  | wait(Pause)
  | idle  // a long wait
  | note(Robot)
  | send(Robot)
  | receive(Robot, age: Pause)  // one of the last few messages
  | retry(Robot, age: Pause)    // one of the last few that it has sent since it started up
  | reuse(Robot, age: Pause)    // it sends one of the last few identifiers, whoever sent that
  | reboot(Robot, Pause, is_marked: Bool)
  | wander(Robot, is_fast: Bool)  // ten ms pass, and the clock gains or loses one
  | jump(Robot, Pause)            // a fault: the clock skips ahead
  | foresee(Robot)                // a fault: it receives the next message to be sent
  | slip(Robot, Pause)            // a fault: a line is stamped a little earlier than the one above
  | cut(Robot, Stump)             // its log will end in the middle of a line

pub data Row { robot: Robot, number: Int, stretch: Size, time: Int, true_time: Int, text: Text }
pub data TrueStretch { robot: Robot, name: Text, start: Int }

pub data World {
  now: Int = 0,
  rows: List<Row> = [],
  stretches: List<TrueStretch> = [],
  sends: List<Size> = [],  // the row of each message's first try
  resends: List<(Size, Size)> = [],  // a message and a row
  receipts: List<(Size, Size)> = [],  // a message and a row
  out_of_order: List<Size> = [],  // rows
  lone_boots: List<Size> = [],  // the rows of boot lines that come just before an unmarked reboot
  last_stumps: List<Stump?> = List.filled(robot_count, none),  // for each robot
  clock_starts: List<Int> = [-7, -3, 0],
  is_honest: Bool = true,
  is_steady: Bool = true,  // no clock has gained or lost
}

fn World.write(edit self, robot: Robot, rest: Str, is_startup: Bool = false) {
  own = @rows.filter(row => row.robot == robot)
  if is_startup
      and rest != " event=boot"
      and @rows.find_last_where(row => row.robot == robot) is some(above)
      and @rows[above].text.ends_with(" event=boot") {
    @lone_boots.push(above)
  }

  if is_startup or own.is_empty() {
    name = "r{robot}#{@stretches.count(each => each.robot == robot) + 1}"
    @stretches.push(TrueStretch { robot, name, start: @clock_starts[robot] })
  }

  stretch = @stretches.find_last_where(each => each.robot == robot) else panic("it has started")
  time = @now - @clock_starts[robot]
  number = preambles[robot].size + own.size + 1
  @rows.push(Row { robot, number, stretch, time, true_time: @now, text: "t={time}{rest}" })
}

fn World.receive(edit self, robot: Robot, message: Size) {
  @receipts.push((message, @rows.size))
  @write(robot, " event=recv id=m{message}")
}

fn World.send_again(edit self, robot: Robot, message: Size) {
  @resends.push((message, @rows.size))
  @write(robot, " event=send id=m{message}")
}

// A slip of more than a hundredth passes for a reboot.
fn World.slip(edit self, robot: Robot, ms: Int) {
  above = @rows.last_where(row => row.robot == robot)?.time else return
  if ms > above { return }

  is_slight = ms * 100 <= above
  if is_slight { @out_of_order.push(@rows.size) }
  @clock_starts[robot] = @now - (above - ms)
  @is_honest = false
  @write(robot, " note=late", not is_slight)
}

pub fn World.act(edit self, step: Step) {
  match step {
    :wait(pause) => @now += pause
    :idle => @now += 100
    :note(robot) => @write(robot, " note=hello")
    :send(robot) => {
      @write(robot, " event=send id=m{@sends.size}")
      @sends.push(@rows.size - 1)
    }
    :receive(robot, age) => if not @sends.is_empty() {
      @receive(robot, @sends.size - 1 - age % @sends.size)
    }
    :retry(robot, age) => {
      current = @stretches.find_last_where(each => each.robot == robot)
      own = List<Size>
        .filled_by(@sends.size, message => message)
        .filter(message => @rows[@sends[message]].stretch == current)
      if not own.is_empty() { @send_again(robot, own[own.size - 1 - age % own.size]) }
    }
    :reuse(robot, age) => if not @sends.is_empty() {
      @send_again(robot, @sends.size - 1 - age % @sends.size)
    }
    :reboot(robot, pause, is_marked) => {
      steps_back = @rows.last_where(row => row.robot == robot) is some(last) and pause < last.time
      @clock_starts[robot] = @now
      @now += pause
      @write(robot, if is_marked or not steps_back { " event=boot" } else { "" }, true)
    }
    :jump(robot, pause) => {
      @clock_starts[robot] -= pause
      @is_steady = false
    }
    :wander(robot, is_fast) => {
      @now += 10
      @clock_starts[robot] += if is_fast { -1 } else { 1 }
      @is_steady = false
    }
    :foresee(robot) => {
      @receive(robot, @sends.size)
      @is_honest = false
    }
    :slip(robot, pause) => @slip(robot, pause + 1)
    :cut(robot, stump) => @last_stumps[robot] = stump
  }
}

// The rows of each send and its receipt.
pub fn World.messages(self) -> List<(Size, Size)> {
  @receipts.filter_map(((message, row)) => @sends.get(message).map(send => (send, row)))
}

// The lines of the robot's file.
pub fn World.log(self, robot: Robot) -> List<Text> {
  var lines = preambles[robot] + @rows.filter(row => row.robot == robot).map(row => row.text)
  if @last_stumps[robot] is some(stump) { lines.push(stumps[stump]) }
  lines
}

pub fn World.place(self, row: Size) -> Text { "r{@rows[row].robot}:{@rows[row].number}" }

// The row that a printed line quotes.
pub fn World.row_of(self, line: Str) -> Size {
  @rows.find_where(
    row => line.ends_with("stretch={@stretches[row.stretch].name} line={row.number} | {row.text}")
  ) else panic("no log has the line {line}")
}
