// Puts the lines of all the logs in one order.
import graph
import ./bounds { Offset }
import ./links { Link }
import ./messages { Message }
import ./trial { Line }

// Each link ends at or before the line where the next starts, and the last leads back to the first.
pub data Circle { links: List<Link> }

pub fn merged_time(line: Line, offsets: [Offset]) -> Offset { line.time + offsets[line.stretch] }

// Returns the lines' indexes in order of merged time. Times alone can't order the lines of one
// millisecond, so this starts from an order that has every cause first, and keeps it at a tie.
pub fn by_time(lines: [Line], messages: [Message], offsets: [Offset]) -> List<Size> {
  var order = causes_first(lines, messages)
  order.sort_by(at => merged_time(lines[at], offsets))
  order
}

// Orders each line after the one above it in its log, and each receipt after its send.
fn causes_first(lines: [Line], messages: [Message]) -> List<Size> {
  var causes = List<(Int, Int)>()
  for at in 1..lines.size {
    if lines[at - 1].log == lines[at].log { causes.push((at, at - 1)) }
  }

  for message in messages { causes.push((message.receive, message.send)) }

  network = graph.Graph.from_edges(lines.size, causes)
    else panic("a trial that fits in memory has fewer than 2^30 lines and messages")
  order = network.reverse_toposort() catch cycle { fail circle_of(lines, cycle.nodes.reversed()) }
  order.map(at => Size(at))
}

// Leaves out the steps that only go down a stretch.
fn circle_of(lines: [Line], path: [u32]) -> Circle {
  var links = List<Link>()
  for step, start in path {
    before = Size(start)
    after = Size(path[(step + 1) % path.size])
    if after != before + 1 or lines[before].log != lines[after].log {
      links.push(Link { kind: :message, before, after })
    } else if lines[before].stretch != lines[after].stretch {
      links.push(Link { kind: :reboot, before, after })
    }
  }

  Circle { links }
}
