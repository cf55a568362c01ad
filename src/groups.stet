// Finds which stretches are joined by chains of messages, in either direction.
import graph
import ./messages { Message }
import ./trial { Trial }

// `labels` has each stretch's group, and `sizes` has each group's number of stretches.
pub type Groups { labels: List<u32>, sizes: List<Size> }

pub fn Groups.of(trial: Trial, messages: [Message]) -> Groups {
  pairs = messages.map(
    each => (Int(trial.lines[each.send].stretch), Int(trial.lines[each.receive].stretch))
  )
  network = graph.Graph.from_edges(trial.stretches.size, pairs)
    else panic("a trial that fits in memory has fewer than 2^30 lines")
  components = network.connected_components()
  sizes = List<Size>.filled_by(components.count, group => components.members(group).size)
  Groups { labels: components.labels, sizes }
}

pub fn Groups.are_joined(self, a: Size, b: Size) -> Bool { @labels[a] == @labels[b] }

pub fn Groups.is_alone(self, stretch: Size) -> Bool { @sizes[@labels[stretch]] == 1 }

// The first stretch of the largest group, or none if every stretch is alone. Simply taking the
// first stretch would leave everything unplaced if it had rebooted before its first message.
pub fn Groups.best_reference(self) -> Size? {
  largest = try @sizes.max()
  if largest == 1 { return none }
  @labels.find_where(group => @sizes[group] == largest)
}
