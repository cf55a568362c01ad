// Finds which stretches are joined by chains of messages, in either direction.
import graph
import ./messages { Message }
import ./trial { Line, Trial }

part proofs/groups

// Whether a line of stretch a sent a message that a line of stretch b received.
pub spec fn has_sent_to(lines: [Line], messages: [Message], a: Int, b: Int) -> Bool {
  any message in messages {
    message.send < lines.size
      and message.receive < lines.size
      and lines[message.send].stretch == a
      and lines[message.receive].stretch == b
  }
}

// Stretches, each of which exchanged a message with the next.
pub spec data Chain { stretches: List<Int> }

pub spec fn Chain.leads(self, lines: [Line], messages: [Message], from: Int, to: Int) -> Bool {
  @stretches.size > 0
    and @stretches[0] == from
    and @stretches[@stretches.size - 1] == to
    and every at in 1..@stretches.size {
      has_sent_to(lines, messages, @stretches[at - 1], @stretches[at])
        or has_sent_to(lines, messages, @stretches[at], @stretches[at - 1])
    }
}

// Every stretch has a chain to itself, with no messages.
pub spec fn has_chain(lines: [Line], messages: [Message], from: Int, to: Int) -> Bool {
  opaque

  any chain: Chain { chain.leads(lines, messages, from, to) }
}

// Whether the stretch exchanged a message with any other.
pub spec fn has_partner(lines: [Line], messages: [Message], stretch: Int) -> Bool {
  any message in messages {
    lines.get(message.send) is some(send)
      and lines.get(message.receive) is some(receive)
      and send.stretch != receive.stretch
      and (send.stretch == stretch or receive.stretch == stretch)
  }
}

// The number of stretches that chains join to this one, counting itself.
pub spec fn group_size(trial: Trial, messages: [Message], stretch: Int) -> Int {
  range_list(0, trial.stretches.size)
    .count(other => has_chain(trial.lines, messages, stretch, other))
}

// `labels` has the first stretch of each stretch's group, and `sizes` counts each label.
pub type Groups { pub readonly labels: List<Size>, sizes: List<Size> }
  claim @sizes.size == @labels.size
  claim every label in @labels { label < @labels.size }
  claim every label, size in @sizes { size == @labels.count(each => each == label) }

pub fn Groups.of(trial: Trial, messages: [Message]) -> Groups {
  claim result.labels.size == trial.stretches.size
  claim every a in 0..trial.stretches.size {
    every b in 0..trial.stretches.size {
      (result.labels[a] == result.labels[b]) == has_chain(trial.lines, messages, a, b)
    }
  }

  claim every at in 0..trial.stretches.size {
    result.size_of(at) == group_size(trial, messages, at)
  }

  claim every at in 0..trial.stretches.size {
    (result.size_of(at) > 1) == has_partner(trial.lines, messages, at)
  }

  claim every message in messages {
    trial.lines.get(message.send) is some(send)
      and trial.lines.get(message.receive) is some(receive)
      and result.labels[send.stretch] == result.labels[receive.stretch]
  }

  labels = labels_of(trial.lines, messages, trial.stretches.size)
  var sizes = List<Size>.filled(labels.size, 0)
  for at, label in labels {
    invariant every group, size in sizes { size == labels[..at].count(each => each == group) }

    sizes[label] += 1
  }

  prove every at in 0..labels.size {
    sizes[labels[at]] == group_size(trial, messages, at)
      and (sizes[labels[at]] > 1) == has_partner(trial.lines, messages, at)
  } by {
    labels_count_groups(trial, messages, labels, at)
  }

  Groups { labels, sizes }
}

fn labels_of(lines: [Line], messages: [Message], count: Size) -> List<Size> {
  proved require every line in lines { line.stretch < count }
  claim result.size == count
  claim every label in result { label < count }
  claim every a in 0..count {
    every b in 0..count { (result[a] == result[b]) == has_chain(lines, messages, a, b) }
  }

  var sets = graph.UnionFind.new()
  for at, message in messages {
    invariant every stretch in 0..count {
      has_chain(lines, messages, stretch, sets.smallest_in_set(stretch))
    }

    invariant every seen in messages[..at] {
      seen.send < lines.size
        and seen.receive < lines.size
        and sets.smallest_in_set(lines[seen.send].stretch)
          == sets.smallest_in_set(lines[seen.receive].stretch)
    }

    sender = lines[message.send].stretch
    receiver = lines[message.receive].stretch
    prove has_sent_to(lines, messages, sender, receiver)
    _ = sets.union(sender, receiver)
  }

  labels = sets.labels(count)
  prove every a in 0..count {
    every b in 0..count {
      if has_chain(lines, messages, a, b) { labels[a] == labels[b] }
    }
  } by {
    chains_keep_labels(lines, messages, labels, a, b)
  }

  labels
}

pub fn Groups.are_joined(self, a: Size, b: Size) -> Bool { @labels[a] == @labels[b] }

pub spec fn Groups.size_of(self, stretch: Int) -> Int {
  label = @labels.get(stretch) else return 0
  @sizes[label]
}

pub fn Groups.is_alone(self, stretch: Size) -> Bool {
  claim stretch < @labels.size and result == (@size_of(stretch) <= 1)

  @sizes[@labels[stretch]] == 1
}

// The first stretch of the largest group, or none if every stretch is alone. Simply taking the
// first stretch would leave everything unplaced if it had rebooted before its first message.
pub fn Groups.best_reference(self) -> Size? {
  claim (result is none) == every at in 0..@labels.size { @size_of(at) <= 1 }
  claim if result is some(best) {
    best < @labels.size
      and (every at in 0..best { @size_of(at) < @size_of(best) })
      and every at in best..@labels.size { @size_of(at) <= @size_of(best) }
  }

  largest = try @sizes.max()
  if largest == 1 { return none }
  @labels.find_where(group => @sizes[group] == largest)
}
