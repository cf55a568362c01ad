// Lemmas about chains of messages.
part of groups

proof fn chain_to_itself(lines: [Line], messages: [Message], stretch: Int) {
  about has_chain(lines, messages, stretch, stretch)
  claim has_chain(lines, messages, stretch, stretch)

  prove Chain { stretches: [stretch] }.leads(lines, messages, stretch, stretch)
}

proof fn chain_of_one(lines: [Line], messages: [Message], a: Int, b: Int) {
  about has_sent_to(lines, messages, a, b)
  claim if has_sent_to(lines, messages, a, b) { has_chain(lines, messages, a, b) }

  if has_sent_to(lines, messages, a, b) {
    prove Chain { stretches: [a, b] }.leads(lines, messages, a, b)
  }
}

proof fn chain_back(lines: [Line], messages: [Message], a: Int, b: Int) {
  about has_chain(lines, messages, a, b)
  claim if has_chain(lines, messages, a, b) { has_chain(lines, messages, b, a) }

  prove every chain: Chain {
    if chain.leads(lines, messages, a, b) {
      Chain { stretches: chain.stretches.reversed() }.leads(lines, messages, b, a)
    }
  }
}

proof fn chain_through(lines: [Line], messages: [Message], a: Int, b: Int, c: Int) {
  about has_chain(lines, messages, a, b), has_chain(lines, messages, b, c)
  claim if has_chain(lines, messages, a, b) and has_chain(lines, messages, b, c) {
    has_chain(lines, messages, a, c)
  }

  prove every first: Chain {
    every second: Chain {
      if first.leads(lines, messages, a, b) and second.leads(lines, messages, b, c) {
        Chain { stretches: first.stretches + second.stretches[1..] }.leads(lines, messages, a, c)
      }
    }
  }
}

// If each message has the same label at both ends, then so does each chain.
proof fn chains_keep_labels(lines: [Line], messages: [Message], labels: [Size], a: Int, b: Int) {
  require every message in messages {
    message.send < lines.size
      and message.receive < lines.size
      and labels.get(lines[message.send].stretch) == labels.get(lines[message.receive].stretch)
  }

  claim if has_chain(lines, messages, a, b) { labels.get(a) == labels.get(b) }

  prove every chain: Chain {
    if chain.leads(lines, messages, a, b) {
      every at in 0..chain.stretches.size { labels.get(chain.stretches[at]) == labels.get(a) }
    }
  }
}

// A chain to another stretch has to begin with a message that leaves this one.
proof fn chains_need_partners(lines: [Line], messages: [Message], a: Int, b: Int) {
  claim if has_chain(lines, messages, a, b) and a != b { has_partner(lines, messages, a) }
}

proof fn repeated_label(labels: [Size], at: Int) {
  require 0 <= at < labels.size
  claim (labels.count(each => each == labels[at]) > 1)
    == any other in 0..labels.size { other != at and labels[other] == labels[at] }
}

proof fn labels_count_groups(trial: Trial, messages: [Message], labels: [Size], at: Int) {
  require labels.size == trial.stretches.size, 0 <= at < labels.size
  require every other in 0..labels.size {
    (labels[at] == labels[other]) == has_chain(trial.lines, messages, at, other)
  }

  claim labels.count(each => each == labels[at]) == group_size(trial, messages, at)
  claim (labels.count(each => each == labels[at]) > 1) == has_partner(trial.lines, messages, at)

  repeated_label(labels, at)
  prove every other in 0..labels.size {
    if other != at and labels[other] == labels[at] { has_partner(trial.lines, messages, at) }
  } by {
    chains_need_partners(trial.lines, messages, at, other)
  }

  prove every message in messages {
    if message.send < trial.lines.size and message.receive < trial.lines.size {
      has_sent_to(
        trial.lines,
        messages,
        trial.lines[message.send].stretch,
        trial.lines[message.receive].stretch,
      )
    }
  }
}
