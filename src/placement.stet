// Chooses the reference, and finds which stretches are *placed*, or joined to it by messages.
import ./groups { Groups, group_size, has_chain, has_partner }
import ./messages { Message }
import ./trial { Line, Trial }

// The stretch that was asked for as the reference exchanged no message with another.
pub data LoneReference { stretch: Size }

// Returns the reference, and whether each stretch is placed.
pub fn choose_reference(trial: Trial, messages: [Message], wanted: Size?) -> (Size?, List<Bool>) {
  claim if succeeds { is_right_reference(trial, messages, wanted, result.0) }
  claim if succeeds { follows_chains(trial, messages, result.0, result.1) }
  claim if succeeds {
    result.1.size == trial.stretches.size and every message in messages {
      trial.lines.get(message.send) is some(send)
        and trial.lines.get(message.receive) is some(receive)
        and result.1[send.stretch] == result.1[receive.stretch]
    }
  }

  claim fails == (wanted is some(stretch) and not has_partner(trial.lines, messages, stretch))

  groups = Groups.of(trial, messages)
  if wanted is some(stretch) and groups.is_alone(stretch) { fail LoneReference { stretch } }

  reference = wanted else groups.best_reference()
  is_placed = List.filled_by(
    trial.stretches.size,
    at => reference is some(first) and groups.are_joined(first, at),
  )
  (reference, is_placed)
}

// The best is the first stretch of the largest group. There's none only if no message joins two.
pub spec fn is_right_reference(
  trial: Trial,
  messages: [Message],
  wanted: Size?,
  chosen: Size?,
) -> Bool {
  opaque

  if wanted is not none { return chosen == wanted }

  count = trial.stretches.size
  best = chosen else return every at in 0..count { not has_partner(trial.lines, messages, at) }
  largest = group_size(trial, messages, best)
  best < count
    and has_partner(trial.lines, messages, best)
    and (every at in 0..best { group_size(trial, messages, at) < largest })
    and every at in best..count { group_size(trial, messages, at) <= largest }
}

pub spec fn follows_chains(
  trial: Trial,
  messages: [Message],
  reference: Size?,
  is_placed: [Bool],
) -> Bool {
  opaque

  is_placed.size == trial.stretches.size and every at in 0..is_placed.size {
    is_placed[at] == (reference is some(first) and has_chain(trial.lines, messages, first, at))
  }
}

// Whether a chain of messages joins the line's stretch to the reference.
pub spec fn is_joined(lines: [Line], messages: [Message], reference: Size?, at: Int) -> Bool {
  reference is some(first)
    and lines.get(at) is some(line)
    and has_chain(lines, messages, first, line.stretch)
}
