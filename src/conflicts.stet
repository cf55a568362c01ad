// Collects the conflicts that are shown when no clocks fit the logs' times.
import ./drift { Allowance }
import ./fixed
import ./links { Conflict, Link, are_among, tightest }
import ./trial { Line, Trial }

// Each one takes a search of its own, and drifting clocks can cause thousands.
const max_shown = 10

// What's assumed of the clocks.
pub type Assumption = fixed | drifting(Allowance)

// Finds conflicts that share no message, so that one bad clock doesn't hide another. `left` starts
// as the candidates among all the links, which the caller has at hand.
pub fn collect(
  trial: Trial,
  assumption: Assumption,
  all: [Link],
  take left: List<Link>,
) -> List<Conflict> {
  proved require every link in left { all.has(link) }
  claim are_separate(result)
  claim every conflict in result {
    are_among(trial.lines, all, conflict.steps) and match assumption {
      :fixed => fixed.no_offsets_fit(trial.lines, conflict.steps)
      :drifting(allowance) => allowance.no_clocks_fit(trial.lines, conflict.steps)
    }
  }

  lines = trial.lines
  var found = List<Conflict>(), sends = Set<Size>(), routes = Set<(Size, Size)>()
  while found.size < max_shown {
    invariant every link in left { all.has(link) }
    invariant are_separate(found) and every each in found { are_sends_among(each.steps, sends) }

    conflict = assumption.conflict(trial, left) else break

    // A shown send's other receipts are dropped only once one of them turns up. Which conflict is
    // found next depends even on links that aren't in it, so dropping them at once would change
    // what's shown. It would also take a pass over all the links each time, since a receipt may
    // have stood for slower messages, which then become candidates.
    if conflict.steps.any(link => is_sent_by(link, sends)) {
      rest = all.filter(link => {
        not is_sent_by(link, sends) and not routes.has(assumption.route(lines, link))
      })

      left = assumption.candidates(lines, rest)
      continue
    }

    // Other links on a shown message's route would only show the same bad clock again.
    shown = conflict.steps.filter(link => link.kind is :message)
    sends.extend(shown.map(link => link.before))
    routes.extend(shown.map(link => assumption.route(lines, link)))
    left.retain(link => not routes.has(assumption.route(lines, link)))
    found.push(conflict)
  }

  match assumption {
    :fixed => found
    :drifting(_) => found.sorted_by(conflict => conflict.steps[0].before)
  }
}

fn Assumption.conflict(self, trial: Trial, links: [Link]) -> Conflict? {
  match self {
    :fixed => fixed.conflict(trial, links)
    :drifting(allowance) => allowance.conflict(trial, links)
  }
}

// The links that have to be searched. With drift, a slow message may be the one that matters, so
// the tightest can't stand for the rest.
fn Assumption.candidates(self, lines: [Line], take links: List<Link>) -> List<Link> {
  match self {
    :fixed => tightest(lines, links)
    :drifting(_) => links
  }
}

// The two offsets that the link bounds. With drift, no other link bounds the same two.
fn Assumption.route(self, lines: [Line], link: Link) -> (Size, Size) {
  match self {
    :fixed => link.route(lines)
    :drifting(_) => drift.route(lines, link)
  }
}

fn is_sent_by(link: Link, sends: Set<Size>) -> Bool {
  link.kind is :message and sends.has(link.before)
}

pub spec fn are_separate(found: [Conflict]) -> Bool {
  every j in 0..found.size {
    every i in 0..j { not share_a_send(found[i].steps, found[j].steps) }
  }
}

spec fn share_a_send(steps: [Link], others: [Link]) -> Bool {
  any link in steps {
    link.kind is :message
      and any other in others { other.kind is :message and other.before == link.before }
  }
}

spec fn are_sends_among(steps: [Link], sends: Set<Size>) -> Bool {
  every link in steps {
    if link.kind is :message { sends.has(link.before) }
  }
}
