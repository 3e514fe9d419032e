// Works out which of a pasted block's blank lines it can't do without.

import ./automaton { State }
import ./filling { Lead }
import ./pattern { KindId }
import ./rules { Rules }

// The kind is none for a block that the rules don't declare.
pub type Child = blank_line(KindId) | other(KindId?)

// The fields are compared in order, so a line only stays if that saves a repair.
data Cost { misfits: Int = 0, empty_blocks: Int = 0, blank_lines: Int = 0 }

Cost is Ordered

// A way to get past one child. The cost is of that child and all that follow.
type Choice { cost: Cost, next: State, keeps_line: Bool = false }

// Returns the indexes of the fewest blank lines that will do, and the first if there's a tie.
pub fn needed_lines(rules: Rules, parent: KindId, children: [Child]) -> List<Size> {
  states = rules.automata[parent].state_count()
  var later = List.filled_by(states, state => match rules.fillers[parent].completion(state) {
    some(filling) => Cost { empty_blocks: filling.harm.new_blocks }
    none => Cost { misfits: 1 }
  })

  // Going backward finds the best choice for each child, from each state.
  var choices = List<Choice>()
  for child in reverse children {
    for state in 0..states {
      choices.push(best_choice(rules, parent, state, child, later))
    }

    for state, choice in choices.last_items(states) { later[state] = choice.cost }
  }

  var needed = List<Size>(), state = automaton.start
  for index in 0..children.size {
    choice = choices[(children.size - 1 - index) * states + state]
    if choice.keeps_line { needed.push(index) }
    state = choice.next
  }

  needed
}

fn best_choice(rules: Rules, parent: KindId, state: State, child: Child, later: [Cost]) -> Choice {
  filler = rules.fillers[parent]
  match child {
    :blank_line(kind) => {
      without = Choice { cost: later[state], next: state }
      var kept = cheapest(filler.leads_to(state, kind), later) else return without
      kept.cost.blank_lines += 1
      if kept.cost <= without.cost { Choice { ..kept, keeps_line: true } } else { without }
    }
    :other(kind) => {
      if kind is some(id) and cheapest(filler.leads_to(state, id), later) is some(fitting) {
        return fitting
      }

      var repaired = best_repair(rules, parent, state, kind, later)
      repaired.cost.misfits += 1
      repaired
    }
  }
}

// A child that has no place may be wrapped. Or else it's unwrapped, and could become anything.
fn best_repair(rules: Rules, parent: KindId, state: State, kind: KindId?, later: [Cost]) -> Choice {
  if kind is some(id) {
    leads = rules.chains[id].flat_map(chain => rules.fillers[parent].leads_to(state, chain[0]))
    if cheapest(leads, later) is some(wrapped) { return wrapped }
  }

  next = rules.automata[parent].reachable_from(state).keys().min_by(other => later[other])
    else panic("a state is reachable from itself")
  Choice { cost: later[next], next }
}

fn cheapest(leads: [Lead], later: [Cost]) -> Choice? {
  leads
    .map(lead => {
      var cost = later[lead.state]
      cost.empty_blocks += lead.filling.harm.new_blocks
      Choice { cost, next: lead.state }
    })
    .min_by(choice => choice.cost)
}
