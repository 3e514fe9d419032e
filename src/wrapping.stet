// Works out which blocks a node can be wrapped in.

import ./automaton { Automaton }
import ./pattern { KindId }

// Wrappers, from the outermost to the innermost. Each can begin with the next.
pub type Chain = List<KindId>

// Returns the chains worth trying around a node of this kind. For each outermost wrapper, those are
// the shortest chain that the node completes by itself, and the shortest that it can begin. The
// second relies on the nodes after it, as a term does on its definition.
pub fn chains_around(kind: KindId, automata: [Automaton]) -> List<Chain> {
  var chains = shortest_chains(kind, automata, must_complete: true)
  for chain in shortest_chains(kind, automata, must_complete: false) { chains.push_unique(chain) }
  chains
}

fn shortest_chains(kind: KindId, automata: [Automaton], must_complete: Bool) -> List<Chain> {
  var found = List<Chain>(), seen = Set.of([kind]), queue = Deque<Chain>()
  queue.push_back([])
  while queue.pop_front() is some(inner) {
    first_child = inner.first() else kind
    for wrapper, content in automata {
      state = content.step(automaton.start, first_child) else continue
      if seen.has(wrapper) or (must_complete and not content.is_complete(state)) { continue }
      seen.add(wrapper)
      chain: Chain = [wrapper] + inner
      found.push(chain)
      queue.push_back(chain)
    }
  }

  found
}
