// Works out which blocks a node can be wrapped in.

import ./automaton
import ./filling { Filler }
import ./harm { Harm }
import ./pattern { KindId }

// Wrappers, from the outermost to the innermost. Each can begin with the next, or with empty blocks
// and then the next.
pub type Chain = List<KindId>

// What's asked of each wrapper in a chain.
type Demand { must_complete: Bool, can_fill: Bool }

// Returns the chains worth trying around a node of this kind. For each outermost wrapper, those are
// the shortest chain that the node completes by itself, and the shortest that it can begin. The
// second relies on the nodes after it, as a term does on its definition. Both are found without
// empty blocks, and again with them.
pub fn chains_around(kind: KindId, fillers: [Filler]) -> List<Chain> {
  var chains = List<Chain>()
  for can_fill in [false, true] {
    for must_complete in [true, false] {
      demand = Demand { must_complete, can_fill }
      for chain in shortest_chains(kind, fillers, demand) { chains.push_unique(chain) }
    }
  }

  chains
}

fn shortest_chains(kind: KindId, fillers: [Filler], demand: Demand) -> List<Chain> {
  // `least` is by the outermost wrapper, which may be of the node's own kind.
  var found = List<Chain>(), least = Map<KindId, Harm>()

  // This isn't a heap, so that a tie goes to the chain that was found first.
  var queue: List<(Chain, Harm)> = [([], Harm {})]
  while queue.find_min_by(((_, total)) => total) is some(best) {
    (inner, so_far) = queue.remove(best)
    child = inner.first() else kind
    if not inner.is_empty() {
      if least.get(child) != so_far { continue }
      found.push(inner)
    }

    for wrapper, filler in fillers {
      total = so_far.plus(harm_of_wrapping(wrapper, filler, child, demand) else continue)
      if least.get(wrapper) is some(known) and known <= total { continue }
      least[wrapper] = total
      queue.push(([wrapper] + inner, total))
    }
  }

  found
}

fn harm_of_wrapping(wrapper: KindId, filler: Filler, child: KindId, demand: Demand) -> Harm? {
  harms = filler.leads_to(automaton.start, child).filter_map(lead => {
    after = if demand.must_complete { (try filler.completion(lead.state)).harm } else { Harm {} }
    lead.filling.harm.plus(after)
  })

  of_empties = try harms.min()
  if demand.can_fill {
    return of_empties.plus(Harm { new_blocks: 1, wrapper_rank: wrapper })
  }

  if of_empties.new_blocks == 0 { Harm { new_blocks: 1 } } else { none }
}
