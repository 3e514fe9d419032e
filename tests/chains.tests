// Under random rules the model takes the compiled chains of wrappers as given, so this compares
// them with every chain of up to three wrappers.

import sim
import ../src/automaton
import ../src/pattern { KindId }
import ../src/rules { Rules }
import ./random_rules { draw_rules, draw_rules_of_sequences }

// Counts the wrappers and the empty blocks that they need, or returns none if the chain can't work.
fn blocks_for(schema: Rules, chain: [KindId], node: KindId, must_complete: Bool) -> Int? {
  [outer, ..] = chain else return 0
  filler = schema.fillers[outer]
  empties = filler.leads_to(automaton.start, chain.get(1) else node).filter_map(lead => {
    after = if must_complete { (try filler.completion(lead.state)).harm.new_blocks } else { 0 }
    lead.filling.harm.new_blocks + after
  })

  1 + (try empties.min()) + (try blocks_for(schema, chain[1..], node, must_complete))
}

fn expect_none_is_shorter(schema: Rules, chain: [KindId], node: KindId, must_complete: Bool) {
  size = blocks_for(schema, chain, node, must_complete) else return
  if chain.first() is some(outer) {
    rivals = schema.chains[node].filter(rival => rival[0] == outer)
    expect rivals.any(
      rival => blocks_for(schema, rival, node, must_complete) is some(n) and n <= size
    )

    // A chain that needs no empty block has a rival that needs none either.
    if size == chain.size {
      expect rivals.any(
        rival => rival.size <= size and blocks_for(schema, rival, node, must_complete) == rival.size
      )
    }
  }

  if chain.size == 3 { return }
  for wrapper in 0..schema.kinds.size {
    expect_none_is_shorter(schema, [wrapper] + chain, node, must_complete)
  }
}

test "no chain is shorter than the compiled ones that have its outermost wrapper" (
  must_complete: Bool,
  _seed: Int,
) {
  schema = if Sim.below(2) == 0 { draw_rules() } else { draw_rules_of_sequences() }
  for node in 0..schema.kinds.size { expect_none_is_shorter(schema, [], node, must_complete) }
}
