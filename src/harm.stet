// How one way to repair a paste is weighed against another.

import ./pattern { KindId }

// The fields are compared in order, so each only decides a tie in those above it.
pub data Harm {
  // Pasted blocks that are replaced with their children: the firm ones, and then all of them.
  firm_unwraps: Int = 0,
  unwraps: Int = 0,
  // Places where two of the fragment's lines run together.
  run_ons: Int = 0,
  // Blocks that were in neither the document nor the fragment.
  new_blocks: Int = 0,
  // Wrappers of a kind that the cursor is already inside, such as a new list in a list.
  nestings: Int = 0,
  // The document's blocks that the cursor leaves.
  exits: Int = 0,
  // Splits at the very start or end of a block, which copy it where a wrapper might do.
  edge_splits: Int = 0,
  // The sum of the wrappers' ids, which favors the blocks that the rules mention first.
  wrapper_rank: Int = 0,
  // The sum of the empty blocks' ids, which does the same for them.
  empty_rank: Int = 0,
}

pub Harm is Ordered

// `size` counts the block and those inside it, which all take its rank. Among wrappers they rank
// last, or else an empty block beside a node would beat a wrapper of the same kind around it.
pub fn Harm.of_empty_block(kind: KindId, size: Int, last_kind: KindId) -> Harm {
  Harm { new_blocks: size, wrapper_rank: size * last_kind, empty_rank: size * kind }
}

pub fn Harm.of_unwrapping(is_firm: Bool) -> Harm { Harm { firm_unwraps: Int(is_firm), unwraps: 1 } }

pub fn Harm.plus(self, other: Harm) -> Harm {
  Harm {
    firm_unwraps: @firm_unwraps + other.firm_unwraps,
    unwraps: @unwraps + other.unwraps,
    run_ons: @run_ons + other.run_ons,
    new_blocks: @new_blocks + other.new_blocks,
    nestings: @nestings + other.nestings,
    exits: @exits + other.exits,
    edge_splits: @edge_splits + other.edge_splits,
    wrapper_rank: @wrapper_rank + other.wrapper_rank,
    empty_rank: @empty_rank + other.empty_rank,
  }
}

expect Harm { new_blocks: 9 } < Harm { unwraps: 1 }
expect Harm { unwraps: 9 } < Harm { firm_unwraps: 1, unwraps: 1 }
