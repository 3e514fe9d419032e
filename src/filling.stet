// Works out which empty blocks can stand in for the children that a block lacks.

import ./automaton { Automaton, State }
import ./harm { Harm }
import ./pattern { KindId, Pattern }
import ./syntax { Declaration }

// Empty blocks that are added side by side. The harm includes the empty blocks inside them.
pub data Filling { kinds: List<KindId> = [], harm: Harm = Harm {} }

// A way to add a child: the empty blocks that go in front of it, and its parent's state after it.
pub data Lead { filling: Filling, state: State }

// The empty blocks that complete a block, in order. Each has the number of the block's remaining
// children that come before it.
pub data Ending { blocks: List<(KindId, Size)>, harm: Harm }

// The least harmful fillings for one kind of block, from each of its states.
pub type Filler { leads: List<List<List<Lead>>>, completions: List<Filling?> }

// Returns a filler for each kind.
pub fn fillers_for(kinds: [Declaration], automata: [Automaton]) -> List<Filler> {
  sizes = empty_sizes(kinds)
  harms = List.filled_by(kinds.size, id => {
    sizes[id].map(size => Harm.of_empty_block(id, size, last_kind: kinds.size - 1))
  })

  automata.map(content => Filler.new(content, harms))
}

// Returns the best way to add this child for each state that it can leave the block in.
pub fn Filler.leads_to(self, from: State, child: KindId) -> [Lead] { @leads[from][child] }

// Returns what lets a block end, or none if empty blocks can't. From the start, that's what an
// empty block of this kind holds.
pub fn Filler.completion(self, from: State) -> read Filling? { @completions[from] }

// Returns the best ending from each state, for a block whose remaining children are `rest`.
pub fn Filler.endings(self, rest: [KindId]) -> List<Ending?> {
  // Going backward finds which lead to take to each child, from each state.
  var harms = @completions.map(last => last?.harm)
  var choices: List<List<Size>> = List.filled(harms.size, List.filled(rest.size, 0))
  for offset, child in reverse rest {
    var earlier: List<Harm?> = List.filled(harms.size, none)
    for state in 0..harms.size {
      for choice, lead in @leads_to(state, child) {
        total = lead.filling.harm.plus(harms[lead.state] else continue)
        if earlier[state] is some(known) and known <= total { continue }
        earlier[state] = total
        choices[state][offset] = choice
      }
    }

    harms = earlier
  }

  List.filled_by(harms.size, from => {
    harms[from].map(total => Ending { blocks: @follow(choices, from, rest), harm: total })
  })
}

fn Filler.follow(self, choices: [List<Size>], from: State, rest: [KindId]) -> List<(KindId, Size)> {
  var blocks = List<(KindId, Size)>(), state = from
  for offset, child in rest {
    lead = @leads_to(state, child)[choices[state][offset]]
    for kind in lead.filling.kinds { blocks.push((kind, offset)) }
    state = lead.state
  }

  last = @completion(state) else panic("the choices lead to an ending")
  for kind in last.kinds { blocks.push((kind, rest.size)) }
  blocks
}

fn Filler.new(content: Automaton, harms: [Harm?]) -> Filler {
  var filler = Filler { leads: [], completions: [] }
  for from in 0..content.state_count() {
    fillings = fillings_from(from, content, harms)
    filler.leads.push(List.filled_by(harms.size, child => best_leads(fillings, content, child)))
    complete = fillings.first_where(((state, _)) => content.is_complete(state))
    filler.completions.push(complete.map(((_, filling)) => filling))
  }

  filler
}

fn best_leads(fillings: [(State, Filling)], content: Automaton, child: KindId) -> List<Lead> {
  var leads = List<Lead>(), seen = Set<State>()
  for (before, filling) in fillings {
    state = content.step(before, child) else continue
    if seen.has(state) { continue }
    seen.add(state)
    leads.push(Lead { filling, state })
  }

  leads
}

// Returns the best filling for each state that empty blocks can reach, the least harmful first.
fn fillings_from(from: State, content: Automaton, harms: [Harm?]) -> List<(State, Filling)> {
  var best = Map.of_pairs([(from, Filling {})]), queue = Deque<(State, Filling)>()
  queue.push_back((from, Filling {}))
  while queue.pop_front() is some((state, so_far)) {
    for kind, added in harms {
      next = content.step(state, kind) else continue
      total = so_far.harm.plus(added else continue)
      if best.get(next) is some(known) and known.harm <= total { continue }
      longer = Filling { kinds: so_far.kinds + [kind], harm: total }
      best[next] = longer
      queue.push_back((next, longer))
    }
  }

  best.map((state, filling) => (state, filling)).sorted_by(((_, filling)) => filling.harm)
}

// Returns how many blocks make up an empty block of each kind. There's none for text, a leaf, or a
// block that needs either of them or needs itself. Nor is there one of over four billion blocks,
// which contrived rules can ask for, and no document could hold.
fn empty_sizes(kinds: [Declaration]) -> List<u32?> {
  var sizes: List<u32?> = List.filled(kinds.size, none)
  loop {
    smaller = kinds.map(kind => empty_size(kind, sizes))
    if smaller == sizes { return sizes }
    sizes = smaller
  }
}

fn empty_size(kind: Declaration, sizes: [u32?]) -> u32? {
  if kind.content is :empty { return none }
  (try fewest_blocks(kind.content, sizes)).checked_add(1)
}

fn fewest_blocks(content: Pattern, sizes: [u32?]) -> u32? {
  match content {
    :empty => 0
    :one(kind) => sizes[kind]
    :sequence(first, second) =>
      (try fewest_blocks(first, sizes)).checked_add(try fewest_blocks(second, sizes))
    :either(left, right) =>
      [fewest_blocks(left, sizes), fewest_blocks(right, sizes)].filter_map(size => size).min()
    :one_or_more(item) => fewest_blocks(item, sizes)
  }
}
