// Finds the least harmful way to place a run of pieces at a cursor. Each way is a path through
// situations, and Dijkstra's algorithm finds the cheapest. It's not enough to place each piece as
// well as possible in turn, since that can leave no room for a later one.

import ./automaton { State }
import ./document { Node }
import ./outline { Piece }
import ./pattern { KindId }
import ./rules { Rules }
import ./wrapping { Chain }
import ./harm { Harm }

// A block around the cursor, as its automaton sees it.
pub type Frame {
  kind: KindId,
  // The state after the children that are before the cursor.
  state: State,
  // For each state, whether the children after the cursor would complete the block from there.
  can_finish: List<Bool>,
}

// The children before the cursor have to obey the rules.
pub fn Frame.new(rules: Rules, kind: KindId, before: [Node], after: [Node]) -> Frame {
  content = rules.automata[kind]
  rest = rules.kinds_of(after)
  Frame {
    kind,
    state: content.run(automaton.start, rules.kinds_of(before)) else panic("the document is valid"),
    can_finish: List.filled_by(content.state_count(), state => content.accepts(state, rest)),
  }
}

pub type Step =
  // Puts the next piece at the cursor, inside these new wrappers.
  | keep(Chain)
  // Replaces the next piece with its children.
  | unwrap
  // Moves the cursor out of the innermost wrapper.
  | close

pub data Solution { steps: List<Step> = [], harm: Harm = Harm {} }

// There's no solution. All the pieces before this one could be placed.
pub data Stuck { piece: Size }

// The job of placing the pieces from `first` up to `end`.
pub data Search {
  rules: read Rules,
  pieces: [Piece],
  // For each piece, how to make its children fit it, or none if they can't.
  interiors: [Solution?],
  // The blocks around the cursor, from the outermost to the innermost.
  frames: [Frame],
  first: Size,
  end: Size,
}

type OpenBlock { kind: KindId, state: State }

// All that the earlier steps mean for the later ones.
type Situation {
  piece: Size,
  // The frame that the cursor is in, and its state.
  level: Size,
  state: State,
  // The wrappers that are open inside that frame.
  wrappers: List<OpenBlock> = [],
}

// A step, and the number of the visit that it's taken from.
type Link { visit: Size, step: Step }
type Candidate { situation: Situation, harm: Harm, link: Link? }
type Edge { step: Step, harm: Harm = Harm {}, next: Situation }

pub fn Search.solve(self) -> Solution fails Stuck {
  level = @frames.size - 1
  start = Situation { piece: @first, level, state: @frames[level].state }
  var queue = Heap<Candidate>(), visited = Set<Situation>(), links = List<Link?>()
  var furthest = @first
  queue.push(Candidate { situation: start, harm: Harm {}, link: none }, is_better)
  while queue.pop(is_better) is some(best) {
    here = best.situation
    if visited.has(here) { continue }
    visited.add(here)
    links.push(best.link)
    if @is_finished(here) {
      return Solution { steps: steps_to_last(links), harm: best.harm }
    }

    if here.wrappers.is_empty() { furthest = max(furthest, here.piece) }

    for edge in take @edges_from(here) {
      if visited.has(edge.next) { continue }
      link = Link { visit: links.size - 1, step: edge.step }
      queue.push(
        Candidate { situation: edge.next, harm: best.harm.plus(edge.harm), link },
        is_better,
      )
    }
  }

  fail Stuck { piece: furthest }
}

fn is_better(a: Candidate, b: Candidate) -> Bool { a.harm < b.harm }

fn steps_to_last(links: [Link?]) -> List<Step> {
  var steps = List<Step>(), visit = links.size - 1
  while links[visit] is some(link) {
    steps.push(link.step)
    visit = link.visit
  }

  steps.reverse()
  steps
}

fn Search.is_finished(self, here: Situation) -> Bool {
  here.piece == @end and here.wrappers.is_empty() and @frames[here.level].can_finish[here.state]
}

fn Search.edges_from(self, here: Situation) -> List<Edge> {
  var edges = List<Edge>()
  if here.piece < @end {
    if @pieces[here.piece].kind is some(kind) {
      offer(edit edges, @keep(here, kind, []))
      for chain in @rules.chains[kind] { offer(edit edges, @wrap(here, kind, chain)) }
    }

    offer(edit edges, @unwrap(here))
  }

  offer(edit edges, @close(here))
  edges
}

fn offer(edit edges: List<Edge>, take edge: Edge?) {
  if take edge is some(possible) { edges.push(possible) }
}

// The wrappers that are open have to be the start of the chain. Otherwise they could nest without
// end, and so could the search.
fn Search.wrap(self, here: Situation, kind: KindId, chain: [KindId]) -> Edge? {
  open = here.wrappers.size
  if open >= chain.size or any at in 0..open { here.wrappers[at].kind != chain[at] } { return none }
  @keep(here, kind, chain[open..])
}

fn Search.keep(self, here: Situation, kind: KindId, wrappers: [KindId]) -> Edge? {
  interior = try @interiors[here.piece]
  parent = here.wrappers.last() else OpenBlock { kind: @frames[here.level].kind, state: here.state }
  state = try @rules.automata[parent.kind].step(parent.state, wrappers.first() else kind)

  var next = Situation { ..here, piece: @pieces[here.piece].end }
  if edit next.wrappers.last() is some(innermost) {
    innermost.state = state
  } else {
    next.state = state
  }

  for at, wrapper in wrappers {
    child = wrappers.get(at + 1) else kind
    next.wrappers.push(OpenBlock {
      kind: wrapper,
      state: try @rules.automata[wrapper].step(automaton.start, child),
    })
  }

  harm = Harm { new_blocks: wrappers.size, wrapper_rank: wrappers.sum() }
  Edge { step: :keep(wrappers), harm: harm.plus(interior.harm), next }
}

fn Search.unwrap(self, here: Situation) -> Edge? {
  if not @pieces[here.piece].can_unwrap { return none }
  Edge {
    step: :unwrap,
    harm: Harm { unwraps: 1 },
    next: Situation { ..here, piece: here.piece + 1 },
  }
}

fn Search.close(self, here: Situation) -> Edge? {
  wrapper = try here.wrappers.last()
  if not @rules.automata[wrapper.kind].is_complete(wrapper.state) { return none }
  Edge {
    step: :close,
    next: Situation { ..here, wrappers: here.wrappers[..here.wrappers.size - 1] },
  }
}
