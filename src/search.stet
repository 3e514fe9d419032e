// Finds the least harmful way to place a run of pieces at a cursor. Each way is a path through
// situations, and Dijkstra's algorithm finds the cheapest. It's not enough to place each piece as
// well as possible in turn, since that can leave no room for a later one.

import ./automaton { State }
import ./filling { Ending, Filling, Lead }
import ./outline { Piece }
import ./pattern { KindId }
import ./rules { Rules }
import ./harm { Harm }

// A block around the cursor, as its automaton sees it.
pub type Frame {
  kind: KindId,
  // The state after the children that are before the cursor.
  state: State,
  // For each state, how the children after the cursor can complete the block from there.
  endings: List<Ending?>,
  pub has_children_before: Bool,
  pub has_children_after: Bool,
  // A blend can make the cursor leave the block, and keep pieces out of it until then, or once the
  // cursor is back.
  pub must_leave: Bool = false,
  pub is_shut_before: Bool = false,
  pub is_shut_after: Bool = false,
  pub can_split_at_edge: Bool = true,
}

// The children before the cursor have to obey the rules.
pub fn Frame.new(rules: Rules, kind: KindId, before: [KindId], after: [KindId]) -> Frame {
  content = rules.automata[kind]
  Frame {
    kind,
    state: content.run(automaton.start, before) else panic("the document is valid"),
    endings: rules.fillers[kind].endings(after),
    has_children_before: not before.is_empty(),
    has_children_after: not after.is_empty(),
  }
}

pub type Step =
  // Puts the next piece at the cursor.
  | keep
  // Replaces the next piece with its children.
  | unwrap
  // Does the same, as part of a blend.
  | join
  // Passes over the next piece, which is an empty span.
  | ignore
  | move(Move)

// A script has no empty blocks, since they follow from its other steps.
pub fn Step.is_scripted(self) -> Bool { self is not :move(:fill(_) | :fill_ahead(_, _)) }

// The cursor first goes out through the document's blocks, and then back into what's left of them.
pub type Move =
  // Past a new empty block.
  | fill(KindId)
  // Nowhere, as the new empty block goes behind this many of the children that follow.
  | fill_ahead(KindId, Size)
  // Into a new wrapper, and out of the innermost one.
  | wrap(KindId)
  | close
  // Out of one of the document's blocks, from its start or its end, or by cutting it in two.
  | step_before
  | step_after
  | split
  // Back into a block that it stepped before, or into the second half of one that it split.
  | enter
  // Into the start of the series that's next, which only a blend does.
  | step_into

pub data Solution { steps: List<Step> = [], harm: Harm = Harm {} }

// There's no solution. All the pieces before this one could be placed.
pub data Stuck { piece: Size }

// What a blend asks for a piece.
pub type Role =
  | free
  // It's an empty span that counts as nothing. Without it, a line may start that it hid.
  | ignored(starts_line: Bool)
  // It gives up its children.
  | series
  // It's kept, with no wrapper.
  | bare
  // It's kept, in a new entry of this kind that starts with it.
  | line(entry: KindId)

// The job of placing the pieces from `first` up to `end`.
pub data Search {
  rules: read Rules,
  pieces: [Piece],
  // For each piece, how to make its children fit it, or none if they can't.
  interiors: [Solution?],
  // The blocks around the cursor, from the outermost to the innermost.
  frames: [Frame],
  first: Size,
  end: Size,
  // For each piece, or else empty if they're all free.
  roles: [Role] = [],
  // If there's a script, these are the steps to take, and only the empty blocks are left to choose.
  script: [Step]? = none,
}

type OpenBlock { kind: KindId, state: State }

// All that the earlier steps mean for the later ones.
type Situation {
  piece: Size,
  // The frame that the cursor is in, and its state.
  level: Size,
  state: State,
  // The wrappers that are open inside that frame.
  wrappers: List<OpenBlock> = [],
  // Whether nothing in the frame is before the cursor.
  is_at_start: Bool,
  // Whether the cursor's line has a pasted node. An inline block doesn't end a line, and nor does
  // an empty one, or it would be added for that alone.
  is_in_line: Bool = false,
  // Whether one of the fragment's lines has ended since the last piece that was kept.
  is_at_new_line: Bool = false,
  // The deepest level that the cursor has to go back into, or 0 if there's none.
  return_level: u32 = 0,
  // How many steps of the script have been taken. A search's memory is mostly situations, so this
  // shares a word with the field above.
  followed: u32 = 0,
  has_entered: Bool = false,
  // Whether empty blocks have completed the frame, after the last piece.
  is_completed: Bool = false,
}

// A step, and the number of the link before it.
type Link { previous: Size?, step: Step }

// A situation that these steps would reach, after those up to the link `previous`.
type Candidate { situation: Situation, harm: Harm, previous: Size?, steps: List<Step> }
type Edge { steps: List<Step> = [], harm: Harm = Harm {}, next: Situation }

// Goes on to the next piece in reading order, and places nothing.
fn Edge.past(here: Situation, step: Step) -> Edge {
  Edge { steps: [step], next: Situation { ..here, piece: here.piece + 1 } }
}

fn Edge.fill(edit self, empties: Filling) {
  for kind in empties.kinds { @steps.push(:move(:fill(kind))) }
  @harm = @harm.plus(empties.harm)
}

fn Edge.wrap(edit self, wrapper: KindId, lead: Lead) {
  @steps.push(:move(:wrap(wrapper)))
  @fill(lead.filling)
  @next.wrappers.push(OpenBlock { kind: wrapper, state: lead.state })
}

// `skipped` counts the children between the cursor and those that the ending is for.
fn Edge.complete(edit self, ending: Ending, skipped: Size) {
  var ahead = skipped
  for (kind, offset) in ending.blocks {
    if ahead + offset == 0 {
      @steps.push(:move(:fill(kind)))
    } else {
      @steps.push(:move(:fill_ahead(kind, ahead + offset)))
      ahead += 1
    }
  }

  @harm = @harm.plus(ending.harm)
}

// Returns none unless the edge takes the script's next steps, with any empty blocks among them.
fn Edge.along(self, script: [Step], followed: u32) -> Edge? {
  taken = @steps.filter(step => step.is_scripted())
  if script[followed..].first_items(taken.size) != taken { return none }
  Edge { ..self, next: Situation { ..@next, followed: followed + u32(taken.size) } }
}

pub fn Search.solve(self) -> Solution fails Stuck {
  level = @frames.size - 1
  frame = @frames[level]
  start = Situation {
    piece: @first,
    level,
    state: frame.state,
    is_at_start: not frame.has_children_before,
  }

  var queue = Heap<Candidate>(), visited = Set<Situation>(), links = List<Link>()
  var furthest = @first
  var lead_in = Edge { next: start }
  @pass_ignored_spans(edit lead_in)
  if @script is not none { lead_in.next.followed = u32(lead_in.steps.size) }
  queue.push(
    Candidate { situation: lead_in.next, harm: Harm {}, previous: none, steps: lead_in.steps },
    is_better,
  )
  while queue.pop(is_better) is some(best) {
    here = best.situation
    if not visited.add(here) { continue }
    var previous = best.previous
    for step in best.steps {
      links.push(Link { previous, step })
      previous = links.size - 1
    }

    if @is_finished(here) {
      return Solution { steps: steps_to(previous, links), harm: best.harm }
    }

    if here.wrappers.is_empty() { furthest = max(furthest, here.piece) }

    for edge in take @edges_from(here) {
      if visited.has(edge.next) { continue }
      queue.push(
        Candidate {
          situation: edge.next,
          harm: best.harm.plus(edge.harm),
          previous,
          steps: edge.steps,
        },
        is_better,
      )
    }
  }

  fail Stuck { piece: furthest }
}

fn is_better(a: Candidate, b: Candidate) -> Bool { a.harm < b.harm }

fn steps_to(last: Size?, links: [Link]) -> List<Step> {
  var steps = List<Step>(), next = last
  while next is some(number) {
    steps.push(links[number].step)
    next = links[number].previous
  }

  steps.reverse()
  steps
}

fn Search.is_finished(self, here: Situation) -> Bool {
  here.is_completed or (@last_ending(here) is some(ending) and ending.blocks.is_empty())
}

// Returns how to complete the cursor's frame, if that's all that's left to do.
fn Search.last_ending(self, here: Situation) -> read Ending? {
  if here.piece < @end or not here.wrappers.is_empty() or here.return_level > here.level {
    return none
  }

  if @has_to_leave(here) or (@script is some(script) and here.followed < script.size) {
    return none
  }

  @frames[here.level].endings[here.state]
}

fn Search.edges_from(self, here: Situation) -> List<Edge> {
  var edges = List<Edge>()
  if here.piece < @end and not @is_shut(here) {
    @place(edit edges, here)
    for edit edge in edges { @pass_ignored_spans(edit edge) }
  }

  if here.wrappers.is_empty() {
    offer(edit edges, @step_before(here))
    offer(edit edges, @step_after(here))
    offer(edit edges, @split(here))
    @enter(edit edges, here)
    offer(edit edges, @complete(here))
  } else {
    offer(edit edges, @close(here))
  }

  if @script is some(script) {
    edges.filter_map(edge => edge.along(script, here.followed))
  } else {
    edges
  }
}

fn Search.place(self, edit edges: List<Edge>, here: Situation) {
  role: Role = if @roles.is_empty() { :free } else { @roles[here.piece] }
  if role is not :free and not here.wrappers.is_empty() { return }
  kind = @pieces[here.piece].kind else return offer(edit edges, @unwrap(here))
  match role {
    :free => {
      @keep(edit edges, here, kind, [])
      @wrap(edit edges, here, kind)
      offer(edit edges, @unwrap(here))
      if @script is not none and @pieces[here.piece].is_empty_span {
        edges.push(Edge.past(here, :ignore))
      }
    }
    :ignored(_) => panic("it's passed with the step before it")
    :series => edges.push(Edge.past(here, :join))
    :bare => @keep(edit edges, here, kind, [])
    :line(entry) => for chain in @rules.chains[kind] {
      if chain[0] == entry { @keep(edit edges, here, kind, chain) }
    }
  }
}

// The empty spans that come next get no edges of their own, which could turn a tie.
fn Search.pass_ignored_spans(self, edit edge: Edge) {
  while edge.next.piece < @end and @roles.get(edge.next.piece) is some(:ignored(starts_line)) {
    if starts_line { edge.next.is_at_new_line = true }
    edge.steps.push(:ignore)
    edge.next.piece += 1
  }
}

fn offer(edit edges: List<Edge>, take edge: Edge?) {
  if take edge is some(possible) { edges.push(possible) }
}

// The wrappers that are open have to be the start of the chain. Otherwise they could nest without
// end, and so could the search. But one of them may take a new chain that it couldn't begin with,
// as a figure takes a caption after its image.
//
// Which chains are tried mustn't depend on a wrapper's state, or an empty block would be added just
// to change that.
fn Search.wrap(self, edit edges: List<Edge>, here: Situation, kind: KindId) {
  second_chain = @start_of_second_chain(here.wrappers)
  open = here.wrappers[(second_chain else 0)..]
  for chain in @rules.chains[kind] {
    if open.size < chain.size and every at, wrapper in open { wrapper.kind == chain[at] } {
      @keep(edit edges, here, kind, chain[open.size..])
    }

    if second_chain is none
        and open.last() is some(innermost)
        and not @can_begin(innermost.kind, chain[0]) {
      @keep(edit edges, here, kind, chain)
    }
  }
}

fn Search.start_of_second_chain(self, wrappers: [OpenBlock]) -> Size? {
  for at in 1..wrappers.size {
    if not @can_begin(wrappers[at - 1].kind, wrappers[at].kind) { return at }
  }

  none
}

// Whether a block can begin with this child, or with empty blocks and then this child.
fn Search.can_begin(self, parent: KindId, child: KindId) -> Bool {
  not @rules.fillers[parent].leads_to(automaton.start, child).is_empty()
}

fn Search.keep(self, edit edges: List<Edge>, here: Situation, kind: KindId, wrappers: [KindId]) {
  interior = @interiors[here.piece] else return
  for lead in @leads_to(here, wrappers.first() else kind) {
    if not lead.filling.kinds.is_empty() and @is_dead_end(here, lead.state) { continue }
    var next = Situation {
      ..here,
      piece: @pieces[here.piece].end,
      is_at_start: false,
      is_in_line: @rules.is_inline[kind],
      is_at_new_line: @pieces[here.piece].ends_line,
    }

    if edit next.wrappers.last() is some(innermost) {
      innermost.state = lead.state
    } else {
      next.state = lead.state
    }

    harm = @harm_of_keeping(here, kind, wrappers)
    var edge = Edge { harm: harm.plus(interior.harm), next }
    edge.fill(lead.filling)
    @descend(edit edges, edge, kind, wrappers)
  }
}

// Adds an edge for each way to go on through these new wrappers to the piece.
fn Search.descend(self, edit edges: List<Edge>, take edge: Edge, kind: KindId, wrappers: [KindId]) {
  for at, wrapper in wrappers {
    inner = wrappers[at + 1..]
    leads = @rules.fillers[wrapper].leads_to(automaton.start, inner.first() else kind)

    // There's usually just one way, so only the others get a copy of the edge.
    for lead in leads[1..] {
      var other = edge
      other.wrap(wrapper, lead)

      // allow(may-not-terminate): each call has fewer wrappers.
      @descend(edit edges, other, kind, inner)
    }

    edge.wrap(wrapper, leads[0])
  }

  edge.steps.push(:keep)
  edges.push(edge)
}

// Whether the cursor would be shut in a frame that nothing can complete. An empty block that leads
// there, such as a second title, would make it seem that a piece had found a place.
fn Search.is_dead_end(self, here: Situation, state: State) -> Bool {
  if not here.wrappers.is_empty() or @can_leave(here) { return false }
  frame = @frames[here.level]
  @rules.automata[frame.kind].reachable_from(state).all(later => frame.endings[later] is none)
}

fn Search.leads_to(self, here: Situation, child: KindId) -> [Lead] {
  parent = here.wrappers.last() else OpenBlock { kind: @frames[here.level].kind, state: here.state }
  @rules.fillers[parent.kind].leads_to(parent.state, child)
}

fn Search.harm_of_keeping(self, here: Situation, kind: KindId, wrappers: [KindId]) -> Harm {
  around = @frames[..here.level + 1]
  is_inline = @rules.is_inline[wrappers.first() else kind]
  runs_on = here.is_in_line and is_inline and @is_at_new_line(here)
  Harm {
    // This does as much harm as unwrapping the blank line that was between them.
    unwraps: Int(runs_on and @pieces[here.piece].needs_break),
    run_ons: Int(runs_on),
    new_blocks: wrappers.size,
    nestings: wrappers.count(wrapper => around.any(frame => frame.kind == wrapper)),
    wrapper_rank: wrappers.sum(),
  }
}

fn Search.is_at_new_line(self, here: Situation) -> Bool {
  here.is_at_new_line or @pieces[here.piece].starts_line
}

fn Search.unwrap(self, here: Situation) -> Edge? {
  piece = @pieces[here.piece]
  if not piece.can_unwrap { return none }
  is_firm = piece.kind is some(kind) and @rules.kinds[kind].is_firm

  // If the block has children, the last of them ends its line.
  is_at_new_line = @is_at_new_line(here) or (piece.ends_line and piece.end == here.piece + 1)
  Edge {
    steps: [:unwrap],
    harm: Harm.of_unwrapping(is_firm),
    next: Situation { ..here, piece: here.piece + 1, is_at_new_line },
  }
}

fn Search.close(self, here: Situation) -> Edge? {
  wrapper = try here.wrappers.last()
  outer = here.wrappers[..here.wrappers.size - 1]
  is_in_line = @rules.is_inline[wrapper.kind]
  var edge = Edge { next: Situation { ..here, wrappers: outer, is_in_line } }
  edge.fill(try @rules.fillers[wrapper.kind].completion(wrapper.state))
  edge.steps.push(:move(:close))
  edge
}

fn Search.step_before(self, here: Situation) -> Edge? {
  if not (@can_leave(here) and here.is_at_start) { return none }
  parent = @frames[here.level - 1]
  next = Situation {
    ..here,
    level: here.level - 1,
    state: parent.state,
    is_at_start: not parent.has_children_before,
    return_level: max(here.return_level, u32(here.level)),
  }

  Edge { steps: [:move(:step_before)], harm: Harm { exits: 1 }, next }
}

fn Search.step_after(self, here: Situation) -> Edge? {
  if not @is_at_end(here) { return none }
  @leave(here, :step_after, Harm { exits: 1 })
}

// An empty second half is only worth making of the innermost block. Its parent may need one, as a
// list item needs a first paragraph. Two empty halves would just be two copies, as of a picture.
fn Search.split(self, here: Situation) -> Edge? {
  is_futile = @is_at_end(here) and (here.is_at_start or here.level < @frames.size - 1)
  if is_futile and @script is none { return none }
  is_at_edge = here.is_at_start or @is_at_end(here)
  if is_at_edge and not @frames[here.level].can_split_at_edge { return none }
  harm = Harm { new_blocks: 1, exits: 1, edge_splits: Int(is_at_edge) }
  var edge = try @leave(here, :split, harm)
  edge.next.return_level = max(here.return_level, u32(here.level))
  edge
}

fn Search.enter(self, edit edges: List<Edge>, here: Situation) {
  if here.return_level <= here.level or @has_to_leave(here) { return }
  kind = @frames[here.level + 1].kind
  next = Situation {
    ..here,
    level: here.level + 1,
    state: automaton.start,
    is_at_start: true,
    is_in_line: here.is_in_line and @rules.is_inline[kind],
    has_entered: true,
  }

  for lead in @leads_to(here, kind) {
    // The cursor won't come out again, so this frame has to be complete now.
    ending = @frames[here.level].endings[lead.state] else continue
    var edge = Edge { next }
    edge.fill(lead.filling)
    edge.complete(ending, skipped: 1)
    edge.steps.push(:move(:enter))
    edges.push(edge)
  }
}

fn Search.complete(self, here: Situation) -> Edge? {
  ending = try @last_ending(here)
  var edge = Edge { next: Situation { ..here, is_completed: true } }
  edge.complete(ending, skipped: 0)
  edge
}

// Ends the cursor's frame at the cursor, and goes just after it.
fn Search.leave(self, here: Situation, move: Move, harm: Harm) -> Edge? {
  if not @can_leave(here) { return none }
  kind = @frames[here.level].kind
  parent = @frames[here.level - 1]
  state = try @rules.automata[parent.kind].step(parent.state, kind)
  next = Situation {
    piece: here.piece,
    level: here.level - 1,
    state,
    is_at_start: false,
    is_in_line: here.is_in_line and @rules.is_inline[kind],
    is_at_new_line: here.is_at_new_line,
  }

  var edge = Edge { harm, next }
  edge.fill(try @rules.fillers[kind].completion(here.state))
  edge.steps.push(:move(move))
  edge
}

fn Search.can_leave(self, here: Situation) -> Bool {
  here.level > 0 and not here.has_entered and not @rules.kinds[@frames[here.level].kind].is_sealed
}

fn Search.has_to_leave(self, here: Situation) -> Bool {
  @frames[here.level].must_leave and not here.has_entered
}

fn Search.is_shut(self, here: Situation) -> Bool {
  frame = @frames[here.level]
  if here.has_entered { frame.is_shut_after } else { frame.is_shut_before }
}

fn Search.is_at_end(self, here: Situation) -> Bool {
  here.return_level <= here.level and not @frames[here.level].has_children_after
}
