// A slow, plain model of how repairs are chosen, as README.md and NOTES.md describe it. It tries
// every series of single edits, the least harmful first. Of the library it only uses the
// declarations and their automata, which are proved to match the patterns, and what it
// knows of wrappers if it's asked to.

import ../src/automaton { State }
import ../src/document { Block, Node, Position }
import ../src/pattern { KindId }
import ../src/rules { Rules }
import ../src/syntax { text_kind }
import ./kinds { can_hold, inline_kinds }
import ./trees { blocks_around, is_leaf }
import ./trials { Trial }

// README.md's order of harm.
pub type Damage =
  | firm_unwrap
  | unwrap
  | run_on
  | new_block
  | nesting
  | exit
  | edge_split
  | wrapper_rank
  | empty_rank

// How much there is of each sort of damage, so that the lesser array is the better repair.
pub type Cost = [Int; 9]

pub fn charge(edit cost: Cost, damage: Damage, amount: Int = 1) { cost[Int(damage)] += amount }

pub fn charge_unwrap(edit cost: Cost, schema: Rules, name: Str) {
  charge(edit cost, :unwrap)
  charge(edit cost, :firm_unwrap, schema.kinds.count(kind => kind.name == name and kind.is_firm))
}

// An empty block's rank counts for each block that it's made of. As wrappers, they all rank last.
pub fn charge_empty(edit cost: Cost, schema: Rules, kind: KindId, size: Int) {
  charge(edit cost, :new_block, size)
  charge(edit cost, :wrapper_rank, size * (schema.kinds.size - 1))
  charge(edit cost, :empty_rank, size * kind)
}

pub type Tag = text(Text) | start(Block) | end(Block)

pub fn tags_of(nodes: [Node]) -> List<Tag> {
  nodes.flat_map(node => match node {
    :text(span) => [Tag.text(span.text)]
    :block(block) => [Tag.start(block)] + tags_of(block.children) + [Tag.end(block)]
  })
}

// Whether a line starts just before this tag.
pub fn starts_line(schema: Rules, tags: [Tag], at: Size, inline_names: Set<Text>) -> Bool {
  (previous, next) = (tags.get(at - 1), tags.get(at))
  if previous is some(:end(ended)) and has_line_edge(schema, ended, :end, inline_names) {
    return true
  }

  some(:start(block)) = next else return false
  if has_line_edge(schema, block, :start, inline_names) { return true }

  // Unknown blocks only start one side by side.
  previous is some(:end(ended))
    and not inline_names.has(ended.kind)
    and not inline_names.has(block.kind)
}

type Edge = start | end

// Whether a declared block that isn't inline has this edge, leaving out those in a footnote.
fn has_line_edge(schema: Rules, block: Block, edge: Edge, inline_names: Set<Text>) -> Bool {
  if schema.block_ids.get(block.kind) is some(id) {
    if not inline_names.has(block.kind) { return true }
    for child, kind in schema.kinds {
      if not inline_names.has(kind.name) and can_hold(schema, id, [child]) { return false }
    }
  }

  outermost = if edge is :start { block.children.first() } else { block.children.last() }
  outermost is some(:block(inner)) and has_line_edge(schema, inner, edge, inline_names)
}

// A block around the position. `before` and `after` are its children on either side.
type Level { kind: KindId, before: List<KindId>, after: List<KindId> }

// A wrapper is new until a pasted node is in it.
type Role = own | wrapper | new_wrapper
type Open { kind: KindId, state: State, role: Role }
type Phase = leaving | entering | finishing

// How far an attempt has got.
type Attempt {
  next_tag: Size = 0,
  // The blocks around the cursor, from the root inward.
  blocks: List<Open>,
  phase: Phase = :leaving,
  // How many of the note's blocks the cursor has to be in again, before it can finish.
  depth_to_regain: Size = 0,
  is_at_start: Bool,
  // Whether the cursor's line has a pasted node, and whether the fragment's has ended since.
  is_in_line: Bool = false,
  is_at_new_line: Bool = false,
  // While it's finishing, how many of the innermost block's remaining children it has passed.
  passed: Size = 0,
}

type Try { attempt: Attempt, cost: Cost }

// Which wrappers may be open around a node that gets a new one: any at all, up to some depth, or
// only the chains that were compiled for it.
pub type Wrapping = any_up_to(Size) | compiled

type Model {
  schema: read Rules,
  wrapping: Wrapping,
  levels: List<Level>,
  tags: List<Tag>,
  empty_sizes: List<Int?>,
  inline_names: Set<Text>,
  // For each start tag, the least cost of making the block's children fit it.
  insides: List<Cost?> = [],
}

// Returns the cost of the best repair, or none if there's no repair.
pub fn least_cost(trial: Trial, wrapping: Wrapping) -> Cost? {
  schema = trial.schema
  cheapest(Model {
    schema,
    wrapping,
    levels: levels_of(trial),
    tags: tags_of(trial.fragment),
    empty_sizes: empty_sizes(schema),
    inline_names: inline_kinds(schema),
  })
}

// What's inside a pasted block is repaired as if it were pasted into an empty one, with no parent.
fn Model.cost_inside(self, tag: Tag) -> Cost? {
  :start(block) = tag else return none
  level = Level { kind: try @schema.block_ids.get(block.kind), before: [], after: [] }
  cheapest(Model { ..self, levels: [level], tags: tags_of(block.children) })
}

fn cheapest(take model: Model) -> Cost? {
  model.insides = model.tags.map(tag => model.cost_inside(tag))
  levels = model.levels
  blocks = List.filled_by(levels.size, depth => {
    child = levels.get(depth + 1).map(inner => inner.kind)
    model.reopened(depth, levels[depth].before + [child].filter_map(kind => kind))
  })

  first = Attempt { blocks, is_at_start: levels[levels.size - 1].before.is_empty() }
  var queue = Heap<Try>(), seen = Set<Attempt>()
  queue.push(Try { attempt: first, cost: [0; 9] }, is_cheaper)
  while queue.pop(is_cheaper) is some(best) {
    if best.attempt.blocks.is_empty() { return best.cost }
    if not seen.add(best.attempt) { continue }
    for next in take model.edits(best) { queue.push(next, is_cheaper) }
  }

  none
}

fn is_cheaper(a: Try, b: Try) -> Bool { a.cost < b.cost }

fn levels_of(trial: Trial) -> List<Level> {
  schema = trial.schema
  Position { path, offset } = trial.position
  var levels = List<Level>()
  for depth, block in blocks_around(trial.original, path) {
    kinds = schema.kinds_of(block.children)
    (end, start) = match path.get(depth).map(index => (index, block.children[index])) {
      none => (offset, offset)
      some((index, :block(_))) => (index, index + 1)
      some((index, :text(span))) => (index + Int(offset > 0), index + Int(offset == span.text.size))
    }

    kind = schema.block_ids.get(block.kind) else panic("the note is valid")
    levels.push(Level { kind, before: kinds[..end], after: kinds[start..] })
  }

  levels
}

// Returns the fewest blocks that make an empty block of each kind, by improving until nothing does.
fn empty_sizes(schema: Rules) -> List<Int?> {
  var sizes: List<Int?> = List.filled(schema.kinds.size, none)
  var to_end: List<List<Int?>> = schema.automata.map(content => {
    List.filled_by(content.state_count(), state => if content.is_complete(state) {
      0
    } else {
      none
    })
  })

  loop {
    earlier = copy to_end
    for kind, content in schema.automata {
      if schema.kinds[kind].content is :empty { continue }
      sizes[kind] = to_end[kind][automaton.start].map(inside => inside + 1)
    }

    for kind, content in schema.automata {
      for state in 0..content.state_count() {
        for child, size in sizes {
          total = (size else continue)
            + (to_end[kind][content.step(state, child) else continue] else continue)
          to_end[kind][state] = min(total, to_end[kind][state] else total)
        }
      }
    }

    if to_end == earlier { return sizes }
  }
}

fn Model.reopened(self, depth: Size, children: [KindId]) -> Open {
  kind = @levels[depth].kind
  state = @schema.automata[kind].run(automaton.start, children) else panic("the note is valid")
  Open { kind, state, role: :own }
}

fn Model.edits(self, from: Try) -> List<Try> {
  var found = [
    @keep(from),
    @unwrap(from),
    @pass_end_tag(from),
    @end_wrapper(from),
    @step_before(from),
    @step_after(from),
    @split(from),
    @enter(from),
    @finish(from),
  ].filter_map(next => next)
  for kind in 0..@schema.kinds.size {
    if @add_empty(from, kind) is some(next) { found.push(next) }
    if @wrap(from, kind) is some(next) { found.push(next) }
  }

  found
}

fn Try.innermost(self) -> read Open { @attempt.blocks[@attempt.blocks.size - 1] }

fn Model.with_child(self, from: Try, kind: KindId) -> Try? {
  state = try @schema.automata[from.innermost().kind].step(from.innermost().state, kind)
  var next = from
  next.attempt.blocks[from.attempt.blocks.size - 1].state = state
  next
}

fn Model.is_inline(self, kind: KindId) -> Bool { @inline_names.has(@schema.kinds[kind].name) }

fn Model.is_at_new_line(self, from: Try) -> Bool {
  from.attempt.is_at_new_line or starts_line(@schema, @tags, from.attempt.next_tag, @inline_names)
}

// Charges for the next node, or a wrapper around it, if it carries on a line that should have
// ended.
fn Model.charge_run_on(self, edit next: Try, kind: KindId) {
  if next.attempt.is_in_line and @is_at_new_line(next) and @is_inline(kind) {
    charge(edit next.cost, :run_on)
  }
}

fn Model.opened(self, from: Try, kind: KindId, role: Role) -> Try? {
  var next = try @with_child(from, kind)
  next.attempt.blocks.push(Open { kind, state: automaton.start, role })
  if role is not :own { @charge_run_on(edit next, kind) }
  if role is not :own or not @is_inline(kind) { next.attempt.is_in_line = false }
  next
}

fn Model.closed(self, from: Try) -> Try? {
  if not @schema.automata[from.innermost().kind].is_complete(from.innermost().state) { return none }
  var next = from
  _ = next.attempt.blocks.pop()
  next.attempt.is_in_line = @is_inline(from.innermost().kind)
    and (from.innermost().role is :wrapper or from.attempt.is_in_line)
  next.attempt.is_at_start = false
  next
}

fn Model.next_kind(self, from: Try) -> KindId? {
  match try @tags.get(from.attempt.next_tag) {
    :text(_) => text_kind
    :start(block) => @schema.block_ids.get(block.kind)
    :end(_) => none
  }
}

// Returns the wrappers that the cursor is directly in, from the outermost.
fn Try.wrappers(self) -> [Open] {
  @attempt.blocks[@attempt.blocks.count(block => block.role is :own)..]
}

// Returns the wrappers that have to be a compiled chain. A second chain begins at the first wrapper
// that its parent couldn't have begun with.
fn Model.chain_at(self, from: Try) -> List<KindId> {
  kinds = from.wrappers().map(block => block.kind)
  for at in 1..kinds.size {
    if @schema.fillers[kinds[at - 1]].leads_to(automaton.start, kinds[at]).is_empty() {
      return kinds[at..]
    }
  }

  kinds
}

fn Model.keep(self, from: Try) -> Try? {
  kind = try @next_kind(from)
  if from.innermost().role is :new_wrapper and @wrapping is :compiled {
    if not @schema.chains[kind].has(@chain_at(from)) { return none }
  }

  at = from.attempt.next_tag
  var next = try @with_child(from, kind)
  @charge_run_on(edit next, kind)
  if @tags[at] is :start(block) {
    for damage, amount in try @insides[at] { next.cost[damage] += amount }
    next.attempt.next_tag += tags_of([:block(block)]).size
  } else {
    next.attempt.next_tag += 1
  }

  for edit block in next.attempt.blocks {
    if block.role is :new_wrapper { block.role = :wrapper }
  }

  next.attempt.is_at_start = false
  next.attempt.is_in_line = @is_inline(kind)
  next.attempt.is_at_new_line = false
  next
}

fn Model.unwrap(self, from: Try) -> Try? {
  some(:start(block)) = @tags.get(from.attempt.next_tag) else return none
  is_leaf = match @next_kind(from) {
    some(kind) => @schema.kinds[kind].content is :empty
    none => block.children.is_empty()
  }

  if is_leaf or from.innermost().role is :new_wrapper { return none }
  var next = from
  next.attempt.is_at_new_line = @is_at_new_line(from)
  next.attempt.next_tag += 1
  charge_unwrap(edit next.cost, @schema, block.kind)
  next
}

fn Model.pass_end_tag(self, from: Try) -> Try? {
  if @tags.get(from.attempt.next_tag) is not some(:end(_)) { return none }
  var next = from
  next.attempt.is_at_new_line = @is_at_new_line(from)
  next.attempt.next_tag += 1
  next
}

fn Model.wrap(self, from: Try, kind: KindId) -> Try? {
  if @next_kind(from) is none or @schema.kinds[kind].content is :empty { return none }
  open = from.wrappers().size
  if open >= match @wrapping {
    :any_up_to(most) => most
    :compiled => @schema.kinds.size
  } {
    return none
  }

  var next = try @opened(from, kind, :new_wrapper)
  if @wrapping is :compiled {
    kinds = @chain_at(next)
    if not @schema.chains[try @next_kind(from)].any(
      chain => chain.first_items(kinds.size) == kinds
    ) {
      return none
    }
  }

  if from.attempt.blocks.any(block => block.role is :own and block.kind == kind) {
    charge(edit next.cost, :nesting)
  }

  charge(edit next.cost, :new_block)
  charge(edit next.cost, :wrapper_rank, kind)
  next
}

fn Model.end_wrapper(self, from: Try) -> Try? {
  if from.innermost().role is :wrapper { @closed(from) } else { none }
}

fn Model.add_empty(self, from: Try, kind: KindId) -> Try? {
  size = try @empty_sizes[kind]
  var next = try @with_child(from, kind)
  charge_empty(edit next.cost, @schema, kind, size)
  next
}

fn Model.can_leave(self, from: Try) -> Bool {
  from.attempt.phase is :leaving
    and from.innermost().role is :own
    and from.attempt.blocks.size > 1
    and not @schema.kinds[from.innermost().kind].is_sealed
}

fn Model.is_at_end(self, from: Try) -> Bool {
  depth = from.attempt.blocks.size
  @levels[depth - 1].after.is_empty() and from.attempt.depth_to_regain <= depth
}

fn Model.step_before(self, from: Try) -> Try? {
  if not (@can_leave(from) and from.attempt.is_at_start) { return none }
  depth = from.attempt.blocks.size
  before = @levels[depth - 2].before
  var next = from
  next.attempt.blocks = from.attempt.blocks[..depth - 2] + [@reopened(depth - 2, before)]
  next.attempt.is_at_start = before.is_empty()
  next.attempt.depth_to_regain = max(depth, from.attempt.depth_to_regain)
  charge(edit next.cost, :exit)
  next
}

fn Model.step_after(self, from: Try) -> Try? {
  if not (@can_leave(from) and @is_at_end(from)) { return none }
  var next = try @closed(from)
  charge(edit next.cost, :exit)
  next
}

fn Model.split(self, from: Try) -> Try? {
  if not @can_leave(from) { return none }

  // Only the innermost block is split at its end, and no split leaves two empty halves.
  is_innermost = from.attempt.blocks.size == @levels.size
  if @is_at_end(from) and (from.attempt.is_at_start or not is_innermost) { return none }
  var next = try @closed(from)
  next.attempt.depth_to_regain = max(from.attempt.blocks.size, from.attempt.depth_to_regain)
  charge(edit next.cost, :exit)
  charge(edit next.cost, :new_block)
  if from.attempt.is_at_start or @is_at_end(from) { charge(edit next.cost, :edge_split) }
  next
}

// Goes into a second half, or a block that the cursor stepped in front of.
fn Model.enter(self, from: Try) -> Try? {
  depth = from.attempt.blocks.size
  if from.innermost().role is not :own or from.attempt.depth_to_regain <= depth { return none }
  var next = try @opened(from, @levels[depth].kind, :own)
  next.attempt.phase = :entering
  next
}

// Once the fragment is placed, this passes one more of the note's nodes, or ends a block.
fn Model.finish(self, from: Try) -> Try? {
  depth = from.attempt.blocks.size
  if from.attempt.next_tag < @tags.size
      or from.innermost().role is not :own
      or from.attempt.depth_to_regain > depth {
    return none
  }

  following = @levels[depth - 1].after.get(from.attempt.passed)
  var next = try if following is some(kind) { @with_child(from, kind) } else { @closed(from) }
  next.attempt.passed = if following is none { 0 } else { from.attempt.passed + 1 }
  next.attempt.phase = :finishing
  next.attempt.depth_to_regain = 0
  next
}
