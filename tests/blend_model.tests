// A plain model of a blend, as README.md describes it. It puts the result together by hand, so it
// only has an answer where a paste's own result will do, or where no other repair is needed.

import ../pastefit { Pasted, blend }
import ../src/document { Block, Node, Position, Span }
import ../src/draft { Draft, Level }
import ../src/notation { note_rules, show }
import ../src/repair { Repair }
import ../src/syntax { Declaration }
import ./kinds { inline_kinds, is_blank_line, is_line }
import ./random_nodes { some_empty_spans }
import ./random_rules { draw_schema }
import ./sifting_model { reported_rest }
import ./trees { blocks_around, empty_span, found_in, label_of, with_children }
import ./trials { Trial, draw_trial_in_line, show_case }

// This stands for the cursor, and is shown as one.
const cursor = Node.block(Block { kind: "|", children: [] })

fn without(block: Block, is_unwanted: fn(Node) -> Bool) -> Block {
  var children = List<Node>()
  for node in block.children {
    if is_unwanted(node) { continue }
    children.push(if node is :block(inner) { :block(without(inner, is_unwanted)) } else { node })
  }

  Block { ..block, children }
}

fn with_cursor(outcome: Pasted) -> Block {
  Position { path, offset } = outcome.cursor
  children = blocks_around(outcome.document, path)[path.size].children
  with_children(outcome.document, path, children[..offset] + [cursor] + children[offset..])
}

fn closed(level: Level, children: [Node]) -> Node {
  :block(Block { kind: level.kind, attributes: level.attributes, children })
}

// Makes a half of a block, unless it would be empty.
fn half(level: Level, children: [Node]) -> List<Node> {
  if children.is_empty() { [] } else { [closed(level, children)] }
}

// `levels` are the blocks around the position, and the last is my line.
type Model { trial: read Trial, levels: List<Level> }

fn Model.line(self) -> read Level { @levels[@levels.size - 1] }
fn Model.is_blank(self) -> Bool { @line().before.is_empty() and @line().after.is_empty() }

fn Model.declared(self, kind: Str) -> Declaration {
  @trial.schema.kinds.first_where(other => other.name == kind) else Declaration { name: kind }
}

fn Model.is_line(self, kind: Str) -> Bool { is_line(@trial.schema, kind) }
fn Model.is_plain_line(self, kind: Str) -> Bool { @is_line(kind) and @declared(kind).is_plain }

fn Model.is_valid(self, document: Block) -> Bool {
  @trial.schema.find_violation(without(document, node => node == cursor)) is none
}

// Returns the document with these nodes in place of the block at this depth.
fn Model.replacing(self, depth: Size, nodes: [Node]) -> Block {
  parent = @levels[depth - 1]
  path = @trial.position.path[..depth - 1]
  with_children(@trial.original, path, parent.before + nodes + parent.after)
}

fn Model.may_join(self, node: Node) -> Bool {
  node is :block(block) and (block.kind == @line().kind or @is_plain_line(block.kind))
}

// Returns what a node adds to my line, if it's a line that may join.
fn Model.joined(self, node: Node) -> List<Node>? {
  :block(block) = node else return none
  if not @may_join(node) { return none }
  allowed = @declared(@line().kind).styles
  block.children.map(child => match child {
    :text(span) =>
      :text(Span { ..span, styles: span.styles.filter(style => allowed.has(style.name)) })
    :block(_) => child
  })
}

fn Model.head(self) -> List<Node>? {
  [first, .., _] = @trial.fragment else return none
  if @line().before.is_empty() and not @is_blank() { none } else { @joined(first) }
}

fn Model.tail(self) -> List<Node>? {
  [_, .., last] = @trial.fragment else return none
  if @line().after.is_empty() { none } else { @joined(last) }
}

fn Model.has_entries(self) -> Bool {
  [.., series, _, _] = @levels else return false
  @declared(series.kind).is_series and @trial.fragment.all(node => {
    node is :block(block) and (block.kind == series.kind or @is_plain_line(block.kind))
  })
}

// README.md's first two rules for a blend. Returns none if a node would be left to a paste's
// repairs.
fn Model.placed(self) -> Block? {
  (line, depth, fragment) = (@line(), @levels.size - 1, @trial.fragment)
  if fragment is [only] and @joined(only) is some(children) {
    return @replacing(depth, [closed(line, line.before + children + [cursor] + line.after)])
  }

  (head, tail) = (@head(), @tail())
  middle = fragment[Int(head is not none)..fragment.size - Int(tail is not none)]
  first = if head is some(nodes) {
    [closed(line, line.before + nodes)][..]
  } else {
    half(line, line.before)
  }

  second =
    half(line, if tail is some(nodes) { nodes + [cursor] + line.after } else { copy line.after })
  end: List<Node> = if tail is none { [cursor] } else { [] }
  if @has_entries() {
    if @declared(@levels[depth - 1].kind).is_sealed { return none }
    return @with_entries(first, middle, end, second)
  }

  // My line might hold some of the nodes itself.
  schema = @trial.schema
  content = schema.automata[try schema.block_ids.get(line.kind)]
  if schema.kinds_of(middle).any(kind => content.allows_run([kind])) { return none }
  @replacing(depth, first + middle + end + second)
}

// `first` and `second` are the halves of my line, and `end` has the cursor unless the second does.
fn Model.with_entries(self, first: [Node], middle: [Node], end: [Node], second: [Node]) -> Block {
  [.., series, entry, line] = @levels else panic("there's an entry")
  var entries = List<Node>()
  for index, node in middle {
    last = if index == middle.size - 1 { end } else { [] }
    if node is :block(block) and block.kind == series.kind {
      entries.append(block.children + last)
    } else {
      entries.push(:block(Block { kind: entry.kind, children: [node] + last }))
    }
  }

  depth = @levels.size - 2
  blank: List<Node> = if first.is_empty() and second.is_empty() { [closed(line, [])] } else { [] }
  if line.after.is_empty()
      and entry.after.first() is some(:block(next))
      and next.kind == series.kind {
    longer = Node.block(Block { ..next, children: entries + next.children })
    return @replacing(depth, [
      closed(entry, entry.before + first + blank + [longer] + entry.after[1..]),
    ])
  }

  // A half of my entry whose own lines are all blank takes the nearest pasted line.
  if blank.is_empty()
      and not middle.is_empty()
      and middle.all(node => node is :block(block) and block.kind != series.kind) {
    if first.is_empty() and @is_blank_half(entry.before) {
      opening = closed(entry, entry.before + middle[..1] + if middle.size == 1 { end } else { [] })
      return @replacing(depth, [opening] + entries[1..] + [closed(entry, second + entry.after)])
    }

    if second.is_empty() and @is_blank_half(entry.after) {
      closing = closed(entry, middle.last_items(1) + end + entry.after)
      others = entries[..entries.size - 1]
      return @replacing(depth, [closed(entry, entry.before + first)] + others + [closing])
    }
  }

  is_last = entry.after.is_empty() and not entry.before.is_empty()
  before = half(entry, entry.before + first + if is_last { blank[..] } else { [] })
  after = half(entry, (if is_last { [] } else { blank[..] }) + second + entry.after)
  @replacing(depth, before + entries + after)
}

// Loose text is a line too. A half with neither a line nor a sublist isn't a blank entry.
fn Model.is_blank_half(self, nodes: [Node]) -> Bool {
  schema = @trial.schema
  kinds = nodes.map(node => if node is :block(block) { copy block.kind } else { "text" })
  kinds.any(kind => @is_line(kind) or @declared(kind).is_series) and every at, kind in kinds {
    is_blank_line(schema, nodes[at]) or not (@is_line(kind) or inline_kinds(schema).has(kind))
  }
}

// README.md's third rule for a blend. Returns the document, and the repairs.
fn Model.used_up(self, document: Block) -> (Block, List<Repair>) {
  var shorter = document, repairs = List<Repair>()
  path = (found_in(document).first_where(found => @is_unused_line(found.node))
    else return (document, [])).path
  for depth in reverse 1..=path.size {
    [.., parent, block] = blocks_around(shorter, path[..depth]) else panic("it has a parent")
    if block.children.any(node => node != cursor) or @declared(block.kind).is_sealed { break }
    index = path[depth - 1]
    rest = parent.children[..index] + block.children + parent.children[index + 1..]
    shorter = with_children(shorter, path[..depth - 1], rest)

    // A half that goes is neither split off nor removed.
    if not found_in(shorter).any(found => label_of(found.node) == block.attributes) {
      repairs.push(:removed(block.kind, @trial.position.path[..depth]))
    }
  }

  if @is_valid(shorter) { (shorter, repairs) } else { (document, []) }
}

fn Model.is_unused_line(self, node: Node) -> Bool {
  @is_blank() and node is :block(block) and block.attributes == @line().attributes
}

fn Model.joins(self) -> List<Repair> {
  var repairs = List<Repair>()
  for index, node in @trial.fragment {
    :block(block) = node else continue
    if (@trial.fragment.size == 1 and @may_join(node))
        or (index == 0 and @head() is not none)
        or (index == @trial.fragment.size - 1 and @tail() is not none)
        or (@has_entries() and @declared(block.kind).is_series) {
      repairs.push(:joined(block.kind, [index]))
    }
  }

  repairs
}

// Returns the result with its cursor, and its joins and removals.
fn expected(trial: Trial, pasted: Pasted) -> (Block, List<Repair>)? {
  opened = Draft.at(trial.original, trial.position) else panic("the position is real")
  model = Model { trial, levels: opened.levels }
  if pasted.repairs.is_empty() or not model.is_line(model.line().kind) {
    return (with_cursor(pasted), [])
  }

  joins = model.joins()
  if joins.is_empty() and not model.has_entries() {
    // Under other rules than the notes', an empty block may only be there for the line's sake.
    has_empties = pasted.repairs.any(repair => repair is :added_empty(_, _))
    if has_empties and model.is_blank() and trial.original.kind != "note" { return none }
    return model.used_up(with_cursor(pasted))
  }

  placed = try model.placed()
  if not model.is_valid(placed) { return none }
  if model.head() is not none or trial.fragment is [only] and model.may_join(only) {
    return (placed, joins)
  }

  (document, removals) = model.used_up(placed)
  (document, removals + joins)
}

test "a blend gives what the model does, with the same joins and removals" (_seed: Int) {
  schema = draw_schema()
  for _ in 0..10 {
    var trial = draw_trial_in_line(schema) else continue

    // The other model says that the whole fragment gives what its rest does.
    given = trial.outcome(:blend) catch _ { continue }
    trial.fragment = reported_rest(trial.fragment, given.repairs)
    pasted = trial.outcome(:paste) catch _ { continue }
    (document, repairs) = expected(trial, pasted) else continue
    outcome = trial.outcome(:blend)
    case = show_case(trial)
    expect (case, show(with_cursor(outcome))) == (case, show(document))
    expect outcome.repairs.filter(repair => repair is :joined(_, _) | :removed(_, _)) == repairs
  }
}

test "empty spans at the cursor and among the pasted nodes don't change how lines join" (
  _seed: Int,
) {
  schema = note_rules()
  for _ in 0..10 {
    trial = draw_trial_in_line(schema) else panic("a note has a title")
    plain = trial.outcome(:blend) catch _ { continue }
    if not plain.repairs.any(repair => repair is :joined(_, _)) { continue }

    opened = Draft.at(trial.original, trial.position) else panic("the position is real")
    (line, path) = (opened.innermost(), opened.cursor().path)
    before = line.before + some_empty_spans()
    original = with_children(trial.original, path, before + some_empty_spans() + line.after)
    fragment = trial.fragment.flat_map(node => some_empty_spans() + [node]) + some_empty_spans()
    outcome = blend(schema, original, Position { path, offset: before.size }, fragment)
    case = show_case(trial)
    expect (case, show(without(with_cursor(outcome), node => node == empty_span)))
      == (case, show(with_cursor(plain)))
  }
}
