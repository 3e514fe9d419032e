// A document that's held open at a cursor, so that nodes can be added there.

import ./document {
  Block, Mark, Node, Position, differs_only_inside, divide, has_position, is_insertion,
  kinds_around, marks_after, marks_before, marks_in, marks_of,
}

// A block that the cursor is inside. The child that holds the cursor, if any, is in neither list.
pub data Level { kind: Text, attributes: Text, before: List<Node>, after: List<Node> }

// A side of the cursor.
pub type Side = before | after

// The levels go from the root to the block that the cursor is directly in. The cursor can't
// leave the one at `fence`, so nothing outside that block can change.
pub type Draft { pub readonly levels: List<Level>, pub readonly fence: Size = 0 }
  where fence < levels.size

// Whether the block holds nothing that a reader can see, apart from any child with the cursor.
pub fn Level.is_blank(self) -> Bool { not @before.any(is_visible) and not @after.any(is_visible) }

pub spec fn Level.start(self) -> Mark { :start(@kind, @attributes) }
pub spec fn Level.end(self) -> Mark { :end(@kind) }

// What's before and after the cursor.
pub spec fn Draft.head(self) -> [Mark] { head_of(@levels) }
pub spec fn Draft.tail(self) -> [Mark] { tail_of(@levels) }

// Whether this is an earlier draft with more marks on either side of the cursor.
pub spec fn Draft.has_gained(self, earlier: Draft, behind: [Mark], ahead: [Mark]) -> Bool {
  @head() == earlier.head() + behind and @tail() == ahead + earlier.tail() and @keeps_fence(earlier)
}

// Whether the cursor has only moved forward, past these marks.
pub spec fn Draft.has_passed(self, earlier: Draft, marks: [Mark]) -> Bool {
  @head() == earlier.head() + marks and marks + @tail() == earlier.tail() and @keeps_fence(earlier)
}

pub spec fn Draft.keeps_fence(self, earlier: Draft) -> Bool {
  @fence == earlier.fence and agree_outside(@levels, earlier.levels, @fence)
}

// Whether the levels are earlier ones with exactly these nodes just before the cursor. Unlike a
// comparison of marks, this sees empty spans.
pub spec fn has_added(later: [Level], earlier: [Level], nodes: [Node]) -> Bool {
  innermost = earlier.last() else return false
  later.size == earlier.size
    and agree_outside(later, earlier, earlier.size - 1)
    and later[earlier.size - 1].before == innermost.before + nodes
    and later[earlier.size - 1].after == innermost.after
}

// Whether two lists of levels are the same, apart from what's inside the block at this depth.
pub spec fn agree_outside(left: [Level], right: [Level], depth: Size) -> Bool {
  depth < left.size
    and depth < right.size
    and left[..depth] == right[..depth]
    and left[depth].kind == right[depth].kind
    and left[depth].attributes == right[depth].attributes
}

// Whether `block` is what the levels make, whatever is inside the one at this depth.
pub spec fn is_framed(block: Block, levels: [Level], depth: Int) -> Bool {
  level = levels.first() else return false
  if block.kind != level.kind or block.attributes != level.attributes { return false }
  if depth <= 0 { return true }

  index = level.before.size
  block.children.get(index) is some(:block(inner))
    and block.children[..index] == level.before
    and block.children[index + 1..] == level.after
    and is_framed(inner, levels[1..], depth - 1)
}

pub proof fn stays_inside(
  changed: Block,
  cursor: [Size],
  later: [Level],
  block: Block,
  path: [Size],
  earlier: [Level],
  fence: Size,
) {
  require lie_along(earlier, block, path) and agree_outside(later, earlier, fence)
  require is_framed(changed, later, later.size - 1)
  require cursor == later[..later.size - 1].map(level => level.before.size)
  claim every depth in 0..=fence { differs_only_inside(changed, block, path[..depth]) }
  claim every depth in 0..=fence { path[..depth].is_prefix_of(cursor) }

  prove every depth in 0..=fence { differs_only_inside(changed, block, path[..depth]) } by {
    same_frame(changed, later, block, earlier, path[..depth])
  }
}

proof fn same_frame(changed: Block, later: [Level], block: Block, earlier: [Level], path: [Size]) {
  require is_framed(changed, later, later.size - 1) and is_framed(block, earlier, earlier.size - 1)
  require agree_outside(later, earlier, path.size)
  require every depth, index in path { index == earlier[depth].before.size }
  claim differs_only_inside(changed, block, path)

  if path.first() is some(index)
      and block.children.get(index) is some(:block(child))
      and changed.children.get(index) is some(:block(changed_child)) {
    same_frame(changed_child, later[1..], child, earlier[1..], path[1..])
  }
}

// Whether the levels are those of the blocks that the path goes through.
pub spec fn lie_along(levels: [Level], block: Block, path: [Size]) -> Bool {
  levels.map(level => level.kind) == kinds_around(block, path)
    and is_framed(block, levels, levels.size - 1)
    and levels.size <= path.size + 1
    and every depth in 0..levels.size - 1 { path[depth] == levels[depth].before.size }
}

spec fn head_of(levels: [Level]) -> [Mark] {
  levels.flat_map(level => [level.start()] + marks_of(level.before))
}

spec fn tail_of(levels: [Level]) -> [Mark] {
  innermost = levels.last() else return []
  marks_of(innermost.after) + [innermost.end()] + tail_of(levels[..levels.size - 1])
}

// Whether `block` is what the levels make, with `middle` at the cursor.
pub spec fn is_built_from(block: Block, levels: [Level], middle: [Node]) -> Bool {
  level = levels.first() else return false
  if block.kind != level.kind or block.attributes != level.attributes { return false }
  if levels.size == 1 { return block.children == level.before + middle + level.after }

  index = level.before.size
  block.children.get(index) is some(:block(inner))
    and block.children == level.before + [block.children[index]] + level.after
    and is_built_from(inner, levels[1..], middle)
}

pub proof fn builds_alike(block: Block, later: [Level], earlier: [Level], nodes: [Node]) {
  claim if has_added(later, earlier, nodes) and is_built_from(block, later, []) {
    is_built_from(block, earlier, nodes)
  }

  if later.size > 1
      and earlier.size > 1
      and block.children.get(later[0].before.size) is some(:block(inner)) {
    builds_alike(inner, later[1..], earlier[1..], nodes)
  }
}

proof fn tail_ends_with_outermost(levels: [Level]) {
  require levels.size > 0
  claim tail_of(levels) == tail_of(levels[1..]) + marks_of(levels[0].after) + [levels[0].end()]

  if levels.size > 1 { tail_ends_with_outermost(levels[..levels.size - 1]) }
}

// Opens a copy of the document, or returns none if it has no such position.
pub fn Draft.at(root: Block, position: Position) -> Draft? {
  claim (result is not none) == has_position(root, position.path, position.offset)
  claim if result is some(opened) {
    opened.head() == marks_before(root, position.path, position.offset)
      and opened.tail() == marks_after(root, position.path, position.offset)
  }

  claim if result is some(opened) {
    every pasted: Block {
      every fragment: List<Node> {
        is_built_from(pasted, opened.levels, fragment)
          == is_insertion(pasted, root, position.path, position.offset, fragment)
      }
    }
  }

  claim if result is some(opened) { lie_along(opened.levels, root, position.path) }

  Draft { levels: try levels_to(root, position.path, position.offset) }
}

// Returns the document with `middle` where the cursor is, and the position just after that.
pub fn Draft.finish(self, middle: [Node]) -> (Block, Position) {
  claim has_position(result.0, result.1.path, result.1.offset)
  claim marks_before(result.0, result.1.path, result.1.offset) == @head() + marks_of(middle)
  claim marks_after(result.0, result.1.path, result.1.offset) == @tail()
  claim every block: Block { is_built_from(block, @levels, middle) == (block == result.0) }
  claim is_framed(result.0, @levels, @levels.size - 1)

  start = @cursor()
  (build(@levels, middle), Position { ..start, offset: start.offset + middle.size })
}

pub fn Draft.cursor(self) -> Position {
  path: List<Size> = @levels[..@levels.size - 1].map(level => level.before.size)
  Position { path, offset: @innermost().before.size }
}

// Returns the path of the node that's behind `offset` of those that follow the cursor.
pub fn Draft.path_ahead(self, offset: Size) -> List<Size> {
  start = @cursor()
  start.path + [start.offset + offset]
}

// Returns the block that the cursor is directly in.
pub fn Draft.innermost(self) -> read Level { @levels[@levels.size - 1] }

// Returns a draft whose cursor has to stay inside the block at this depth.
pub fn Draft.fenced_at(take self, depth: Size) -> Draft { Draft { levels: @levels, fence: depth } }

// Adds a node just before the cursor.
pub fn Draft.add(edit self, take node: Node) {
  claim @has_gained(old self, marks_in(node), [])

  @levels[@levels.size - 1].before.push(node)
}

// Adds a node behind `offset` of those that follow the cursor.
pub fn Draft.add_ahead(edit self, offset: Size, take node: Node) {
  spec skipped = marks_of((old self).innermost().after.first_items(offset))

  claim @head() == (old self).head() and @keeps_fence(old self)
  claim skipped.is_prefix_of((old self).tail())
  claim @tail() == skipped + marks_in(node) + (old self).tail()[skipped.size..]

  @levels[@levels.size - 1].after.insert(offset, node)
}

// Adds an empty block, and moves the cursor into it.
pub fn Draft.open(edit self, kind: Str, attributes: Str) {
  claim @has_gained(old self, [:start(kind, attributes)], [:end(kind)])

  @levels.push(Level { kind, attributes, before: [], after: [] })
}

// Moves the cursor from the end of a block to just after it.
pub fn Draft.close(edit self) {
  require @levels.size > @fence + 1 and @innermost().after.is_empty()
  claim @has_passed(old self, [(old self).innermost().end()])

  level = @levels.remove(@levels.size - 1)
  @add(:block(Block { kind: level.kind, attributes: level.attributes, children: level.before }))
}

// Moves the cursor from the start of a block to just before it.
pub fn Draft.step_before(edit self) {
  require @levels.size > @fence + 1 and @innermost().before.is_empty()
  claim (old self).has_passed(self, [(old self).innermost().start()])

  level = @levels.remove(@levels.size - 1)
  @add_after(:block(Block {
    kind: level.kind,
    attributes: level.attributes,
    children: level.after,
  }))
}

// Cuts the block in two, and leaves the cursor between the halves.
pub fn Draft.split(edit self) {
  require @levels.size > @fence + 1
  claim @has_gained(old self, [(old self).innermost().end()], [(old self).innermost().start()])

  Level { kind, attributes, before, after } = @levels.remove(@levels.size - 1)
  @add(:block(Block { kind, attributes, children: before }))
  @add_after(:block(Block { kind, attributes, children: after }))
}

// Removes the blank block that the cursor is in, and leaves the cursor in its place.
pub fn Draft.remove_innermost(edit self) {
  require @levels.size > @fence + 1 and @innermost().is_blank()
  claim (old self).has_gained(
    self,
    [(old self).innermost().start()],
    [(old self).innermost().end()],
  )

  _ = @levels.remove(@levels.size - 1)
}

// Moves the cursor from just before a block to its start.
pub fn Draft.enter(edit self) {
  claim @has_passed(old self, [@innermost().start()])

  :block(block) = @levels[@levels.size - 1].after.remove(0) else panic("only a block is entered")
  @levels.push(level_of(block, [], block.children))
}

// Whether the node next to the cursor on this side is an empty span.
pub fn Draft.has_empty_span(self, side: Side) -> Bool {
  level = @innermost()
  next = if side is :before { level.before.last() } else { level.after.first() }
  next is some(node) and not is_visible(node)
}

// Moves the cursor past the empty spans on one side of it, which a reader can't see.
pub fn Draft.pass_empty_spans(edit self, side: Side) {
  claim @has_gained(old self, [], []) and @innermost().kind == (old self).innermost().kind

  edit level = @levels[@levels.size - 1]
  match side {
    :before => {
      spans = level.before.split_off(level.start_of_empty_spans())
      prove marks_of(spans) == []
      prove marks_of(level.before + spans) == marks_of(level.before)
      level.after = spans + level.after
    }
    :after => {
      rest = level.after.split_off(level.end_of_empty_spans())
      spans = replace(edit level.after, rest)
      prove marks_of(spans) == []
      level.before.append(spans)
    }
  }
}

// Trims the empty spans on either side of the block that the cursor is in.
pub fn Draft.trim_parent(edit self) {
  require @levels.size > @fence + 1
  claim @has_gained(old self, [], [])

  innermost = @levels.remove(@levels.size - 1)
  @trim_empty_spans()
  @levels.push(innermost)
}

fn Draft.trim_empty_spans(edit self) {
  claim @has_gained(old self, [], []) and @levels.size == (old @levels).size

  edit level = @levels[@levels.size - 1]
  behind = level.before.split_off(level.start_of_empty_spans())
  prove marks_of(level.before + behind) == marks_of(level.before)
  rest = level.after.split_off(level.end_of_empty_spans())
  ahead = replace(edit level.after, rest)
  prove marks_of(ahead) == []
}

// The bounds of the empty spans at the cursor, in `before` and in `after`.
pub fn Level.start_of_empty_spans(self) -> Size {
  @before.find_last_where(is_visible).map(last => last + 1) else 0
}

pub fn Level.end_of_empty_spans(self) -> Size { @after.find_where(is_visible) else @after.size }

pub fn is_visible(node: Node) -> Bool { not (node is :text(span) and span.text.is_empty()) }

// Moves the cursor back past this many starts and ends of blocks, with no text in between.
pub fn Draft.rewind(edit self, distance: Size) {
  claim @head() + @tail() == (old self).head() + (old self).tail() and @keeps_fence(old self)
  claim @head().size == (old self).head().size - distance
  claim if distance == 0 { self == old self }

  for done in 0..distance {
    invariant @head().size == (old self).head().size - done

    if @innermost().before.is_empty() { @step_before() } else { @reopen() }
  }
}

// Moves the cursor from just after a block to its end.
fn Draft.reopen(edit self) {
  claim (old self).has_passed(self, [@innermost().end()])

  some(:block(block)) = @levels[@levels.size - 1].before.pop() else panic("text isn't passed")
  @levels.push(level_of(block, block.children, []))
}

fn Draft.add_after(edit self, take node: Node) {
  claim @has_gained(old self, [], marks_in(node))

  @levels[@levels.size - 1].after.insert(0, node)
}

fn levels_to(block: Block, path: [Size], offset: Size) -> List<Level>? {
  claim (result is not none) == has_position(block, path, offset)
  claim if result is some(levels) { head_of(levels) == marks_before(block, path, offset) }
  claim if result is some(levels) { tail_of(levels) == marks_after(block, path, offset) }
  claim if result is some(levels) {
    levels.size > 0 and every pasted: Block {
      every fragment: List<Node> {
        is_built_from(pasted, levels, fragment)
          == is_insertion(pasted, block, path, offset, fragment)
      }
    }
  }

  claim if result is some(levels) { lie_along(levels, block, path) }

  children = block.children
  [index, ..] = path else {
    if offset > children.size { return none }
    return [level_of(block, children[..offset], children[offset..])]
  }

  match try children.get(index) {
    :block(child) => {
      var levels = try levels_to(child, path[1..], offset)
      levels.insert(0, level_of(block, children[..index], children[index + 1..]))
      proof tail_ends_with_outermost(levels)
      levels
    }
    :text(span) => {
      if path.size > 1 { return none }
      (head, tail) = try divide(span, offset)
      [level_of(block, children[..index] + head, tail + children[index + 1..])]
    }
  }
}

fn level_of(block: Block, take before: List<Node>, take after: List<Node>) -> Level {
  Level { kind: block.kind, attributes: block.attributes, before, after }
}

fn build(levels: [Level], middle: [Node]) -> Block {
  require levels.size > 0
  spec path = levels[..levels.size - 1].map(level => level.before.size)
  spec offset = levels[levels.size - 1].before.size + middle.size

  claim has_position(result, path, offset)
  claim marks_before(result, path, offset) == head_of(levels) + marks_of(middle)
  claim marks_after(result, path, offset) == tail_of(levels)
  claim is_built_from(result, levels, middle) and is_framed(result, levels, levels.size - 1)
  claim every block: Block {
    if is_built_from(block, levels, middle) { block == result }
  }

  proof tail_ends_with_outermost(levels)
  prove head_of(levels) == [levels[0].start()] + marks_of(levels[0].before) + head_of(levels[1..])
  prove if levels.size > 1 {
    path[1..] == levels[1..][..levels.size - 2].map(level => level.before.size)
  }

  level = levels[0]
  var children = copy level.before
  if levels.size == 1 {
    children.extend(middle)
  } else {
    children.push(:block(build(levels[1..], middle)))
  }

  children.extend(level.after)
  prove if levels.size == 1 { children[..offset] == level.before + middle }
  Block { kind: level.kind, attributes: level.attributes, children }
}
