// Compiled rules, and the check of a document against them.

import ./automaton { Automaton }
import ./document { Block, Mark, Node }
import ./filling { Filler, fillers_for }
import ./inline_kinds
import ./pattern { KindId, matches }
import ./syntax { Declaration, RulesError, text_kind }
import ./tables
import ./wrapping { Chain, chains_around }

// Which blocks may contain which. Compile them once, and share them between threads.
pub type Rules {
  pub readonly kinds: List<Declaration>,
  pub readonly root: KindId,
  // One for each kind.
  pub readonly automata: List<Automaton>,
  // For each kind, the ways to make up for children that it lacks.
  pub readonly fillers: List<Filler>,
  // For each kind, the ways to wrap it.
  pub readonly chains: List<List<Chain>>,
  // For each kind, whether it's part of a line of text.
  pub readonly is_inline: List<Bool>,
  // For each kind, whether it may hold a block that isn't.
  pub readonly holds_lines: List<Bool>,
  // For each kind, whether it's a part of a table, and whether it holds such parts.
  pub readonly is_row_or_cell: List<Bool>,
  pub readonly is_table_or_row: List<Bool>,
  pub readonly block_ids: Map<Text, KindId>,
}
  claim @automata.size == @kinds.size
  claim every id, kind in @kinds { @automata[id].is_for(kind.content) }
  claim every name, id in @block_ids { text_kind < id < @kinds.size and @kinds[id].name == name }
  claim every id, kind in @kinds { id == text_kind or @block_ids.has(kind.name) }

// What it means for a document to obey the rules.
pub spec fn Rules.allow(self, document: Block) -> Bool {
  @block_ids.get(document.kind) == @root and @allow_block(document)
}

spec fn Rules.allow_block(self, block: Block) -> Bool {
  id = @block_ids.get(block.kind) else return false
  kind = @kinds.get(id) else return false
  matches(kind.content, block.children.filter_map(child => @kind_of(child)))
    and every child in block.children { @allow_child(kind, child) }
}

spec fn Rules.allow_child(self, parent: Declaration, child: Node) -> Bool {
  match child {
    :text(span) => every style in span.styles { parent.styles.has(style.name) }
    :block(block) => @allow_block(block)
  }
}

pub spec fn Rules.seals(self, name: Text) -> Bool {
  id = @block_ids.get(name) else return false
  @kinds.get(id) is some(kind) and kind.is_sealed
}

// Whether this kind is a leaf, such as a picture.
pub spec fn Rules.bars_children(self, name: Text) -> Bool {
  id = @block_ids.get(name) else return false
  @kinds.get(id) is some(kind) and kind.content is :empty
}

// The kind of the series that a line's entry is in, given the kinds from the root to the line.
pub spec fn Rules.own_series(self, kinds: [Text]) -> Text? {
  name = try kinds.get(kinds.size - 3)
  id = try @block_ids.get(name)
  if @kinds.get(id) is some(kind) and kind.is_series { name } else { none }
}

// What a reader sees: the text, and each leaf with its attributes.
pub spec fn Rules.content_of(self, marks: [Mark]) -> [Mark] {
  marks.flat_map(mark => match mark {
    :letter(byte, _) => [Mark.letter(byte, [])]
    :start(kind, _) if @bars_children(kind) => [mark]
    else => []
  })
}

// A place where a document breaks the rules. `path` has the index of each child on the way from the
// root to the node that's wrong.
pub data Violation { path: List<Size>, problem: Problem }

pub type Problem =
  // The document's outermost block is of this kind, which isn't the root's.
  | wrong_root(Text)
  // The rules don't declare this kind of block.
  | unknown_block(Text)
  // A node of this kind isn't allowed at this point in its parent.
  | misplaced(Text)
  // A block of this kind ends before it has all the children that it needs.
  | incomplete(Text)
  // The text has this style, which its parent doesn't allow.
  | forbidden_style(Text)

Violation is Shown {
  fn text(self) -> Text {
    match @problem {
      :wrong_root(kind) => "`{kind}` isn't the root block"
      :unknown_block(kind) => "`{kind}` at {@path} isn't in the rules"
      :misplaced(kind) => "`{kind}` isn't allowed at {@path}"
      :incomplete(kind) => "`{kind}` at {@path} needs more children"
      :forbidden_style(style) => "the style `{style}` isn't allowed at {@path}"
    }
  }
}

// Compiles a description of each block's allowed children, their order and their text styles.
export fn Rules.compile(source: Str) -> Rules fails RulesError {
  description = syntax.parse(source)
  kinds = description.kinds
  var block_ids = Map<Text, KindId>()
  for id, kind in kinds {
    if id != text_kind { block_ids[kind.name] = id }
  }

  automata = kinds.map(kind => Automaton.new(kind.content, kinds.size))
  fillers = fillers_for(kinds, automata)
  chains = List.filled_by(kinds.size, id => chains_around(id, fillers))
  is_inline =
    List.filled_by(kinds.size, id => inline_kinds.is_inline(id, automata, description.root))
  holds_lines = automata.map(content => inline_kinds.holds_lines(content, is_inline))
  is_row_or_cell = List.filled_by(kinds.size, id => tables.is_row_or_cell(id, kinds, automata))
  is_table_or_row = automata.map(content => tables.is_table_or_row(content, is_row_or_cell))
  Rules {
    kinds,
    root: description.root,
    automata,
    fillers,
    chains,
    is_inline,
    holds_lines,
    is_row_or_cell,
    is_table_or_row,
    block_ids,
  }
}

// Returns a place where the document breaks the rules, or nothing if it obeys them.
export fn Rules.find_violation(self, document: Block) -> Violation? {
  claim (result is none) == @allow(document)

  if @block_ids.get(document.kind) != @root {
    return Violation { path: [], problem: :wrong_root(document.kind) }
  }

  @violation_in_block(document)
}

// Returns none for a block that the rules don't declare.
pub fn Rules.kind_of(self, node: Node) -> KindId? {
  match node {
    :text(_) => text_kind
    :block(block) => @block_ids.get(block.kind)
  }
}

pub fn Rules.is_sealed(self, kind: Str) -> Bool {
  @block_ids.get(kind) is some(id) and @kinds[id].is_sealed
}

pub fn Rules.is_leaf(self, kind: Str) -> Bool {
  @block_ids.get(kind) is some(id) and @kinds[id].content is :empty
}

pub fn Rules.is_series(self, kind: Str) -> Bool {
  @block_ids.get(kind) is some(id) and @kinds[id].is_series
}

// Returns the kinds of those nodes that the rules declare.
pub fn Rules.kinds_of(self, nodes: [Node]) -> List<KindId> {
  nodes.filter_map(node => @kind_of(node))
}

// Returns the kinds that a block of this kind may hold, at any depth.
pub fn Rules.kinds_inside(self, outer: KindId) -> Set<KindId> {
  var found = Set<KindId>(), pending: List<KindId> = [outer]
  while pending.pop() is some(parent) {
    for kind in 0..@kinds.size {
      if not found.has(kind) and @automata[parent].allows_run([kind]) {
        found.add(kind)
        pending.push(kind)
      }
    }
  }

  found
}

pub fn Rules.violation_in_block(self, block: Block) -> Violation? {
  claim (result is none) == @allow_block(block)

  id = @block_ids.get(block.kind)
    else return Violation { path: [], problem: :unknown_block(block.kind) }

  for index, child in block.children {
    if @violation_in_child(@kinds[id], child) is some(found) {
      return Violation { path: [index] + found.path, problem: found.problem }
    }
  }

  children = @kinds_of(block.children)
  if @automata[id].accepts(automaton.start, children) { return none }
  @explain_mismatch(id, children)
}

fn Rules.violation_in_child(self, parent: Declaration, child: Node) -> Violation? {
  claim (result is none) == @allow_child(parent, child)

  match child {
    :block(block) => @violation_in_block(block)
    :text(span) => {
      forbidden = try span.styles.first_where(style => not parent.styles.has(style.name))
      Violation { path: [], problem: :forbidden_style(forbidden.name) }
    }
  }
}

fn Rules.explain_mismatch(self, parent: KindId, children: [KindId]) -> Violation {
  var state = automaton.start
  for index, child in children {
    state = @automata[parent].step(state, child)
      else return Violation { path: [index], problem: :misplaced(@kinds[child].name) }
  }

  Violation { path: [], problem: :incomplete(@kinds[parent].name) }
}
