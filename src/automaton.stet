// Compiles a pattern into a deterministic automaton, which reads a block's children one at a time.

import ./pattern { KindId, Pattern, allows_empty, remainders }

pub type State = Size

// The state of a block that has no children yet.
pub const start: State = 0

type Row { is_complete: Bool, next: List<State?> }

pub type Automaton { rows: List<Row> }

// Compiles a pattern for children whose kinds are below `kind_count`.
pub fn Automaton.new(source: Pattern, kind_count: Size) -> Automaton {
  // Each state stands for the choices of what may still follow.
  var states: List<List<Pattern>> = [[source]]
  var rows = List<Row>()
  while rows.size < states.size {
    choices = copy states[rows.size]
    rows.push(build_row(choices, kind_count, edit states))
  }

  Automaton { rows }
}

fn build_row(choices: [Pattern], kind_count: Size, edit states: List<List<Pattern>>) -> Row {
  var next = List<State?>()
  for kind in 0..kind_count {
    rest = choices_after(choices, kind)
    next.push(if rest.is_empty() { none } else { find_or_add(edit states, rest) })
  }

  Row { is_complete: choices.any(choice => allows_empty(choice)), next }
}

fn choices_after(choices: [Pattern], kind: KindId) -> List<Pattern> {
  var found = List<Pattern>()
  for choice in choices {
    for rest in remainders(choice, kind) { found.push_unique(rest) }
  }

  found
}

fn find_or_add(edit states: List<List<Pattern>>, choices: [Pattern]) -> State {
  if states.find_where(known => are_same_choices(known, choices)) is some(state) { return state }
  states.push(choices)
  states.size - 1
}

fn are_same_choices(left: [Pattern], right: [Pattern]) -> Bool {
  left.all(choice => right.has(choice)) and right.all(choice => left.has(choice))
}

pub fn Automaton.state_count(self) -> Size { @rows.size }

// Returns the state after one more child, or none if that child isn't allowed next.
pub fn Automaton.step(self, state: State, kind: KindId) -> State? { @rows[state].next[kind] }

// Returns whether a block may end in this state.
pub fn Automaton.is_complete(self, state: State) -> Bool { @rows[state].is_complete }

// Returns the state after all of these children, or none if one of them isn't allowed.
pub fn Automaton.run(self, from: State, kinds: [KindId]) -> State? {
  var state = from
  for kind in kinds { state = try @step(state, kind) }
  state
}

// Returns whether a block in this state may end with exactly these children.
pub fn Automaton.accepts(self, from: State, kinds: [KindId]) -> Bool {
  @run(from, kinds) is some(state) and @is_complete(state)
}
