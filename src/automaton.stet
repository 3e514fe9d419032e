// Compiles a pattern into a deterministic automaton, which reads a block's children one at a time.

import ./pattern { KindId, Pattern, allows_empty, matches, matches_any, remainders }

pub type State = Size

// The state of a block that has no children yet.
pub const start: State = 0

type Row { is_complete: Bool, next: List<State?> }

// Each state stands for the choices of what may still follow.
pub type Automaton { rows: List<Row>, states: ProofOnly<List<List<Pattern>>> }
  claim @rows.size == @states.size
  claim every state, row in @rows { is_row_for(row, @states[state], @states) }

pub spec fn Automaton.is_for(self, source: Pattern) -> Bool {
  @states.size > 0 and @states[start] == [source]
}

spec fn is_row_for(row: Row, choices: [Pattern], states: [List<Pattern>]) -> Bool {
  row.is_complete == matches_any(choices, [])
    and every kind in 0..row.next.size { is_step(choices, kind, row.next[kind], states) }
}

spec fn is_step(choices: [Pattern], kind: Int, next: State?, states: [List<Pattern>]) -> Bool {
  match next {
    some(state) => state < states.size and remains_after(choices, kind, states[state])
    none => remains_after(choices, kind, [])
  }
}

// Whether `rest` matches just what the choices allow after a first child of this kind.
spec fn remains_after(choices: [Pattern], kind: Int, rest: [Pattern]) -> Bool {
  every kinds: List<KindId> {
    if kinds.size > 0 and kinds[0] == kind {
      matches_any(choices, kinds) == matches_any(rest, kinds[1..])
    }
  }
}

// Compiles a pattern for children whose kinds are below `kind_count`.
pub fn Automaton.new(source: Pattern, kind_count: Size) -> Automaton {
  claim result.is_for(source)

  var states: List<List<Pattern>> = [[source]]
  var rows = List<Row>()
  while rows.size < states.size {
    choices = copy states[rows.size]
    rows.push(build_row(choices, kind_count, edit states))
  }

  Automaton { rows, states: proof_only(states) }
}

fn build_row(choices: [Pattern], kind_count: Size, edit states: List<List<Pattern>>) -> Row {
  claim (old states).is_prefix_of(states) and is_row_for(result, choices, states)

  var next = List<State?>()
  for kind in 0..kind_count {
    rest = choices_after(choices, kind)
    next.push(if rest.is_empty() { none } else { find_or_add(edit states, rest) })
  }

  Row { is_complete: choices.any(choice => allows_empty(choice)), next }
}

fn choices_after(choices: [Pattern], kind: KindId) -> List<Pattern> {
  claim remains_after(choices, kind, result)

  var found = List<Pattern>()
  for at, choice in choices {
    invariant remains_after(choices[..at], kind, found)

    add_choices(edit found, remainders(choice, kind))
  }

  found
}

fn add_choices(edit choices: List<Pattern>, more: [Pattern]) {
  claim every choice: Pattern {
    choices.has(choice) == ((old choices).has(choice) or more.has(choice))
  }

  for choice in more { choices.push_unique(choice) }
}

fn find_or_add(edit states: List<List<Pattern>>, choices: [Pattern]) -> State {
  claim (old states).is_prefix_of(states) and result < states.size
  claim every kinds: List<KindId> {
    matches_any(states[result], kinds) == matches_any(choices, kinds)
  }

  if states.find_where(known => are_same_choices(known, choices)) is some(state) { return state }
  states.push(choices)
  states.size - 1
}

fn are_same_choices(left: [Pattern], right: [Pattern]) -> Bool {
  left.all(choice => right.has(choice)) and right.all(choice => left.has(choice))
}

pub fn Automaton.state_count(self) -> Size { @rows.size }

// Returns the state after one more child, or none if that child isn't allowed next.
pub fn Automaton.step(self, state: State, kind: KindId) -> State? { @rows[state].next[kind] }

// Returns whether a block may end in this state.
pub fn Automaton.is_complete(self, state: State) -> Bool { @rows[state].is_complete }

// Returns this state, and all that more children could lead to.
pub fn Automaton.reachable_from(self, from: State) -> Set<State> {
  var found = Set<State>(), pending: List<State> = [from]
  while pending.pop() is some(state) {
    if found.has(state) { continue }
    found.add(state)
    pending.append(@rows[state].next.filter_map(next => next))
  }

  found
}

// Returns the state after all of these children, or none if one of them isn't allowed.
pub fn Automaton.run(self, from: State, kinds: [KindId]) -> State? {
  claim if from < @rows.size {
    matches_any(@states[from], kinds)
      == (result is some(end) and end < @rows.size and @rows[end].is_complete)
  }

  var state = from
  for kind in kinds { state = try @step(state, kind) }
  state
}

// Returns whether a block may have these children side by side, anywhere among others.
pub fn Automaton.allows_run(self, kinds: [KindId]) -> Bool {
  any state in 0..@rows.size { @run(state, kinds) is not none }
}

// Returns whether a block in this state may end with exactly these children.
pub fn Automaton.accepts(self, from: State, kinds: [KindId]) -> Bool {
  claim every source: Pattern {
    if from == start and @is_for(source) { result == matches(source, kinds) }
  }

  @run(from, kinds) is some(state) and @is_complete(state)
}
