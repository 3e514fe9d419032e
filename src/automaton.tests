import sim

type SmallKind = Int where 0 <= it <= 2

// A slow matcher that tries every way to divide the children.
fn fits(shape: Pattern, kinds: [KindId]) -> Bool {
  match shape {
    :empty => kinds.is_empty()
    :one(kind) => kinds == [kind]
    :either(left, right) => fits(left, kinds) or fits(right, kinds)
    :sequence(first, second) => any at in 0..=kinds.size {
      fits(first, kinds[..at]) and fits(second, kinds[at..])
    }
    :one_or_more(item) => fits(item, kinds)
      or any at in 1..kinds.size { fits(item, kinds[..at]) and fits(shape, kinds[at..]) }
  }
}

fn draw_pattern(depth: Int) -> Pattern {
  match Sim.below(if depth == 0 { 3 } else { 8 }) {
    3 => pattern.optional(draw_pattern(depth - 1))
    4 | 5 => :sequence(draw_pattern(depth - 1), draw_pattern(depth - 1))
    6 => :either(draw_pattern(depth - 1), draw_pattern(depth - 1))
    7 => :one_or_more(draw_pattern(depth - 1))
    kind => :one(kind)
  }
}

test "an automaton accepts what a slow matcher does" (drawn: [SmallKind; 5]) {
  shape = draw_pattern(4)
  compiled = Automaton.new(shape, 3)
  kinds: List<KindId> = drawn.map(kind => KindId(kind))
  for size in 0..=kinds.size {
    expect compiled.accepts(start, kinds[..size]) == fits(shape, kinds[..size])
  }
}

test "choices that begin alike are both followed" {
  compiled = Automaton.new(:either(:sequence(:one(0), :one(1)), :sequence(:one(0), :one(2))), 3)
  expect compiled.accepts(start, [0, 1]) and compiled.accepts(start, [0, 2])
  expect not compiled.accepts(start, [0])
  expect compiled.run(start, [1]) is none
}

test "a repeated choice needs only two states" {
  expect Automaton.new(:one_or_more(:either(:one(0), :one(1))), 2).state_count() == 2
}
