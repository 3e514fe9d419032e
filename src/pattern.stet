// Patterns say which children a block may have, and in what order.

// The number that compiled rules give to a kind of block, or to text.
pub type KindId = Size

pub type Pattern =
  | empty
  | one(KindId)
  | sequence(Pattern, Pattern)
  | either(Pattern, Pattern)
  | one_or_more(Pattern)

// What a pattern means.
pub spec fn matches(pattern: Pattern, kinds: [KindId]) -> Bool {
  match pattern {
    :empty => kinds.size == 0
    :one(kind) => kinds.size == 1 and kinds[0] == kind
    :sequence(first, second) => any at in 0..=kinds.size {
      matches(first, kinds[..at]) and matches(second, kinds[at..])
    }
    :either(left, right) => matches(left, kinds) or matches(right, kinds)
    :one_or_more(item) => matches(item, kinds)
      or any at in 1..kinds.size { matches(item, kinds[..at]) and matches(pattern, kinds[at..]) }
  }
}

pub spec fn matches_any(choices: [Pattern], kinds: [KindId]) -> Bool {
  any choice in choices { matches(choice, kinds) }
}

pub fn optional(take pattern: Pattern) -> Pattern { :either(:empty, pattern) }

pub fn allows_empty(pattern: Pattern) -> Bool {
  claim result == matches(pattern, [])

  match pattern {
    :empty => true
    :one(_) => false
    :sequence(first, second) => allows_empty(first) and allows_empty(second)
    :either(left, right) => allows_empty(left) or allows_empty(right)
    :one_or_more(item) => allows_empty(item)
  }
}

// Returns the choices for what may follow a first child of this kind. These are Antimirov's partial
// derivatives, of which a pattern has only finitely many, however often they're taken.
pub fn remainders(pattern: Pattern, kind: KindId) -> List<Pattern> {
  claim every kinds: List<KindId> {
    if kinds.first() == kind { matches(pattern, kinds) == matches_any(result, kinds[1..]) }
  }

  match pattern {
    :empty => []
    :one(wanted) => if wanted == kind { [:empty] } else { [] }
    :sequence(first, second) => {
      in_first = each_followed_by(remainders(first, kind), second)
      if allows_empty(first) { in_first + remainders(second, kind) } else { in_first }
    }
    :either(left, right) => remainders(left, kind) + remainders(right, kind)
    :one_or_more(item) => each_followed_by(remainders(item, kind), optional(pattern))
  }
}

fn each_followed_by(choices: [Pattern], next: Pattern) -> List<Pattern> {
  claim every kinds: List<KindId> {
    matches_any(result, kinds) == any at in 0..=kinds.size {
      matches_any(choices, kinds[..at]) and matches(next, kinds[at..])
    }
  }

  choices.map(choice => followed_by(choice, next))
}

fn followed_by(first: Pattern, next: Pattern) -> Pattern {
  claim every kinds: List<KindId> {
    matches(result, kinds) == matches(:sequence(first, next), kinds)
  }

  if first is :empty { next } else { :sequence(first, next) }
}
