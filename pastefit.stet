// Fits pasted fragments into documents, under rules about which blocks may contain which.

import ./src/assembly { assemble }
import ./src/document {
  Block, Mark, Node, Position, block_count, differs_only_inside, has_position, is_insertion,
  kinds_around, marks_after, marks_before, marks_of, text_of, written,
}
import ./src/draft { Draft, builds_alike, stays_inside }
import ./src/fallbacks { Manner, choose_plan, plan_mending }
import ./src/repair { Repair, net_gain, no_leaf_is_gained, reads_the_same, unrepaired }
import ./src/rules { Rules, Violation }

// The outcome of a paste. The cursor is just after what was pasted.
pub data Pasted { document: Block, repairs: List<Repair>, cursor: Position }

// What's before and after the new cursor.
spec fn Pasted.head(self) -> [Mark] { marks_before(@document, @cursor.path, @cursor.offset) }
spec fn Pasted.tail(self) -> [Mark] { marks_after(@document, @cursor.path, @cursor.offset) }

// Why nothing was pasted.
pub type Refusal =
  // The document has no such position, or it's in the middle of a character.
  | bad_position
  // The document broke the rules before the paste.
  | invalid_document(Violation)
  // No repair helps. The path leads to the first node of the fragment that has no place. It's empty
  // if they all have one, but the rest of the document couldn't follow them.
  | no_fit(fragment_path: List<Size>)

Refusal is Shown {
  fn text(self) -> Text {
    match self {
      :bad_position => "the document has no such position"
      :invalid_document(violation) => "the document already breaks the rules: {violation}"
      :no_fit([]) => "the rest of the document can't follow the fragment"
      :no_fit(path) => "there's no place for the fragment's node at {path}"
    }
  }
}

// Returns a new document with the fragment pasted at the position.
export fn paste(schema: Rules, original: Block, position: Position, fragment: [Node]) -> Pasted
    fails Refusal {
  // **Every result obeys the rules.** After repairs, that's checked on each call.
  claim if succeeds { schema.allow(result.document) }

  // What would be on each side of the cursor, if the fragment were inserted as it is.
  spec head = marks_before(original, position.path, position.offset) + marks_of(fragment)
  spec tail = marks_after(original, position.path, position.offset)

  // **All text survives, in order.**
  claim if succeeds {
    text_of(written(result.document)) == text_of(head) + text_of(tail)
  }

  // **The cursor is a real position, right after the pasted text.**
  claim if succeeds {
    has_position(result.document, result.cursor.path, result.cursor.offset)
      and text_of(result.head()) == text_of(head)
  }

  // **No picture or other leaf is dropped, repeated or made up.**
  claim if succeeds {
    every kind: Text {
      if schema.bars_children(kind) {
        block_count(written(result.document), kind) == block_count(head + tail, kind)
      }
    }
  }

  // **Each keeps its attributes, its place in the text and its side of the cursor.** A position
  // inside a leaf is left out, since that leaf may end up on either side.
  claim if succeeds
      and kinds_around(original, position.path).last() is some(holder)
      and not schema.bars_children(holder) {
    schema.content_of(result.head()) == schema.content_of(head)
      and schema.content_of(result.tail()) == schema.content_of(tail)
  }

  // **Only what the repairs name has changed.** Every other kind of block and every other style is
  // just as it would be in a plain insertion, with its attributes, and on the same side of the
  // cursor.
  claim if succeeds {
    unrepaired(result.head(), result.repairs, none) == unrepaired(head, result.repairs, none)
      and unrepaired(result.tail(), result.repairs, none) == unrepaired(tail, result.repairs, none)
  }

  // **The repairs account for every block** that appears or disappears, kind by kind.
  claim if succeeds {
    every kind: Text {
      block_count(written(result.document), kind)
        == block_count(head + tail, kind) + net_gain(result.repairs, kind)
    }
  }

  // **A paste stays inside each sealed block around the position,** and so does the cursor.
  claim if succeeds {
    every depth, kind in kinds_around(original, position.path) {
      if schema.seals(kind) {
        differs_only_inside(result.document, original, position.path[..depth])
          and position.path[..depth].is_prefix_of(result.cursor.path)
      }
    }
  }

  // **A fragment that already fits is inserted as it is.**
  claim every inserted: Block {
    if is_insertion(inserted, original, position.path, position.offset, fragment)
        and schema.allow(inserted) {
      succeeds and result.document == inserted and result.repairs.is_empty()
    }
  }

  // **A paste that reports no repairs is exactly the plain insertion,** down to its empty spans.
  claim if succeeds and result.repairs.is_empty() {
    is_insertion(result.document, original, position.path, position.offset, fragment)
  }

  // A position or a document is only blamed if it's at fault.
  claim (fails :bad_position) == not has_position(original, position.path, position.offset)
  claim if fails :invalid_document(_) { not schema.allow(original) }

  fit(schema, original, position, fragment, :paste)
}

// Does what `paste` does, but lets the fragment join the line or the list that the position is in.
// Unless the fragment fits as it is, its blank lines are left out.
export fn blend(schema: Rules, original: Block, position: Position, fragment: [Node]) -> Pasted
    fails Refusal {
  // **All that's claimed of a paste holds for a blend.** But it may step into a series like the
  // one that my entry is in with no repair, so that kind may change without being named.
  spec series = schema.own_series(kinds_around(original, position.path))
  claim if succeeds {
    result.is_faithful(schema, original, position, fragment, series)
  }

  claim if fits_as_it_is(schema, original, position, fragment) { succeeds }
  claim (fails :bad_position) == not has_position(original, position.path, position.offset)
  claim if fails :invalid_document(_) { not schema.allow(original) }

  // **A blend accepts whatever a paste accepts.**
  claim if fails { paste(schema, original, position, fragment) fails Refusal }

  fit(schema, original, position, fragment, :blend)
}

// What `paste` claims of its result, which it proves from this with no series.
spec fn Pasted.is_faithful(
  self,
  schema: Rules,
  original: Block,
  position: Position,
  fragment: [Node],
  series: Text?,
) -> Bool {
  (path, offset) = (position.path, position.offset)
  head = marks_before(original, path, offset) + marks_of(fragment)
  tail = marks_after(original, path, offset)
  schema.allow(@document)
    and text_of(written(@document)) == text_of(head) + text_of(tail)
    and has_position(@document, @cursor.path, @cursor.offset)
    and text_of(@head()) == text_of(head)
    and unrepaired(@head(), @repairs, series) == unrepaired(head, @repairs, series)
    and unrepaired(@tail(), @repairs, series) == unrepaired(tail, @repairs, series)
    and every kind: Text {
      block_count(written(@document), kind)
          == block_count(head + tail, kind) + net_gain(@repairs, kind)
        and if schema.bars_children(kind) { net_gain(@repairs, kind) == 0 }
    }
    and if kinds_around(original, path).last() is some(holder)
        and not schema.bars_children(holder) {
          schema.content_of(@head()) == schema.content_of(head)
            and schema.content_of(@tail()) == schema.content_of(tail)
        }
    and every depth, kind in kinds_around(original, path) {
      if schema.seals(kind) {
        depth <= path.size
          and differs_only_inside(@document, original, path[..depth])
          and path[..depth].is_prefix_of(@cursor.path)
      }
    }
    and if @repairs.is_empty() { is_insertion(@document, original, path, offset, fragment) }
    and every inserted: Block {
      if is_insertion(inserted, original, path, offset, fragment) and schema.allow(inserted) {
        @document == inserted and @repairs.is_empty()
      }
    }
}

spec fn fits_as_it_is(
  schema: Rules,
  original: Block,
  position: Position,
  fragment: [Node],
) -> Bool {
  any inserted: Block {
    is_insertion(inserted, original, position.path, position.offset, fragment)
      and schema.allow(inserted)
  }
}

fn fit(
  schema: Rules,
  original: Block,
  position: Position,
  fragment: [Node],
  manner: Manner,
) -> Pasted fails Refusal {
  spec head = marks_before(original, position.path, position.offset) + marks_of(fragment)
  spec tail = marks_after(original, position.path, position.offset)
  spec own_series = if manner is :blend {
    schema.own_series(kinds_around(original, position.path))
  } else {
    none
  }

  claim if succeeds {
    result.is_faithful(schema, original, position, fragment, own_series)
  }

  claim if fits_as_it_is(schema, original, position, fragment) { succeeds }
  claim (fails :bad_position) == not has_position(original, position.path, position.offset)
  claim if fails :invalid_document(_) { not schema.allow(original) }

  opened = Draft.at(original, position) else fail :bad_position
  spec levels = opened.levels
  (plain, after_fragment) = opened.finish(fragment)
  if schema.find_violation(plain) is none {
    proof stays_inside(
      plain,
      after_fragment.path,
      levels,
      original,
      position.path,
      levels,
      levels.size - 1,
    )
    return Pasted { document: plain, repairs: [], cursor: after_fragment }
  }

  chosen = if schema.find_violation(original) is some(violation) {
    plan_mending(schema, opened, fragment, manner) else fail :invalid_document(violation)
  } else {
    choose_plan(schema, opened, fragment, manner) catch e { fail :no_fit(e.path) }
  }

  var series: Text? = none
  if manner is :blend and opened.levels is [.., outer, _, _] and schema.is_series(outer.kind) {
    series = outer.kind
  }

  repaired = assemble(schema, opened, position.path, fragment, chosen, series)
  (fitted, cursor) = repaired.draft.finish([])

  // The search isn't trusted, so a bug in it aborts the call and can't spoil a note.
  if schema.find_violation(fitted) is not none { panic("a repair broke the rules") }

  spec holder = levels[levels.size - 1].kind
  proof stays_inside(
    fitted, cursor.path, repaired.draft.levels, original, position.path, levels,
    repaired.draft.fence,
  )
  proof reads_the_same(repaired.draft.head(), head, repaired.repairs, series, schema, holder)
  proof reads_the_same(repaired.draft.tail(), tail, repaired.repairs, series, schema, holder)
  proof builds_alike(fitted, repaired.draft.levels, levels, fragment)
  proof no_leaf_is_gained(repaired.repairs, schema, holder)
  prove written(fitted) == repaired.draft.head() + repaired.draft.tail()
  prove series == own_series
  Pasted { document: fitted, repairs: repaired.repairs, cursor }
}
