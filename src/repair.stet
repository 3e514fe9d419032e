// The repairs that a paste reports, and what they say about its result.

import ./document { Mark, Style, block_count, letters, text_of }
import ./draft { Side }
import ./rules { Rules }

// A change that was needed to make a paste fit. A `fragment_path` has the index of each child on
// the way to a node of the fragment, as it was given. A `document_path` is the same for a block of
// the document, as it was before the paste, and a `result_path` for one of the new document.
pub type Repair =
  // A new block of this kind was put around the node, and perhaps around some that follow it.
  | wrapped(kind: Text, fragment_path: List<Size>)
  // The block was replaced with its children.
  | unwrapped(kind: Text, fragment_path: List<Size>)
  // The text lost a style that isn't allowed where it landed.
  | unstyled(style: Text, fragment_path: List<Size>)
  // The block was cut in two. Both halves have its attributes.
  | split(kind: Text, document_path: List<Size>)
  // The paste began in front of the block that the cursor was at the start of.
  | moved_before(kind: Text, document_path: List<Size>)
  // The paste went on behind the block that the cursor was at the end of.
  | moved_after(kind: Text, document_path: List<Size>)
  // An empty block stands in for a child that the rules need. Any inside it have their own repairs.
  | added_empty(kind: Text, result_path: List<Size>)
  // The paste went past all the empty spans on this side of the cursor, before any other repair.
  | moved_past_empty_spans(side: Side)
  // In a blend, a line's children went into the cursor's line, or a series gave up its entries.
  | joined(kind: Text, fragment_path: List<Size>)
  // A blend used up this blank line, or this block that held nothing else.
  | removed(kind: Text, document_path: List<Size>)
  // A blend left out this pasted blank line, or this pasted block that held nothing else.
  | left_out(kind: Text, fragment_path: List<Size>)
  // This empty span was beside a table's rows or cells, where it would have become another.
  | dropped_empty_span(fragment_path: List<Size>)

// Returns the kind of block that a repair is about, or none if it's about a style or spans.
pub fn Repair.kind(self) -> Str? {
  match self {
    :wrapped(kind, _) | :unwrapped(kind, _) | :split(kind, _) | :added_empty(kind, _) => kind
    :moved_before(kind, _) | :moved_after(kind, _) | :joined(kind, _) | :removed(kind, _) => kind
    :left_out(kind, _) => kind
    :unstyled(_, _) | :moved_past_empty_spans(_) | :dropped_empty_span(_) => none
  }
}

pub spec fn names_kind(repairs: [Repair], kind: Text) -> Bool {
  any repair in repairs { repair.kind() is some(named) and named == kind }
}

pub spec fn names_style(repairs: [Repair], style: Style) -> Bool {
  any repair in repairs { repair is :unstyled(named, _) and named == style.name }
}

// Leaves out the kinds of block and the styles that the repairs name. What's in such a block stays.
// A blend may step into a series like my own with no repair, so `series` is left out too.
pub spec fn unrepaired(marks: [Mark], repairs: [Repair], series: Text?) -> [Mark] {
  marks.flat_map(mark => match mark {
    :letter(byte, styles) => [Mark.letter(byte, unnamed(styles, repairs))]
    :start(kind, _) | :end(kind) => if names_kind(repairs, kind) or series == kind {
      []
    } else {
      [mark]
    }
  })
}

pub spec fn unnamed(styles: [Style], repairs: [Repair]) -> List<Style> {
  styles.filter(style => not names_style(repairs, style))
}

// How many blocks of a kind the repairs say were added, less those that they say are gone.
pub spec fn net_gain(repairs: [Repair], kind: Text) -> Int {
  repairs.sum(repair => match repair {
    :wrapped(named, _) | :split(named, _) | :added_empty(named, _) => Int(named == kind)
    :unwrapped(named, _) | :joined(named, _) | :removed(named, _) | :left_out(named, _) =>
      -Int(named == kind)
    :unstyled(_, _) | :moved_before(_, _) | :moved_after(_, _) => 0
    :moved_past_empty_spans(_) | :dropped_empty_span(_) => 0
  })
}

// Whether the repairs only name a leaf to step out of the block that held the cursor.
pub spec fn spare_leaves(repairs: [Repair], rules: Rules, holder: Text) -> Bool {
  every repair in repairs {
    if repair.kind() is some(kind) and rules.bars_children(kind) {
      kind == holder and repair is :moved_before(_, _) | :moved_after(_, _)
    }
  }
}

pub spec fn is_no_leaf(series: Text?, rules: Rules) -> Bool {
  if series is some(kind) { not rules.bars_children(kind) }
}

proof fn content_is_unrepaired(
  marks: [Mark],
  repairs: [Repair],
  series: Text?,
  rules: Rules,
  holder: Text,
) {
  require spare_leaves(repairs, rules, holder) and is_no_leaf(series, rules)
  claim if not rules.bars_children(holder) {
    rules.content_of(unrepaired(marks, repairs, series)) == rules.content_of(marks)
  }
}

// Marks that agree apart from the repairs and the series have the same text, and the same leaves.
pub proof fn reads_the_same(
  found: [Mark],
  wanted: [Mark],
  repairs: [Repair],
  series: Text?,
  rules: Rules,
  holder: Text,
) {
  require spare_leaves(repairs, rules, holder) and is_no_leaf(series, rules)
  require unrepaired(found, repairs, series) == unrepaired(wanted, repairs, series)
  claim text_of(found) == text_of(wanted)
  claim if not rules.bars_children(holder) { rules.content_of(found) == rules.content_of(wanted) }

  text_is_unrepaired(found, repairs, series)
  text_is_unrepaired(wanted, repairs, series)
  content_is_unrepaired(found, repairs, series, rules, holder)

  // The same goes for the other side.
  content_is_unrepaired(wanted, repairs, series, rules, holder)
}

pub proof fn no_leaf_is_gained(repairs: [Repair], rules: Rules, holder: Text) {
  require spare_leaves(repairs, rules, holder)
  claim every kind: Text {
    if rules.bars_children(kind) { net_gain(repairs, kind) == 0 }
  }
}

proof fn text_is_unrepaired(marks: [Mark], repairs: [Repair], series: Text?) {
  claim text_of(unrepaired(marks, repairs, series)) == text_of(marks)
}

pub proof fn unrepaired_letters(
  bytes: [u8],
  styles: List<Style>,
  repairs: [Repair],
  series: Text?,
) {
  claim unrepaired(letters(bytes, styles), repairs, series)
    == letters(bytes, unnamed(styles, repairs))
}

pub proof fn parts_add_up(left: [Mark], middle: [Mark], right: [Mark], series: Text?) {
  claim every repairs: List<Repair> {
    if unrepaired(middle, repairs, series) == [] {
      unrepaired(left + middle + right, repairs, series)
        == unrepaired(left + right, repairs, series)
    }
  }

  claim every kind: Text {
    block_count(left + middle + right, kind)
      == block_count(left + right, kind) + block_count(middle, kind)
  }
}
