// Works out which kinds are part of a line of text, as a mention is, and so don't end one.

import ./automaton { Automaton }
import ./pattern { KindId }
import ./syntax { text_kind }

// The rules don't say, so a block is taken to be inline if all its parents allow it between two
// texts. The root's children never are, or a root that allows loose text would have just one line.
pub fn is_inline(kind: KindId, automata: [Automaton], root: KindId) -> Bool {
  if kind == text_kind { return true }
  not automata[root].allows_run([kind])
    and automata.any(content => content.allows_run([kind]))
    and automata.all(content => {
      not content.allows_run([kind]) or content.allows_run([text_kind, kind, text_kind])
    })
}

// Whether a block can have lines of its own inside it, as a footnote of paragraphs does.
pub fn holds_lines(content: Automaton, is_inline: [Bool]) -> Bool {
  any kind, is_part_of_line in is_inline { not is_part_of_line and content.allows_run([kind]) }
}
