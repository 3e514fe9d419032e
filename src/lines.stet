// Works out which kinds are part of a line of text, as a mention is, and so don't end one.

import ./automaton { Automaton }
import ./pattern { KindId }
import ./syntax { text_kind }

// The rules don't say, so a block is taken to be inline if all its parents allow it between two
// texts. The root's children never are, or a root that allows loose text would have just one line.
pub fn is_inline(kind: KindId, automata: [Automaton], root: KindId) -> Bool {
  if kind == text_kind { return true }
  not automata[root].allows_run([kind])
    and automata.any(content => content.allows_run([kind]))
    and automata.all(content => {
      not content.allows_run([kind]) or content.allows_run([text_kind, kind, text_kind])
    })
}
