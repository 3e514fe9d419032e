// Works out which kinds are the rows and cells of tables.

import ./automaton { Automaton }
import ./pattern { KindId }
import ./syntax { Declaration, text_kind }

// The rules don't say, so it's each firm kind whose parents are all firm, and can't hold text.
pub fn is_row_or_cell(kind: KindId, kinds: [Declaration], automata: [Automaton]) -> Bool {
  kinds[kind].is_firm
    and automata.any(content => content.allows_run([kind]))
    and every parent, content in automata {
      not content.allows_run([kind])
        or (kinds[parent].is_firm and not content.allows_run([text_kind]))
    }
}

pub fn is_table_or_row(content: Automaton, is_row_or_cell: [Bool]) -> Bool {
  any kind, is_part in is_row_or_cell { is_part and content.allows_run([kind]) }
}
