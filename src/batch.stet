// Reads the run's documents, one on each line. A bad line doesn't hold up the others.
import json
import ./documents { Document, Id }
import ./rules { Rules }

// `fault` says why the document must not be sent, if the file alone shows that.
pub data Item { line: Int, document: Document, deadline: Moment, fault: Text? }

pub data Unreadable { line: Int, reason: Text }

// The items are in order of deadline, and then of line.
pub data Batch { items: List<Item>, unreadable: List<Unreadable> }

pub fn parse(input: [u8], rules: Rules) -> Batch {
  var items = List<Item>(), unreadable = List<Unreadable>(), line = 0
  for text in (input.strip_prefix("\u{feff}") else input).split('\n') {
    line += 1
    if text.trim().is_empty() { continue }
    document = json.decode_strict<Document>(text) catch e {
      unreadable.push(Unreadable { line, reason: "{e}" })
      continue
    }

    deadline = rules.deadline(document)
    items.push(Item { line, deadline, fault: fault_in(document, rules), document })
  }

  mark_repeats(edit items)
  items.sort_by(item => item.deadline)
  Batch { items, unreadable }
}

fn fault_in(document: Document, rules: Rules) -> Text? {
  rules.check_totals(document) catch fault { return "{fault}" }
  none
}

// Nothing says which of two documents with one folio is meant, so neither is sent.
fn mark_repeats(edit items: [Item]) {
  var counts = Map<Id, Int>()
  for item in items { counts.increment(item.document.id()) }
  for edit item in items {
    if counts[item.document.id()] > 1 { item.fault = "its folio is on more than one line" }
  }
}
