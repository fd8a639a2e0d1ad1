// Reads the run's documents, one on each line. A bad line doesn't hold up the others.
import json
import ./documents { Document, FolioKey, Id }
import ./rules { Rules, check_lines, has_right_totals, has_sound_lines }
import ./salvage

pub const repeated_folio = "its folio is on more than one line"

// `fault` says why the document must not be sent, if the file alone shows that.
pub data Item { line: Int, document: Document, deadline: Moment, fault: Text? }

// `ids` are the documents that the line can still be seen to name. They may have been sent before.
pub data Unreadable { line: Int, reason: Text, ids: List<Id> }

// The items are in order of deadline, and then of line.
pub data Batch { items: List<Item>, unreadable: List<Unreadable> }

// Whether the item carries what the rules say of its document.
pub spec fn is_checked(item: Item, rules: Rules) -> Bool {
  item.deadline == item.document.issued_at.moment + 1h * rules.stamp_within_hours
    and (item.fault is not none
      or (has_sound_lines(item.document) and has_right_totals(rules, item.document)))
}

spec fn lines_naming(key: FolioKey, items: [Item], unreadable: [Unreadable]) -> Int {
  lines_with(items, key) + unreadable.count(bad => bad.ids.any(id => id.key() == key))
}

pub fn parse(input: [u8], rules: Rules) -> Batch {
  claim every item in result.items { is_checked(item, rules) }
  claim every later in 0..result.items.size {
    every sooner in 0..later {
      result.items[sooner].deadline <= result.items[later].deadline
    }
  }

  // A document has a fault just if its lines or totals do, or another line of the file names its
  // folio, even an unreadable one.
  claim every item in result.items {
    (item.fault is none)
      == (fault_in(item.document, rules) is none
        and lines_naming(item.document.id().key(), result.items, result.unreadable) == 1)
  }

  // Each line that isn't blank is there once, whether or not it can be read.
  spec lines = (input.strip_prefix("\u{feff}") else input).parts('\n')
  claim every number: Int {
    result.items.count(item => item.line == number)
        + result.unreadable.count(bad => bad.line == number)
      == if 1 <= number <= lines.size and not lines[number - 1].trim().is_empty() { 1 } else { 0 }
  }

  var items = List<Item>(), unreadable = List<Unreadable>(), line = 0
  for text in (input.strip_prefix("\u{feff}") else input).split('\n') {
    // The lines so far are each there once, and checked. Without these the proof is a long search.
    invariant 0 <= line <= lines.size and _rest.remaining() == lines[line..]
    invariant every item in items { is_checked(item, rules) }
    invariant every item in items { item.fault == fault_in(item.document, rules) }
    invariant every number: Int {
      items.count(item => item.line == number) + unreadable.count(bad => bad.line == number)
        == if 1 <= number <= line and not lines[number - 1].trim().is_empty() { 1 } else { 0 }
    }

    line += 1
    if text.trim().is_empty() { continue }
    document = json.decode_strict<Document>(text) catch e {
      reason = "{e}".replace("line 1: ", "")  // The decoder takes each line for a whole file.
      unreadable.push(Unreadable { line, reason, ids: salvage.ids_in(text) })
      continue
    }

    deadline = rules.deadline(document)
    items.push(Item { line, deadline, fault: fault_in(document, rules), document })
  }

  mark_repeats(edit items, unreadable)
  items.sort_by(item => item.deadline)
  Batch { items, unreadable }
}

fn fault_in(document: Document, rules: Rules) -> Text? {
  check_lines(document) catch fault { return "{fault}" }
  rules.check_totals(document) catch fault { return "{fault}" }
  none
}

// Nothing says which of two documents with one folio is meant, so neither is sent.
fn mark_repeats(edit items: [Item], unreadable: [Unreadable]) {
  claim every i, item in items { is_marked(item, (old items)[i], old items, unreadable) }

  var counts = Map<FolioKey, Int>()
  for at, item in items {
    invariant every key: FolioKey { (counts.get(key) else 0) == lines_with(items[..at], key) }

    counts.increment(item.document.id().key())
  }

  damaged = Set.of(unreadable.flat_map(bad => bad.ids).map(id => id.key()))
  for at, edit item in items {
    invariant every i in 0..at { is_marked(items[i], (old items)[i], old items, unreadable) }

    key = item.document.id().key()
    if counts[key] > 1 or damaged.has(key) { item.fault = repeated_folio }
  }
}

spec fn lines_with(items: [Item], key: FolioKey) -> Int {
  items.count(item => item.document.id().key() == key)
}

spec fn is_marked(item: Item, was: Item, all: [Item], unreadable: [Unreadable]) -> Bool {
  identical(item, Item { ..was, fault: item.fault })
    and (item.fault is none)
      == (was.fault is none and lines_naming(was.document.id().key(), all, unreadable) == 1)
}
