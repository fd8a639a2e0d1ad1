// Reads the run's documents, one on each line.
import ./documents { Document, FolioKey }
import ./json_lines { Unreadable, has_line }
import ./rules { Rules, check_lines, has_right_totals, has_sound_lines }

pub const repeated_folio = "its folio is on more than one line"

// `fault` says why the document must not be sent, if the file alone shows that.
pub data Item { line: Int, document: Document, deadline: Moment, fault: Text? }

// The items are in order of deadline, and then of line.
pub data Batch { items: List<Item>, unreadable: List<Unreadable> }

// Whether the item carries what the rules say of its document.
pub spec fn is_checked(item: Item, rules: Rules) -> Bool {
  item.deadline == item.document.issued_at.moment + 1h * rules.stamp_within_hours
    and (item.fault is not none
      or (has_sound_lines(item.document) and has_right_totals(rules, item.document)))
}

spec fn lines_naming(key: FolioKey, items: [Item], unreadable: [Unreadable]) -> Int {
  lines_with(items, key) + unreadable.count(bad => bad.ids.any(id => id.key() == key))
}

pub fn parse(input: [u8], rules: Rules) -> Batch {
  claim every item in result.items { is_checked(item, rules) }
  claim every later in 0..result.items.size {
    every sooner in 0..later {
      result.items[sooner].deadline <= result.items[later].deadline
    }
  }

  // A document has a fault just if its lines or totals do, or another line of the file names its
  // folio, even an unreadable one.
  claim every item in result.items {
    (item.fault is none)
      == (fault_in(item.document, rules) is none
        and lines_naming(item.document.id().key(), result.items, result.unreadable) == 1)
  }

  // Each line that isn't blank is there once, whether or not it can be read.
  claim every number: Int {
    result.items.count(item => item.line == number)
        + result.unreadable.count(bad => bad.line == number)
      == if has_line(input, number) { 1 } else { 0 }
  }

  var items = List<Item>(), unreadable = List<Unreadable>()
  lines = json_lines.split(input)
  for at, line in lines {
    invariant every item in items { is_checked(item, rules) }
    invariant every item in items { item.fault == fault_in(item.document, rules) }
    invariant every number: Int {
      items.count(item => item.line == number) + unreadable.count(bad => bad.line == number)
        == lines[..at].count(done => done.number == number)
    }

    document = line.decode<Document>() catch bad {
      unreadable.push(bad)
      continue
    }

    deadline = rules.deadline(document)
    items.push(Item { line: line.number, deadline, fault: fault_in(document, rules), document })
  }

  mark_repeats(edit items, unreadable)
  items.sort_by(item => item.deadline)
  Batch { items, unreadable }
}

fn fault_in(document: Document, rules: Rules) -> Text? {
  check_lines(document) catch fault { return "{fault}" }
  rules.check_totals(document) catch fault { return "{fault}" }
  none
}

// Nothing says which of two documents with one folio is meant, so neither is sent.
fn mark_repeats(edit items: [Item], unreadable: [Unreadable]) {
  claim every i, item in items { is_marked(item, (old items)[i], old items, unreadable) }

  var counts = Map<FolioKey, Int>()
  for at, item in items {
    invariant every key: FolioKey { (counts.get(key) else 0) == lines_with(items[..at], key) }

    counts.increment(item.document.id().key())
  }

  damaged = Set.of(unreadable.flat_map(bad => bad.ids).map(id => id.key()))
  for at, edit item in items {
    invariant every i in 0..at { is_marked(items[i], (old items)[i], old items, unreadable) }

    key = item.document.id().key()
    if counts[key] > 1 or damaged.has(key) { item.fault = repeated_folio }
  }
}

spec fn lines_with(items: [Item], key: FolioKey) -> Int {
  items.count(item => item.document.id().key() == key)
}

spec fn is_marked(item: Item, was: Item, all: [Item], unreadable: [Unreadable]) -> Bool {
  identical(item, Item { ..was, fault: item.fault })
    and (item.fault is none)
      == (was.fault is none and lines_naming(was.document.id().key(), all, unreadable) == 1)
}
