import ./batch { Item }
import ./documents { Document }
import ./ledger { Outcome }
import ./samples { as_stamps, credit_note, id, invoice, morning, replacement, stamp }
import ./standing { standing_of }

fn Ledger.send(edit self, document: Document, outcome: Outcome?) {
  item = Item { line: 1, document, deadline: morning(), fault: none }
  :ready(sealed) = standing_of(item, self, morning()) else panic("it's ready")
  @begin(sealed.terms, "alfa", 99)
  if outcome is some(known) { @settle(document.id(), known) }
}

fn report_on(edit ledger: Ledger, lines: [(Document, Int)]) -> Text {
  decide(stamps.parse(as_stamps(lines)), edit ledger).report().trim_end().replace("\n", "; ")
}

// It has A, of 100 pesos, with stamp 1, and the credit note N of 60 on it, which is unresolved.
fn with_doubt() -> Ledger {
  var ledger = Ledger()
  ledger.send(invoice("A"), :stamped(stamp(1)))
  ledger.send(credit_note("N", "A", 60), none)
  ledger
}

test "a line settles a doubt at its provider, and is then already known" {
  var ledger = with_doubt()
  lines: List<(Document, Int)> = [(credit_note("N", "A", 60), 2), (invoice("A"), 1)]
  expect report_on(edit ledger, lines) == "1 recorded, 1 already known"
  expect ledger.stamp_of(id("N")) == stamp(2) and ledger.entries[id("N")].provider == "alfa"
  expect not ledger.has_credit("alfa", 2)
  expect report_on(edit ledger, lines) == "0 recorded, 2 already known"
}

test "a settled doubt counts first, and a refused one stays in flight" {
  (last, expected) = each(
    ((credit_note("N", "A", 60), 2), "line 1: only 40.00 remains on A"),
    (
      (credit_note("N", "A", 60), 1),
      "line 1: it waits for an unresolved document that also cites A; "
        + "line 2: its uuid belongs to another document",
    ),
  )
  var ledger = with_doubt()
  expect report_on(edit ledger, [(credit_note("M", "A", 41), 3), last])
    == "{expected}; nothing was recorded"
}

test "a line can't differ from a stamp or a doubt" {
  line = each(
    (invoice("A"), 2),
    (invoice("A", 99), 1),
    (invoice("a"), 1),
    (credit_note("N", "A", 59), 2),
    (credit_note("N", "a", 60), 2),
    (credit_note("n ", "A", 60), 2),
  )
  var ledger = with_doubt()
  expect report_on(edit ledger, [line])
    == "line 1: it differs from what this folder has; nothing was recorded"
}

test "a known line is exempt from sharing its uuid, but not its folio" {
  var ledger = with_doubt()
  expect report_on(edit ledger, [(invoice("A"), 1), (invoice("B"), 1)])
    == "line 2: its uuid belongs to another document; nothing was recorded"
  expect report_on(edit ledger, [(invoice("A"), 1), (invoice("A"), 1)])
    == "line 1: {repeated_folio}; line 2: {repeated_folio}; nothing was recorded"
}

test "a chain of replacements can be written backwards, and carries its credit notes" {
  var ledger = Ledger()
  lines: List<(Document, Int)> = [
    (credit_note("N3", "C", 30.01), 1),
    (replacement("C", "B", 80), 2),
    (credit_note("N2", "B", 20), 3),
    (replacement("B", "A", 90), 4),
    (credit_note("N1", "A", 30), 5),
    (invoice("A"), 6),
    (credit_note("N4", "C", 30), 7),
  ]
  expect report_on(edit ledger, lines) == "line 1: only 30.00 remains on C; nothing was recorded"
}

test "each of an earlier release's spellings can be settled or known" {
  var ledger = Ledger(), alone = Ledger()
  ledger.send(invoice("A"), :stamped(stamp(1)))
  alone.send(invoice("a"), none)
  ledger.restore(alone.entries[id("a")].terms, "alfa")
  expect report_on(edit ledger, [(invoice("A"), 1)]) == "0 recorded, 1 already known"
  expect report_on(edit ledger, [(invoice("a"), 2)]) == "1 recorded, 0 already known"
}
