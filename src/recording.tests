import sim
import ./documents { Amount, Document, Kind }
import ./ledger { Outcome }
import ./samples {
  as_stamps, correcting, credit_note, id, invoice, item_of, morning, replacement, send,
  send_spelling, stamp,
}
import ./standing { standing_of }

// `corrections` are positions in `lines`.
fn report_on(edit ledger: Ledger, lines: [(Document, Int)], corrections: [Int] = []) -> Text {
  var file = lines.map(line => as_stamps([line]))
  for at in corrections { file[at] = correcting(file[at]) }
  decide(stamps.parse(file.join("\n")), edit ledger).report().trim_end().replace("\n", "; ")
}

// It has A, of 100 pesos, with stamp 1, and the credit note N of 60 on it, which is unresolved.
fn with_doubt() -> Ledger {
  var ledger = Ledger()
  send(edit ledger, invoice("A"), :stamped(stamp(1)))
  send(edit ledger, credit_note("N", "A", 60), none)
  ledger
}

test "a line settles a doubt at its provider, and is then already known" {
  var ledger = with_doubt()
  lines: List<(Document, Int)> = [(credit_note("N", "A", 60), 2), (invoice("A"), 1)]
  expect report_on(edit ledger, lines) == "1 recorded, 1 already known"
  expect ledger.stamp_of(id("N")) == stamp(2) and ledger.entries[id("N")].provider == "alfa"
  expect not ledger.has_credit("alfa", 2)
  expect report_on(edit ledger, lines) == "0 recorded, 2 already known"
}

test "a settled doubt counts first, and a refused one stays in flight" {
  (last, expected) = each(
    ((credit_note("N", "A", 60), 2), "line 1: only 40.00 remains on A"),
    (
      (credit_note("N", "A", 60), 1),
      "line 1: it waits for an unresolved document that also cites A; "
        + "line 2: its uuid belongs to another document",
    ),
  )
  var ledger = with_doubt()
  expect report_on(edit ledger, [(credit_note("M", "A", 41), 3), last])
    == "{expected}; nothing was recorded"
}

test "a line can't differ from a stamp or a doubt" {
  line = each(
    (invoice("A"), 2),
    (invoice("A", 99), 1),
    (invoice("a"), 1),
    (credit_note("N", "A", 59), 2),
    (credit_note("N", "a", 60), 2),
    (credit_note("n ", "A", 60), 2),
  )
  var ledger = with_doubt()
  expect report_on(edit ledger, [line])
    == "line 1: it differs from what this folder has; nothing was recorded"
}

test "a known line is exempt from sharing its uuid, but not its folio" {
  var ledger = with_doubt()
  expect report_on(edit ledger, [(invoice("A"), 1), (invoice("B"), 1)])
    == "line 2: its uuid belongs to another document; nothing was recorded"
  expect report_on(edit ledger, [(invoice("A"), 1), (invoice("A"), 1)])
    == "line 1: {repeated_folio}; line 2: {repeated_folio}; nothing was recorded"
}

test "a chain of replacements can be written backwards, and carries its credit notes" {
  var ledger = Ledger()
  lines: List<(Document, Int)> = [
    (credit_note("N3", "C", 30.01), 1),
    (replacement("C", "B", 80), 2),
    (credit_note("N2", "B", 20), 3),
    (replacement("B", "A", 90), 4),
    (credit_note("N1", "A", 30), 5),
    (invoice("A"), 6),
    (credit_note("N4", "C", 30), 7),
  ]
  expect report_on(edit ledger, lines) == "line 1: only 30.00 remains on C; nothing was recorded"
}

test "each of an earlier release's spellings can be settled or known" {
  var ledger = Ledger()
  send(edit ledger, invoice("A"), :stamped(stamp(1)))
  send_spelling(edit ledger, "a", none)
  expect report_on(edit ledger, [(invoice("A"), 1)]) == "0 recorded, 1 already known"
  expect report_on(edit ledger, [(invoice("a"), 2)]) == "1 recorded, 0 already known"
}

// It has the records A and B, of 100 pesos, with stamps 1 and 2.
fn with_records() -> Ledger {
  var ledger = Ledger()
  _ = report_on(edit ledger, [(invoice("A"), 1), (invoice("B"), 2)])
  ledger
}

test "a record may keep its uuid, whatever else has it" {
  var ledger = with_records()
  expect report_on(edit ledger, [(invoice("A", 7), 1), (invoice("C"), 1)], corrections: [0])
    == "line 2: its uuid belongs to another document; nothing was recorded"

  ledger = with_records()
  send(edit ledger, invoice("C"), :stamped(stamp(1)))
  expect report_on(edit ledger, [(invoice("A", 7), 1)], corrections: [0])
    == "1 recorded, 0 already known"
}

test "two records can't swap uuids in one file" {
  var ledger = with_records()
  expect report_on(edit ledger, [(invoice("A"), 2), (invoice("B"), 1)], corrections: [0, 1])
    == "line 1: its uuid belongs to another document; "
      + "line 2: its uuid belongs to another document; nothing was recorded"
}

test "a correction needs the record's spelling, and not one that it took the place of" {
  var ledger = Ledger()
  send(edit ledger, invoice("a"), :rejected("no"))
  _ = report_on(edit ledger, [(invoice("A"), 1)])
  expect report_on(edit ledger, [(invoice("a"), 2)], corrections: [0])
    == "line 1: it differs from what this folder has; nothing was recorded"
  expect report_on(edit ledger, [(invoice("A"), 2)], corrections: [0])
    == "1 recorded, 0 already known"
}

// ## A slow model, written from the rules

// A document that's stamped with this number, or is unresolved if it has none.
data Held { document: Document, number: Int?, has_provider: Bool = false }

fn is_same_folio(a: Document, b: Document) -> Bool {
  a.folio.upper_ascii() == b.folio.upper_ascii()
}

fn credited(books: [Held], document: Document) -> Int {
  notes = books
    .map(held => held.document)
    .filter(other => other.kind is :credit_note and other.cites == document.folio)
  replaced = books.first_where(held => document.cites == held.document.folio)
  carried = if replaced is some(held) { credited(books, held.document) } else { 0 }
  carried + notes.sum(note => note.total.units)
}

fn objection(books: [Held], document: Document, cited: Document) -> Text? {
  if cited.kind is :credit_note { return "{cited.folio} is a credit note and can't be cited" }

  others = books.filter(held => held.document.cites == cited.folio)
  used = Amount.units(credited(books, cited))
  is_note = document.kind is :credit_note
  found: Text? = if others.any(held => held.document.kind is :replacement) {
    "{cited.folio} has been replaced"
  } else if document.currency != cited.currency and (is_note or used > 0) {
    "its receiver or currency isn't that of {cited.folio}"
  } else if is_note and used + document.total > cited.total {
    "only {cited.total - used} remains on {cited.folio}"
  } else if not is_note and document.total < used {
    "its total is below the {used} credited on {cited.folio}"
  } else {
    none
  }

  if others.any(held => held.number is none) and (found is not none or not is_note) {
    return "it waits for an unresolved document that also cites {cited.folio}"
  }

  found
}

fn objection_to_correcting(
  books: [Held],
  document: Document,
  number: Int,
  is_shared: Bool,
) -> Text? {
  record = books.first_where(held => {
    is_same_folio(held.document, document)
      and held.document.kind is :invoice
      and not held.has_provider
  }) else return "only a recorded invoice can be corrected"

  was = record.document
  used = Amount.units(credited(books, was))
  if (document.kind, document.folio, document.currency) != (was.kind, was.folio, was.currency) {
    "it differs from what this folder has"
  } else if is_shared and record.number != number {
    "its uuid belongs to another document"
  } else if document.total < used {
    "its total is below the {used} credited on {document.folio}"
  } else {
    none
  }
}

// Returns the report, and puts in the books each line that it doesn't refuse.
fn model_report(edit books: List<Held>, lines: [(Document, Int)], corrections: [Int]) -> Text {
  before = copy books
  var reasons = Map<Int, Text>(), citing = List<Int>(), known = 0
  for at, (document, number) in lines {
    had = before.find_where(held => is_same_folio(held.document, document))
    is_known = before.any(held => held.document == document and held.number == number)
    is_doubt = before.any(held => held.document == document and held.number is none)
    is_shared =
      before.any(held => held.number == number) or lines.count(line => line.1 == number) > 1
    if lines.count(line => is_same_folio(line.0, document)) > 1 {
      reasons[at] = "its folio is on more than one line"
    } else if corrections.has(at)
        and objection_to_correcting(before, document, number, is_shared) is some(reason) {
      reasons[at] = reason
    } else if is_known {
      known += 1
    } else if corrections.has(at) and had is some(position) {
      books[position] = Held { document, number }
    } else if had is not none and not is_doubt {
      reasons[at] = "it differs from what this folder has"
    } else if is_shared {
      reasons[at] = "its uuid belongs to another document"
    } else if had is some(position) {
      books[position].number = number
    } else if document.cites is some(cited) {
      reasons[at] = "{cited} isn't known to be stamped"
      citing.push(at)
    } else {
      books.push(Held { document, number })
    }
  }

  // Each stamped document in turn gets the lines that cite it, and those may be cited later.
  var next = 0
  while next < books.size {
    cited = books[next]
    next += 1
    if cited.number is none { continue }
    for kind in [Kind.credit_note, Kind.replacement] {
      for at in citing {
        (document, number) = lines[at]
        if document.kind != kind or document.cites != cited.document.folio { continue }
        if objection(books, document, cited.document) is some(reason) {
          reasons[at] = reason
        } else {
          _ = reasons.swap_remove(at)
          books.push(Held { document, number })
        }
      }
    }
  }

  if reasons.is_empty() {
    return "{lines.size - known} recorded, {known} already known"
  }

  reasons.keys().sorted().map(at => "line {at + 1}: {reasons[at]}; ").join("")
    + "nothing was recorded"
}

// Low folios are mostly invoices, and the others mostly cite lower ones, so that many are accepted.
fn any_document(folio: Int) -> Document {
  spelling = if Sim.below(12) == 0 { "f{folio}" } else { "F{folio}" }
  currency = if Sim.below(12) == 0 { "USD" } else { "MXN" }
  if Sim.below(folio + 1) == 0 { return Document { ..invoice(spelling, 3), currency } }

  plain = invoice(spelling, Amount.units(Sim.below(4) * 100))
  cites = "F{if Sim.below(8) == 0 { Sim.below(8) } else { Sim.below(folio) / 2 }}"
  Document { ..plain, kind: sim.one_of([Kind.credit_note, Kind.replacement]), cites, currency }
}

fn send_some(edit ledger: Ledger, edit books: List<Held>, first_number: Int) {
  for folio in 0..8 {
    document = any_document(folio)
    if Sim.below(3) > 0 or standing_of(item_of(document), ledger, morning()) is not :ready(_) {
      continue
    }

    expect not books.any(held => is_same_folio(held.document, document))
    number = first_number + folio
    outcomes: List<Outcome?> = [:stamped(stamp(number)), none, :rejected("no"), :unstamped]
    outcome = sim.one_of(outcomes)
    send(edit ledger, document, outcome)
    if outcome is none {
      books.push(Held { document, number: none, has_provider: true })
    }

    if outcome is some(:stamped(_)) { books.push(Held { document, number, has_provider: true }) }
  }
}

// Some lines repeat what the books have, with its own stamp or with another.
fn any_lines(books: [Held], folios: [u8], first_number: Int) -> List<(Document, Int)> {
  var lines = List<(Document, Int)>()
  for drawn in folios {
    folio = Int(drawn) % 8
    if lines.any(line => line.0.folio.ends_with("{folio}")) and Sim.below(8) > 0 { continue }

    number = if Sim.below(12) == 0 { Sim.below(first_number + 8) } else { first_number + folio }
    if books.first_where(held => held.document.folio == "F{folio}") is some(held)
        and Sim.below(6) > 0 {
      lines.push((held.document, held.number else number))
    } else {
      lines.push((any_document(folio), number))
    }
  }

  lines
}

// Picks the lines that are to be corrections, mostly of recorded invoices, and changes some of
// them.
fn correct_some(edit lines: [(Document, Int)], books: [Held], numbers: Int) -> List<Int> {
  var corrections = List<Int>()
  for at, edit line in lines {
    is_apt = line.0.kind is :invoice and books.has(Held { document: line.0, number: line.1 })
    if Sim.below(24) >= if is_apt { 18 } else { 1 } { continue }

    corrections.push(at)
    if Sim.below(2) == 0 { line.1 = Sim.below(numbers) }
    if Sim.below(2) == 0 {
      plain = invoice(line.0.folio, Amount.units(Sim.below(6) * 100))
      line.0 = Document {
        ..plain,
        kind: line.0.kind,
        cites: line.0.cites,
        currency: line.0.currency,
      }
    }
  }

  corrections
}

type Folios = List<u8> where it.size <= 10

test "files are judged as the model says, between runs that leave every kind of entry" (
  files: [Folios; 6],
) {
  var ledger = Ledger(), books = List<Held>()
  for round, folios in files {
    send_some(edit ledger, edit books, round * 16)
    var lines = any_lines(books, folios, round * 16 + 8)
    corrections = correct_some(edit lines, books, round * 16 + 16)
    var tried = copy ledger, modeled = copy books
    report = report_on(edit tried, lines, corrections)
    expect report == model_report(edit modeled, lines, corrections)
    if report.ends_with("nothing was recorded") { continue }

    ledger = tried
    books = modeled
    for held in books {
      expect ledger.stamp_of(held.document.id()) == held.number.map(number => stamp(number))
      expect ledger.entries[held.document.id()].terms.cents == held.document.total.units
      expect held.document.kind is :credit_note
        or credited(books, held.document) <= held.document.total.units
    }
  }
}
