import json
import ./documents { Document, Folio }
import ./lanes { Limits }
import ./ledger { Ledger, Outcome }
import ./samples {
  as_lines, batch_of, credit_note, id, invoice, morning, plain_rules, send, send_spelling, stamp,
}

fn register_of(input: [u8], ledger: Ledger) -> List<Row> {
  given = batch.parse(input, plain_rules())
  alfa = Limits { name: "alfa", credits: 0, concurrency: 1, settle: 1s, patience: 1s }
  rows(given, Scheduler(given.items, ledger, [alfa]), morning())
}

// Each row's line, or 0 if it has none, and its folio, its status and any provider.
fn outline(all: [Row]) -> Text {
  parts = all.map(row => "{row.line else 0} {row.folio} {row.status.name} {row.provider}")
  parts.map(part => part.trim_end()).join(", ")
}

// ## Each line's row

test "each line has a row, in the file's order" {
  var ledger = Ledger()
  send(edit ledger, invoice("A"), :stamped(stamp(1)))
  send(edit ledger, invoice("B"), :rejected("unknown RFC"))
  send(edit ledger, invoice("C"), none)
  input = as_lines([
    invoice("A"),
    invoice("B"),
    invoice("C"),
    credit_note("N", "C", 5),
    invoice("D", age: 9h),
  ])

  all = register_of("\{\}\n{input}", ledger)
  expect summary(all) == "1 stamped, 2 rejected, 2 blocked, 1 unresolved"
  expect csv.rows(to_csv(all), ',').map(cells => cells.join("|")).join("\n") == """
    line|issuer|folio|kind|total|status|provider|uuid|detail
    1|||||rejected|||"kind": is needed
    2|AAA010101AAA|A|invoice|100.00|stamped|alfa|00000000-0000-0000-0000-000000000001|
    3|AAA010101AAA|B|invoice|100.00|rejected|alfa||the provider says: unknown RFC
    4|AAA010101AAA|C|invoice|100.00|unresolved|alfa||it may have been stamped; the next run asks again
    5|AAA010101AAA|N|credit_note|5.00|blocked|||it waits for C to be stamped
    6|AAA010101AAA|D|invoice|100.00|blocked|||alfa: no credits left
    """
}

test "a credit note that's held behind an unsent one is blocked, and says so" {
  var ledger = Ledger()
  send(edit ledger, invoice("A"), :stamped(stamp(1)))
  given = batch_of([credit_note("N", "A", 60), credit_note("M", "A", 60)])
  alfa = Limits { name: "alfa", credits: 9, concurrency: 2, settle: 1s, patience: 1s }
  var run = Scheduler(given.items, ledger, [alfa])
  for call in run.step(0s, morning()).calls { run.hear(call, :closed("refused the token"), 0s) }

  expect rows(given, run, morning()).map(row => "{row.status.name}: {row.detail}") == [
    "blocked: alfa: refused the token",
    "blocked: it waits for an unsent document that cites the same invoice",
  ]
}

test "a folio comes out exactly" (folio: Text) {
  expect csv.rows(to_csv([Row { folio, status: :blocked }]), ',')[1][2] == folio
}

// ## Edited and damaged lines

test "a malformed document that a provider has, or may have, keeps its row" {
  var twice = invoice("A")
  twice.lines[0].taxes = ["iva", "iva"]
  malformed = each(twice, Document { ..invoice("A", 0), lines: [] })
  outcomes: List<Outcome?> = [:stamped(stamp(1)), :rejected("no"), none, :unstamped]
  (which, expected) =
    each((0, "stamped alfa"), (1, "rejected alfa"), (2, "unresolved alfa"), (3, "rejected"))

  var ledger = Ledger()
  send(edit ledger, malformed, outcomes[which])
  all = register_of(as_lines([malformed]), ledger)
  expect outline(all) == "1 A {expected}"
}

test "editing or removing a line doesn't hide what was sent" {
  var ledger = Ledger()
  send(edit ledger, invoice("Old"), :stamped(stamp(1)))
  send(edit ledger, invoice("A"), :stamped(stamp(2)))
  send(edit ledger, invoice("B"), none, "gone")

  all = register_of(as_lines([invoice("A", 7)]), ledger)
  expect outline(all) == "1 A rejected, 0 A stamped alfa, 0 B unresolved gone"
  expect all[2].detail.contains("no longer listed")
}

test "an edit that makes a line unreadable doesn't hide its stamp" {
  var ledger = Ledger()
  send(edit ledger, invoice("A"), :stamped(stamp(1)))
  line = as_lines([invoice("A")])
  edited = [
    line.bytes.replace(`"total"`, `"note":"paid","total"`),
    line.bytes.replace("100.00}", "100.001}"),
    line.bytes.replace("Work", concat(["A", [0xf1], "o"])),  // saved as Latin-1
  ]

  all = register_of(edited[each(0..3)], ledger)
  expect outline(all) == "1  rejected, 0 A stamped alfa"
}

test "damage that leaves a line no longer JSON doesn't hide its stamp" {
  var ledger = Ledger()
  send(edit ledger, invoice("A"), :stamped(stamp(1)))
  line = as_lines([invoice("A")])
  damaged: List<Text> = [
    line.replace("Work", `A 32" screen`),
    line.replace(`"total"`, `"folio":"A","total"`),
    "{line},",
    as_lines([invoice("B")]) + line,  // two files, joined with no line break
  ]

  all = register_of(damaged[each(0..4)], ledger)
  expect outline(all) == "1  rejected, 0 A stamped alfa"
}

test "a stamp is shown when a line that can't be read has another spelling of its folio" {
  var ledger = Ledger()
  send(edit ledger, invoice("A"), :stamped(stamp(1)))
  all = register_of(as_lines([invoice("a ")]) + ",", ledger)
  expect outline(all) == "1  rejected, 0 A stamped alfa"
}

type Typo = quote | backslash | opening | closing | byte(u8) | omission

fn Typo.applied(self, text: [u8], position: Int) -> List<u8> {
  at = position % text.size
  inserted: u8 = match self {
    :quote => '"'
    :backslash => '\\'
    :opening => '{'
    :closing => '}'
    :byte(byte) => byte
    :omission => return concat([text[..at], text[at + 1..]])
  }

  concat([text[..at], [inserted], text[at..]])
}

test "a stamp is shown whatever happens around its issuer and folio" (
  folio: Folio,
  typos: List<(Typo, u8, Bool)>,
) {
  var ledger = Ledger()
  send(edit ledger, invoice(folio), :stamped(stamp(1)))
  name = `"issuer":` + json.encode(invoice(folio).issuer) + `,"folio":` + json.encode(folio)
  line = as_lines([invoice(folio)])
  (start, some(end)) = line.cut_text(name) else panic("the line has its name")

  var head = copy start.bytes, tail = copy end.bytes
  for (typo, position, is_in_head) in typos {
    edit side = if is_in_head { head } else { tail }
    if not side.is_empty() { side = typo.applied(side, position) }
  }

  all = register_of(concat([head, name, tail]), ledger)
  expect all.count(row => row.folio == folio and row.uuid == stamp(1)) == 1
}

test "two spellings that were both stamped each keep their row" {
  var ledger = Ledger()
  send_spelling(edit ledger, "A", :stamped(stamp(1)))
  send_spelling(edit ledger, "a", :stamped(stamp(2)))
  (month, expected) = each(
    (as_lines([invoice("A"), invoice("a")]), "1 A stamped alfa, 2 a stamped alfa"),
    (as_lines([invoice("a")]), "1 a stamped alfa, 0 A stamped alfa"),
    (as_lines([invoice("A ")]), "1 A  rejected, 0 A stamped alfa, 0 a stamped alfa"),
  )
  expect outline(register_of(month, ledger)) == expected
}

// ## Records

fn Ledger.record_invoice(edit self, folio: Str) {
  terms = Terms {
    id: id(folio),
    role: :invoice,
    receiver: "XAXX010101000",
    currency: "MXN",
    cents: 100_00,
    hash: none,
  }

  @record(terms, stamp(1))
}

test "a document with a record's terms is stamped, whatever its lines, totals or deadline" {
  var ledger = Ledger()
  ledger.record_invoice("A")
  document = each(
    invoice("A"),
    invoice("A", age: 999h),
    Document { ..invoice("A"), lines: [] },
    Document { ..invoice("A"), subtotal: 7 },
  )
  expect to_csv(register_of(as_lines([document]), ledger)).lines()[1..]
    == ["1,AAA010101AAA,A,invoice,100.00,stamped,,{stamp(1)},stamped elsewhere"]
}

test "other terms or another spelling are an edit of a record" {
  var ledger = Ledger()
  ledger.record_invoice("A")
  edited = each(
    invoice("A", 99),
    invoice("a"),
    credit_note("A", "B", 100),
    Document { ..invoice("A"), receiver: "XEXX010101000" },
    Document { ..invoice("A"), currency: "USD" },
  )
  all = register_of(as_lines([edited]), ledger)
  expect outline(all) == "1 {edited.folio} rejected, 0 A stamped"
  expect all.map(row => row.detail)
    == ["other content has already been sent under this folio", "stamped elsewhere"]
}

test "a rejection has no row once a record has taken its place" {
  var ledger = Ledger()
  send(edit ledger, invoice("A"), :rejected("already stamped"))
  (folio, expected) = each(("A", "1 A stamped"), ("a", "1 A rejected, 0 a stamped"))
  ledger.record_invoice(folio)
  expect outline(register_of(as_lines([invoice("A")]), ledger)) == expected
}

// ## Earlier doubts that turn out unstamped

// What a later file may have of a document.
type Trace = nothing | same | edited | respelled | unreadable | unreadable_and_respelled

fn Trace.line(self, folio: Str) -> Text {
  match self {
    :nothing => ""
    :same => as_lines([invoice(folio)])
    :edited => as_lines([invoice(folio, 7)])
    :respelled => as_lines([invoice("{folio} ")])
    :unreadable => as_lines([invoice(folio)]) + ","
    :unreadable_and_respelled => as_lines([invoice("{folio} ")]) + ","
  }
}

// Runs the file while the provider says that it has none of the documents in doubt.
fn register_after_absent(input: [u8], ledger: Ledger) -> List<Row> {
  given = batch.parse(input, plain_rules())
  alfa = Limits { name: "alfa", credits: 0, concurrency: 999, settle: 1s, patience: 1s }
  var run = Scheduler(given.items, ledger, [alfa])
  for call in run.step(1s, morning()).calls { run.hear(call, :report(:absent), 1s) }
  rows(given, run, morning())
}

test "an unstamped spelling has its row beside one that was stamped" {
  var ledger = Ledger()
  send_spelling(edit ledger, "A", none)
  send_spelling(edit ledger, "a", :stamped(stamp(1)))
  all = register_after_absent(as_lines([invoice("a")]), ledger)
  expect outline(all) == "1 a stamped alfa, 0 A blocked"
}

type Traces = List<Trace> where it.size <= 9

test "each doubt that turns out unstamped has one row, whatever became of its line" (
  traces: Traces,
) {
  var ledger = Ledger(), input = ""
  for number, left in traces {
    send(edit ledger, invoice("{number}"), none)
    input.add("{left.line("{number}")}\n")
  }

  all = register_after_absent(input, ledger)
  for number, left in traces {
    [row] = all.filter(row => row.folio.trim() == "{number}") else panic("it has one row")
    expect row.provider == "" and (row.status is :rejected) == (left is :edited | :respelled)
    if left is :same | :edited | :respelled {
      expect row.line == number + 1
    } else {
      expect row.line is none and row.status is :blocked
    }
  }
}
