// Documents, answers and ledgers for the other tests.
import json
import time
import uuid { Uuid }
import ./batch { Batch, Item }
import ./documents { Amount, Document, Id, Kind, Line, LocalTime, Money, Precise }
import ./ledger { Ledger, Outcome }
import ./providers { Answer, Rejection, Stamp }
import ./rules { Rules }
import ./stamps { StampJson }
import ./standing { standing_of }

pub const issuer = "AAA010101AAA"
pub const other_issuer = "BBB010101BBB"

// Every scenario begins at this time.
pub fn morning() -> Moment {
  time.parse("2027-03-01T09:00:00Z") else panic("that's a time")
}

pub fn id(folio: Str) -> Id { Id { issuer, folio } }

pub fn stamp(number: Int) -> Uuid { Uuid { high: 0, low: u64(number) } }

// ## Documents

// An invoice with no taxes, which was issued `age` ago.
pub fn invoice(folio: Str, total: Money = 100, age: Duration = 1h) -> Document {
  unit_price = Precise.from_decimal(total, :down) else panic("samples are small")
  Document {
    kind: :invoice,
    issuer,
    folio,
    receiver: "XAXX010101000",
    issued_at: LocalTime { moment: morning() - age },
    lines: [Line { description: "Work", quantity: 1, unit_price }],
    subtotal: total,
    total,
  }
}

pub fn credit_note(folio: Str, cites: Str, total: Money, age: Duration = 1h) -> Document {
  Document { ..invoice(folio, total, age), kind: :credit_note, cites }
}

pub fn replacement(folio: Str, cites: Str, total: Money, age: Duration = 1h) -> Document {
  Document { ..invoice(folio, total, age), kind: :replacement, cites }
}

// Their folios are the series with the numbers from 1, as in F-1.
pub fn invoices(series: Str, count: Size, age: Duration = 1h) -> List<Document> {
  List.filled_by(count, number => invoice("{series}-{number + 1}", age: age))
}

pub type Few = Int where 0 <= it <= 3

// A generated document. `cited` is a position in the month, and `hours` is its age.
pub data Draft { kind: Kind, cited: Few, pesos: Few, hours: Few }
pub type Drafts = List<Draft> where it.size <= 12

// The invoice "0", for 3 pesos, and then the drafts. Each has its position for a folio.
pub fn drafted_month(drafts: [Draft]) -> List<Document> {
  var month: List<Document> = [invoice("0", 3)]
  for Draft { kind, cited, pesos, hours } in drafts {
    plain = invoice("{month.size}", Amount.units(pesos * 100), 1h * hours)
    month.push(if kind is :invoice { plain } else { Document { ..plain, kind, cites: "{cited}" } })
  }

  month
}

// ## Files

pub fn as_lines(all: [Document]) -> Text { all.map(document => json.encode(document)).join("\n") }

// A file of stamps: each document's terms, with the stamp that has this number.
pub fn as_stamps(all: [(Document, Int)]) -> Text {
  lines = all.map(((document, number)) => json.encode(StampJson {
    kind: document.kind,
    issuer: document.issuer,
    folio: document.folio,
    cites: document.cites,
    receiver: document.receiver,
    currency: document.currency,
    total: document.total,
    uuid: stamp(number),
  }))

  lines.join("\n").replace(`,"correct":false`, "")
}

// Makes each of these lines of stamps a correction.
pub fn correcting(lines: Str) -> Text { lines.replace(`}`, `,"correct":true}`) }

pub fn plain_rules() -> Rules { Rules { stamp_within_hours: 72, taxes: Map() } }

pub fn batch_of(month: [Document]) -> Batch { batch.parse(as_lines(month), plain_rules()) }

// ## Sending

pub fn stamped() -> Answer { :report(:stamped(Stamp { uuid: stamp(1) })) }
pub fn rejected() -> Answer { :report(:rejected(Rejection { reason: "no" })) }

// It's on line 1, and its deadline is this morning.
pub fn item_of(document: Document, fault: Text? = none) -> Item {
  Item { line: 1, document, deadline: morning(), fault }
}

// With no outcome, the document is left in flight.
pub fn send(edit ledger: Ledger, document: Document, outcome: Outcome?, provider: Str = "alfa") {
  :ready(sealed) = standing_of(item_of(document), ledger, morning()) else panic("it's ready")
  ledger.begin(sealed.terms, provider, 99)
  if outcome is some(known) { ledger.settle(document.id(), known) }
}

// Sends an invoice as an earlier release did, whatever other spellings it had sent.
pub fn send_spelling(edit ledger: Ledger, folio: Str, outcome: Outcome?) {
  var alone = Ledger()
  send(edit alone, invoice(folio), none)
  ledger.restore(alone.entries[id(folio)].terms, "alfa")
  if outcome is some(known) { ledger.settle(id(folio), known) }
}
