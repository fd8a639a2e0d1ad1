// Documents for the other tests.
import json
import time
import uuid { Uuid }
import ./documents { Document, Id, Line, LocalTime, Money, Precise }
import ./rules { Rules }
import ./stamps { Written }

pub const issuer = "AAA010101AAA"

// Every scenario begins at this time.
pub fn morning() -> Moment {
  time.parse("2027-03-01T09:00:00Z") else panic("that's a time")
}

pub fn id(folio: Str) -> Id { Id { issuer, folio } }

pub fn stamp(number: Int) -> Uuid { Uuid { high: 0, low: u64(number) } }

// An invoice with no taxes, which was issued `age` ago.
pub fn invoice(folio: Str, total: Money = 100, age: Duration = 1h) -> Document {
  unit_price = Precise.from_decimal(total, :down) else panic("samples are small")
  Document {
    kind: :invoice,
    issuer,
    folio,
    receiver: "XAXX010101000",
    issued_at: LocalTime { moment: morning() - age },
    lines: [Line { description: "Work", quantity: 1, unit_price }],
    subtotal: total,
    total,
  }
}

pub fn credit_note(folio: Str, cites: Str, total: Money, age: Duration = 1h) -> Document {
  Document { ..invoice(folio, total, age), kind: :credit_note, cites }
}

pub fn replacement(folio: Str, cites: Str, total: Money, age: Duration = 1h) -> Document {
  Document { ..invoice(folio, total, age), kind: :replacement, cites }
}

pub fn as_lines(all: [Document]) -> Text { all.map(document => json.encode(document)).join("\n") }

// A file of stamps: each document's terms, with the stamp that has this number.
pub fn as_stamps(all: [(Document, Int)]) -> Text {
  lines = all.map(((document, number)) => json.encode(Written {
    kind: document.kind,
    issuer: document.issuer,
    folio: document.folio,
    cites: document.cites,
    receiver: document.receiver,
    currency: document.currency,
    total: document.total,
    uuid: stamp(number),
  }))

  lines.join("\n").replace(`,"correct":false`, "")
}

// Makes each of these lines of stamps a correction.
pub fn correcting(lines: Str) -> Text { lines.replace(`}`, `,"correct":true}`) }

pub fn plain_rules() -> Rules { Rules { stamp_within_hours: 72, taxes: Map() } }
