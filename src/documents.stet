// Invoices, credit notes and replacements, as the user gives them and as providers get them.
import json { Json }
import time { Offset, Timestamp }
import unicode
import uuid { Uuid }

pub type Amount = Decimal(2)
pub type Money = Amount where it >= 0
pub type Precise = Decimal(6)
pub type Quantity = Precise where it > 0
pub type Price = Precise where it >= 0

// A taxpayer's code. It has one spelling, so that one issuer can't pass for two.
pub type Rfc = Text where is_rfc(it), "must be an RFC of 12 or 13 capitals and digits"
pub type Folio = Text where not it.is_blank(), "can't be blank"

fn is_rfc(text: Str) -> Bool {
  12 <= text.char_count() <= 13
    and text.char_list().all(c => c is 'A'..='Z' | '0'..='9' | '&' | 'Ñ')
}

// Each of the vendor's customers numbers its own documents, so a folio alone doesn't name one.
pub data Id { issuer: Text, folio: Text }

// What all the spellings of one folio have in common. It's never sent or printed.
pub type FolioKey { issuer: Text, folio: Text }

pub fn Id.key(self) -> FolioKey {
  FolioKey { issuer: @issuer, folio: unicode.trim(@folio).lower_ascii() }
}

// A moment, with the offset of the clock that it was read from, which decides its date.
pub data LocalTime { moment: Moment, offset: Offset = 0 }

pub LocalTime is Shown {
  fn text(self) -> Text {
    if @offset == 0 { return "{@moment}" }
    on_the_clock = "{@moment + 1m * @offset}"
    sign = if @offset < 0 { "-" } else { "+" }
    minutes = @offset.abs()
    "{on_the_clock.trim_suffix("Z")}{sign}{(minutes / 60).zero_pad(2)}:{(minutes % 60).zero_pad(2)}"
  }
}

pub LocalTime is FromText {
  misfit = "must be a date and time, such as 2026-01-02T03:04:05Z"
  is_number = true  // so that a Unix time gets that message too

  fn read(text: Str) -> LocalTime? {
    (timestamp, offset) = Timestamp.parse_zoned(text) catch _ {
      return LocalTime { moment: try time.parse_moment(text) }  // outside the years 0 to 9999
    }

    LocalTime { moment: timestamp.moment(), offset }
  }
}

pub type Kind = invoice | credit_note | replacement

// Whether a document of this kind may have this in `cites`.
pub fn Kind.allows(self, cites: Folio?) -> Bool { (self is :invoice) == (cites is none) }

pub data Line { description: Text, quantity: Quantity, unit_price: Price, taxes: List<Text> = [] }

pub data Document {
  kind: Kind,
  issuer: Rfc,
  folio: Folio,
  cites: Folio? = none,  // another of this issuer's documents
  receiver: Rfc,
  issued_at: LocalTime,
  currency: Text = "MXN",
  lines: List<Line>,
  subtotal: Money,
  tax: Money = 0,
  withheld: Money = 0,
  total: Money,
  extra: json.RawJson? = none,  // whatever else the providers need, which is passed on unread
}
  where kind.allows(cites),
    "a credit note or a replacement needs `cites`, and an invoice can't have it"

pub Document is Json

pub fn Document.id(self) -> Id { Id { issuer: @issuer, folio: @folio } }

pub fn Document.cited_id(self) -> Id? { Id { issuer: @issuer, folio: try @cites } }

pub fn Document.in_utc(self) -> Document {
  Document { ..self, issued_at: LocalTime { moment: @issued_at.moment } }
}

data Content is Json { document: Document, cited_uuid: Uuid? }

// Returns the exact text that a provider gets. Its hash is saved, so if a later release wrote it
// differently, every document that's been sent would look as if it had been changed.
pub fn Document.content(self, cited_uuid: Uuid?) -> Text {
  json.encode(Content { document: self, cited_uuid })
}
