// Invoices, credit notes and replacements, as the user gives them and as providers get them.
import json { Json }
import uuid { Uuid }

pub type Amount = Decimal(2)
pub type Money = Amount where it >= 0
pub type Precise = Decimal(6)
pub type Quantity = Precise where it > 0
pub type Price = Precise where it >= 0

// A taxpayer's code. It has one spelling, so that one issuer can't pass for two.
pub type Rfc = Text where is_rfc(it), "must be an RFC of 12 or 13 capitals and digits"
pub type Folio = Text where not it.is_blank(), "can't be blank"

fn is_rfc(text: Str) -> Bool {
  12 <= text.char_count() <= 13
    and text.char_list().all(c => c is 'A'..='Z' | '0'..='9' | '&' | 'Ñ')
}

// Each of the vendor's customers numbers its own documents, so a folio alone doesn't name one.
pub data Id { issuer: Text, folio: Text }

pub type Kind = invoice | credit_note | replacement

pub data Line { description: Text, quantity: Quantity, unit_price: Price, taxes: List<Text> = [] }

pub data Document {
  kind: Kind,
  issuer: Rfc,
  folio: Folio,
  cites: Folio? = none,  // another of this issuer's documents
  receiver: Rfc,
  issued_at: Moment,
  currency: Text = "MXN",
  lines: List<Line>,
  subtotal: Money,
  tax: Money = 0,
  withheld: Money = 0,
  total: Money,
  extra: json.RawJson? = none,  // whatever else the providers need, which is passed on unread
}
  where (kind is :invoice) == (cites is none),
    "a credit note or a replacement needs `cites`, and an invoice can't have it"

pub Document is Json

pub fn Document.id(self) -> Id { Id { issuer: @issuer, folio: @folio } }

pub fn Document.cited_id(self) -> Id? { Id { issuer: @issuer, folio: try @cites } }

data Content is Json { document: Document, cited_uuid: Uuid? }

// Returns the exact text that a provider gets. Its hash is saved, so if a later release wrote it
// differently, every document that's been sent would look as if it had been changed.
pub fn Document.content(self, cited_uuid: Uuid?) -> Text {
  json.encode(Content { document: self, cited_uuid })
}
