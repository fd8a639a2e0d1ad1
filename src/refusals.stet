// Why the ledger won't take a submission, a record or a correction, and how that's put to the user.
import ./documents { Amount }

// Why a document can't be sent to any provider.
pub type SendRefusal = content_changed | already_sent | citation(CitationRefusal)

// Why a stamp that was made elsewhere can't be recorded.
pub type RecordRefusal = folio_taken | citation(CitationRefusal)

// Why a credit note or a replacement doesn't fit the document that it cites.
pub type CitationRefusal =
  | cited_not_stamped
  | awaits_others  // It depends on others in flight that cite the same invoice.
  | cites_credit_note
  | already_replaced
  | other_receiver_or_currency
  | exceeds_remaining(cents: Int)
  | below_credited(cents: Int)

// Whether it may be lifted by what becomes of other documents.
pub fn CitationRefusal.is_temporary(self) -> Bool { self is :cited_not_stamped | :awaits_others }

pub fn CitationRefusal.reason(self, cited: Str) -> Text {
  match self {
    :cited_not_stamped => "it waits for {cited} to be stamped"
    :awaits_others => "it waits for an unresolved document that also cites {cited}"
    :cites_credit_note => "{cited} is a credit note and can't be cited"
    :already_replaced => "{cited} has been replaced"
    :other_receiver_or_currency => "its receiver or currency isn't that of {cited}"
    :exceeds_remaining(cents) => "only {Amount.units(cents)} remains on {cited}"
    :below_credited(cents) => below_credited(cents, cited)
  }
}

pub type CorrectionRefusal = not_correctable | below_credited(cents: Int)

pub fn CorrectionRefusal.reason(self, folio: Str) -> Text {
  match self {
    :not_correctable => "only a recorded invoice can be corrected"
    :below_credited(cents) => below_credited(cents, folio)
  }
}

fn below_credited(cents: Int, invoice: Str) -> Text {
  "its total is below the {Amount.units(cents)} credited on {invoice}"
}
