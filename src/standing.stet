// Where a line of the batch stands, given the ledger. The scheduler and the register both ask here.
import sha256
import uuid { Uuid }
import ./batch { Item }
import ./documents { Document, Id }
import ./ledger { Entry, Ledger, Role, Terms, may_send }
import ./refusals { CitationRefusal }

// A document's content, and the terms that the ledger holds it to.
pub type Sealed { pub readonly terms: Terms, pub readonly content: Text }
  claim @terms.hash == sha256.sha256(@content)

// Whether the ledger would be judging this very document.
pub spec fn is_about(terms: Terms, document: Document) -> Bool {
  terms.id == Id { issuer: document.issuer, folio: document.folio }
    and terms.receiver == document.receiver
    and terms.currency == document.currency
    and terms.cents == document.total.units
    and match terms.role {
      :invoice => document.kind is :invoice
      :credit_note(cited) => document.kind is :credit_note
        and cited.issuer == document.issuer
        and document.cites == cited.folio
      :replacement(cited) => document.kind is :replacement
        and cited.issuer == document.issuer
        and document.cites == cited.folio
    }
}

// Whether the content is this document as written, or in UTC if that's how it was first tried.
spec fn is_content_of(
  sealed: Sealed,
  document: Document,
  cited_uuid: Uuid?,
  entries: Map<Id, Entry>,
) -> Bool {
  sealed.content == document.content(cited_uuid)
    or (sealed.content == document.in_utc().content(cited_uuid)
      and entries.get(document.id())?.terms == sealed.terms)
}

// Whether the content is this document, with the stamp of the one that it cites.
pub spec fn is_sealed_from(sealed: Sealed, document: Document, entries: Map<Id, Entry>) -> Bool {
  is_about(sealed.terms, document) and match sealed.terms.role {
    :invoice => is_content_of(sealed, document, none, entries)
    :credit_note(id) | :replacement(id) => entries.get(id) is some(cited)
      and cited.outcome is some(:stamped(stamp))
      and is_content_of(sealed, document, stamp, entries)
  }
}

// Whether this very content is in flight or has a verdict, or these terms were stamped elsewhere.
pub spec fn is_sent(document: Document, ledger: Ledger) -> Bool {
  ledger.entries.get(document.id()) is some(entry)
    and if entry.provider is none {
      is_about(entry.terms, document)
    } else {
      entry.terms == seal(document, ledger).terms
    }
    and entry.outcome is not some(:unstamped)
}

// What has been sent still matches its line, whatever becomes of the invoice that it cites.
pub proof fn stays_sent(document: Document, before: Ledger, after: Ledger) {
  require after.entries.get(document.id()) == before.entries.get(document.id())
  claim is_sent(document, after) == is_sent(document, before)
}

pub type Standing =
  | ready(Sealed)
  | sent(Entry)  // It's in flight, or a provider has stamped or rejected it, or it's recorded.
  | blocked(reason: Text)
  | rejected(reason: Text)

pub fn standing_of(item: Item, ledger: Ledger, now: Moment) -> Standing {
  claim if result is :ready(sealed) {
    item.fault is none
      and now <= item.deadline
      and may_send(ledger.entries, sealed.terms)
      and is_sealed_from(sealed, item.document, ledger.entries)
  }

  // A sound document that's new and in time is always ready, if what it cites allows that.
  claim every terms: Terms {
    if is_about(terms, item.document)
        and not ledger.entries.has(terms.id)
        and may_send(ledger.entries, terms)
        and item.fault is none
        and now <= item.deadline {
      result is :ready(_)
    }
  }

  // One that waits for another document is blocked, and isn't rejected.
  spec own_terms = seal(item.document, ledger).terms
  claim (result is :blocked(_))
    == (item.fault is none
      and ledger.refusal(own_terms) is some(:citation(:cited_not_stamped | :awaits_others)))

  claim (result is :sent(_)) == is_sent(item.document, ledger)
  claim if result is :sent(entry) {
    ledger.entries.get(item.document.id()) == entry and is_about(entry.terms, item.document)
  }

  sealed = seal(item.document, ledger)
  match ledger.refusal(sealed.terms) {
    // What a provider has done, or may have, comes before today's rules and the time.
    some(:already_sent) => :sent(ledger.entries[sealed.terms.id])
    _ if item.fault is some(fault) => :rejected(fault)
    some(:content_changed) => :rejected("other content has already been sent under this folio")
    some(:citation(refusal)) => explain(refusal, item.document)
    none if now > item.deadline => :rejected("its deadline has passed")
    none => :ready(sealed)
  }
}

// Earlier releases sent every time in UTC, so what was first tried in UTC stays that way.
fn seal(document: Document, ledger: Ledger) -> Sealed {
  sealed = seal_as_written(document, ledger)
  first = ledger.entries.get(sealed.terms.id) else return sealed
  if first.is_of(sealed.terms) { return sealed }

  in_utc = seal_as_written(document.in_utc(), ledger)
  if first.terms == in_utc.terms { in_utc } else { sealed }
}

fn seal_as_written(document: Document, ledger: Ledger) -> Sealed {
  role = Role.of(document.kind, document.cited_id())
  content = document.content(uuid_to_cite(document.id(), role, ledger))
  terms = Terms {
    id: document.id(),
    role,
    receiver: document.receiver,
    currency: document.currency,
    cents: document.total.units,
    hash: sha256.sha256(content),
  }

  Sealed { terms, content }
}

// What a provider has, or may have, must still match its line after its invoice is corrected.
// What's yet to be sent needs the invoice's present uuid, even if it was first tried with another.
fn uuid_to_cite(id: Id, role: Role, ledger: Ledger) -> Uuid? {
  cited = try role.cited()
  if ledger.entries.get(id) is some(sent) and sent.counts_as_sent() { return sent.cited_uuid }

  ledger.stamp_of(cited)
}

fn explain(refusal: CitationRefusal, document: Document) -> Standing {
  reason = refusal.reason(document.cites else panic("the refusal is about what it cites"))
  if refusal.is_temporary() { :blocked(reason) } else { :rejected(reason) }
}
