// What has been sent to whom, and what came of it. Nothing is sent until `begin` has allowed it.
import uuid { Uuid }
import ./documents { Id }

// What's fixed about a document from the first time that it's sent. `hash` is of its whole content.
pub data Terms { id: Id, hash: [u8; 32] }

// What a provider is known to have done. After `unstamped`, the document may be sent again.
pub type Outcome = stamped(Uuid) | rejected(Text) | unstamped

// A document's latest submission. It's in flight until it has an outcome.
pub data Entry { terms: Terms, provider: Text, outcome: Outcome? = none }

pub fn Entry.is_in_flight(self) -> Bool { @outcome is none }

// Why a document can't be sent.
pub type Refusal = content_changed | already_sent | no_credits

pub data NotInFlight {}

pub type Ledger { pub readonly entries: Map<Id, Entry> = Map(), spent: Map<Text, Int> = Map() }
  claim every provider: Text {
    (@spent.get(provider) else 0) == stamps_at(@entries, provider)
  }
  // Nothing that's been sent is forgotten, or has its content changed.
  claim every method {
    every id, entry in old @entries { @entries.get(id) is some(now) and now.terms == entry.terms }
  }
  // A stamp or a rejection is final.
  claim every method {
    every id, entry in old @entries {
      if entry.outcome is some(:stamped(_) | :rejected(_)) { @entries.get(id) == entry }
    }
  }
  // A document stays with its provider until that one is known not to have stamped it.
  claim every method {
    every id, entry in old @entries {
      entry.outcome is some(:unstamped) or @entries.get(id)?.provider == entry.provider
    }
  }

// The most stamps that this provider may have made.
spec fn stamps_at(entries: Map<Id, Entry>, provider: Text) -> Int {
  entries.values().count(entry => entry.provider == provider and could_count(entry))
}

spec fn could_count(entry: Entry) -> Bool { entry.outcome is not some(:unstamped | :rejected(_)) }

pub fn Ledger.new() -> Ledger { Ledger {} }

pub fn Ledger.has_credit(self, provider: Text, prepaid: Int) -> Bool {
  claim result == (stamps_at(@entries, provider) < prepaid)

  (@spent.get(provider) else 0) < prepaid
}

// Says why this document can't be sent to any provider now, or returns none if it can.
pub fn Ledger.refusal(self, terms: Terms) -> Refusal? {
  if @entries.get(terms.id) is some(earlier) {
    if earlier.terms != terms { return :content_changed }
    if earlier.outcome is not some(:unstamped) { return :already_sent }
  }

  none
}

// Puts a document in flight, or fails with a Refusal.
pub fn Ledger.begin(edit self, terms: Terms, provider: Text, prepaid: Int) {
  claim if succeeds and (old @entries).get(terms.id) is some(earlier) {
    earlier.outcome is some(:unstamped) and earlier.terms == terms
  }

  claim if succeeds { stamps_at(@entries, provider) <= prepaid }
  claim if succeeds {
    @entries.get(terms.id) is some(entry)
      and entry.terms == terms
      and entry.provider == provider
      and entry.outcome is none
  }

  claim every other: Id {
    other == terms.id or @entries.get(other) == (old @entries).get(other)
  }

  claim if fails { identical(self, old self) }

  // A new invoice is only ever refused for lack of credits.
  claim if not (old @entries).has(terms.id) {
    succeeds == (stamps_at(old @entries, provider) < prepaid)
  }

  if @refusal(terms) is some(refusal) { fail refusal }
  if not @has_credit(provider, prepaid) { fail Refusal.no_credits }

  @spent.increment(provider)
  @entries[terms.id] = Entry { terms, provider }
}

// Records what came of a document in flight, and frees what it held unless it was stamped.
pub fn Ledger.settle(edit self, id: Id, outcome: Outcome) {
  claim succeeds == ((old @entries).get(id) is some(entry) and entry.outcome is none)
  claim if succeeds { @entries.get(id) == Entry { ..(old @entries)[id], outcome } }
  claim every other: Id {
    other == id or @entries.get(other) == (old @entries).get(other)
  }

  entry = @entries.get(id) else fail NotInFlight {}
  if not entry.is_in_flight() { fail NotInFlight {} }

  if outcome is not :stamped(_) { @spent.get_or_insert(entry.provider, 0) -= 1 }
  @entries[id] = Entry { ..entry, outcome }
}
