// What has been sent to whom and what came of it, and what was stamped elsewhere. Nothing is sent
// until `begin` has allowed it.
import uuid { Uuid }
import ./documents { FolioKey, Id, Kind }
import ./refusals { CitationRefusal, CorrectionRefusal, RecordRefusal, SendRefusal }

pub type Cents = Int where it >= 0

// A document's kind, with the document that it cites.
pub type Role = invoice | credit_note(Id) | replacement(Id)

pub fn Role.of(kind: Kind, cited: Id?) -> Role {
  id = cited else return :invoice
  if kind is :credit_note { :credit_note(id) } else { :replacement(id) }
}

pub fn Role.cited(self) -> Id? {
  match self {
    :invoice => none
    :credit_note(id) | :replacement(id) => id
  }
}

// What's fixed about a document from the first time that it's sent. `hash` is of its whole content,
// which isn't known for a stamp that was made elsewhere.
pub data Terms { id: Id, role: Role, receiver: Text, currency: Text, cents: Cents, hash: [u8; 32]? }

// Whether all but the hashes are the same.
pub fn Terms.agrees_with(self, other: Terms) -> Bool {
  @id == other.id
    and @role == other.role
    and @receiver == other.receiver
    and @currency == other.currency
    and @cents == other.cents
}

// What a provider is known to have done. After `unstamped`, the document may be sent again.
pub type Outcome = stamped(Uuid) | rejected(Text) | unstamped

// A document's latest submission, which is in flight until it has an outcome. With no provider,
// it's a stamp that was made elsewhere.
pub data Entry {
  terms: Terms,
  provider: Text?,
  carried: Int,              // cents that had been credited on the invoices that this one replaces
  cited_uuid: Uuid? = none,  // the one that it was sent with, which may since have been corrected
  outcome: Outcome? = none,
}

pub fn Entry.is_in_flight(self) -> Bool { @outcome is none }

// Whether it's in flight, has a verdict or is a record. Otherwise nothing came of its last try.
pub fn Entry.counts_as_sent(self) -> Bool { @outcome is not some(:unstamped) }

pub fn Entry.is_recorded_invoice(self) -> Bool { @provider is none and @terms.role is :invoice }

// Whether it's about the document with these terms. A stamp made elsewhere may have any content.
pub fn Entry.is_of(self, terms: Terms) -> Bool {
  if @provider is none { @terms.agrees_with(terms) } else { @terms == terms }
}

pub data NoCredits {}
pub data NotInFlight {}

// Adds up the documents that cite one invoice, and are stamped or in flight.
data Tally { credited: Int = 0, replacements: Int = 0, in_flight: Int = 0 }

pub type Ledger {
  pub readonly entries: Map<Id, Entry> = Map(),
  spent: Map<Text, Int> = Map(),
  tallies: Map<Id, Tally> = Map(),
  spellings: Map<FolioKey, List<Id>> = Map(),
}
  // Credit notes never exceed their invoice, counting those in flight.
  claim every id: Id {
    if @entries.get(id) is some(entry) and entry.outcome is some(:stamped(_)) {
      entry.carried + credited_on(@entries, id) <= entry.terms.cents
    } else {
      credited_on(@entries, id) == 0
    }
  }
  claim every _, entry in @entries { 0 <= entry.carried <= entry.terms.cents }
  claim every id, entry in @entries { entry.terms.id == id }
  claim every _, entry in @entries {
    entry.provider is not none or entry.outcome is some(:stamped(_))
  }
  // No invoice is replaced twice.
  claim every id: Id { replacements_of(@entries, id) <= 1 }
  // The running totals agree with the entries.
  claim every id: Id {
    (@tallies.get(id)?.credited else 0) == credited_on(@entries, id)
  }
  claim every id: Id {
    (@tallies.get(id)?.replacements else 0) == replacements_of(@entries, id)
  }
  claim every id: Id {
    (@tallies.get(id)?.in_flight else 0) == in_flight_on(@entries, id)
  }
  claim every provider: Text {
    (@spent.get(provider) else 0) == stamps_at(@entries, provider)
  }
  claim every key: FolioKey {
    every id: Id {
      (@spellings.get(key) is some(tried) and tried.has(id))
        == (@entries.has(id) and id.key() == key)
    }
  }
  // Nothing that's been sent is forgotten, or has its content changed, unless it's known to have no
  // stamp and a record takes its place.
  claim every method except [correct] {
    every id, entry in old @entries {
      @entries.get(id) is some(now)
        and (now.terms == entry.terms or (not could_count(entry) and now.provider is none))
    }
  }
  claim every method except [record] {
    every id, entry in old @entries {
      @entries.get(id) is some(now) and (now.terms == entry.terms or is_corrected(entry, now))
    }
  }
  // A stamp that has a provider never changes.
  claim every method {
    every id, entry in old @entries {
      if entry.outcome is some(:stamped(_)) and entry.provider is not none {
        @entries.get(id) == entry
      }
    }
  }
  // A record is final until it's corrected, and a rejection until a record takes its place.
  claim every method except [correct] {
    every id, entry in old @entries {
      if entry.outcome is some(:stamped(_)) { @entries.get(id) == entry }
    }
  }
  claim every method except [record] {
    every id, entry in old @entries {
      if entry.outcome is some(:rejected(_)) { @entries.get(id) == entry }
    }
  }
  // A document stays with its provider until that one is known not to have stamped it.
  claim every method {
    every id, entry in old @entries {
      entry.outcome is some(:unstamped)
        or (@entries.get(id) is some(now)
          and (now.provider == entry.provider or (not could_count(entry) and now.provider is none)))
    }
  }

// The most stamps that this provider may have made.
spec fn stamps_at(entries: Map<Id, Entry>, provider: Text) -> Int {
  entries.values().count(entry => entry.provider == provider and could_count(entry))
}

// The most cents that may have been credited on this invoice.
spec fn credited_on(entries: Map<Id, Entry>, id: Id) -> Int {
  entries.values().sum(entry => {
    if entry.terms.role == :credit_note(id) and could_count(entry) { entry.terms.cents } else { 0 }
  })
}

spec fn replacements_of(entries: Map<Id, Entry>, id: Id) -> Int {
  entries.values().count(entry => entry.terms.role == :replacement(id) and could_count(entry))
}

spec fn in_flight_on(entries: Map<Id, Entry>, id: Id) -> Int {
  entries.values().count(entry => {
    (entry.terms.role == :credit_note(id) or entry.terms.role == :replacement(id))
      and entry.outcome is none
  })
}

spec fn could_count(entry: Entry) -> Bool { entry.outcome is not some(:unstamped | :rejected(_)) }

// Whether it was a recorded invoice, and has kept all but its total and its uuid.
spec fn is_corrected(was: Entry, now: Entry) -> Bool {
  was.provider is none
    and was.terms.role is :invoice
    and now.outcome is some(:stamped(_))
    and now
      == Entry { ..was, terms: Terms { ..was.terms, cents: now.terms.cents }, outcome: now.outcome }
}

// It has never been sent, or else this very content was, and is known not to have been acted on.
pub spec fn is_unsent(entries: Map<Id, Entry>, terms: Terms) -> Bool {
  if entries.get(terms.id) is some(earlier) {
    earlier.terms == terms and earlier.outcome is some(:unstamped)
  }
}

// Whether another spelling has taken this one's folio. Earlier releases could try several, and any
// of those may be tried again while the others are known not to have been acted on.
spec fn is_respelled(entries: Map<Id, Entry>, id: Id) -> Bool {
  any other, entry in entries {
    other != id
      and other.key() == id.key()
      and (not entries.has(id) or entry.outcome is not some(:unstamped))
  }
}

// What a credit note or a replacement needs of the document that it cites.
spec fn fits_cited(entries: Map<Id, Entry>, terms: Terms) -> Bool {
  :credit_note(id) | :replacement(id) = terms.role else return true
  cited = entries.get(id) else return false
  if cited.outcome is not some(:stamped(_)) or cited.terms.role is :credit_note(_) { return false }
  if replacements_of(entries, id) > 0 { return false }

  credited = cited.carried + credited_on(entries, id)
  is_same_account =
    terms.receiver == cited.terms.receiver and terms.currency == cited.terms.currency
  if terms.role is :credit_note(_) {
    return is_same_account and credited + terms.cents <= cited.terms.cents
  }

  in_flight_on(entries, id) == 0
    and (credited == 0 or (is_same_account and terms.cents >= credited))
}

pub spec fn may_be_stamped(entries: Map<Id, Entry>, id: Id) -> Bool {
  any other, entry in entries { other.key() == id.key() and could_count(entry) }
}

pub spec fn may_send(entries: Map<Id, Entry>, terms: Terms) -> Bool {
  is_unsent(entries, terms) and not is_respelled(entries, terms.id) and fits_cited(entries, terms)
}

pub fn Ledger.new() -> Ledger {
  claim result.entries.is_empty()

  Ledger {}
}

pub fn Ledger.has_credit(self, provider: Text, prepaid: Int) -> Bool {
  claim result == (stamps_at(@entries, provider) < prepaid)

  (@spent.get(provider) else 0) < prepaid
}

pub fn Ledger.stamp_of(self, id: Id) -> Uuid? {
  if (try @entries.get(id)).outcome is some(:stamped(stamp)) { stamp } else { none }
}

// Each spelling of this folio that has been tried or recorded.
pub fn Ledger.spellings_of(self, id: Id) -> [Id] {
  claim every other: Id {
    result.has(other) == (@entries.has(other) and other.key() == id.key())
  }

  @spellings.get(id.key()) else return []
}

// Whether any spelling of this folio has a stamp, or may have.
pub fn Ledger.is_taken(self, id: Id) -> Bool {
  claim result == may_be_stamped(@entries, id)

  @spellings_of(id).any(other => @entries[other].outcome is none | some(:stamped(_)))
}

fn Ledger.tally(self, id: Id) -> Tally { @tallies.get(id) else Tally {} }

// The cents that may have been credited on this invoice, or on those that it replaces.
fn Ledger.credited(self, invoice: Entry) -> Int {
  invoice.carried + @tally(invoice.terms.id).credited
}

// What a new entry with this role takes over from the invoice that it replaces.
fn Ledger.carried_by(self, role: Role) -> Int {
  if role is :replacement(replaced) { @credited(@entries[replaced]) } else { 0 }
}

// Says why this document can't be sent to any provider now, or returns none if it can.
pub fn Ledger.refusal(self, terms: Terms) -> SendRefusal? {
  claim (result is none) == may_send(@entries, terms)
  claim (result is some(:already_sent))
    == (@entries.get(terms.id) is some(earlier)
      and earlier.is_of(terms)
      and earlier.outcome is not some(:unstamped))
  claim (result is some(:content_changed))
    == ((@entries.get(terms.id) is some(earlier) and not earlier.is_of(terms))
      or (is_unsent(@entries, terms) and is_respelled(@entries, terms.id)))

  // A document only waits for what's really missing or in flight, and isn't turned away for good
  // over one that may yet fail.
  claim if is_unsent(@entries, terms)
      and not is_respelled(@entries, terms.id)
      and terms.role is :credit_note(id) | :replacement(id) {
    if @entries.get(id) is some(cited) and cited.outcome is some(:stamped(_)) {
      result is not some(:citation(:cited_not_stamped))
        and (result is some(:citation(:awaits_others)))
          == (result is not none
            and cited.terms.role is not :credit_note(_)
            and in_flight_on(@entries, id) > 0)
    } else {
      result is some(:citation(:cited_not_stamped))
    }
  }

  found = @refusal_as_spelled(terms)
  if found is some(:already_sent) { return found }

  is_new = not @entries.has(terms.id)
  for other in @spellings_of(terms.id) {
    if other != terms.id and (is_new or @entries[other].counts_as_sent()) {
      return :content_changed
    }
  }

  found
}

// The same, without looking at the other spellings of its folio.
fn Ledger.refusal_as_spelled(self, terms: Terms) -> SendRefusal? {
  if @entries.get(terms.id) is some(earlier) {
    if not earlier.is_of(terms) { return :content_changed }
    if earlier.counts_as_sent() { return :already_sent }
  }

  :citation(try @refusal_to_cite(terms))
}

fn Ledger.refusal_to_cite(self, terms: Terms) -> CitationRefusal? {
  cited_id = try terms.role.cited()
  cited = @entries.get(cited_id) else return :cited_not_stamped
  if cited.outcome is not some(:stamped(_)) { return :cited_not_stamped }
  if cited.terms.role is :credit_note(_) { return :cites_credit_note }

  // What's in flight may yet fail, so it's no ground for a final refusal. And a replacement has to
  // know exactly what it carries over.
  tally = @tally(cited_id)
  found = conflict(terms, cited, tally)
  if tally.in_flight > 0 and (found is not none or terms.role is :replacement(_)) {
    return :awaits_others
  }

  found
}

// Compares a credit note or a replacement with the stamped invoice that it cites.
fn conflict(terms: Terms, cited: Entry, tally: Tally) -> CitationRefusal? {
  if tally.replacements > 0 { return :already_replaced }

  credited = cited.carried + tally.credited
  is_same_account =
    terms.receiver == cited.terms.receiver and terms.currency == cited.terms.currency
  if terms.role is :credit_note(_) {
    remaining = cited.terms.cents - credited
    if not is_same_account { return :other_receiver_or_currency }
    if terms.cents > remaining { return :exceeds_remaining(remaining) }
  } else if credited > 0 {
    if not is_same_account { return :other_receiver_or_currency }
    if terms.cents < credited { return :below_credited(credited) }
  }

  none
}

// Puts a document in flight, or fails with a SendRefusal or NoCredits.
pub fn Ledger.begin(edit self, terms: Terms, provider: Text, prepaid: Int) {
  claim if succeeds and (old @entries).get(terms.id) is some(earlier) {
    earlier.outcome is some(:unstamped) and earlier.terms == terms
  }

  // Nothing is sent while any spelling of its folio is in flight, or has a verdict.
  claim if succeeds {
    every id, entry in old @entries {
      if id.key() == terms.id.key() { entry.outcome is some(:unstamped) }
    }
  }

  claim if succeeds and terms.role is :credit_note(cited) | :replacement(cited) {
    (old @entries).get(cited) is some(entry)
      and entry.outcome is some(:stamped(stamp))
      and @entries[terms.id].cited_uuid == stamp
      and replacements_of(old @entries, cited) == 0
  }

  claim if succeeds and terms.role is :replacement(cited) {
    @entries[terms.id].carried == (old @entries)[cited].carried + credited_on(old @entries, cited)
  }

  claim if succeeds and terms.role is not :replacement(_) { @entries[terms.id].carried == 0 }
  claim if succeeds { stamps_at(@entries, provider) <= prepaid }
  claim if succeeds {
    @entries.get(terms.id) is some(entry)
      and entry.terms == terms
      and entry.provider == provider
      and entry.outcome is none
  }

  claim every other: Id {
    other == terms.id or @entries.get(other) == (old @entries).get(other)
  }

  claim if fails { identical(self, old self) }

  // Whatever the rules allow is only ever refused for lack of credits.
  claim succeeds == (may_send(old @entries, terms) and stamps_at(old @entries, provider) < prepaid)

  if @refusal(terms) is some(refusal) { fail refusal }
  if not @has_credit(provider, prepaid) { fail NoCredits {} }
  @restore(terms, provider)
}

// Puts a document in flight as the journal says that it was. It was within the provider's credits
// then, and an earlier release may have sent another spelling of its folio too.
pub fn Ledger.restore(edit self, terms: Terms, provider: Text) {
  if @refusal_as_spelled(terms) is some(refusal) { fail refusal }

  carried = @carried_by(terms.role)
  var cited_uuid: Uuid? = none
  if terms.role.cited() is some(cited) {
    cited_uuid = @stamp_of(cited)
    tally = @tally(cited)
    @tallies[cited] = Tally { ..tally.counting(terms, 1), in_flight: tally.in_flight + 1 }
  }

  @spent.increment(provider)
  @spellings.get_or_insert(terms.id.key(), []).push_unique(terms.id)
  @entries[terms.id] = Entry { terms, provider, carried, cited_uuid }
}

// Records what came of a document in flight, and frees what it held unless it was stamped.
pub fn Ledger.settle(edit self, id: Id, outcome: Outcome) {
  claim succeeds == ((old @entries).get(id) is some(entry) and entry.outcome is none)
  claim if succeeds { @entries.get(id) == Entry { ..(old @entries)[id], outcome } }
  claim every other: Id {
    other == id or @entries.get(other) == (old @entries).get(other)
  }

  entry = @entries.get(id) else fail NotInFlight {}
  if not entry.is_in_flight() { fail NotInFlight {} }

  if entry.terms.role.cited() is some(cited) {
    tally = @tally(cited)
    kept = if outcome is :stamped(_) { tally } else { tally.counting(entry.terms, -1) }
    @tallies[cited] = Tally { ..kept, in_flight: tally.in_flight - 1 }
  }

  provider = entry.provider else panic("what's in flight has a provider")
  if outcome is not :stamped(_) { @spent.get_or_insert(provider, 0) -= 1 }
  @entries[id] = Entry { ..entry, outcome }
}

// Enters a stamp that was made elsewhere, in place of all that was tried under its folio, or fails
// with a RecordRefusal.
pub fn Ledger.record(edit self, terms: Terms, stamp: Uuid) {
  claim succeeds == (not may_be_stamped(old @entries, terms.id) and fits_cited(old @entries, terms))
  claim if fails { identical(self, old self) }
  claim if succeeds {
    @entries.get(terms.id) is some(entry)
      and entry.terms == terms
      and entry.provider is none
      and entry.outcome == :stamped(stamp)
  }

  claim if succeeds {
    @entries[terms.id].carried
      == if terms.role is :replacement(cited) {
        (old @entries)[cited].carried + credited_on(old @entries, cited)
      } else {
        0
      }
  }

  // It uses no credit, and leaves the other folios alone.
  claim every provider: Text {
    stamps_at(@entries, provider) == stamps_at(old @entries, provider)
  }

  claim every other: Id {
    if succeeds and other != terms.id and other.key() == terms.id.key() {
      @entries.get(other)
        == (old @entries).get(other).map(was => Entry { ..was, outcome: :unstamped })
    } else if other != terms.id {
      @entries.get(other) == (old @entries).get(other)
    }
  }

  if @is_taken(terms.id) { fail RecordRefusal.folio_taken }
  if @refusal_to_cite(terms) is some(refusal) { fail RecordRefusal.citation(refusal) }

  carried = @carried_by(terms.role)
  if terms.role.cited() is some(cited) { @tallies[cited] = @tally(cited).counting(terms, 1) }

  edit tried = @spellings.get_or_insert(terms.id.key(), [])
  withdraw_rejections(edit @entries, tried)
  tried.push_unique(terms.id)
  @entries[terms.id] = Entry { terms, provider: none, carried, outcome: :stamped(stamp) }
}

// These make way for a record. All that's kept of their outcomes is that they weren't stamped.
fn withdraw_rejections(edit entries: Map<Id, Entry>, ids: [Id]) {
  proved require every id in ids { entries.get(id) is some(entry) and not could_count(entry) }

  claim are_withdrawn(ids, old entries, entries)

  for at, id in ids {
    invariant are_withdrawn(ids[..at], old entries, entries)

    entries[id].outcome = :unstamped
  }
}

// Whether just these are now unstamped, and all that's counted is as it was.
spec fn are_withdrawn(ids: [Id], before: Map<Id, Entry>, after: Map<Id, Entry>) -> Bool {
  (every id: Id {
    after.get(id)
      == if ids.has(id) and before.get(id) is some(was) {
        Entry { ..was, outcome: :unstamped }
      } else {
        before.get(id)
      }
  })
    and (every provider: Text { stamps_at(after, provider) == stamps_at(before, provider) })
    and (every id: Id { credited_on(after, id) == credited_on(before, id) })
    and (every id: Id { replacements_of(after, id) == replacements_of(before, id) })
    and (every id: Id { in_flight_on(after, id) == in_flight_on(before, id) })
}

// Gives a recorded invoice this total and this stamp, or fails with a CorrectionRefusal.
pub fn Ledger.correct(edit self, id: Id, cents: Cents, stamp: Uuid) {
  claim succeeds
    == ((old @entries).get(id) is some(was)
      and was.provider is none
      and was.terms.role is :invoice
      and was.carried + credited_on(old @entries, id) <= cents)
  claim if fails { identical(self, old self) }
  claim if succeeds {
    was = (old @entries)[id]
    @entries.get(id)
      == Entry { ..was, terms: Terms { ..was.terms, cents }, outcome: :stamped(stamp) }
  }

  claim every other: Id {
    other == id or @entries.get(other) == (old @entries).get(other)
  }

  entry = @entries.get(id) else fail CorrectionRefusal.not_correctable
  if not entry.is_recorded_invoice() { fail CorrectionRefusal.not_correctable }

  credited = @credited(entry)
  if cents < credited { fail CorrectionRefusal.below_credited(credited) }
  @entries[id] = Entry { ..entry, terms: Terms { ..entry.terms, cents }, outcome: :stamped(stamp) }
}

// Adds a document's share of its invoice, or with a sign of -1 gives it back.
fn Tally.counting(self, terms: Terms, sign: Int) -> Tally {
  match terms.role {
    :invoice => self
    :credit_note(_) => Tally { ..self, credited: @credited + sign * terms.cents }
    :replacement(_) => Tally { ..self, replacements: @replacements + sign }
  }
}
