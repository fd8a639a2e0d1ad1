// The ledger on disk: every change to it, in order, through all runs.
import bytes { Bytes }
import uuid { Uuid }
import server/wal
import ./documents { Id }
import ./ledger { Cents, Ledger, Outcome, Terms }

pub type Event =
  | began(terms: Terms, provider: Text)
  | settled(id: Id, outcome: Outcome)
  | recorded(terms: Terms, stamp: Uuid)
  | corrected(id: Id, cents: Cents, stamp: Uuid)

// Events that happen together share a record, and so a sync. A crash keeps all or none.
data Record { events: List<Event> }
Record is Bytes { is_saved = true }

pub unique type Journal { log: wal.BlockingLog }

// Fails if the journal is damaged, or another run has it open.
pub fn open(folder: Path) -> (Journal, Ledger) {
  var ledger = Ledger()
  log = wal.open_blocking(folder, "stamps", saved => {
    record = bytes.try_decode<Record>(saved) else return false
    for event in record.events {
      replay(edit ledger, event) catch _ { return false }
    }

    true
  })

  (Journal { log }, ledger)
}

fn replay(edit ledger: Ledger, event: Event) {
  claim if succeeds {
    match event {
      :began(terms, provider) => ledger.entries.get(terms.id) is some(entry)
        and entry.terms == terms
        and entry.provider == provider
        and entry.outcome is none
      :settled(id, outcome) => ledger.entries.get(id) is some(entry) and entry.outcome == outcome
      :recorded(terms, stamp) => ledger.entries.get(terms.id) is some(entry)
        and entry.terms == terms
        and entry.provider is none
        and entry.outcome == :stamped(stamp)
      :corrected(id, cents, stamp) => ledger.entries.get(id) is some(entry)
        and entry.terms.cents == cents
        and entry.outcome == :stamped(stamp)
    }
  }

  match event {
    :began(terms, provider) => ledger.restore(terms, provider)
    :settled(id, outcome) => ledger.settle(id, outcome)
    :recorded(terms, stamp) => ledger.record(terms, stamp)
    :corrected(id, cents, stamp) => ledger.correct(id, cents, stamp)
  }
}

// Returns once the events would survive a power cut.
pub fn Journal.save(edit self, take events: List<Event>) {
  claim wal.BlockingLog.append.calls.size <= 1
  claim if succeeds and not (old events).is_empty() {
    last wal.BlockingLog.append(_, saved) returned _
      and bytes.spells(saved, Record { events: old events })
  }

  if not events.is_empty() { @log.append(bytes.encode(Record { events })) }
}
