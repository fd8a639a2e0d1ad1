import error
import system { FakeDisk }
import ./samples { id, stamp }

with Fs, Disk, FileInfo, FileControl = FakeDisk.new()

fn began(folio: Str, provider: Str) -> Event {
  terms = Terms {
    id: id(folio),
    role: :invoice,
    receiver: "Ana",
    currency: "MXN",
    cents: 1,
    hash: [0; 32],
  }

  :began(terms, provider)
}

fn reopened_after(take events: List<Event>) -> Ledger {
  var journal = open("journal").0
  journal.save(events)
  _ = take journal
  Disk.restart(0)
  open("journal").1
}

test "the ledger comes back after a power cut" {
  ledger = reopened_after([
    began("A", "alfa"),
    began("B", "alfa"),
    :settled(id("A"), :stamped(stamp(1))),
    :settled(id("B"), :unstamped),
    began("B", "beta"),
  ])
  expect ledger.stamp_of(id("A")) == stamp(1)
  expect ledger.entries[id("B")].is_in_flight() and ledger.entries[id("B")].provider == "beta"
  expect ledger.has_credit("alfa", 2) and not ledger.has_credit("alfa", 1)
}

test "a journal that breaks the ledger's rules isn't opened" {
  expect reopened_after([began("A", "alfa"), began("A", "beta")]) fails error.Error {
    cause: :damaged,
    ..,
  }
}
