import error
import system { FakeDisk }
import ./samples { id, stamp }

with Fs, Disk, FileInfo, FileControl = FakeDisk.new()

fn terms_of(folio: Str, hash: [u8; 32]?) -> Terms {
  Terms { id: id(folio), role: :invoice, receiver: "Ana", currency: "MXN", cents: 1, hash }
}

fn began(folio: Str, provider: Str) -> Event { :began(terms_of(folio, [0; 32]), provider) }

fn reopened_after(take events: List<Event>) -> Ledger {
  var journal = open("journal").0
  journal.save(events)
  _ = take journal
  Disk.restart(0)
  open("journal").1
}

test "the ledger comes back after a power cut" {
  ledger = reopened_after([
    began("A", "alfa"),
    began("B", "alfa"),
    :settled(id("A"), :stamped(stamp(1))),
    :settled(id("B"), :unstamped),
    began("B", "beta"),
  ])
  expect ledger.stamp_of(id("A")) == stamp(1)
  expect ledger.entries[id("B")].is_in_flight() and ledger.entries[id("B")].provider == "beta"
  expect ledger.has_credit("alfa", 2) and not ledger.has_credit("alfa", 1)
}

test "a stamp that was recorded in place of a rejection comes back after a power cut" {
  ledger = reopened_after([
    began("A", "alfa"),
    :settled(id("A"), :rejected("no")),
    :recorded(terms_of("A", none), stamp(1)),
  ])
  expect ledger.stamp_of(id("A")) == stamp(1) and ledger.entries[id("A")].provider is none
}

test "a correction comes back after a power cut" {
  ledger =
    reopened_after([:recorded(terms_of("A", none), stamp(1)), :corrected(id("A"), 7, stamp(2))])
  expect ledger.stamp_of(id("A")) == stamp(2) and ledger.entries[id("A")].terms.cents == 7
}

test "a journal from an earlier release may have two spellings of a folio" {
  ledger = reopened_after([
    began("F-1", "alfa"),
    :settled(id("F-1"), :stamped(stamp(1))),
    began("f-1 ", "alfa"),
    :settled(id("f-1 "), :stamped(stamp(2))),
  ])
  expect ledger.stamp_of(id("F-1")) == stamp(1) and ledger.stamp_of(id("f-1 ")) == stamp(2)
}

test "a journal that breaks the ledger's rules isn't opened" {
  expect reopened_after([began("A", "alfa"), began("A", "beta")]) fails error.Error {
    cause: :damaged,
    ..,
  }
}
