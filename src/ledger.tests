import ./samples { id, stamp }

fn invoice(folio: Str) -> Terms { Terms { id: id(folio), hash: [0; 32] } }

test "a document moves on only once it's known to be unstamped" {
  var ledger = Ledger()
  ledger.begin(invoice("A"), "alfa", 9)
  expect ledger.begin(invoice("A"), "beta", 9) fails :already_sent

  ledger.settle(id("A"), :unstamped)
  expect ledger.begin(Terms { ..invoice("A"), hash: [1; 32] }, "beta", 9) fails :content_changed
  ledger.begin(invoice("A"), "beta", 9)
}

test "a stamp or a rejection is final" {
  var ledger = Ledger()
  ledger.begin(invoice("A"), "alfa", 9)
  ledger.settle(id("A"), each(:stamped(stamp(1)), :rejected("no")))
  expect ledger.settle(id("A"), :unstamped) fails NotInFlight {}
  expect ledger.begin(invoice("A"), "beta", 9) fails :already_sent
}

test "a credit is held in flight, and only a stamp spends it" {
  var ledger = Ledger()
  ledger.begin(invoice("A"), "alfa", 1)
  expect ledger.begin(invoice("B"), "alfa", 1) fails :no_credits

  ledger.settle(id("A"), each(:unstamped, :rejected("no")))
  ledger.begin(invoice("B"), "alfa", 1)
  ledger.settle(id("B"), :stamped(stamp(1)))
  expect not ledger.has_credit("alfa", 1) and ledger.has_credit("beta", 1)
}
