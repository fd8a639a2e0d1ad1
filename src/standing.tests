import ./samples { credit_note, id, invoice, morning, replacement, stamp }

fn item(document: Document, fault: Text? = none) -> Item {
  Item { line: 1, document, deadline: morning(), fault }
}

fn with_in_flight(document: Document) -> Ledger {
  var ledger = Ledger()
  ledger.begin(seal(document, ledger).terms, "alfa", 1)
  ledger
}

test "a document can be sent up to its deadline, unless it has a fault" {
  expect standing_of(item(invoice("A")), Ledger(), morning()) is :ready(_)
  expect standing_of(item(invoice("A")), Ledger(), morning() + 1ms)
    == :rejected("its deadline has passed")
  expect standing_of(item(invoice("A"), "wrong"), Ledger(), morning()) == :rejected("wrong")
}

test "one that was sent isn't rejected by later rules or by its deadline" {
  ledger = with_in_flight(invoice("A"))
  expect standing_of(item(invoice("A"), "wrong"), ledger, morning() + 1h) is :sent(_)
}

test "an edit after the first try is rejected" {
  var ledger = with_in_flight(invoice("A"))
  if each(true, false) { ledger.settle(id("A"), :unstamped) }
  var edited = invoice("A")
  edited.lines[0].description = "Other work"
  expect standing_of(item(edited), ledger, morning())
    == :rejected("other content has already been sent under this folio")
}

test "a citing document is blocked until it can carry its invoice's identifier" {
  citing = item(each(credit_note("N", "A", 100), replacement("R", "A", 5)))
  var ledger = with_in_flight(invoice("A"))
  expect standing_of(citing, ledger, morning()) == :blocked("it waits for A to be stamped")

  ledger.settle(id("A"), :stamped(stamp(7)))
  expect standing_of(citing, ledger, morning()) is :ready(sealed)
    and sealed.content.contains("{stamp(7)}")
  expect standing_of(item(credit_note("N", "A", 100.01)), ledger, morning())
    == :rejected("only 100.00 remains on A")
}

test "a credit note for another receiver or currency is rejected" {
  var ledger = with_in_flight(invoice("A"))
  ledger.settle(id("A"), :stamped(stamp(7)))
  note = credit_note("N", "A", 1)
  other = each(Document { ..note, receiver: "XEXX010101000" }, Document { ..note, currency: "USD" })
  expect standing_of(item(other), ledger, morning())
    == :rejected("its receiver or currency isn't that of A")
}
