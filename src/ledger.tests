import ./samples { id, stamp }

fn invoice(folio: Str, cents: Cents = 100) -> Terms {
  Terms { id: id(folio), role: :invoice, receiver: "Ana", currency: "MXN", cents, hash: [0; 32] }
}

fn note(folio: Str, cites: Str, cents: Cents) -> Terms {
  Terms { ..invoice(folio, cents), role: :credit_note(id(cites)) }
}

fn replacement(folio: Str, cites: Str, cents: Cents) -> Terms {
  Terms { ..invoice(folio, cents), role: :replacement(id(cites)) }
}

fn with_stamped(all: [Terms]) -> Ledger {
  var ledger = Ledger()
  for number, terms in all {
    ledger.begin(terms, "alfa", 9)
    ledger.settle(terms.id, :stamped(stamp(number)))
  }

  ledger
}

test "a document moves on only once it's known to be unstamped" {
  var ledger = Ledger()
  ledger.begin(invoice("A"), "alfa", 9)
  expect ledger.begin(invoice("A"), "beta", 9) fails :already_sent

  ledger.settle(id("A"), :unstamped)
  expect ledger.begin(Terms { ..invoice("A"), hash: [1; 32] }, "beta", 9) fails :content_changed
  ledger.begin(invoice("A"), "beta", 9)
}

test "a stamp or a rejection is final" {
  var ledger = Ledger()
  ledger.begin(invoice("A"), "alfa", 9)
  ledger.settle(id("A"), each(:stamped(stamp(1)), :rejected("no")))
  expect ledger.settle(id("A"), :unstamped) fails NotInFlight {}
  expect ledger.begin(invoice("A"), "beta", 9) fails :already_sent
}

test "a credit is held in flight, and only a stamp spends it" {
  var ledger = Ledger()
  ledger.begin(invoice("A"), "alfa", 1)
  expect ledger.begin(invoice("B"), "alfa", 1) fails NoCredits {}

  ledger.settle(id("A"), each(:unstamped, :rejected("no")))
  ledger.begin(invoice("B"), "alfa", 1)
  ledger.settle(id("B"), :stamped(stamp(1)))
  expect not ledger.has_credit("alfa", 1) and ledger.has_credit("beta", 1)
}

test "a citing document waits for its invoice's stamp" {
  citing = each(note("N", "A", 1), replacement("R", "A", 1), note("N", "N", 0))
  var ledger = Ledger()
  expect ledger.refusal(citing) == :citation(:cited_not_stamped)
  ledger.begin(invoice("A"), "alfa", 9)
  expect ledger.refusal(citing) == :citation(:cited_not_stamped)
  ledger.settle(id("A"), each(:unstamped, :rejected("no")))
  expect ledger.refusal(citing) == :citation(:cited_not_stamped)
}

test "a credit note in flight holds its cents until it's settled" {
  var ledger = with_stamped([invoice("A", 100)])
  ledger.begin(note("N1", "A", 60), "alfa", 9)
  expect ledger.refusal(note("N2", "A", 40)) is none
  expect ledger.refusal(note("N2", "A", 41)) == :citation(:awaits_others)

  ledger.settle(id("N1"), :unstamped)
  ledger.begin(note("N2", "A", 41), "alfa", 9)
  ledger.settle(id("N2"), :stamped(stamp(2)))
  expect ledger.refusal(note("N1", "A", 60)) == :citation(:exceeds_remaining(59))
}

test "a credit note is for its invoice's receiver and currency, and can't be cited" {
  ledger = with_stamped([invoice("A"), note("N", "A", 1)])
  citing = each(note("M", "A", 1), replacement("R", "A", 1))
  expect ledger.refusal(Terms { ..citing, receiver: "Bo" })
    == :citation(:other_receiver_or_currency)
  expect ledger.refusal(Terms { ..citing, currency: "USD" })
    == :citation(:other_receiver_or_currency)
  expect ledger.refusal(each(note("M", "N", 1), replacement("R", "N", 1)))
    == :citation(:cites_credit_note)
}

test "an invoice with no credit notes can be replaced for another receiver" {
  corrected = Terms { ..replacement("R", "A", 1), receiver: "Bo" }
  expect with_stamped([invoice("A")]).refusal(corrected) is none
}

test "replacing an invoice doesn't let it be credited again" {
  ledger = with_stamped([
    invoice("A", 100),
    note("N1", "A", 30),
    replacement("B", "A", 90),
    note("N2", "B", 20),
    replacement("C", "B", 80),
  ])
  expect ledger.refusal(each(note("N3", "A", 1), replacement("D", "B", 90)))
    == :citation(:already_replaced)
  expect ledger.refusal(note("N3", "C", 31)) == :citation(:exceeds_remaining(30))
  expect ledger.refusal(replacement("D", "C", 49)) == :citation(:below_credited(50))
  expect ledger.refusal(replacement("D", "C", 50)) is none
}

test "a replacement and a credit note aren't in flight together" {
  pair = [note("N", "A", 1), replacement("R", "A", 100)]
  first = each(0, 1)
  var ledger = with_stamped([invoice("A")])
  ledger.begin(pair[first], "alfa", 9)
  expect ledger.refusal(pair[1 - first]) == :citation(:awaits_others)
  ledger.settle(pair[first].id, :rejected("no"))
  expect ledger.refusal(pair[1 - first]) is none
}

// ## Stamps made elsewhere

fn with_recorded(all: [Terms]) -> Ledger {
  var ledger = Ledger()
  for number, terms in all { ledger.record(Terms { ..terms, hash: none }, stamp(number)) }
  ledger
}

test "a recorded folio is never sent, with any content or spelling" {
  var ledger = with_recorded([invoice("A")])
  expect ledger.begin(invoice("A"), "alfa", 9) fails :already_sent
  expect ledger.begin(each(invoice("A", 99), invoice("a ")), "alfa", 9) fails :content_changed
}

test "a record can't take a folio that has a stamp, or may have" {
  var ledger = Ledger()
  ledger.begin(invoice("A"), "alfa", 9)
  if each(true, false) { ledger.settle(id("A"), :stamped(stamp(1))) }
  expect ledger.record(invoice(each("A", "a")), stamp(2)) fails :folio_taken
}

test "a record takes the place of what wasn't stamped, and uses no credit" {
  var ledger = Ledger()
  ledger.begin(invoice("A"), "alfa", 1)
  ledger.settle(id("A"), each(:unstamped, :rejected("no")))
  folio = each("A", "a ")
  ledger.record(invoice(folio, 120), stamp(1))
  expect ledger.stamp_of(id(folio)) == stamp(1) and ledger.has_credit("alfa", 1)
  expect ledger.refusal(invoice("A")) == :content_changed
  expect ledger.refusal(note("N", folio, 121)) == :citation(:exceeds_remaining(120))
}

test "recorded credit notes, ours and those in flight count together" {
  var ledger = with_recorded([invoice("A", 100), note("N1", "A", 30)])
  ledger.begin(note("N2", "A", 30), "alfa", 9)
  expect ledger.record(note("N3", "A", 41), stamp(3)) fails :citation(:awaits_others)

  ledger.settle(id("N2"), :stamped(stamp(2)))
  expect ledger.record(note("N3", "A", 41), stamp(3)) fails :citation(:exceeds_remaining(40))
  ledger.record(replacement("B", "A", 70), stamp(4))
  expect ledger.refusal(note("N3", "A", 1)) == :citation(:already_replaced)
  expect ledger.refusal(note("N3", "B", 11)) == :citation(:exceeds_remaining(10))
}

test "a recorded invoice can be corrected again and again" {
  var ledger = with_recorded([invoice("A", 100), note("N1", "A", 30)])
  for number, cents in [1000, 30, 100] {
    ledger.correct(id("A"), cents, stamp(10 + number))
    expect ledger.stamp_of(id("A")) == stamp(10 + number)
    expect ledger.refusal(note("N2", "A", 999)) == :citation(:exceeds_remaining(cents - 30))
  }
}

test "only a recorded invoice can be corrected" {
  var ledger = with_recorded([invoice("A"), note("N", "A", 30), replacement("R", "A", 100)])
  ledger.begin(invoice("B"), "alfa", 9)
  if each(true, false) { ledger.settle(id("B"), :stamped(stamp(8))) }
  expect ledger.correct(id(each("a", "N", "R", "B", "C")), 100, stamp(9)) fails :not_correctable
}

test "a correction leaves room for the credit notes, counting those in flight" {
  var ledger = with_recorded([invoice("A", 100), note("N1", "A", 30)])
  ledger.begin(note("N2", "A", 20), "alfa", 9)
  expect ledger.correct(id("A"), 49, stamp(0)) fails :below_credited(50)

  ledger.settle(id("N2"), :unstamped)
  ledger.correct(id("A"), 49, stamp(0))
  expect ledger.refusal(note("N2", "A", 20)) == :citation(:exceeds_remaining(19))
}
