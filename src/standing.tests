import time { Date, Offset, TimeOfDay }
import ./ledger { Outcome }
import ./samples {
  as_lines, credit_note, id, invoice, item_of, morning, plain_rules, replacement, send, stamp,
}

fn with_in_flight(document: Document) -> Ledger {
  var ledger = Ledger()
  send(edit ledger, document, none)
  ledger
}

test "a document can be sent up to its deadline, unless it has a fault" {
  expect standing_of(item_of(invoice("A")), Ledger(), morning()) is :ready(_)
  expect standing_of(item_of(invoice("A")), Ledger(), morning() + 1ms)
    == :rejected("its deadline has passed")
  expect standing_of(item_of(invoice("A"), "wrong"), Ledger(), morning()) == :rejected("wrong")
}

test "a document that was sent isn't rejected by later rules or by its deadline" {
  ledger = with_in_flight(invoice("A"))
  expect standing_of(item_of(invoice("A"), "wrong"), ledger, morning() + 1h) is :sent(_)
}

test "an edit after the first try is rejected" {
  var ledger = with_in_flight(invoice("A"))
  if each(true, false) { ledger.settle(id("A"), :unstamped) }
  var edited = invoice("A")
  edited.lines[0].description = "Other work"
  expect standing_of(item_of(edited), ledger, morning())
    == :rejected("other content has already been sent under this folio")
}

test "a citing document is blocked until it can carry its invoice's identifier" {
  citing = item_of(each(credit_note("N", "A", 100), replacement("R", "A", 5)))
  var ledger = with_in_flight(invoice("A"))
  expect standing_of(citing, ledger, morning()) == :blocked("it waits for A to be stamped")

  ledger.settle(id("A"), :stamped(stamp(7)))
  expect standing_of(citing, ledger, morning()) is :ready(sealed)
    and sealed.content.contains("{stamp(7)}")
  expect standing_of(item_of(credit_note("N", "A", 100.01)), ledger, morning())
    == :rejected("only 100.00 remains on A")
}

test "a credit note for another receiver or currency is rejected" {
  var ledger = with_in_flight(invoice("A"))
  ledger.settle(id("A"), :stamped(stamp(7)))
  note = credit_note("N", "A", 1)
  other = each(Document { ..note, receiver: "XEXX010101000" }, Document { ..note, currency: "USD" })
  expect standing_of(item_of(other), ledger, morning())
    == :rejected("its receiver or currency isn't that of A")
}

// ## When the uuid that's cited is corrected

// The document was tried while A was recorded with stamp 1, which has since become stamp 2.
fn with_corrected_uuid(document: Document, outcome: Outcome?) -> Ledger {
  var ledger = Ledger()
  ledger.record(Terms { ..seal(invoice("A"), ledger).terms, hash: none }, stamp(1))
  send(edit ledger, document, outcome)
  ledger.correct(id("A"), 100_00, stamp(2))
  ledger
}

test "what was sent with the old uuid still matches its line, and no other" {
  citing = each(credit_note("N", "A", 5), replacement("R", "A", 5))
  ledger = with_corrected_uuid(citing, each(none, some(:stamped(stamp(3))), some(:rejected("no"))))
  expect standing_of(item_of(citing), ledger, morning()) is :sent(_)

  var edited = citing
  edited.lines[0].description = "Other work"
  expect standing_of(item_of(edited), ledger, morning()) is :rejected(_)
}

test "what wasn't stamped is retried with neither uuid, until the old one is right again" {
  note = credit_note("N", "A", 5)
  var ledger = with_corrected_uuid(note, :unstamped)
  expect standing_of(item_of(note), ledger, morning())
    == :rejected("other content has already been sent under this folio")
  expect standing_of(item_of(credit_note("M", "A", 5)), ledger, morning()) is :ready(fresh)
    and fresh.content.contains("{stamp(2)}")

  ledger.correct(id("A"), 100_00, stamp(1))
  expect standing_of(item_of(note), ledger, morning()) is :ready(retry)
    and retry.content == note.content(stamp(1))
}

// ## Times of issue

fn offset_text(offset: Offset) -> Text {
  if offset == 0 { return "Z" }
  sign = if offset < 0 { "-" } else { "+" }
  "{sign}{(offset.abs() / 60).zero_pad(2)}:{(offset.abs() % 60).zero_pad(2)}"
}

// What a clock at this offset showed at that moment.
fn time_text(moment: Moment, offset: Offset) -> Text {
  time.format(moment + 1m * offset).trim_suffix("Z") + offset_text(offset)
}

fn read_with_time(document: Document, issued_at: Str) -> Item {
  line = as_lines([document]).replace("2027-03-01T08:00:00.000Z", issued_at)
  batch.parse(line, plain_rules()).items[0]
}

test "a provider gets a line's own date, time and offset, and its deadline goes by the moment" (
  day: u16,
  clock: TimeOfDay,
  micros: u8,
  offset: Offset,
) {
  moment = Date.from_day_number(day).at(clock) + 1us * micros
  written = time_text(moment, offset)
  given = read_with_time(invoice("A"), written)
  expect given.deadline == moment + 72h
  expect standing_of(given, Ledger(), moment) is :ready(sealed)
    and sealed.content.contains("\"issued_at\":\"{written}\"")
}

test "a retry is just what was first tried, and only UTC matches another offset" (
  offsets: [Offset; 2],
  shift: i8,
) {
  first = each(0, offsets[0])
  second = each(0, first, offsets[1])
  moved = each(0s, 1m * shift)
  document = each(invoice("B"), credit_note("N", "A", 5))

  var ledger = with_in_flight(invoice("A"))
  ledger.settle(id("A"), :stamped(stamp(7)))
  :ready(tried) = standing_of(
    read_with_time(document, time_text(morning(), first)),
    ledger,
    morning(),
  ) else panic("it's ready")
  ledger.begin(tried.terms, "alfa", 9)

  line = read_with_time(document, time_text(morning() + moved, second))
  is_same = moved == 0s and (first == second or first == 0)
  expect (standing_of(line, ledger, morning()) is :sent(_)) == is_same

  ledger.settle(tried.terms.id, :unstamped)
  expect standing_of(line, ledger, morning())
    == if is_same {
      :ready(tried)
    } else {
      :rejected("other content has already been sent under this folio")
    }
}
