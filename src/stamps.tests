import ./batch
import ./samples { as_lines, as_stamps, credit_note, id, invoice, plain_rules, stamp }

test "a line gives its terms and its uuid, in either case" {
  line = `{"kind":"credit_note","issuer":"AAA010101AAA","folio":"N","cites":"A",`
    + `"receiver":"XAXX010101000","total":4.5,"uuid":"00000000-0000-0000-0000-0000000000ab"}`
  terms = Terms {
    id: id("N"),
    role: :credit_note(id("A")),
    receiver: "XAXX010101000",
    currency: "MXN",
    cents: 450,
    hash: none,
  }

  expect parse("\u{feff} \r\n{line.replace("ab", each("ab", "AB"))}\r\n")
    == StampFile { readable: [StampLine { line: 2, terms, uuid: stamp(0xab) }], unreadable: [] }
}

test "a line is only a correction if it says so" {
  (field, expected) = each(("", false), (`"correct":false,`, false), (`"correct":true,`, true))
  line = as_stamps([(invoice("A"), 1)]).replace(`"total"`, field + `"total"`)
  expect parse(line).readable is [given] and given.is_correction == expected
}

test "a malformed line isn't read" {
  (part, changed, complaint) = each(
    (`"total":100.00`, `"total":100.001`, "total"),
    (`"total":100.00`, `"total":-1`, "total"),
    (`"total"`, `"subtotal":100,"total"`, "the name at column 99 isn't allowed"),
    (`"total"`, `"total":1,"total"`, "total"),
    (`"total"`, `"correct":"true","total"`, "correct"),
    (`"total"`, `"correct":1,"total"`, "correct"),
    (`"total"`, `"correct":false,"correct":true,"total"`, "correct"),
    (`"invoice"`, `"credit_note"`, "cites"),
    (`"folio":"A"`, `"folio":"A","cites":"B"`, "cites"),
    (`"folio":"A"`, `"folio":" "`, "folio"),
    ("AAA010101AAA", "aaa010101aaa", "issuer"),
    ("-0000-", "-000-", "uuid"),
    (",\"uuid\":\"{stamp(1)}\"", "", "uuid"),
  )
  expect parse(as_stamps([(invoice("A"), 1)]).replace(part, changed)).unreadable is [bad]
    and bad.reason.contains(complaint)
    and not bad.reason.contains("line 1")
}

// A condition's message can't be a constant, so each type spells it out.
test "a wrong `cites` is refused in the same words as a document's" {
  (part, changed) = each((`"invoice"`, `"credit_note"`), (`"total"`, `"cites":"B","total"`))
  document = batch.parse(as_lines([invoice("A")]).replace(part, changed), plain_rules())
  expect parse(as_stamps([(invoice("A"), 1)]).replace(part, changed)).unreadable is [bad]
    and bad.reason == document.unreadable[0].reason
}

test "a folio is repeated in any spelling, even on a line that can't be read" {
  first = as_stamps([(invoice("A"), 1), (invoice("B"), 2)])
  again = as_stamps([(credit_note(each("A", " a"), "B", 1), 3)]) + each("", ",")
  expect parse("{first}\n{again}").repeated_folios().keys() == [id("A").key()]
  expect parse("{first}\n{again.replace("AAA", "BBB")}").repeated_folios().is_empty()
}
