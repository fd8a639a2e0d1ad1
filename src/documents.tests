import ./samples { credit_note, id, invoice, stamp }

test "the content's spelling is fixed" {
  expect credit_note("N", "A", 5).content(stamp(1))
    == `{"document":{"kind":"credit_note","issuer":"AAA010101AAA","folio":"N","cites":"A",`
      + `"receiver":"XAXX010101000","issued_at":"2027-03-01T08:00:00.000Z","currency":"MXN",`
      + `"lines":[{"description":"Work","quantity":1.000000,"unit_price":5.000000,"taxes":[]}],`
      + `"subtotal":5.00,"tax":0.00,"withheld":0.00,"total":5.00},`
      + `"cited_uuid":"00000000-0000-0000-0000-000000000001"}`
}

test "the content reads back as the document and the identifier" (
  folio: Folio,
  cites: Folio,
  currency: Text,
  lines: List<Line>,
  figures: [Money; 4],
  cited: u32,
) {
  [subtotal, tax, withheld, total] = figures
  note = credit_note(folio, cites, 0)
  document = Document { ..note, currency, lines, subtotal, tax, withheld, total }
  expect json.decode_strict<Content>(document.content(stamp(cited)))
    == Content { document, cited_uuid: stamp(cited) }
}

fn read_changed(part: Str, changed: Str) -> Document {
  json.decode_strict<Document>(json.encode(invoice("A")).replace(part, changed))
}

test "extra fields are passed on, less the spaces between them" {
  document = read_changed(`"total"`, `"extra":{"uso": "G03","n":1.50},"total"`)
  expect document.content(none).contains(`"extra":{"uso":"G03","n":1.50}`)
}

test "each way to write a time is sent in one spelling" {
  (written, sent) = each(
    ("2026-12-31T20:00:00-06:00", "2026-12-31T20:00:00.000-06:00"),
    ("2026-12-31 20:00:00-06", "2026-12-31T20:00:00.000-06:00"),
    ("2026-12-31t20:00:00.1234567+0530", "2026-12-31T20:00:00.123456+05:30"),
    ("2026-12-31T20:00:00+00:00", "2026-12-31T20:00:00.000Z"),
    ("2026-12-31T20:00:00.5-00:00", "2026-12-31T20:00:00.500Z"),
    ("9999-12-31T23:00:00-06:00", "+010000-01-01T05:00:00.000Z"),
  )
  expect read_changed("2027-03-01T08:00:00.000Z", written)
    .content(none)
    .contains("\"issued_at\":\"{sent}\"")
}

expect read_changed("AAA010101AAA", "Ñ&A010101AAA").issuer == "Ñ&A010101AAA"

test "a malformed document isn't read" {
  (part, changed) = each(
    (`"total":100.00`, `"total":100.001`),
    (`"total":100.00`, `"total":-1`),
    (`"total":100.00`, `"total":1e30`),
    (`"quantity":1.000000`, `"quantity":0`),
    (`"invoice"`, `"credit_note"`),
    (`"folio":"A"`, `"folio":"A","cites":"B"`),
    (`"folio":"A"`, `"folio":" "`),
    (`"tax"`, `"taxx"`),
    (".000Z", ""),
    ("AAA010101AAA", "aaa010101aaa"),
  )
  expect read_changed(part, changed) fails json.Error { .. }
}

expect id(each("f-1", " F-1", "F-1\t\r\n", "\u{a0}f-1\u{3000}")).key() == id("F-1").key()
expect id(each("F-01", "F -1", "F_1")).key() != id("F-1").key()
expect id("Ñ-1").key() != id("ñ-1").key()
