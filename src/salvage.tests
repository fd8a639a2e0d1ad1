fn found(line: Str) -> Text { ids_in(line).map(id => "{id.issuer}/{id.folio}").join(" ") }

test "each document on a broken line is found, whatever the order of its fields" {
  expect found(`[{"issuer": "A", "folio" : "1"},{"folio":"\u00f1\"}","issuer":"B"`) == `A/1 B/ñ"}`
}

test "an issuer isn't paired with a folio from other braces" {
  expect found(`{"issuer":"A","extra":{"folio":"9"},"folio":"1",}`) == "A/1"
  expect found(`{"issuer":"A","folio":1}{"folio":"2","issuer":"B"}`) == "B/2"
}

test "a line with no whole issuer and folio names nothing" {
  expect found(each("nonsense", `{"issuer":"A"}`, `{"issuer":"A","folio":"1`)) == ""
}

test "documents that are run together are all found" (ids: List<Id>) {
  parts = ids.map(id => json.encode(Heading { issuer: id.issuer, folio: id.folio }))
  expect ids_in(parts.join(each("", ",", "\r"))) == ids
}
