// Exact registers, for lines as a user writes them.
import json
import server/scenarios { Peers, write_file }
import ../documents { Document, Line, Price }
import ../samples { as_lines, credit_note, invoice, issuer }
import ./books { edited, refused, rows_offline, run_month, unpaid, with_books, with_field }
import ./fake_providers { Providers }

with scenarios
with Peers = Providers()

const new_years_eve = "2026-12-31T20:00:00-06:00"
const same_moment_in_utc = "2027-01-01T02:00:00Z"
const repeated = "rejected,,,its folio is on more than one line"

fn chair(folio: Str, issued_at: Str = new_years_eve) -> Text {
  json.object()
    .put("kind", "invoice")
    .put("issuer", "AAA010101AAA")
    .put("folio", folio)
    .put("receiver", "XAXX010101000")
    .put("issued_at", issued_at)
    .raw_list("lines", [`{"description":"Chair","quantity":1,"unit_price":100,"taxes":["iva"]}`])
    .put("subtotal", 100)
    .put("tax", 16)
    .put("total", 116)
    .finish()
}

fn chair_row(folio: Str, ending: Str, line: Int = 1) -> Text {
  "{line},AAA010101AAA,{folio},invoice,116.00,{ending}"
}

// ## Times of issue

test "an evening invoice reaches the provider with its own date" {
  with_books([], () => {
    line = as_lines([invoice("A")])
    write_file("month", line.replace("2027-03-01T08:00:00.000Z", "2027-02-28T20:00:00-06:00"))
    expect run_month() == "A stamped"
    expect Peers.bodies["A"].contains(`"issued_at":"2027-02-28T20:00:00.000-06:00"`)
  })
}

test "the offset is part of the content" {
  with_books([], () => {
    expect rows_offline([chair("F-1")], credits: 5) == [chair_row("F-1", refused)]
    expect rows_offline([chair("F-1", same_moment_in_utc)]) == [chair_row("F-1", edited)]
    expect rows_offline([chair("F-1", "2026-12-31T20:00:00.000-06:00")])
      == [chair_row("F-1", unpaid)]
  })
}

test "a document first tried in UTC matches a line with another offset" {
  with_books([], () => {
    expect rows_offline([chair("U-1", same_moment_in_utc)], credits: 5)
      == [chair_row("U-1", refused)]
    expect rows_offline([chair("U-1")]) == [chair_row("U-1", unpaid)]
  })
}

// ## Spellings of a folio

test "a stamped invoice isn't stamped again under another spelling" {
  with_books([invoice("F-1")], () => {
    expect run_month() == "F-1 stamped"
    respelled = each("F-1 ", "f-1", "\u{a0}F-1")
    write_file("month", as_lines([invoice(respelled)]))
    expect run_month() == "{respelled} rejected, F-1 stamped"
  })
}

test "another spelling of a folio that's been tried is an edit" {
  with_books([], () => {
    expect rows_offline([chair("F-1")], credits: 5) == [chair_row("F-1", refused)]
    expect rows_offline([chair("f-1 ")]) == [chair_row("f-1 ", edited)]
    expect rows_offline([chair("F-1")]) == [chair_row("F-1", unpaid)]
  })
}

test "spellings of one folio in a file are repeats" {
  with_books([], () => {
    lines = ["F-1", "f-1", "F-1 ", "F-01", "F -1"].map(folio => chair(folio))
    expect rows_offline(lines + [chair("f-1").replace("AAA", "BBB")]) == [
      chair_row("F-1", repeated),
      chair_row("f-1", repeated, line: 2),
      chair_row("F-1 ", repeated, line: 3),
      chair_row("F-01", unpaid, line: 4),
      chair_row("F -1", unpaid, line: 5),
      chair_row("f-1", unpaid, line: 6).replace("AAA", "BBB"),
    ]
    expect rows_offline([chair("F-1"), chair(" f-1") + ","])[0] == chair_row("F-1", repeated)
  })
}

test "a citation needs the exact spelling" {
  month = [invoice("F 1 "), credit_note("N", "f 1", 5), credit_note("M", "F 1 ", 5)]
  with_books(month, () => { expect run_month() == "F 1  stamped, N blocked, M stamped" })
}

// ## Faulty lines

test "a document with no lines, or with a tax named twice, isn't sent" {
  with_books([], () => {
    sale = `{"description":"Chair","quantity":1,"unit_price":100,"taxes":["iva"]}`
    totals = `"subtotal":100,"tax":16,"total":116`
    lines: List<Text> = [
      chair("T-1").replace(`["iva"]`, `["iva","iva"]`),
      chair("T-2").replace(`["iva"]`, `["iva","isr","isr","iva"]`),
      chair("T-3")
        .replace(sale, "{sale},{sale}")
        .replace(totals, `"subtotal":200,"tax":32,"total":232`),
      chair("E-1").replace(sale, "").replace(totals, `"subtotal":0,"tax":0,"total":0`),
      chair("E-2").replace(sale, ""),
    ]
    expect rows_offline(lines) == [
      "1,AAA010101AAA,T-1,invoice,116.00,rejected,,,a line names the tax iva twice",
      "2,AAA010101AAA,T-2,invoice,116.00,rejected,,,a line names the tax isr twice",
      "3,AAA010101AAA,T-3,invoice,232.00,blocked,,,a: no credits left",
      "4,AAA010101AAA,E-1,invoice,0.00,rejected,,,it has no lines",
      "5,AAA010101AAA,E-2,invoice,116.00,rejected,,,it has no lines",
    ]
  })
}

fn untaxed_chair(folio: Str) -> Text {
  chair(folio).replace(`,"taxes":["iva"]`, "").replace(`"tax":16,"total":116`, `"total":100`)
}

test "an unknown field isn't blamed on line 1" {
  with_books([], () => {
    lines = ["F-1", "F-2", "F-3"].map(folio => untaxed_chair(folio))
    expect rows_offline([lines[0], lines[1], with_field(lines[2], `"note":1`)]) == [
      "1,{issuer},F-1,invoice,100.00,{unpaid}",
      "2,{issuer},F-2,invoice,100.00,{unpaid}",
      "3,,,,,rejected,,,the name at column 215 isn't allowed here",
    ]

    discounted = lines[2].replace(`}]`, `,"discount":5}]`)
    expect rows_offline([with_field(lines[0], `"memo":"x"`), lines[1], "", discounted]) == [
      "1,,,,,rejected,,,the name at column 215 isn't allowed here",
      "2,{issuer},F-2,invoice,100.00,{unpaid}",
      `4,,,,,rejected,,,"""lines[0]"": the name at column 186 isn't allowed here"`,
    ]
  })
}

test "a byte order mark, CR LF and blank lines are allowed, and a comma is quoted" {
  with_books([], () => {
    lines: List<Text> = [
      "\u{feff}{untaxed_chair("F-1")}",
      " ",
      untaxed_chair("F-2"),
      untaxed_chair("f-2").replace(`"total"`, `"memo":"x","total"`),
      untaxed_chair("F,3"),
    ]
    expect rows_offline([lines.join("\r\n")]) == [
      "1,{issuer},F-1,invoice,100.00,{unpaid}",
      "3,{issuer},F-2,invoice,100.00,{repeated}",
      "4,,,,,rejected,,,the name at column 203 isn't allowed here",
      "5,{issuer},\"F,3\",invoice,100.00,{unpaid}",
    ]
  })
}

// ## Totals

fn work(unit_price: Price, take taxes: List<Text>) -> Line {
  Line { description: "Work", quantity: 1, unit_price, taxes }
}

// Invoices whose figures are right, or are a cent or two off by one way of rounding or another.
fn close_totals() -> Text {
  small = Document { ..invoice("T", 30.09), lines: List.filled(3, work(10.03, ["iva"])) }
  large = Document { ..invoice("T", 1000), lines: [work(1000, ["iva", "isr"])], tax: 160 }
  as_lines([
    Document { ..small, folio: "T-1", tax: 4.81, total: 34.90 },
    Document { ..small, folio: "T-2", tax: 4.80, total: 34.89 },
    Document { ..invoice("T-3", 10.13), lines: [work(10.125, [])] },
    Document { ..large, folio: "T-4", withheld: 100, total: 1060 },
    Document { ..large, folio: "T-5", withheld: 100, total: 1060.01 },
    Document { ..large, folio: "T-6", withheld: 99.98, total: 1060.02 },
    Document { ..invoice("T-7"), lines: [work(100, ["ieps"])] },
  ])
}

test "rules.json says how and where amounts are rounded" {
  with_books([], () => {
    more_rules = `"rounding":"half_even","round_taxes_by":"document"`
    expect rows_offline([close_totals()], more_rules: more_rules) == [
      "1,{issuer},T-1,invoice,34.90,{unpaid}",
      "2,{issuer},T-2,invoice,34.89,rejected,,,its tax is 4.80 but should be 4.81",
      "3,{issuer},T-3,invoice,10.13,rejected,,,its subtotal is 10.13 but should be 10.12",
      "4,{issuer},T-4,invoice,1060.00,{unpaid}",
      "5,{issuer},T-5,invoice,1060.01,rejected,,,its total is 1060.01 but should be 1060.00",
      "6,{issuer},T-6,invoice,1060.02,rejected,,,its withheld is 99.98 but should be 100.00",
      "7,{issuer},T-7,invoice,100.00,rejected,,,the rules have no tax named ieps",
    ]
  })
}

test "the tolerance in rules.json lets a figure be a cent off, but not the total" {
  with_books([], () => {
    expect rows_offline([close_totals()], more_rules: `"tolerance":0.01`) == [
      "1,{issuer},T-1,invoice,34.90,{unpaid}",
      "2,{issuer},T-2,invoice,34.89,{unpaid}",
      "3,{issuer},T-3,invoice,10.13,{unpaid}",
      "4,{issuer},T-4,invoice,1060.00,{unpaid}",
      "5,{issuer},T-5,invoice,1060.01,rejected,,,its total is 1060.01 but should be 1060.00",
      "6,{issuer},T-6,invoice,1060.02,rejected,,,its withheld is 99.98 but should be 100.00",
      "7,{issuer},T-7,invoice,100.00,rejected,,,the rules have no tax named ieps",
    ]
  })
}
