import ./documents { Price, Quantity }
import ./samples { invoice, morning }

fn usual() -> Rules {
  json.decode_strict<Rules>(
    `{"stamp_within_hours":72,"taxes":{"iva":{"rate":0.16},"isr":{"rate":0.1,"withheld":true}}}`
  )
}

fn line(quantity: Quantity, unit_price: Price, take taxes: List<Text>) -> Line {
  Line { description: "Work", quantity, unit_price, taxes }
}

fn bill(take lines: List<Line>, subtotal: Money, tax: Money, withheld: Money = 0) -> Document {
  Document { ..invoice("A"), lines, subtotal, tax, withheld, total: subtotal + tax - withheld }
}

expect usual().deadline(invoice("A", age: 70h)) == morning() + 2h

test "each figure is checked" {
  lines = [line(2.5, 400, ["iva", "isr"]), line(1, 50, [])]
  right = bill(lines, 1050, 160, 100)
  usual().check_totals(right)
  expect usual().check_totals(bill(lines, 1050.01, 160, 100)) fails :wrong(:subtotal, _, _)
  expect usual().check_totals(bill(lines, 1050, 168, 100)) fails :wrong(:tax, _, _)
  expect usual().check_totals(bill(lines, 1050, 160, 99.99)) fails :wrong(:withheld, _, _)
  expect usual().check_totals(Document { ..right, total: 1210 }) fails :wrong(:total, _, _)
}

test "taxes are rounded where the rules say" {
  lines = List.filled(3, line(1, 0.03, ["iva"]))
  usual().check_totals(bill(lines, 0.09, 0))
  Rules { ..usual(), round_taxes_by: :document }.check_totals(bill(lines, 0.09, 0.01))
}

test "a tie is rounded as the rules say" {
  lines = [line(1, 0.125, [])]
  usual().check_totals(bill(lines, 0.13, 0))
  Rules { ..usual(), rounding: :half_even }.check_totals(bill(lines, 0.12, 0))
}

test "the tolerance covers the parts, but not their sum" {
  loose = Rules { ..usual(), tolerance: 0.01 }
  lines = [line(1, 100, ["iva"])]
  loose.check_totals(bill(lines, 99.99, 16.01))
  expect loose.check_totals(bill(lines, 100, 16.02)) fails :wrong(:tax, _, _)
  expect loose.check_totals(Document { ..bill(lines, 100, 16), total: 116.01 }) fails :wrong(
    :total, _, _,
  )
}

expect usual().check_totals(bill([line(1, 1, ["vat"])], 1, 0)) fails :unknown_tax("vat")
expect usual().check_totals(bill([line(9_000_000_000, 9_000_000_000, [])], 1, 0)) fails :too_large

test "only a line of over nine trillion is too large" {
  largest = line(3_000_000, 3_000_000, ["iva"])
  usual().check_totals(bill([largest, largest], 18_000_000_000_000, 2_880_000_000_000))
  expect usual().check_totals(bill([line(3_000_000, 3_100_000, [])], 1, 0)) fails :too_large
}

test "the check of totals agrees with a sum in whole cents" (items: List<(u8, u16, Bool)>) {
  var lines = List<Line>(), subtotal = 0, tax = 0
  for (more, cents, is_taxed) in items {
    count = Int(more) + 1
    taxes: List<Text> = if is_taxed { ["iva"] } else { [] }
    lines.push(line(Precise.units(count * 1_000_000), Precise.units(Int(cents) * 10_000), taxes))
    subtotal += count * cents
    if is_taxed { tax += (count * cents * 16 + 50) / 100 }
  }

  usual().check_totals(bill(lines, Amount.units(subtotal), Amount.units(tax)))
  expect usual()
    .check_totals(bill(lines, Amount.units(subtotal), Amount.units(tax + 1))) fails :wrong(
      :tax, _, _,
    )
}

test "no amounts cause a panic" (rules: Rules, lines: List<Line>, figures: [Money; 4]) {
  [subtotal, tax, withheld, total] = figures
  taxed = lines.map(each_line => Line { ..each_line, taxes: rules.taxes.keys() })
  document = Document { ..invoice("A"), lines: taxed, subtotal, tax, withheld, total }
  rules.check_totals(document) catch _ {}
  expect rules.deadline(document) > document.issued_at.moment
}
