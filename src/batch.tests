import json
import ./documents { Line }
import ./rules { Tax }
import ./samples { as_lines, invoice, plain_rules }

test "items are ordered by deadline, and ties by line" {
  input = as_lines([invoice("C", age: 1h), invoice("B", age: 2h), invoice("A", age: 1h)])
  expect parse(input, plain_rules()).items.map(item => item.line) == [2, 1, 3]
}

test "bad lines are set aside, and blank ones are skipped" {
  good = json.encode(invoice("A"))
  batch = parse(concat(["\u{feff}{good}\r\n \n\{\}\n", [0xff]]), plain_rules())
  expect batch.items.map(item => item.line) == [1]
  expect batch.unreadable.map(bad => bad.line) == [3, 4]
}

test "wrong totals are a fault" {
  batch = parse(as_lines([Document { ..invoice("A"), total: 99 }]), plain_rules())
  expect batch.items[0].fault == "its total is 99.00 but should be 100.00"
}

test "a folio can't be repeated, except by another issuer" {
  others = Document { ..invoice("A"), issuer: "BBB010101BBB" }
  batch = parse(as_lines([invoice("A"), invoice("A", 5), others]), plain_rules())
  expect batch.items.map(item => item.fault is none) == [false, false, true]
}

test "a folio is repeated even if its other line can't be read" {
  corrected = json.encode(invoice("A", 200)).replace(`"total"`, `"note":"corrected","total"`)
  batch = parse("{json.encode(invoice("A"))}\n{corrected}", plain_rules())
  expect batch.items[0].fault == "its folio is on more than one line"
}

test "a damaged line is still accounted for" (position: u16, new_byte: u8) {
  var input = json.encode(invoice("A")).into_bytes()
  input[Int(position) % input.size] = new_byte
  batch = parse(input, plain_rules())
  expect batch.items.size + batch.unreadable.size
    == input.split('\n').filter(part => not part.is_empty()).size
}

test "no damage to a later line is blamed on line 1" (position: u16, new_byte: u8) {
  var damaged = json.encode(invoice("A")).into_bytes()
  damaged[Int(position) % damaged.size] = new_byte
  for bad in parse(concat(["\n", damaged]), plain_rules()).unreadable {
    expect not bad.reason.contains("line 1")
  }
}

type TaxName = iva | isr | unknown

test "a fault in the lines comes before any in the totals, and names the first tax met again" (
  taxes: List<List<TaxName>>,
) {
  var document = invoice("A"), faults = List<Text>()
  document.lines =
    taxes.map(names => Line { ..document.lines[0], taxes: names.map(tax => "{tax.name}") })
  if taxes.is_empty() { faults.push("it has no lines") }
  for names in taxes {
    for at, tax in names {
      if names.find(tax) != at { faults.push("a line names the tax {tax.name} twice") }
    }
  }

  rules = Rules {
    ..plain_rules(),
    taxes: Map.of_pairs([("iva", Tax { rate: 0 }), ("isr", Tax { rate: 0 })]),
  }

  rules.check_totals(document) catch fault { faults.push("{fault}") }
  expect parse(as_lines([document]), rules).items[0].fault == faults.first()
}
