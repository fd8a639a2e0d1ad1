// The user's rules: how a document's totals are worked out, and how long it may wait for a stamp.
import json { Json }
import ./documents { Amount, Document, Line, Money, Precise }

pub type Rate = Precise where it >= 0
pub type Hours = Int where it >= 1

pub data Tax { rate: Rate, withheld: Bool = false }

// Whether a tax is rounded on each line, or once on the sum of the lines that have it.
pub type TaxRounding = line | document

pub data Rules {
  stamp_within_hours: Hours,
  taxes: Map<Text, Tax>,
  rounding: Round = :half_up,
  round_taxes_by: TaxRounding = :line,
  tolerance: Money = 0,
}

pub Rules is Json

pub type Figure = subtotal | tax | withheld | total

pub type Fault =
  | no_lines
  | repeated_tax(Text)
  | unknown_tax(Text)
  | too_large
  | wrong(figure: Figure, stated: Amount, due: Amount)

pub Fault is Shown {
  fn text(self) -> Text {
    match self {
      :no_lines => "it has no lines"
      :repeated_tax(name) => "a line names the tax {name} twice"
      :unknown_tax(name) => "the rules have no tax named {name}"
      :too_large => "its amounts are too large to add up"
      :wrong(figure, stated, due) => "its {figure.name} is {stated} but should be {due}"
    }
  }
}

// Whether there's a line, and each line names each of its taxes once.
pub spec fn has_sound_lines(document: Document) -> Bool {
  document.lines.size > 0 and every line in document.lines {
    every later in 0..line.taxes.size { not line.taxes[..later].has(line.taxes[later]) }
  }
}

// Whether the stated figures agree with the lines and the rules, in exact arithmetic on cents.
pub spec fn has_right_totals(rules: Rules, document: Document) -> Bool {
  lines = document.lines
  taxes = rules.taxes.entry_list()
  slack = rules.tolerance.units
  (every line in lines {
    every name in line.taxes { rules.taxes.has(name) }
  })
    and -slack <= document.subtotal.units - lines.sum(line => line_cents(rules, line)) <= slack
    and -slack <= document.tax.units - taxes_cents(rules, taxes, lines, withheld: false) <= slack
    and -slack
      <= document.withheld.units - taxes_cents(rules, taxes, lines, withheld: true)
      <= slack
    and document.total.units
      == document.subtotal.units + document.tax.units - document.withheld.units
}

// A price and a quantity each have six places, so their product has ten more than a cent has.
spec fn line_cents(rules: Rules, line: Line) -> Int {
  rounded(line.unit_price.units * line.quantity.units, 10_000_000_000, rules.rounding)
}

spec fn taxes_cents(
  rules: Rules,
  taxes: [MapEntry<Text, Tax>],
  lines: [Line],
  withheld: Bool,
) -> Int {
  taxes.sum(tax => {
    if tax.value.withheld == withheld {
      tax_cents(rules, lines, tax.key, tax.value.rate)
    } else {
      0
    }
  })
}

spec fn tax_cents(rules: Rules, lines: [Line], name: Str, rate: Rate) -> Int {
  match rules.round_taxes_by {
    :line => lines.sum(line => if line.taxes.has(name) {
      share(rules, line_cents(rules, line), rate)
    } else {
      0
    })
    :document => share(
      rules,
      lines.sum(line => if line.taxes.has(name) { line_cents(rules, line) } else { 0 }),
      rate,
    )
  }
}

spec fn share(rules: Rules, cents: Int, rate: Rate) -> Int {
  rounded(cents * rate.units, 1_000_000, rules.rounding)
}

// `amount / unit` as a whole number, for an amount that isn't negative.
spec fn rounded(amount: Int, unit: Int, rounding: Round) -> Int {
  require unit > 0

  whole = amount / unit
  rest = amount % unit
  goes_up = match rounding {
    :down | :floor => false
    :up | :ceiling => rest > 0
    :half_up => 2 * rest >= unit
    :half_down => 2 * rest > unit
    :half_even => 2 * rest > unit or (2 * rest == unit and whole % 2 == 1)
  }

  if goes_up { whole + 1 } else { whole }
}

pub fn Rules.deadline(self, document: Document) -> Moment {
  document.issued_at.moment + 1h * @stamp_within_hours
}

// Fails if the document has no lines, or with the first tax that's met again on a line.
pub fn check_lines(document: Document) {
  claim succeeds == has_sound_lines(document)

  if document.lines.is_empty() { fail Fault.no_lines }
  for line in document.lines {
    if first_repeat(line.taxes) is some(name) { fail Fault.repeated_tax(name) }
  }
}

fn first_repeat(names: [Text]) -> Text? {
  claim (result is none) == every later in 0..names.size { not names[..later].has(names[later]) }

  var seen = Set<Text>()
  for at, name in names {
    invariant every other: Text { seen.has(other) == names[..at].has(other) }

    if not seen.add(name) { return name }
  }

  none
}

// Fails with the first thing that's wrong with the document's totals.
pub fn Rules.check_totals(self, document: Document) {
  claim if succeeds { has_right_totals(self, document) }
  claim if has_right_totals(self, document) { succeeds or fails :too_large }

  // However loose the tolerance is, the stated figures add up to the cent.
  claim if succeeds {
    document.total == document.subtotal + document.tax - document.withheld
  }

  var subtotal: Amount = 0, charged: Amount = 0, withheld: Amount = 0
  for at, line in document.lines {
    invariant subtotal.units == document.lines[..at].sum(done => line_cents(self, done))
    invariant every done in document.lines[..at] {
      every name in done.taxes { @taxes.has(name) }
    }

    if line.taxes.first_where(name => not @taxes.has(name)) is some(unknown) {
      fail Fault.unknown_tax(unknown)
    }

    subtotal = add(subtotal, @line_amount(line))
  }

  for name, tax in @taxes {
    invariant charged.units + taxes_cents(self, _rest.entry_list(), document.lines, withheld: false)
      == taxes_cents(self, @taxes.entry_list(), document.lines, withheld: false)
    invariant withheld.units + taxes_cents(self, _rest.entry_list(), document.lines, withheld: true)
      == taxes_cents(self, @taxes.entry_list(), document.lines, withheld: true)

    due = @tax_due(document.lines, name, tax.rate)
    if tax.withheld { withheld = add(withheld, due) } else { charged = add(charged, due) }
  }

  @check_figure(:subtotal, document.subtotal, subtotal)
  @check_figure(:tax, document.tax, charged)
  @check_figure(:withheld, document.withheld, withheld)

  total = add(document.subtotal, document.tax) - document.withheld
  if document.total != total { fail Fault.wrong(:total, document.total, total) }
}

fn Rules.check_figure(self, figure: Figure, stated: Amount, due: Amount) {
  if (stated - due).abs() > @tolerance { fail Fault.wrong(figure, stated, due) }
}

fn Rules.line_amount(self, line: Line) -> Amount {
  claim if succeeds { result.units == line_cents(self, line) and result >= 0 }

  product = line.unit_price.mul_to_places(line.quantity, 2, @rounding) else fail Fault.too_large
  Amount.from_decimal(product, @rounding) else panic("a number fits with fewer places")
}

fn Rules.tax_due(self, lines: [Line], name: Str, rate: Rate) -> Amount {
  claim if succeeds { result.units == tax_cents(self, lines, name, rate) }

  var base: Amount = 0, by_line: Amount = 0
  for line in lines {
    if not line.taxes.has(name) { continue }
    amount = @line_amount(line)
    base = add(base, amount)
    by_line = add(by_line, @tax_on(amount, rate))
  }

  match @round_taxes_by {
    :line => by_line
    :document => @tax_on(base, rate)
  }
}

fn Rules.tax_on(self, base: Amount, rate: Rate) -> Amount {
  claim if succeeds and base >= 0 { result.units == share(self, base.units, rate) }

  base.mul(rate, @rounding) else fail Fault.too_large
}

fn add(a: Amount, b: Amount) -> Amount { a.checked_add(b) else fail Fault.too_large }
