// The user's rules: how a document's totals are worked out, and how long it may wait for a stamp.
import json { Json }
import ./documents { Amount, Document, Line, Money, Precise }

pub type Rate = Precise where it >= 0
pub type Hours = Int where it >= 1

pub data Tax { rate: Rate, withheld: Bool = false }

// Whether a tax is rounded on each line, or once on the sum of the lines that have it.
pub type TaxRounding = line | document

pub data Rules {
  stamp_within_hours: Hours,
  taxes: Map<Text, Tax>,
  rounding: Round = :half_up,
  round_taxes_by: TaxRounding = :line,
  tolerance: Money = 0,
}

pub Rules is Json

pub type Figure = subtotal | tax | withheld | total

pub type Fault = unknown_tax(Text) | too_large | wrong(figure: Figure, stated: Amount, due: Amount)

pub Fault is Shown {
  fn text(self) -> Text {
    match self {
      :unknown_tax(name) => "the rules have no tax named {name}"
      :too_large => "its amounts are too large to add up"
      :wrong(figure, stated, due) => "its {figure.name} is {stated} but should be {due}"
    }
  }
}

pub fn Rules.deadline(self, document: Document) -> Moment {
  document.issued_at + 1h * @stamp_within_hours
}

// Fails with the first thing that's wrong with the document's totals.
pub fn Rules.check_totals(self, document: Document) {
  // However loose the tolerance is, the stated figures add up to the cent.
  claim if succeeds {
    document.total == document.subtotal + document.tax - document.withheld
  }

  var subtotal: Amount = 0, charged: Amount = 0, withheld: Amount = 0
  for line in document.lines {
    if line.taxes.first_where(name => not @taxes.has(name)) is some(unknown) {
      fail Fault.unknown_tax(unknown)
    }

    subtotal = add(subtotal, @line_amount(line))
  }

  for name, tax in @taxes {
    due = @tax_due(document.lines, name, tax.rate)
    if tax.withheld { withheld = add(withheld, due) } else { charged = add(charged, due) }
  }

  @check_figure(:subtotal, document.subtotal, subtotal)
  @check_figure(:tax, document.tax, charged)
  @check_figure(:withheld, document.withheld, withheld)

  total = add(document.subtotal, document.tax) - document.withheld
  if document.total != total { fail Fault.wrong(:total, document.total, total) }
}

fn Rules.check_figure(self, figure: Figure, stated: Amount, due: Amount) {
  if (stated - due).abs() > @tolerance { fail Fault.wrong(figure, stated, due) }
}

fn Rules.line_amount(self, line: Line) -> Amount {
  rounded = line.unit_price.mul_to_places(line.quantity, 2, @rounding) else fail Fault.too_large
  Amount.from_decimal(rounded, @rounding) else panic("a number fits with fewer places")
}

fn Rules.tax_due(self, lines: [Line], name: Str, rate: Rate) -> Amount {
  var base: Amount = 0, by_line: Amount = 0
  for line in lines {
    if not line.taxes.has(name) { continue }
    amount = @line_amount(line)
    base = add(base, amount)
    by_line = add(by_line, @tax_on(amount, rate))
  }

  match @round_taxes_by {
    :line => by_line
    :document => @tax_on(base, rate)
  }
}

fn Rules.tax_on(self, base: Amount, rate: Rate) -> Amount {
  base.mul(rate, @rounding) else fail Fault.too_large
}

fn add(a: Amount, b: Amount) -> Amount { a.checked_add(b) else fail Fault.too_large }
