// The final register: a row for each line of the batch, and for each other document in question.
import csv
import uuid { Uuid }
import ./batch { Batch, Item }
import ./documents { Amount, Id, Kind }
import ./ledger { Entry }
import ./scheduler { Scheduler }
import ./standing { standing_of }

pub type Status = stamped | rejected | blocked | unresolved

pub data Row {
  line: Int? = none,
  issuer: Text = "",
  folio: Text = "",
  kind: Kind? = none,
  total: Amount? = none,
  status: Status,
  provider: Text = "",
  uuid: Uuid? = none,
  detail: Text = "",
}

pub Row is csv.Csv

pub fn rows(batch: Batch, run: Scheduler, now: Moment) -> List<Row> {
  var all = batch.items.map(item => item_row(item, run, now))
  for bad in batch.unreadable {
    all.push(Row { line: bad.line, status: :rejected, detail: bad.reason })
  }

  all.sort_by(row => row.line else panic("these rows come from lines"))

  // What was sent gets a row of its own if its line has since been edited, or if the line was
  // removed while it was unresolved.
  var shown = Set<Id>()
  for row in all {
    if not row.provider.is_empty() { shown.add(Id { issuer: row.issuer, folio: row.folio }) }
  }

  named = batch.items.map(item => item.document.id()) + batch.unreadable.filter_map(bad => bad.id)
  for id in named + run.inherited {
    entry = run.ledger.entries.get(id) else continue
    if entry.outcome is not some(:unstamped) and shown.add(id) { all.push(sent_row(entry, run)) }
  }

  all
}

fn item_row(item: Item, run: Scheduler, now: Moment) -> Row {
  (status, detail) = match standing_of(item, run.ledger, now) {
    :sent(entry) => return Row { ..sent_row(entry, run), line: item.line }
    :ready(_) => (Status.blocked, why_not_taken(item, run))
    :blocked(reason) => (Status.blocked, reason)
    :rejected(reason) => (Status.rejected, reason)
  }

  document = item.document
  Row {
    line: item.line,
    issuer: document.issuer,
    folio: document.folio,
    kind: document.kind,
    total: document.total,
    status,
    detail,
  }
}

fn sent_row(entry: Entry, run: Scheduler) -> Row {
  terms = entry.terms
  kind: Kind = match terms.role {
    :invoice => :invoice
    :credit_note(_) => :credit_note
    :replacement(_) => :replacement
  }

  row = Row {
    issuer: terms.id.issuer,
    folio: terms.id.folio,
    kind,
    total: Amount.units(terms.cents),
    status: :unresolved,
    provider: entry.provider,
  }

  match entry.outcome {
    some(:stamped(stamp)) => Row { ..row, status: :stamped, uuid: stamp }
    some(:rejected(reason)) => Row {
      ..row,
      status: :rejected,
      detail: "the provider says: {reason}",
    }
    some(:unstamped) => panic("an unstamped document counts as unsent")
    none if run.lanes.any(lane => lane.limits.name == entry.provider) => Row {
      ..row,
      detail: "it may have been stamped; the next run asks again",
    }
    none => Row { ..row, detail: "it may have been stamped by a provider that's no longer listed" }
  }
}

fn why_not_taken(item: Item, run: Scheduler) -> Text {
  if run.is_stopping { return "the run was stopped" }
  if run.is_holding(item) {
    return "it waits for an unsent document that cites the same invoice"
  }

  reasons = run.lanes.map(lane => {
    has_credit = run.ledger.has_credit(lane.limits.name, lane.limits.credits)
    reason = lane.closed_because else if has_credit { "kept losing it" } else { "no credits left" }
    "{lane.limits.name}: {reason}"
  })

  reasons.join("; ")
}

// Folios and identifiers have to come out exactly, so cells aren't escaped for spreadsheets.
pub fn to_csv(all: [Row]) -> Text {
  var writer = csv.Writer.for_programs(',', line_ending: :lf)
  writer.write_header<Row>()
  for row in all {
    writer.write_record(row) catch _ { panic("every row fits the header") }
  }

  writer.take_text()
}

pub fn summary(all: [Row]) -> Text {
  Status.all.map(status => "{all.count(row => row.status == status)} {status.name}").join(", ")
}
