// The final register: a row for each line of the batch, and for each other document in question.
import csv
import uuid { Uuid }
import ./batch { Batch, Item }
import ./documents { Amount, Id, Kind }
import ./ledger { Entry, Ledger, Terms }
import ./scheduler { Scheduler }
import ./standing { is_sent, standing_of }

pub type Status = stamped | rejected | blocked | unresolved

pub data Row {
  line: Int? = none,
  issuer: Text = "",
  folio: Text = "",
  kind: Kind? = none,
  total: Amount? = none,
  status: Status,
  provider: Text = "",
  uuid: Uuid? = none,
  detail: Text = "",
}

pub Row is csv.Csv

spec fn id_of(row: Row) -> Id { Id { issuer: row.issuer, folio: row.folio } }

// Whether the row says what's known of this submission or record.
spec fn shows(row: Row, entry: Entry) -> Bool {
  id_of(row) == entry.terms.id
    and row.provider == (entry.provider else "")
    and row.total is some(total)
    and total.units == entry.terms.cents
    and match entry.outcome {
      some(:stamped(stamp)) => row.status is :stamped and row.uuid == stamp
      some(:rejected(_)) => row.status is :rejected and row.uuid is none
      some(:unstamped) => false
      none => row.status is :unresolved and row.uuid is none
    }
}

spec fn shows_unsent(row: Row) -> Bool {
  row.status is :rejected | :blocked and row.provider.is_empty() and row.uuid is none
}

spec fn is_borne_out(row: Row, ledger: Ledger) -> Bool {
  shows_unsent(row) or (ledger.entries.get(id_of(row)) is some(entry) and shows(row, entry))
}

spec fn is_row_of(row: Row, item: Item, ledger: Ledger) -> Bool {
  row.line == item.line
    and id_of(row) == item.document.id()
    and row.total == item.document.total
    and row.kind == item.document.kind
    and if is_sent(item.document, ledger) {
      ledger.entries.get(id_of(row)) is some(entry) and shows(row, entry)
    } else {
      shows_unsent(row)
    }
}

spec fn rows_on(all: [Row], line: Int) -> Int { all.count(row => row.line == line) }

spec fn has_row(all: [Row], id: Id, ledger: Ledger) -> Bool {
  ledger.entries.get(id) is some(entry) and any row in all { shows(row, entry) }
}

spec fn has_folio(all: [Row], id: Id) -> Bool {
  any row in all { id_of(row).key() == id.key() }
}

spec fn is_named(id: Id, batch: Batch) -> Bool {
  batch.items.any(item => item.document.id().key() == id.key())
    or batch.unreadable.any(bad => bad.ids.any(named => named.key() == id.key()))
}

pub fn rows(batch: Batch, run: Scheduler, now: Moment) -> List<Row> {
  proved require identical(run.items, batch.items)

  // Each line has one row, which only says rejected or blocked if its content can't be stamped.
  claim every item in batch.items {
    any row in result { is_row_of(row, item, run.ledger) }
  }

  claim every bad in batch.unreadable {
    any row in result { row.line == bad.line and row.status is :rejected }
  }

  claim every number: Int {
    rows_on(result, number)
      == batch.items.count(item => item.line == number)
        + batch.unreadable.count(bad => bad.line == number)
  }

  // No stamp is made up.
  claim every row in result { is_borne_out(row, run.ledger) }

  // Nothing in doubt is hidden, and nor is a verdict on a folio that the batch names, however its
  // line has been edited or respelled.
  claim every id, entry in run.ledger.entries {
    if entry.outcome is none or (entry.outcome is not some(:unstamped) and is_named(id, batch)) {
      any row in result { shows(row, entry) }
    }
  }

  // Whatever came of an earlier run's doubt, its folio is in the register.
  claim every id in run.inherited {
    if run.ledger.entries.has(id) { has_folio(result, id) }
  }

  (of_lines, matched) = line_rows(batch, run, now)
  in_question = tried_spellings(batch, run.ledger) + run.inherited
  of_lines + unmatched_rows(in_question, matched, run) + unstamped_rows(batch.items, run)
}

// ## Rows for the file's lines

// Whether the rows are those of these items, and show each of the matched entries.
spec fn are_rows_of(all: [Row], items: [Item], matched: Set<Id>, ledger: Ledger) -> Bool {
  all.size == items.size
    and (every at, item in items { is_row_of(all[at], item, ledger) })
    and every id: Id {
      if matched.has(id) { has_row(all, id, ledger) }
    }
}

// Returns the rows in the file's order, and which of the ledger's entries were matched to a line.
fn line_rows(batch: Batch, run: Scheduler, now: Moment) -> (List<Row>, Set<Id>) {
  claim every item in batch.items {
    any row in result.0 { is_row_of(row, item, run.ledger) }
  }

  claim every bad in batch.unreadable {
    any row in result.0 { row.line == bad.line and row.status is :rejected }
  }

  claim every number: Int {
    rows_on(result.0, number)
      == batch.items.count(item => item.line == number)
        + batch.unreadable.count(bad => bad.line == number)
  }

  claim every row in result.0 { is_borne_out(row, run.ledger) }
  claim every id: Id {
    if result.1.has(id) { has_row(result.0, id, run.ledger) }
  }

  var (all, matched) = item_rows(batch.items, run, now)
  all += batch.unreadable.map(bad => Row { line: bad.line, status: :rejected, detail: bad.reason })
  all.sort_by(row => row.line else panic("these rows come from lines"))
  (all, matched)
}

fn item_rows(items: [Item], run: Scheduler, now: Moment) -> (List<Row>, Set<Id>) {
  claim are_rows_of(result.0, items, result.1, run.ledger)

  var all = List<Row>(), matched = Set<Id>()
  all.reserve(items.size)
  for at, item in items {
    invariant are_rows_of(all, items[..at], matched, run.ledger)

    all.push(match standing_of(item, run.ledger, now) {
      :sent(entry) => {
        matched.add(entry.terms.id)
        Row { ..sent_row(entry, run), line: item.line }
      }
      :ready(_) => unsent_row(item, :blocked, why_not_taken(item, run))
      :blocked(reason) => unsent_row(item, :blocked, reason)
      :rejected(reason) => unsent_row(item, :rejected, reason)
    })
  }

  (all, matched)
}

// ## Rows with no line

// A row for each of these that was sent and that no line shows. Its line has since been edited, or
// was removed while it was unresolved.
fn unmatched_rows(ids: [Id], matched: Set<Id>, run: Scheduler) -> List<Row> {
  claim every row in result { row.line is none and is_borne_out(row, run.ledger) }
  claim every id in ids {
    if run.ledger.entries.get(id) is some(entry) and entry.outcome is not some(:unstamped) {
      matched.has(id) or has_row(result, id, run.ledger)
    }
  }

  var all = List<Row>(), seen = Set<Id>()
  for at, id in ids {
    invariant every row in all { row.line is none and is_borne_out(row, run.ledger) }
    invariant every done in ids[..at] { matched.has(done) or seen.has(done) }
    invariant every other: Id {
      if seen.has(other) and run.ledger.entries.get(other) is some(sent) {
        sent.outcome is some(:unstamped) or has_row(all, other, run.ledger)
      }
    }

    if matched.has(id) or not seen.add(id) { continue }
    if run.ledger.entries.get(id) is some(entry) and entry.counts_as_sent() {
      all.push(sent_row(entry, run))
    }
  }

  all
}

// Each spelling that's been tried of a folio that the batch names.
fn tried_spellings(batch: Batch, ledger: Ledger) -> List<Id> {
  claim every id: Id {
    if is_named(id, batch) and ledger.entries.has(id) { result.has(id) }
  }

  named = batch.items.map(item => item.document.id()) + batch.unreadable.flat_map(bad => bad.ids)
  named.flat_map(id => ledger.spellings_of(id))
}

// A row for each doubt from an earlier run that has turned out unstamped, and that no line shows.
fn unstamped_rows(items: [Item], run: Scheduler) -> List<Row> {
  claim every row in result { row.line is none and shows_unsent(row) }
  claim every id in run.inherited {
    if run.ledger.entries.get(id)?.outcome is some(:unstamped) {
      items.any(item => item.document.id().key() == id.key()) or has_folio(result, id)
    }
  }

  unstamped = run.inherited.filter(id => not run.ledger.entries[id].counts_as_sent())
  if unstamped.is_empty() { return [] }

  in_file = ids_with_lines(items, run.ledger)
  missing = unstamped.filter(id => not in_file.has(id))
  missing.map(id => Row {
    ..terms_row(run.ledger.entries[id].terms, :blocked),
    detail: "it wasn't stamped, and isn't in this file",
  })
}

// A line stands for its own spelling if that's been tried, and otherwise is an edit of the others.
fn ids_with_lines(items: [Item], ledger: Ledger) -> Set<Id> {
  claim every id: Id {
    if result.has(id) { items.any(item => item.document.id().key() == id.key()) }
  }

  var ids = Set<Id>()
  for item in items {
    own = item.document.id()
    if ledger.entries.has(own) { ids.add(own) } else { ids.extend(ledger.spellings_of(own)) }
  }

  ids
}

// ## One row

fn unsent_row(item: Item, status: Status, take detail: Text) -> Row {
  document = item.document
  Row {
    line: item.line,
    issuer: document.issuer,
    folio: document.folio,
    kind: document.kind,
    total: document.total,
    status,
    detail,
  }
}

fn terms_row(terms: Terms, status: Status) -> Row {
  kind: Kind = match terms.role {
    :invoice => :invoice
    :credit_note(_) => :credit_note
    :replacement(_) => :replacement
  }

  Row {
    issuer: terms.id.issuer,
    folio: terms.id.folio,
    kind,
    total: Amount.units(terms.cents),
    status,
  }
}

fn sent_row(entry: Entry, run: Scheduler) -> Row {
  claim shows(result, entry) and result.line is none

  row = Row { ..terms_row(entry.terms, :unresolved), provider: entry.provider else "" }
  match entry.outcome {
    some(:stamped(stamp)) => Row {
      ..row,
      status: :stamped,
      uuid: stamp,
      detail: if entry.provider is none { "stamped elsewhere" } else { "" },
    }
    some(:rejected(reason)) => Row {
      ..row,
      status: :rejected,
      detail: "the provider says: {reason}",
    }
    some(:unstamped) => panic("an unstamped document counts as unsent")
    none if run.lanes.any(lane => lane.limits.name == entry.provider) => Row {
      ..row,
      detail: "it may have been stamped; the next run asks again",
    }
    none => Row { ..row, detail: "it may have been stamped by a provider that's no longer listed" }
  }
}

fn why_not_taken(item: Item, run: Scheduler) -> Text {
  if run.is_stopping { return "the run was stopped" }
  if run.is_holding(item) {
    return "it waits for an unsent document that cites the same invoice"
  }

  reasons = run.lanes.map(lane => {
    has_credit = run.ledger.has_credit(lane.limits.name, lane.limits.credits)
    reason = lane.closed_to.get(item.document.issuer)
      else lane.health.closed_because
      else if has_credit { "kept losing it" } else { "no credits left" }
    "{lane.limits.name}: {reason}"
  })

  reasons.join("; ")
}

// ## Output

// Folios and identifiers have to come out exactly, so cells aren't escaped for spreadsheets.
pub fn to_csv(all: [Row]) -> Text {
  var writer = csv.Writer.for_programs(',', line_ending: :lf)
  writer.write_header<Row>()
  for row in all {
    writer.write_record(row) catch _ { panic("every row fits the header") }
  }

  writer.take_text()
}

pub fn summary(all: [Row]) -> Text {
  Status.all.map(status => "{all.count(row => row.status == status)} {status.name}").join(", ")
}
