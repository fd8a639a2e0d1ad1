// Whole runs of the scheduler and the journal, against providers that do the worst that they may.
// The rules are judged by what the providers could still do, and never by the ledger.
import json { Json }
import sim
import system { FakeDisk }
import uuid { Uuid }
import ./batch { Batch, Item }
import ./documents { Amount, Document }
import ./journal
import ./lanes { Limits }
import ./ledger { Ledger }
import ./providers { Answer, Rejection, Report, Stamp }
import ./recording
import ./samples {
  Draft, Drafts, Few, as_stamps, batch_of, correcting, credit_note, drafted_month, invoice,
  invoices, item_of, morning, replacement, stamp,
}
import ./scheduler { Call, Scheduler }
import ./stamps
import ./standing { standing_of }

with Fs, Disk, FileInfo, FileControl = FakeDisk.new()

fn accounts(credits: Int) -> List<Limits> {
  [
    Limits { name: "alfa", credits: 3, concurrency: 2, settle: 4s, patience: 1m },
    Limits { name: "beta", credits, concurrency: 2, settle: 7s, patience: 1m },
  ]
}

// ## The providers

// No folio here has white space inside it.
fn bare(folio: Str) -> Text {
  folio.char_list().filter(char => not char.is_space()).map(char => "{char}").join("").upper_ascii()
}

data Content is Json { document: Document, cited_uuid: Uuid? }

// Until it has a verdict, the provider may act on it at any time before `expires_at`.
data Submission {
  document: Document,
  content: Text,
  provider: Size,
  expires_at: Duration = forever,
  verdict: Report? = none,
}

// A lookup's report is as old as it can be, which is from the moment that it was asked.
type Exchange = submitting(Call, position: Size) | looking_up(Call, Report)

data World {
  accounts: List<Limits>,
  now: Duration = 0s,
  submissions: List<Submission> = [],
  under_way: List<Exchange> = [],
  silent_since: Map<Size, Duration> = Map(),  // providers that haven't answered for an old doubt
  have_failed: Set<Size> = Set(),  // providers that have failed a call in this run
  have_lost: Set<Size> = Set(),  // those whose failed call was a submission, which is in doubt
  old_spellings: List<Text> = [],  // of one folio, which an earlier release sent side by side
}

fn World.is_open(self, submission: Submission) -> Bool {
  submission.verdict is none and @now < submission.expires_at
}

// All that has been stamped, or may yet be.
fn World.standing(self) -> List<Submission> {
  @submissions.filter(sent => sent.verdict is some(:stamped(_)) or @is_open(sent))
}

fn World.report(self, folio: Str) -> Report {
  for sent in @submissions {
    if sent.document.folio == folio and sent.verdict is some(verdict) { return verdict }
  }

  :absent
}

fn World.document(self, folio: Str) -> Document {
  @submissions.first_where(sent => sent.document.folio == folio)?.document
    else panic("only what was sent is cited")
}

// The cents that may be credited on this invoice, or on those that it replaces.
fn World.credited(self, document: Document) -> Int {
  notes = @standing()
    .map(sent => sent.document)
    .filter(other => other.kind is :credit_note and other.cites == document.folio)
  inherited = if document.cites is some(replaced) { @credited(@document(replaced)) } else { 0 }
  inherited + notes.sum(note => note.total.units)
}

fn Exchange.provider(self) -> Size {
  match self {
    :submitting(call, _) | :looking_up(call, _) => call.provider
  }
}

// A silent provider gets one call at a time. Until patience has run out it may strand just one
// document, after a failed lookup, and none while another provider works and has credits.
fn World.expect_may_take(self, provider: Size) {
  since = @silent_since.get(provider) else return
  expect @under_way.all(exchange => exchange.provider() != provider)
  if @now >= since + @accounts[provider].settle + @accounts[provider].patience { return }

  expect @have_failed.has(provider) and not @have_lost.has(provider)
  for other, limits in @accounts {
    expect @have_failed.has(other)
      or @submissions.count(sent => sent.provider == other) >= limits.credits
  }
}

fn World.receive(edit self, call: Call) {
  match call.request {
    :submit(sealed) => {
      @expect_may_take(call.provider)
      @under_way.push(:submitting(call, @submissions.size))
      @take_submission(sealed.content, call.provider)
    }
    :look_up(inquiry) => {
      latest = @submissions.last_where(sent => sent.document.folio == inquiry.id.folio)
      expect latest?.provider == call.provider
      @under_way.push(:looking_up(call, @report(inquiry.id.folio)))
    }
  }
}

fn World.take_submission(edit self, content: Text, provider: Size) {
  Content { document, cited_uuid } = json.try_decode<Content>(content) else panic("bad content")
  for earlier in @submissions.filter(sent => bare(sent.document.folio) == bare(document.folio)) {
    expect earlier.verdict is none and not @is_open(earlier)
    is_old_twin = earlier.document.folio != document.folio and @old_spellings.has(document.folio)
    expect earlier.content == content or is_old_twin
  }

  if document.cites is some(cited) {
    expect @report(cited) is :stamped(made) and made.uuid == cited_uuid
    expect not @standing()
      .any(sent => sent.document.kind is :replacement and sent.document.cites == cited)
  }

  @submissions.push(Submission { document, content, provider })
  expect @standing().count(sent => sent.provider == provider) <= @accounts[provider].credits
  @expect_no_excess()
}

fn World.expect_no_excess(self) {
  for sent in @standing().filter(sent => sent.document.kind is not :credit_note) {
    expect @credited(sent.document) <= sent.document.total.units
  }
}

// The provider gives its verdict, if it still may.
fn World.act(edit self, position: Size, accepts: Bool) {
  if not @is_open(@submissions[position]) { return }
  @submissions[position].verdict = if accepts {
    Report.stamped(Stamp { uuid: stamp(position) })
  } else {
    Report.rejected(Rejection { reason: "no" })
  }
}

type Ending = answered | lost | turned_away

fn World.end(edit self, exchange: Exchange, ending: Ending) -> (Call, Answer) {
  match exchange {
    :looking_up(call, report) =>
      (call, if ending is :answered { :report(report) } else { :unclear("lost") })
    :submitting(call, position) => {
      if ending is :answered { @act(position, accepts: true) }
      edit sent = @submissions[position]
      if ending is :turned_away and sent.verdict is none {
        sent.expires_at = @now
        return (call, :busy("down", 0s))
      }

      sent.expires_at = @now + @accounts[sent.provider].settle
      (
        call,
        if ending is :answered and sent.verdict is some(verdict) {
          :report(verdict)
        } else {
          :unclear("lost")
        },
      )
    }
  }
}

// ## Runs

// Starts from the journal, and after each step lets `meanwhile` change the world and pick a call to
// end. It's killed if it takes more than `steps`. Returns whether it came to an end by itself.
fn run_once(
  edit world: World,
  items: [Item],
  steps: Int,
  meanwhile: fn(edit World, Duration) -> (Size, Ending)?,
) -> Bool {
  var (log, ledger) = journal.open("journal")
  listed = copy world.accounts
  var run = Scheduler(items, ledger, listed), has_ended = false
  start = world.now
  world.silent_since.clear()
  world.have_failed.clear()
  world.have_lost.clear()
  for provider, limits in listed {
    if run.ledger.entries.any(
      (_, entry) => entry.is_in_flight() and entry.provider == limits.name
    ) {
      world.silent_since[provider] = start
    }
  }

  for _ in 0..steps {
    step = run.step(world.now - start, morning() + world.now)
    log.save(step.events)
    for call in step.calls { world.receive(call) }
    expect_nearest_first(world, items)

    wait = run.time_to_wait(world.now - start) else {
      has_ended = true
      break
    }

    (which, ending) = meanwhile(edit world, wait) else continue
    (call, answer) = world.end(world.under_way.remove(which), ending)
    if answer is :report(_) { _ = world.silent_since.swap_remove(call.provider) }
    if answer is not :report(_) { world.have_failed.add(call.provider) }
    if answer is :unclear(_) and call.request is :submit(_) { world.have_lost.add(call.provider) }
    run.hear(call, answer, world.now - start)
  }

  _ = take log
  Disk.restart(0)
  if has_ended {
    expect world.under_way.is_empty() and journal.open("journal").1.entries == run.ledger.entries
  }

  while world.under_way.pop() is some(exchange) { _ = world.end(exchange, :lost) }
  has_ended
}

// An invoice waits for nothing, so none is passed over for a document with a later deadline.
fn expect_nearest_first(world: World, items: [Item]) {
  for item in items.filter(item => item.document.kind is :invoice) {
    if not world.submissions.any(sent => sent.document.folio == item.document.folio) {
      expect world.submissions.all(
        sent => sent.document.issued_at.moment <= item.document.issued_at.moment
      )
    }
  }
}

fn misbehave(edit world: World) -> (Size, Ending)? {
  world.now += 1s * Sim.below(3)
  if not world.submissions.is_empty() and Sim.below(3) == 0 {
    world.act(Sim.below(world.submissions.size), accepts: Sim.below(4) > 0)
  }

  if world.under_way.is_empty() { return none }
  (Sim.below(world.under_way.size), sim.one_of(Ending.all))
}

fn behave(edit world: World, wait: Duration) -> (Size, Ending)? {
  if not world.under_way.is_empty() { return (0, :answered) }
  world.now += wait
  none
}

test "no rule is broken, however late the providers act and wherever a run is killed" (
  drafts: Drafts,
  credits: Few,
) {
  month = drafted_month(drafts)
  items = batch_of(month).items
  var world = World { accounts: accounts(credits) }
  for _ in 0..3 {
    _ = run_once(edit world, items, Sim.below(20), (edit now, _) => misbehave(edit now))
  }

  // With credits to spare and providers that work, a run ends, and each invoice has its verdict.
  world.accounts = accounts(month.size)
  expect run_once(edit world, items, 200, (edit now, wait) => behave(edit now, wait))
  expect month.all(
    document => document.kind is not :invoice or world.report(document.folio) is not :absent
  )
}

// The user records the stamp that a provider has made of this document, or else one from elsewhere.
fn record_one(edit world: World, document: Document) {
  var (log, ledger) = journal.open("journal")
  made = world.submissions.find_where(sent => {
    sent.document == document and sent.verdict is some(:stamped(_))
  })

  if made is none and ledger.entries.get(document.id())?.is_in_flight() == true { return }

  number = made else world.submissions.size
  file = stamps.parse(as_stamps([(document, number)]))
  :accepted(events, _) = recording.decide(file, edit ledger) else {
    expect made is none
    return
  }

  log.save(events)
  if made is not none { return }

  expect not world.standing().any(sent => sent.document == document)
  for edit sent in world.submissions {
    if sent.document == document { sent = Submission { ..sent, verdict: none, expires_at: 0s } }
  }

  verdict = Report.stamped(Stamp { uuid: stamp(number) })
  world.submissions.push(Submission {
    document,
    content: "",
    provider: world.accounts.size,
    verdict,
  })

  world.expect_no_excess()
}

test "no rule is broken when stamps are recorded between runs" (drafts: Drafts, credits: Few) {
  // With one deadline for all, a record can't look as if it had passed another document.
  month = drafted_month(drafts.map(draft => Draft { ..draft, hours: 1 }))
  items = batch_of(month).items
  var world = World { accounts: accounts(credits) }
  for _ in 0..3 {
    for _ in 0..Sim.below(4) { record_one(edit world, sim.one_of(month)) }
    _ = run_once(edit world, items, Sim.below(20), (edit now, _) => misbehave(edit now))
  }

  world.accounts = accounts(month.size)
  expect run_once(edit world, items, 200, (edit now, wait) => behave(edit now, wait))
}

// The user corrects the first record, which is the invoice "0".
fn correct_first(edit world: World, pesos: Int, number: Int) {
  var (log, ledger) = journal.open("journal")
  document = invoice("0", Amount.units(pesos * 100))
  file = stamps.parse(correcting(as_stamps([(document, number)])))
  :accepted(events, _) = recording.decide(file, edit ledger) else {
    expect document.total < world.submissions[0].document.total
    return
  }

  log.save(events)
  world.submissions[0].document = document
  world.submissions[0].verdict = Report.stamped(Stamp { uuid: stamp(number) })
  world.expect_no_excess()
}

test "no rule is broken when a record is corrected between runs" (drafts: Drafts, credits: Few) {
  month = drafted_month(drafts.map(draft => Draft { ..draft, hours: 1 }))
  items = batch_of(month).items
  var world = World { accounts: accounts(credits) }
  record_one(edit world, month[0])
  for _ in 0..4 {
    _ = run_once(edit world, items, Sim.below(20), (edit now, _) => misbehave(edit now))
    correct_first(edit world, Sim.below(6), sim.one_of([0, 1000]))

    // Whatever a provider may have stamped still matches its line.
    (_, ledger) = journal.open("journal")
    for item in items {
      if world.standing()[1..].any(sent => sent.document == item.document) {
        expect standing_of(item, ledger, morning() + world.now) is :sent(_)
      }
    }
  }

  world.accounts = accounts(month.size)
  expect run_once(edit world, items, 200, (edit now, wait) => behave(edit now, wait))
}

// Alfa answers nothing, and beta answers everything. Calls end in any order.
fn silence_alfa(edit world: World, wait: Duration) -> (Size, Ending)? {
  if world.under_way.is_empty() {
    world.now += wait
    return none
  }

  which = Sim.below(world.under_way.size)
  (which, if world.under_way[which].provider() == 0 { :lost } else { :answered })
}

type Sizes = List<Few> where it.size <= 4

test "a silent provider gets no document that another could take, after the first run" (
  sizes: Sizes,
  credits: Few,
) {
  var world = World { accounts: accounts(1 + credits) }
  world.accounts[0].credits = 99
  for month, size in sizes {
    stranded = world.submissions.count(sent => sent.provider == 0)
    room = 1 + credits - world.submissions.count(sent => sent.provider == 1)
    items = batch_of(invoices("{month}", size)).items
    expect run_once(edit world, items, 999, (edit now, wait) => silence_alfa(edit now, wait))

    if stranded > 0 {
      more = if size > room { 1 } else { 0 }
      expect world.submissions.count(sent => sent.provider == 0) == stranded + more
    }
  }
}

// ## Documents that compete for an invoice

type Rival = credit_note(pesos: Few) | replacement(pesos: Few)

// The later its position, the later its deadline.
fn Rival.document(self, position: Size, cites: Str = "A") -> Document {
  age = 1h - 1m * position
  match self {
    :credit_note(pesos) => credit_note("{position}", cites, Amount.units(pesos * 100), age)
    :replacement(pesos) => replacement("{position}", cites, Amount.units(pesos * 100), age)
  }
}

fn with_invoices(rivals: [Document]) -> List<Item> {
  var month: List<Document> = [invoice("A", 3, age: 2h), invoice("B", 3, age: 2h)]
  month.extend(rivals)
  batch_of(month).items
}

type Edit = kept | added | removed | cites_another | rewritten(Rival)
type EditedRivals = List<(Rival, Edit)> where it.size <= 6

test "a run sends all that it can, however the file was edited after a kill" (
  rivals: EditedRivals,
) {
  var before = List<Document>(), after = List<Document>()
  for position, (rival, change) in rivals {
    if change is not :added { before.push(rival.document(position)) }
    match change {
      :kept | :added => after.push(rival.document(position))
      :removed => {}
      :cites_another => after.push(rival.document(position, "B"))
      :rewritten(other) => after.push(other.document(position))
    }
  }

  var world = World { accounts: accounts(99) }
  _ = run_once(
    edit world,
    with_invoices(before),
    2 + Sim.below(3),
    (edit now, wait) => behave(edit now, wait),
  )
  items = with_invoices(after)
  expect run_once(edit world, items, 200, (edit now, wait) => behave(edit now, wait))

  (_, ledger) = journal.open("journal")
  for item in items {
    expect standing_of(item, ledger, morning() + world.now) is not :ready(_)
  }
}

// Which would be stamped if they went one at a time, nearest deadline first.
fn stamped_in_turn(rivals: [Rival]) -> List<Bool> {
  var verdicts = List<Bool>(), credited = 0, is_replaced = false
  for rival in rivals {
    fits = not is_replaced and match rival {
      :credit_note(pesos) => credited + pesos <= 3
      :replacement(pesos) => pesos >= credited
    }

    verdicts.push(fits)
    if not fits { continue }
    match rival {
      :credit_note(pesos) => credited += pesos
      :replacement(_) => is_replaced = true
    }
  }

  verdicts
}

// Calls end in any order, and may be lost or turned away, but nothing is rejected.
fn falter(edit world: World) -> (Size, Ending)? {
  world.now += 1s * Sim.below(5)
  if world.under_way.is_empty() { return none }
  (Sim.below(world.under_way.size), sim.one_of(Ending.all))
}

type Rivals = List<Rival> where it.size <= 6

test "deadlines decide who gets an invoice, and timing doesn't" (rivals: Rivals) {
  items = with_invoices(List.filled_by(rivals.size, at => rivals[at].document(at)))
  var world = World { accounts: accounts(99) }
  for _ in 0..2 {
    _ = run_once(edit world, items, Sim.below(60), (edit now, _) => falter(edit now))
  }

  expect run_once(edit world, items, 200, (edit now, wait) => behave(edit now, wait))

  expect List.filled_by(rivals.size, at => world.report("{at}") is :stamped(_))
    == stamped_in_turn(rivals)
}

// ## One folio in several spellings

table Padding | chars: Str {
  nothing     | ""
  space       | " "
  tabs        | "\t\u{b}"
  no_break    | "\u{a0}"
}

data Spelling { number: Few, is_capital: Bool, before: Padding, after: Padding }

fn Spelling.folio(self) -> Text {
  "{@before.chars}{if @is_capital { "F" } else { "f" }}-{@number}{@after.chars}"
}

type Spellings = List<Spelling> where it.size <= 4
type Months = List<Spellings> where it.size <= 4

fn invoices_spelled(spellings: [Spelling]) -> Batch {
  batch_of(spellings.map(spelling => invoice(spelling.folio())))
}

test "each folio is sent in one spelling, however each month's file writes it" (months: Months) {
  var world = World { accounts: accounts(99) }
  for spellings in months {
    items = invoices_spelled(spellings).items
    for item in items {
      lines = items.count(other => bare(other.document.folio) == bare(item.document.folio))
      expect (item.fault is none) == (lines == 1)
    }

    _ = run_once(edit world, items, Sim.below(20), (edit now, _) => misbehave(edit now))
  }
}

type Fate = stamped | stamped_unheard | lost | turned_away

// Leaves a journal as an earlier release could, which took each spelling for its own document.
fn send_spellings(edit world: World, fates: [(Text, Fate)]) {
  var (log, _) = journal.open("journal")
  for position, (folio, fate) in fates {
    document = invoice(folio)
    :ready(sealed) = standing_of(item_of(document), Ledger(), morning()) else panic("it's ready")
    log.save([:began(sealed.terms, "beta")])
    world.old_spellings.push(folio)
    world.submissions.push(Submission { document, content: sealed.content, provider: 1 })
    if fate is :stamped | :stamped_unheard { world.act(position, accepts: true) }
    world.submissions[position].expires_at = 0s
    match fate {
      :stamped => log.save([:settled(document.id(), :stamped(stamp(position)))])
      :turned_away => log.save([:settled(document.id(), :unstamped)])
      :stamped_unheard | :lost => {}
    }
  }
}

test "a folder with two spellings gets a stamp for that folio only if it has none" {
  fates: List<(Text, Fate)> = [("F", each(Fate.all)), ("f", each(Fate.all))]
  var world = World { accounts: accounts(99) }
  send_spellings(edit world, fates)
  stamps = world.standing().size

  for folio in each(["F", "f"], ["f", "F"]) {
    items = batch_of([invoice(folio)]).items
    expect run_once(edit world, items, 200, (edit now, wait) => behave(edit now, wait))
    expect world.standing().size == max(stamps, 1)
  }
}
