// Timed runs of the scheduler against providers in trouble. They're judged by the calls that were
// made and by the register, and never by what the scheduler thinks of a provider.
import web
import ./documents { Document, Id }
import ./lanes { Limits }
import ./ledger { Ledger }
import ./providers { Answer }
import ./register { Row }
import ./samples { batch_of, invoice, invoices, morning, rejected, stamped }
import ./scheduler { Call, Scheduler }

data Asked { provider: Size, id: Id, is_submission: Bool, at: Duration }
data Exchange { asked: Asked, answer: Answer, ended_at: Duration }

// The exchanges are in the order that they ended.
data Played { exchanges: List<Exchange>, rows: List<Row>, ledger: Ledger }

fn asked_by(call: Call, at: Duration) -> Asked {
  id = match call.request {
    :submit(sealed) => sealed.terms.id
    :look_up(inquiry) => inquiry.id
  }

  Asked { provider: call.provider, id, is_submission: call.request is :submit(_), at }
}

// Runs a month to its end. `respond` gives each call's answer, and how long it takes.
fn play(
  month: [Document],
  accounts: [Limits],
  take ledger: Ledger,
  respond: fn(Asked) -> (Answer, Duration),
) -> Played {
  given = batch_of(month)
  var run = Scheduler(given.items, ledger, accounts), now = 0s
  var under_way = List<(Call, Exchange)>(), exchanges = List<Exchange>()
  loop {
    for call in run.step(now, morning() + now).calls {
      asked = asked_by(call, now)
      (answer, takes) = respond(asked)
      under_way.push((call, Exchange { asked, answer, ended_at: now + takes }))
    }

    var wait = run.time_to_wait(now) else break
    for (_, exchange) in under_way { wait = min(wait, exchange.ended_at - now) }
    now += wait
    expect now < 1h
    while under_way.find_where(((_, exchange)) => exchange.ended_at == now) is some(position) {
      (call, ended) = under_way.remove(position)
      run.hear(call, ended.answer, now)
      exchanges.push(ended)
    }
  }

  Played { exchanges, rows: register.rows(given, run, morning() + now), ledger: run.ledger }
}

fn failed() -> Answer { :unclear("status 500") }

fn forbidden() -> Answer {
  var http = web.FakeHttp { replies: [web.reply(403)] }
  api = web.Client { site: web.site("https://alfa.example") }
  with Http = edit http { providers.submit(api, `{}`) }
}

type Position = Int where 0 <= it <= 1  // of one of two providers
type Concurrency = Int where 1 <= it <= 5

fn account(name: Str, concurrency: Concurrency) -> Limits {
  Limits { name, credits: 9999, concurrency, settle: 1m, patience: 5m }
}

table Pace | takes: Duration {
  instant  | 1ms
  quick    | 20ms
  steady   | 200ms
}

// ## Trouble with one issuer

table Customer | rfc: Str {
  first        | samples.issuer
  second       | samples.other_issuer
}

type Treatment = rejects | stamps | rejects_unheard | stamps_unheard | forbids

fn Treatment.answer(self, asked: Asked) -> Answer {
  match self {
    :rejects_unheard | :stamps_unheard if asked.is_submission => failed()
    :rejects | :rejects_unheard => rejected()
    :stamps | :stamps_unheard => stamped()
    :forbids => forbidden()
  }
}

// Invoices in a row, and what each of two providers would do with them.
data Stretch { customer: Customer, size: Dozen, treatments: [Treatment; 2] }
type Dozen = Int where 1 <= it <= 12
type Stretches = List<Stretch> where it.size <= 10

// When the provider closed to this issuer, if it did, and why.
fn Played.closing(self, provider: Size, issuer: Str) -> (Duration, Text)? {
  var in_a_row = 0
  for exchange in @exchanges {
    if exchange.asked.provider != provider or exchange.asked.id.issuer != issuer { continue }
    if exchange.answer == forbidden() {
      return (exchange.ended_at, "refused the token for this issuer")
    }

    if exchange.answer == stamped() { in_a_row = 0 }
    if exchange.answer == rejected() { in_a_row += 1 }
    if in_a_row == 10 {
      return (exchange.ended_at, "rejected 10 of this issuer's in a row")
    }
  }

  none
}

test "an issuer's invoices go to every provider until it's closed to that issuer, and no longer" (
  stretches: Stretches,
  concurrency: Concurrency,
  paces: [Pace; 2],
) {
  var month = List<Document>(), treatments = Map<Id, [Treatment; 2]>()
  for stretch in stretches {
    for _ in 0..stretch.size {
      document = Document { ..invoice("{month.size}"), issuer: stretch.customer.rfc }
      treatments[document.id()] = stretch.treatments
      month.push(document)
    }
  }

  played = play(month, [account("a", concurrency), account("b", concurrency)], Ledger(), asked => {
    (treatments[asked.id][asked.provider].answer(asked), paces[asked.provider].takes)
  })

  for Exchange { asked, .. } in played.exchanges {
    if asked.is_submission and played.closing(asked.provider, asked.id.issuer) is some((at, _)) {
      expect asked.at < at
    }
  }

  for row in played.rows.filter(row => row.status is not :stamped | :rejected) {
    reasons = [0, 1].map(provider => played.closing(provider, row.issuer)?.1 else "still open")
    expect row.status is :blocked and row.detail == "a: {reasons[0]}; b: {reasons[1]}"
  }
}

// ## Trouble with one document, or with every call

type Useless = has_no_credits | refuses_the_token | forbids_the_issuer | is_unreachable

fn Useless.answer(self) -> Answer {
  match self {
    :has_no_credits => panic("it isn't called")
    :refuses_the_token => :closed("refused the token")
    :forbids_the_issuer => forbidden()
    :is_unreachable => :busy("down", 0s)
  }
}

test "wherever one bad document is, the only useful provider stamps the rest in 30 s" (
  bad: Dozen,
  useful: Position,
  other: Useless,
  concurrency: Concurrency,
  paces: [Pace; 2],
) {
  var accounts = [account("a", concurrency), account("b", concurrency)], ledger = Ledger()
  if other is :has_no_credits { accounts[1 - useful].credits = 0 }
  for month in 1..=2 {
    played = play(invoices("{month}", 30), accounts, ledger, asked => {
      if asked.provider != useful { return (other.answer(), paces[0].takes) }
      if asked.id.folio == "1-{bad}" {
        (failed(), paces[0].takes)
      } else {
        (stamped(), paces[1].takes)
      }
    })

    in_time = played.exchanges.count(done => done.answer == stamped() and done.ended_at <= 30s)
    expect in_time == if month == 1 { 29 } else { 30 }
    expect played.rows.filter(row => row.status is :unresolved).map(row => row.folio) == ["1-{bad}"]
    ledger = played.ledger
  }
}

test "a provider with one bad document takes over, however long the other's credits last" (
  credits: Dozen,
  are_lookups_forbidden: Bool,
) {
  month = [Document { ..invoice("Odd", age: 2h), issuer: Customer.second.rfc }] + invoices("1", 20)
  played = play(
    month,
    [account("a", 1), Limits { ..account("b", 1), credits }],
    Ledger(),
    asked => {
      if asked.provider == 1 { return (stamped(), 1m) }
      if asked.id.folio != "Odd" { return (stamped(), 200ms) }
      (if are_lookups_forbidden and not asked.is_submission { forbidden() } else { failed() }, 1ms)
    },
  )

  expect played.rows.count(row => row.status is :stamped) == 20
}

test "a dead provider strands a document after its first calls only if the other can't take it" (
  dead: Position,
  times_out: Bool,
  credits: Dozen?,
  pending: Dozen?,
  concurrency: Concurrency,
  pace: Pace,
) {
  var accounts = [account("a", concurrency), account("b", concurrency)], ledger = Ledger()
  if credits is some(few) { accounts[1 - dead].credits = few }
  for month in 1..=3 {
    played = play(invoices("{month}", 30), accounts, ledger, asked => {
      if asked.provider == dead {
        return (failed(), if times_out { 30s } else { 1ms })
      }

      is_pending = pending is some(number) and asked.id.folio == "1-{number}"
      (if is_pending { :report(:pending) } else { stamped() }, pace.takes * 25)
    })

    first_calls = if month == 1 { concurrency } else { 0 }
    stranded =
      played.exchanges.count(done => done.asked.is_submission and done.asked.provider == dead)

    // Old doubts' lookups can fill its slots until they're given up. It then gets a document as any
    // failing provider does, before its trial.
    more = if month > 1 and times_out { 2 } else { 1 }
    expect first_calls <= stranded <= first_calls + if credits is none { 0 } else { more }
    ledger = played.ledger
  }
}

// ## Rate limits

test "submissions resume just when a 429 says, even if other calls are slow" (
  per_second: Dozen,
  seconds_to_wait: Dozen,
  concurrency: Concurrency,
  paces: [Pace; 2],
) {
  var counts = Map<Int, Int>()
  too_many = Answer.busy("too many requests", 1s * seconds_to_wait)
  played = play(invoices("1", 40), [account("a", concurrency)], Ledger(), asked => {
    counts.increment(asked.at.seconds())
    if counts[asked.at.seconds()] > per_second { return (too_many, paces[0].takes) }
    (stamped(), paces[1].takes * 25)
  })

  expect played.rows.all(row => row.status is :stamped)
  sent = played.exchanges.map(done => done.asked.at)
  refused = played.exchanges.filter(done => done.answer == too_many).map(done => done.ended_at)
  for start in refused {
    end = start + 1s * seconds_to_wait
    expect not sent.any(time => start <= time < end)
    expect sent.has(end) or refused.any(again => start < again <= end)
  }
}
