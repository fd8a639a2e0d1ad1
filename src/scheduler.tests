import ./samples { batch_of, credit_note, invoice, morning, rejected, replacement, stamped }

fn limits(name: Str, credits: Int = 9, concurrency: Int = 2) -> Limits {
  Limits { name, credits, concurrency, settle: 10s, patience: 1h }
}

// Takes a step, and checks its calls: "A>0" submits A to the first provider, and "A?0" looks it up.
fn Scheduler.expect_calls(edit self, elapsed: Duration, expected: Str) -> List<Call> {
  calls = @step(elapsed, morning() + elapsed).calls
  words = calls.map(call => match call.request {
    :submit(sealed) => "{sealed.terms.id.folio}>{call.provider}"
    :look_up(inquiry) => "{inquiry.id.folio}?{call.provider}"
  })

  expect words.join(" ") == expected
  calls
}

test "the nearest deadlines go first, as far as slots and credits allow" {
  given = batch_of([1, 5, 2, 4, 3].map(hours => invoice("{hours}", age: 1h * hours)))
  var run = Scheduler(given.items, Ledger(), [limits("alfa", 2), limits("beta", 2, concurrency: 1)])
  for call in run.expect_calls(0s, "5>0 4>0 3>1") { run.hear(call, stamped(), 0s) }
  for call in run.expect_calls(0s, "2>1") { run.hear(call, stamped(), 0s) }
  _ = run.expect_calls(0s, "")
  expect run.time_to_wait(0s) is none
}

test "a provider that keeps losing a document gives way to the next" {
  given = batch_of([invoice("A")])
  var run = Scheduler(given.items, Ledger(), [limits("alfa"), limits("beta")])
  for start in [0s, 20s, 40s] {
    for call in run.expect_calls(start, "A>0") { run.hear(call, :unclear("lost"), start) }
    for later in [start + 9s, start + 10s] {
      for call in run.expect_calls(later, "A?0") { run.hear(call, :report(:absent), later) }
    }
  }

  _ = run.expect_calls(60s, "A>1")
}

test "credit notes wait for their invoice, and then for each other" {
  given = batch_of([credit_note("N", "A", 60, age: 2h), credit_note("M", "A", 60), invoice("A")])
  var run = Scheduler(given.items, Ledger(), [limits("alfa")])
  for call in run.expect_calls(0s, "A>0") { run.hear(call, stamped(), 0s) }

  (answer, next) = each((stamped(), ""), (rejected(), "M>0"))
  for call in run.expect_calls(0s, "N>0") { run.hear(call, answer, 0s) }
  _ = run.expect_calls(0s, next)
}

test "what an earlier run left in flight is only ever asked of its own provider" {
  given = batch_of([invoice("A")])
  var first = Scheduler(given.items, Ledger(), [limits("alfa")])
  _ = first.expect_calls(0s, "A>0")

  var without = Scheduler(given.items, first.ledger, [limits("beta")])
  _ = without.expect_calls(1h, "")

  var second = Scheduler(given.items, first.ledger, [limits("beta"), limits("alfa")])
  for time in [9s, 10s] {
    for call in second.expect_calls(time, "A?1") { second.hear(call, :report(:absent), time) }
  }

  _ = second.expect_calls(10s, "A>0")
}

test "a credit note that keeps getting lost doesn't lose its cents to the next" {
  given = batch_of([invoice("A"), credit_note("N", "A", 60), credit_note("M", "A", 60)])
  var run = Scheduler(given.items, Ledger(), [limits("alfa")])
  for call in run.expect_calls(0s, "A>0") { run.hear(call, stamped(), 0s) }
  for start in [0s, 20s, 40s] {
    for call in run.expect_calls(start, "N>0") { run.hear(call, :unclear("lost"), start) }
    for call in run.expect_calls(start + 10s, "N?0") {
      run.hear(call, :report(:absent), start + 10s)
    }
  }

  _ = run.expect_calls(60s, "")
  expect run.time_to_wait(60s) is none and run.is_holding(given.items[2])
}

test "a credit note whose deadline passes before its retry makes way for the next" {
  given = batch_of([invoice("A"), credit_note("N", "A", 60, age: 71h), credit_note("M", "A", 60)])
  var run = Scheduler(given.items, Ledger(), [limits("alfa")])
  for call in run.expect_calls(0s, "A>0") { run.hear(call, stamped(), 0s) }
  for call in run.expect_calls(0s, "N>0") { run.hear(call, :busy("down", 0s), 0s) }
  _ = run.expect_calls(2h, "M>0")
}

test "a lost credit note that has been edited to cite another invoice makes way for the next" {
  given = batch_of([invoice("A"), credit_note("N", "A", 60)])
  var first = Scheduler(given.items, Ledger(), [limits("alfa")])
  for call in first.expect_calls(0s, "A>0") { first.hear(call, stamped(), 0s) }
  _ = first.expect_calls(0s, "N>0")

  edited = batch_of([credit_note("N", "B", 60), credit_note("M", "A", 60)])
  var second = Scheduler(edited.items, first.ledger, [limits("alfa")])
  for call in second.expect_calls(10s, "N?0") { second.hear(call, :report(:absent), 10s) }
  _ = second.expect_calls(11s, "M>0")
}

test "a later credit note doesn't pass a replacement that's waiting" {
  given = batch_of([
    invoice("A", age: 4h),
    credit_note("N", "A", 10, age: 3h),
    replacement("R", "A", 50, age: 2h),
    credit_note("M", "A", 60),
  ])
  var run = Scheduler(given.items, Ledger(), [limits("alfa")])
  for expected in ["A>0", "N>0", "R>0", ""] {
    for call in run.expect_calls(0s, expected) { run.hear(call, stamped(), 0s) }
  }
}

test "a credit note that keeps getting lost keeps its cents when another on its invoice is settled" {
  given = batch_of([
    invoice("A"),
    credit_note("N", "A", 60),
    credit_note("M", "A", 60),
    credit_note("Slow", "A", 10),
  ])
  var run = Scheduler(given.items, Ledger(), [limits("alfa")])
  for call in run.expect_calls(0s, "A>0") { run.hear(call, stamped(), 0s) }
  for call in run.expect_calls(0s, "N>0 Slow>0") { run.hear(call, :unclear("lost"), 0s) }

  for second in 1..=300 {
    now = 1s * second
    for call in run.step(now, morning()).calls {
      expect call.request.id().folio != "M"
      answer: Answer = match call.request.id().folio {
        "Slow" => if now > 3m { stamped() } else { :report(:pending) }
        else => :report(:absent)
      }

      run.hear(call, answer, now)
    }
  }

  expect run.time_to_wait(5m) is none and run.is_holding(given.items[2])
}
