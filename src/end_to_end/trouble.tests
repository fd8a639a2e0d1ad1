// One provider's trouble, which mustn't lose or hold up the documents that could be stamped.
import server/scenarios {
  CommandResult, Peers, run_command, set_peer, start_command, wait, write_file,
}
import ../documents { Document }
import ../samples { as_lines, invoice, invoices, other_issuer }
import ./books { Listing, account, run_month, statuses, use_providers, with_books }
import ./fake_providers { Providers, Quirks }

with scenarios
with Peers = Providers()

// An account with ample credits, and the default timeout and patience.
fn realistic(name: Str, concurrency: Int = 4) -> Listing {
  Listing {
    ..account(name, 9999),
    concurrency,
    timeout_seconds: none,
    settle_seconds: 60,
    patience_seconds: none,
  }
}

// ## Rejections and refusals

test "a provider that rejects everything uses up 13 folios at most" {
  with_books(invoices("F", 1000), () => {
    use_providers([realistic("alfa"), realistic("beta")])
    Peers.set_quirks("alfa", Quirks { delay_ms: 200 })
    Peers.set_quirks("beta", Quirks { rejects_all: true })
    rows = run_month()
    expect 10 <= rows.count("rejected") <= 13
    expect rows.count("stamped") == 1000 - rows.count("rejected")
  })
}

test "after 10 rejections in a row the rest are blocked, and each run counts afresh" {
  with_books(invoices("F", 25), () => {
    use_providers([realistic("beta", concurrency: 1)])
    Peers.set_quirks("beta", Quirks { rejects_all: true })
    for left in [15, 5] {
      rows = run_command("books month").stdout
      expect rows.count("blocked,,,beta: rejected 10 of this issuer's in a row\n") == left
      expect rows.count("rejected,beta,,the provider says: certificate expired\n") == 25 - left
    }
  })
}

// Four urgent invoices of one issuer, and 100 of another.
fn two_customers() -> List<Document> {
  urgent = invoices("G", 4, age: 2h)
  urgent.map(document => Document { ..document, issuer: other_issuer }) + invoices("F", 100)
}

test "a 403 for one issuer blocks no other" {
  with_books(two_customers(), () => {
    use_providers([realistic("alfa", concurrency: each(1, 4))])
    Peers.set_quirks("alfa", Quirks { forbidden_issuer: other_issuer })
    result = run_command("books month")
    expect statuses(result).count("stamped") == 100
    expect result.stdout.count("blocked,,,alfa: refused the token for this issuer\n") == 4
  })
}

test "a 401 or a 402 blocks every issuer's documents" {
  with_books(two_customers(), () => {
    (status, reason) = each((401, "refused the token"), (402, "says that its credits are used up"))
    use_providers([realistic("alfa")])
    set_peer("alfa", :status(status))
    expect run_command("books month").stdout.count("blocked,,,alfa: {reason}\n") == 104
  })
}

// ## Failing calls

test "with every provider down, documents are blocked, and can't be edited before the retry" {
  with_books([invoice("A"), invoice("B")], () => {
    for name in ["alfa", "beta"] { set_peer(name, :down) }
    expect run_month() == "A blocked, B blocked"

    set_peer("beta", :ok)
    write_file("month", as_lines([invoice("A", 99), invoice("B")]))
    expect run_month() == "A rejected, B stamped"
  })
}

test "a provider that never answers gets one trial, and no other document when patience runs out" {
  with_books([invoice("A"), invoice("B"), invoice("C"), invoice("D")], beta: 0, () => {
    set_peer("alfa", each(:stall, :status(500)))
    expect run_month() == "A unresolved, B unresolved, C unresolved, D blocked"
  })
}

fn run_new_invoices(month: Int, count: Int) -> Text {
  write_file("month", as_lines(invoices("{month}", count)))
  run_month()
}

test "reruns strand no more documents at a provider that doesn't answer" {
  with_books([], () => {
    use_providers([Listing { ..account("alfa", 99), concurrency: 4 }, account("beta", 99)])
    set_peer("alfa", each(:drop, :status(500)))
    expect [1, 2, 3].map(month => run_new_invoices(month, 10).count("unresolved")) == [4, 4, 4]
    expect Peers.stamped.count((_, done) => done.provider == "beta") == 26
  })
}

test "a silent provider gets what's left one at a time" {
  with_books([], beta: 0, () => {
    set_peer("alfa", :status(500))
    expect run_new_invoices(1, 1) == "1-1 unresolved"
    expect run_new_invoices(2, 3) == "2-1 unresolved, 2-2 blocked, 2-3 blocked, 1-1 unresolved"
  })
}

test "one bad lookup doesn't shut a provider out" {
  with_books([], beta: 0, () => {
    set_peer("alfa", :status(500))
    expect run_new_invoices(1, 1) == "1-1 unresolved"

    set_peer("alfa", :ok)
    Peers.fail_lookups_of("1-1")
    expect run_new_invoices(2, 3) == "2-1 stamped, 2-2 stamped, 2-3 stamped, 1-1 unresolved"
  })
}

test "one bad document doesn't stop a working provider, in this run or the next" {
  with_books([], () => {
    use_providers([realistic("alfa", concurrency: each(1, 4))])
    Peers.set_quirks("alfa", Quirks { delay_ms: 200, failing_folio: "Odd" })
    Peers.fail_lookups_of("Odd")
    for month in 1..=2 {
      age = 72h - 3m - (Clock.now() - samples.morning())  // The deadlines are three minutes away.
      write_file("month", as_lines([invoice("Odd", age: 72h - 2m)] + invoices("{month}", 100, age)))
      process = start_command("books month")
      wait(30s)
      expect Peers.stamped.size == 100 * month

      exit_code = process.wait_for_exit(10m) else panic("it didn't end")
      rows = statuses(CommandResult { exit_code, stdout: process.stdout() })
      expect rows.starts_with("Odd unresolved") and rows.count("stamped") == 100
    }
  })
}

// ## Rate limits

test "a rate limit costs little more than the time that it asks for" {
  with_books(invoices("F", 300), () => {
    use_providers([realistic("alfa", concurrency: each(1, 4))])
    Peers.set_quirks("alfa", Quirks { delay_ms: 20, stamps_per_second: 10 })
    start = Clock.monotonic()
    expect run_command("books month").exit_code == 0
    expect 29s <= Clock.monotonic() - start < 45s
  })
}

test "a provider that only ever answers 429 runs out of patience" {
  with_books(invoices("F", 5), () => {
    use_providers([realistic("alfa")])
    Peers.set_quirks("alfa", Quirks { stamps_per_second: 0 })
    start = Clock.monotonic()
    expect run_command("books month").stdout.count("blocked,,,alfa: too many requests\n") == 5
    expect 299s <= Clock.monotonic() - start < 310s
  })
}
