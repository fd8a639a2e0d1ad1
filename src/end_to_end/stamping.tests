// A month with providers that work, and what a run needs in order to start.
import server/scenarios { CommandResult, Peers, run_command, set_peer, write_file }
import ../documents { Document }
import ../samples { issuer, as_lines, credit_note, invoice, invoices, replacement }
import ./books { Listing, account, provider_list, run_month, statuses, use_providers, with_books }
import ./fake_providers { Providers }

with scenarios
with Peers = Providers()

test "each kind of document gets its status, and a second run changes nothing" {
  month = [
    credit_note("N1", "A", 60, age: 2h),
    credit_note("N2", "A", 60),
    replacement("R", "B", 90),
    invoice("A"),
    invoice("B"),
    invoice("Bad"),
    credit_note("N3", "Bad", 1),
    Document { ..invoice("Wrong"), total: 1 },
    invoice("Late", age: 73h),
  ]
  with_books(month, () => {
    first = run_command("books month")
    expect statuses(first)
      == "N1 stamped, N2 rejected, R stamped, A stamped, B stamped, Bad rejected, N3 blocked, "
        + "Wrong rejected, Late rejected"
    expect first.stderr.contains("a new empty one was created")
    expect run_command("books month")
      == CommandResult { ..first, stderr: "4 stamped, 4 rejected, 1 blocked, 0 unresolved\n" }
  })
}

test "an empty month has just the register's header" {
  with_books([], () => {
    result = run_command("books month")
    expect result.stdout == "line,issuer,folio,kind,total,status,provider,uuid,detail\n"
    expect result.exit_code == 0 and result.stderr.contains("0 stamped")
  })
}

test "a late invoice is rejected, a future one isn't, and what cites either waits" {
  past = 24h * 365 * 7
  future = 24h * 365 * -93
  month = [
    invoice("F-1", age: past),
    invoice("F-2", age: future),
    credit_note("N-1", "F-1", 10, age: past),
    replacement("R-2", "F-2", 100, age: future),
  ]
  with_books(month, alfa: 0, beta: 0, () => {
    result = run_command("books month")
    expect result.exit_code == 1
      and result.stdout.lines()[1..] == [
        "1,{issuer},F-1,invoice,100.00,rejected,,,its deadline has passed",
        "2,{issuer},F-2,invoice,100.00,blocked,,,alfa: no credits left; beta: no credits left",
        "3,{issuer},N-1,credit_note,10.00,blocked,,,it waits for F-1 to be stamped",
        "4,{issuer},R-2,replacement,100.00,blocked,,,it waits for F-2 to be stamped",
      ]
  })
}

test "a bad setup stops the run before anything is sent" {
  with_books([invoice("A")], () => {
    alfa = account("alfa", 9)
    ftp = alfa.url.replace("http", "ftp")
    (file, contents, complaint) = each(
      ("rules.json", `{"taxes":{}}`, "stamp_within_hours"),
      ("providers.json", provider_list([]), "at least one"),
      ("providers.json", provider_list([alfa, alfa]), "same name"),
      ("providers.json", provider_list([Listing { ..alfa, settle_seconds: 0 }]), "settle_seconds"),
      ("providers.json", provider_list([Listing { ..alfa, url: ftp }]), "provider alfa"),
      ("beta.token", "", "provider beta"),
    )
    write_file("books/{file}", contents)
    result = run_command("books month")
    expect result.exit_code == 2 and result.stderr.contains(complaint) and Peers.bodies.is_empty()
    expect result.stdout.is_empty()
  })
}

test "credits are counted across runs, and buying more unblocks the rest" {
  month = [invoice("A"), invoice("B", age: 3h), invoice("C", age: 2h)]
  with_books(month, alfa: 1, beta: 1, () => {
    for _ in 0..2 { expect run_month() == "A blocked, B stamped, C stamped" }
    use_providers([account("alfa", 1), account("beta", 2)])
    expect run_month() == "A stamped, B stamped, C stamped"
  })
}

test "a later month's credit notes count the earlier ones" {
  with_books([invoice("A"), credit_note("N1", "A", 70)], () => {
    expect run_month() == "A stamped, N1 stamped"
    write_file("month", as_lines([credit_note("N2", "A", 30.01), credit_note("N3", "A", 30)]))
    expect run_month() == "N2 rejected, N3 stamped"
  })
}

test "slow providers are called at the same time" {
  with_books(invoices("F", 8), () => {
    for name in ["alfa", "beta"] { set_peer(name, :slow(3s)) }
    start = Clock.monotonic()
    expect run_command("books month").exit_code == 0
    expect 6s <= Clock.monotonic() - start < 9s
  })
}
