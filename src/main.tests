// These tests run the real main against two fake providers, on a simulated disk, network and clock.
import json
import tasks
import server/scenarios {
  set_peer, set_disk_fault, start_command, wait, move_clock, CommandResult, check_all_or_nothing,
  Peers, run_command, write_file,
}
import ./documents { Document }
import ./end_to_end/books {
  Listing, account, provider_list, record_lines, rows_offline, run_month, statuses, use_providers,
  with_books,
}
import ./end_to_end/fake_providers { Providers, Quirks }
import ./samples {
  Drafts, as_lines, as_stamps, correcting, credit_note, drafted_month, invoice, invoices, issuer,
  other_issuer, replacement, stamp,
}

with scenarios
with Peers = Providers()

// ## Tests

test "each kind of document gets its status, and a second run changes nothing" {
  month = [
    credit_note("N1", "A", 60, age: 2h),
    credit_note("N2", "A", 60),
    replacement("R", "B", 90),
    invoice("A"),
    invoice("B"),
    invoice("Bad"),
    credit_note("N3", "Bad", 1),
    Document { ..invoice("Wrong"), total: 1 },
    invoice("Late", age: 73h),
  ]
  with_books(month, () => {
    first = run_command("books month")
    expect statuses(first)
      == "N1 stamped, N2 rejected, R stamped, A stamped, B stamped, Bad rejected, N3 blocked, "
        + "Wrong rejected, Late rejected"
    expect first.stderr.contains("a new empty one was created")
    expect run_command("books month")
      == CommandResult { ..first, stderr: "4 stamped, 4 rejected, 1 blocked, 0 unresolved\n" }
  })
}

test "a bad setup stops the run before anything is sent" {
  with_books([invoice("A")], () => {
    alfa = account("alfa", 9)
    ftp = alfa.url.replace("http", "ftp")
    (file, contents, complaint) = each(
      ("rules.json", `{"taxes":{}}`, "stamp_within_hours"),
      ("providers.json", provider_list([]), "at least one"),
      ("providers.json", provider_list([alfa, alfa]), "same name"),
      ("providers.json", provider_list([Listing { ..alfa, settle_seconds: 0 }]), "settle_seconds"),
      ("providers.json", provider_list([Listing { ..alfa, url: ftp }]), "provider alfa"),
      ("beta.token", "", "provider beta"),
    )
    write_file("books/{file}", contents)
    result = run_command("books month")
    expect result.exit_code == 2 and result.stderr.contains(complaint) and Peers.bodies.is_empty()
  })
}

test "credits are counted across runs, and buying more unblocks the rest" {
  month = [invoice("A"), invoice("B", age: 3h), invoice("C", age: 2h)]
  with_books(month, alfa: 1, beta: 1, () => {
    for _ in 0..2 { expect run_month() == "A blocked, B stamped, C stamped" }
    use_providers([account("alfa", 1), account("beta", 2)])
    expect run_month() == "A stamped, B stamped, C stamped"
  })
}

test "a later month's credit notes count the earlier ones" {
  with_books([invoice("A"), credit_note("N1", "A", 70)], () => {
    expect run_month() == "A stamped, N1 stamped"
    write_file("month", as_lines([credit_note("N2", "A", 30.01), credit_note("N3", "A", 30)]))
    expect run_month() == "N2 rejected, N3 stamped"
  })
}

test "slow providers are called at the same time" {
  with_books(invoices("F", 8), () => {
    for name in ["alfa", "beta"] { set_peer(name, :slow(3s)) }
    start = Clock.monotonic()
    expect run_command("books month").exit_code == 0
    expect 6s <= Clock.monotonic() - start < 9s
  })
}

test "a document goes elsewhere once its provider is known not to have stamped it" {
  with_books([invoice("A")], () => {
    set_peer("alfa", each(:down, :status(401), :status(402), :status(403), :status(429)))
    expect run_month() == "A stamped" and Peers.stamped["A"].provider == "beta"
  })
}

test "a submission in doubt stays with its provider, and holds what cites it" {
  with_books([invoice("A"), credit_note("N", "A", 5)], () => {
    set_peer("alfa", each(:stall, :drop, :status(500), :status(404), :late(19s)))
    expect run_month() == "A unresolved, N blocked"
    set_peer("alfa", :ok)
    expect run_month() == "A stamped, N stamped"
  })
}

test "a doubt from last month that turns out unstamped gets a row" {
  with_books([invoice("J")], () => {
    set_peer("alfa", :status(500))
    expect run_month() == "J unresolved"

    set_peer("alfa", :ok)
    write_file("month", as_lines([invoice("F")]))
    february = run_command("books month")
    expect statuses(february) == "F stamped, J blocked" and february.exit_code == 1
    expect february.stdout.lines()[2]
      == `,AAA010101AAA,J,invoice,100.00,blocked,,,"it wasn't stamped, and isn't in this file"`

    write_file("month", as_lines([invoice("J")]))
    expect run_month() == "J stamped"
  })
}

test "a provider that never answers gets one trial, and no other document when patience runs out" {
  with_books([invoice("A"), invoice("B"), invoice("C"), invoice("D")], beta: 0, () => {
    set_peer("alfa", each(:stall, :status(500)))
    expect run_month() == "A unresolved, B unresolved, C unresolved, D blocked"
  })
}

fn run_new_invoices(month: Int, count: Int) -> Text {
  write_file("month", as_lines(invoices("{month}", count)))
  run_month()
}

test "reruns strand no more documents at a provider that doesn't answer" {
  with_books([], () => {
    use_providers([Listing { ..account("alfa", 99), concurrency: 4 }, account("beta", 99)])
    set_peer("alfa", each(:drop, :status(500)))
    expect [1, 2, 3].map(month => run_new_invoices(month, 10).count("unresolved")) == [4, 4, 4]
    expect Peers.stamped.count((_, done) => done.provider == "beta") == 26
  })
}

test "a silent provider gets what's left one at a time" {
  with_books([], beta: 0, () => {
    set_peer("alfa", :status(500))
    expect run_new_invoices(1, 1) == "1-1 unresolved"
    expect run_new_invoices(2, 3) == "2-1 unresolved, 2-2 blocked, 2-3 blocked, 1-1 unresolved"
  })
}

test "one bad lookup doesn't shut a provider out" {
  with_books([], beta: 0, () => {
    set_peer("alfa", :status(500))
    expect run_new_invoices(1, 1) == "1-1 unresolved"

    set_peer("alfa", :ok)
    Peers.fail_lookups_of("1-1")
    expect run_new_invoices(2, 3) == "2-1 stamped, 2-2 stamped, 2-3 stamped, 1-1 unresolved"
  })
}

test "a stamp that's made late is found, even if the clock is set ahead" {
  with_books([invoice("A")], () => {
    set_peer("alfa", :late(19s))
    process = start_command("books month")
    wait(500ms)
    set_peer("alfa", :ok)
    move_clock(1h)
    expect process.wait_for_exit(1m) == 0 and Peers.stamped["A"].provider == "alfa"
  })
}

test "with every provider down, documents are blocked, and can't be edited before the retry" {
  with_books([invoice("A"), invoice("B")], () => {
    for name in ["alfa", "beta"] { set_peer(name, :down) }
    expect run_month() == "A blocked, B blocked"

    set_peer("beta", :ok)
    write_file("month", as_lines([invoice("A", 99), invoice("B")]))
    expect run_month() == "A rejected, B stamped"
  })
}

test "nothing is sent once the journal can't be written" {
  with_books([invoice("A"), credit_note("N", "A", 5)], () => {
    set_peer("alfa", :slow(2s))
    process = start_command("books month")
    wait(1s)
    set_disk_fault(:error)
    expect process.wait_for_exit(1m) == 3 and not Peers.bodies.has("N")

    set_disk_fault(:ok)
    expect run_month() == "A stamped, N stamped"
  })
}

fn contested_month() -> List<Document> {
  [invoice("A"), invoice("B"), credit_note("N1", "A", 60), credit_note("N2", "A", 60)]
}

fn expect_contest_ends_well() {
  expect run_month() == "A stamped, B stamped, N1 stamped, N2 rejected"
  wait(1m)  // A call that's still on its way would now reach the fake.
  expect Peers.stamped.size == 3
}

test "whatever fails, each document is stamped once" {
  set_time_limit(120s)
  with_books(contested_month(), alfa: 1, beta: 2, () => {
    _ = simulate(() => run_command("books month"))
    expect_contest_ends_well()
  })
}

test "two people can start a run at once, against flaky providers" {
  set_time_limit(120s)
  with_books(contested_month(), alfa: 2, beta: 2, () => {
    for name in ["alfa", "beta"] { set_peer(name, :flaky(40), optional: true) }
    results = simulate(only: [], () => tasks.map_index(2, _ => run_command("books month")))
    for result in results {
      if result.exit_code == 2 {
        expect result.stderr.contains("another run")
      } else {
        _ = statuses(result)
      }
    }

    for name in ["alfa", "beta"] { set_peer(name, :ok) }
    expect_contest_ends_well()
  })
}

test "a signal lets the calls under way finish, and a second doesn't" {
  with_books([invoice("A"), credit_note("N", "A", 5)], () => {
    (signals, expected) = each((1, "A stamped, N blocked"), (2, "A unresolved, N blocked"))
    set_peer("alfa", :slow(4s))
    process = start_command("books month")
    for _ in 0..signals {
      wait(1s)
      process.signal(:int)
    }

    exit_code = process.wait_for_exit(1m) else panic("it didn't stop")
    expect statuses(CommandResult { exit_code, stdout: process.stdout() }) == expected
    expect run_month() == "A stamped, N stamped"
  })
}

test "any month comes to rest after flaky providers recover" (drafts: Drafts) {
  month = drafted_month(drafts)
  with_books(month, alfa: 3, () => {
    for name in ["alfa", "beta"] { set_peer(name, :flaky(40), optional: true) }
    _ = run_month()
    for name in ["alfa", "beta"] { set_peer(name, :ok) }

    for position, row in run_month().split_text(", ").list() {
      match month[position].cites {
        none => expect row.ends_with("stamped")
        some(cited) if Peers.stamped.has(cited) =>
          expect row.ends_with("stamped") or row.ends_with("rejected")
        some(_) => expect row.ends_with("blocked")
      }
    }
  })
}

// ## Exact registers, for lines as a user writes them

const new_years_eve = "2026-12-31T20:00:00-06:00"
const same_moment_in_utc = "2027-01-01T02:00:00Z"
const refused = `blocked,,,"a: not sent, because the connection failed: connection refused"`
const unpaid = "blocked,,,a: no credits left"
const repeated = "rejected,,,its folio is on more than one line"
const edited = "rejected,,,other content has already been sent under this folio"

fn chair(folio: Str, issued_at: Str = new_years_eve) -> Text {
  json.object()
    .put("kind", "invoice")
    .put("issuer", "AAA010101AAA")
    .put("folio", folio)
    .put("receiver", "XAXX010101000")
    .put("issued_at", issued_at)
    .raw_list("lines", [`{"description":"Chair","quantity":1,"unit_price":100,"taxes":["iva"]}`])
    .put("subtotal", 100)
    .put("tax", 16)
    .put("total", 116)
    .finish()
}

fn chair_row(folio: Str, ending: Str, line: Int = 1) -> Text {
  "{line},AAA010101AAA,{folio},invoice,116.00,{ending}"
}

test "an evening invoice reaches the provider with its own date" {
  with_books([], () => {
    line = as_lines([invoice("A")])
    write_file("month", line.replace("2027-03-01T08:00:00.000Z", "2027-02-28T20:00:00-06:00"))
    expect run_month() == "A stamped"
    expect Peers.bodies["A"].contains(`"issued_at":"2027-02-28T20:00:00.000-06:00"`)
  })
}

test "the offset is part of the content" {
  with_books([], () => {
    expect rows_offline([chair("F-1")], credits: 5) == [chair_row("F-1", refused)]
    expect rows_offline([chair("F-1", same_moment_in_utc)]) == [chair_row("F-1", edited)]
    expect rows_offline([chair("F-1", "2026-12-31T20:00:00.000-06:00")])
      == [chair_row("F-1", unpaid)]
  })
}

test "a document first tried in UTC matches a line with another offset" {
  with_books([], () => {
    expect rows_offline([chair("U-1", same_moment_in_utc)], credits: 5)
      == [chair_row("U-1", refused)]
    expect rows_offline([chair("U-1")]) == [chair_row("U-1", unpaid)]
  })
}

test "a stamped invoice isn't stamped again under another spelling" {
  with_books([invoice("F-1")], () => {
    expect run_month() == "F-1 stamped"
    respelled = each("F-1 ", "f-1", "\u{a0}F-1")
    write_file("month", as_lines([invoice(respelled)]))
    expect run_month() == "{respelled} rejected, F-1 stamped"
  })
}

test "another spelling of a folio that's been tried is an edit" {
  with_books([], () => {
    expect rows_offline([chair("F-1")], credits: 5) == [chair_row("F-1", refused)]
    expect rows_offline([chair("f-1 ")]) == [chair_row("f-1 ", edited)]
    expect rows_offline([chair("F-1")]) == [chair_row("F-1", unpaid)]
  })
}

test "spellings of one folio in a file are repeats" {
  with_books([], () => {
    lines = ["F-1", "f-1", "F-1 ", "F-01", "F -1"].map(folio => chair(folio))
    expect rows_offline(lines + [chair("f-1").replace("AAA", "BBB")]) == [
      chair_row("F-1", repeated),
      chair_row("f-1", repeated, line: 2),
      chair_row("F-1 ", repeated, line: 3),
      chair_row("F-01", unpaid, line: 4),
      chair_row("F -1", unpaid, line: 5),
      chair_row("f-1", unpaid, line: 6).replace("AAA", "BBB"),
    ]
    expect rows_offline([chair("F-1"), chair(" f-1") + ","])[0] == chair_row("F-1", repeated)
  })
}

test "a citation needs the exact spelling" {
  month = [invoice("F 1 "), credit_note("N", "f 1", 5), credit_note("M", "F 1 ", 5)]
  with_books(month, () => { expect run_month() == "F 1  stamped, N blocked, M stamped" })
}

test "a document with no lines, or with a tax named twice, isn't sent" {
  with_books([], () => {
    sale = `{"description":"Chair","quantity":1,"unit_price":100,"taxes":["iva"]}`
    totals = `"subtotal":100,"tax":16,"total":116`
    lines: List<Text> = [
      chair("T-1").replace(`["iva"]`, `["iva","iva"]`),
      chair("T-2").replace(`["iva"]`, `["iva","isr","isr","iva"]`),
      chair("T-3")
        .replace(sale, "{sale},{sale}")
        .replace(totals, `"subtotal":200,"tax":32,"total":232`),
      chair("E-1").replace(sale, "").replace(totals, `"subtotal":0,"tax":0,"total":0`),
      chair("E-2").replace(sale, ""),
    ]
    expect rows_offline(lines) == [
      "1,AAA010101AAA,T-1,invoice,116.00,rejected,,,a line names the tax iva twice",
      "2,AAA010101AAA,T-2,invoice,116.00,rejected,,,a line names the tax isr twice",
      "3,AAA010101AAA,T-3,invoice,232.00,blocked,,,a: no credits left",
      "4,AAA010101AAA,E-1,invoice,0.00,rejected,,,it has no lines",
      "5,AAA010101AAA,E-2,invoice,116.00,rejected,,,it has no lines",
    ]
  })
}

fn untaxed_chair(folio: Str) -> Text {
  chair(folio).replace(`,"taxes":["iva"]`, "").replace(`"tax":16,"total":116`, `"total":100`)
}

fn with_field(line: Str, field: Str) -> Text { "{line.trim_suffix(`}`)},{field}\}" }

test "an unknown field isn't blamed on line 1" {
  with_books([], () => {
    lines = ["F-1", "F-2", "F-3"].map(folio => untaxed_chair(folio))
    expect rows_offline([lines[0], lines[1], with_field(lines[2], `"note":1`)]) == [
      "1,{issuer},F-1,invoice,100.00,{unpaid}",
      "2,{issuer},F-2,invoice,100.00,{unpaid}",
      "3,,,,,rejected,,,the name at column 215 isn't allowed here",
    ]

    discounted = lines[2].replace(`}]`, `,"discount":5}]`)
    expect rows_offline([with_field(lines[0], `"memo":"x"`), lines[1], "", discounted]) == [
      "1,,,,,rejected,,,the name at column 215 isn't allowed here",
      "2,{issuer},F-2,invoice,100.00,{unpaid}",
      `4,,,,,rejected,,,"""lines[0]"": the name at column 186 isn't allowed here"`,
    ]
  })
}

// ## Recording stamps made elsewhere

const uuid_start = "abcdef00-0000-4000-8000-0000000000"

fn stamp_line(document: Document, uuid_end: Str, is_upper: Bool = false) -> Text {
  written = "{uuid_start}{uuid_end}"
  as_stamps([(document, 0)])
    .replace("{stamp(0)}", if is_upper { written.upper_ascii() } else { written })
}

test "a new customer's stamps are recorded, refused, known and cited" {
  with_books([], () => {
    history = [
      stamp_line(credit_note("N-1", "F-1", 400), "01"),
      stamp_line(replacement("R-2", "F-2", 600), "02"),
      stamp_line(credit_note("N-2", "F-2", 100), "03"),
      stamp_line(invoice("F-1", 1160), "04", is_upper: true),
      stamp_line(invoice("F-2", 500), "05"),
    ]
    expect record_lines(history) == ["5 recorded, 0 already known"]

    january = [
      Document { ..invoice("F-1", 1160, age: 24h * 365 * 127), subtotal: 7 },
      credit_note("N-3", "F-1", 760.01),
      credit_note("N-4", "F-1", 760),
      credit_note("N-5", "F-2", 1),
      credit_note("N-6", "R-2", 500.01),
      credit_note("n-1", "F-1", 400),
      credit_note("N-2", "F-2", 100),
    ]
    expect rows_offline([as_lines(january)]) == [
      "1,{issuer},F-1,invoice,1160.00,stamped,,{uuid_start}04,stamped elsewhere",
      "2,{issuer},N-3,credit_note,760.01,rejected,,,only 760.00 remains on F-1",
      "3,{issuer},N-4,credit_note,760.00,{unpaid}",
      "4,{issuer},N-5,credit_note,1.00,rejected,,,F-2 has been replaced",
      "5,{issuer},N-6,credit_note,500.01,rejected,,,only 500.00 remains on R-2",
      "6,{issuer},n-1,credit_note,400.00,{edited}",
      "7,{issuer},N-2,credit_note,100.00,stamped,,{uuid_start}03,stamped elsewhere",
      ",{issuer},N-1,credit_note,400.00,stamped,,{uuid_start}01,stamped elsewhere",
    ]

    faulty = [
      stamp_line(invoice("F-9", 300), "09"),
      stamp_line(invoice("F-2", 501), "05"),
      stamp_line(invoice("F-4", 100), "02", is_upper: true),
      stamp_line(credit_note("N-7", "F-1", 720), "07"),
      stamp_line(credit_note("N-8", "F-1", 40.01), "08"),
      stamp_line(credit_note("N-9", "F-4", 10), "10"),
      stamp_line(invoice("F-5", 100), "11"),
      stamp_line(invoice("f-5 ", 100), "12"),
      stamp_line(Document { ..credit_note("N-10", "F-9", 10), currency: "USD" }, "13"),
      stamp_line(replacement("R-7", "R-8", 100), "14"),
      stamp_line(replacement("R-8", "R-7", 100), "15"),
    ]
    expect record_lines(faulty, exit_code: 1) == [
      "line 2: it differs from what this folder has",
      "line 3: its uuid belongs to another document",
      "line 5: only 40.00 remains on F-1",
      "line 6: F-4 isn't known to be stamped",
      "line 7: its folio is on more than one line",
      "line 8: its folio is on more than one line",
      "line 9: its receiver or currency isn't that of F-9",
      "line 10: R-8 isn't known to be stamped",
      "line 11: R-7 isn't known to be stamped",
      "nothing was recorded",
    ]

    mended = [
      stamp_line(invoice("F-1", 1160), "04"),
      stamp_line(credit_note("N-1", "F-1", 400), "01"),
      stamp_line(invoice("F-9", 300), "09"),
      stamp_line(credit_note("N-11", "F-1", 760), "16"),
    ]
    expect record_lines(mended) == ["2 recorded, 2 already known"]

    february = [invoice("F-9", 300), credit_note("N-11", "F-1", 760)]
    expect rows_offline([as_lines(february)], exit_code: 0) == [
      "1,{issuer},F-9,invoice,300.00,stamped,,{uuid_start}09,stamped elsewhere",
      "2,{issuer},N-11,credit_note,760.00,stamped,,{uuid_start}16,stamped elsewhere",
    ]
  })
}

test "a record takes the place of a document that was tried and not stamped" {
  with_books([], () => {
    tried = [invoice("G-1", 100)]
    expect rows_offline([as_lines(tried)], credits: 1)
      == ["1,{issuer},G-1,invoice,100.00,{refused}"]

    found = [stamp_line(invoice("G-1", 120), "20")]
    expect record_lines(found) == ["1 recorded, 0 already known"]

    later = [invoice("G-1", 100), credit_note("N-1", "G-1", 120)]
    expect rows_offline([as_lines(later)], credits: 1) == [
      "1,{issuer},G-1,invoice,100.00,{edited}",
      "2,{issuer},N-1,credit_note,120.00,{refused}",
      ",{issuer},G-1,invoice,120.00,stamped,,{uuid_start}20,stamped elsewhere",
    ]
  })
}

test "a recorded invoice isn't sent, and what cites it carries its uuid" {
  with_books([invoice("A"), credit_note("N", "A", 5), replacement("R", "A", 90)], () => {
    Peers.stamp_elsewhere(invoice("A"), stamp(77))
    expect record_lines([as_stamps([(invoice("A"), 77)])]) == ["1 recorded, 0 already known"]
    expect run_month() == "A stamped, N stamped, R stamped"
    expect Peers.bodies.keys() == ["N", "R"]
  })
}

test "a stamp from a provider's website settles its doubt, and uses its credit" {
  with_books([invoice("A")], alfa: 1, beta: 0, () => {
    set_peer("alfa", :status(500))
    expect run_month() == "A unresolved"

    Peers.stamp_elsewhere(invoice("A"), stamp(77), "alfa")
    expect record_lines([as_stamps([(invoice("A"), 77)])]) == ["1 recorded, 0 already known"]
    write_file("month", as_lines([invoice("A"), invoice("B")]))
    expect run_command("books month").stdout.lines()[1..] == [
      "1,{issuer},A,invoice,100.00,stamped,alfa,{stamp(77)},",
      "2,{issuer},B,invoice,100.00,blocked,,,alfa: no credits left; beta: no credits left",
    ]
  })
}

test "an unknown field in a file of stamps is blamed on its own line" {
  with_books([], () => {
    lines = [
      stamp_line(invoice("F-1", 1160), "01"),
      stamp_line(credit_note("N-1", "F-1", 100), "02"),
      with_field(
        stamp_line(invoice("F-2", 500), "03")
          .replace("500.00", "500")
          .replace(`"currency":"MXN",`, ""),
        `"note":1`,
      ),
    ]
    expect record_lines(lines, exit_code: 1)
      == ["line 3: the name at column 142 isn't allowed here", "nothing was recorded"]
  })
}

test "recording needs the same folder as a run" {
  with_books([], () => {
    write_file(each("books/rules.json", "books/providers.json", "books/beta.token"), "")
    expect record_lines([as_stamps([(invoice("A"), 1)])], exit_code: 2).is_empty()
  })
}

// Leaves A unresolved, and writes a file of stamps that settles it and adds two documents.
fn prepare_recording() {
  set_peer("alfa", :status(500))
  expect run_month() == "A unresolved"

  use_providers([account("beta", 0)])
  write_file("month", as_lines([invoice("A"), invoice("B"), credit_note("N", "A", 5)]))
  write_file("stamps", as_stamps([
    (credit_note("N", "A", 5), 3),
    (invoice("A"), 1),
    (invoice("B"), 2),
  ]))
}

test "a file is recorded whole or not at all, whatever fails" {
  set_time_limit(120s)
  with_books([invoice("A")], () => {
    prepare_recording()
    check_all_or_nothing("--record books stamps", reads: ["books month"], ignored_files: [
      "books/journal",
    ])
  })
}

test "recording exits with 2 while a run has the folder" {
  with_books([invoice("A")], () => {
    set_peer("alfa", :slow(4s))
    process = start_command("books month")
    wait(1s)
    write_file("stamps", as_stamps([(invoice("B"), 77)]))
    expect run_command("--record books stamps")
      == CommandResult { exit_code: 2, stderr: "stamp: another run is using this folder\n" }
    expect process.wait_for_exit(1m) == 0
  })
}

test "of two recordings and a run at once, just one gets what remains on an invoice" {
  set_time_limit(120s)
  with_books([credit_note("N0", "A", 60)], () => {
    Peers.stamp_elsewhere(invoice("A"), stamp(77))
    _ = record_lines([as_stamps([(invoice("A"), 77)])])
    for number in 1..=2 {
      write_file("stamps{number}", as_stamps([(credit_note("N{number}", "A", 60), 77 + number)]))
    }

    commands = ["books month", "--record books stamps1", "--record books stamps2"]
    results = simulate(only: [], () => tasks.map_index(3, which => run_command(commands[which])))
    expect results.count(result => result.exit_code == 0) == 1
    expect results.all(result => result.exit_code <= 1 or result.stderr.contains("another run"))
    expect commands.map(command => run_command(command).exit_code == 0)
      == results.map(result => result.exit_code == 0)
  })
}

// ## Correcting a record

fn not_correcting(line: Str) -> Text { line.replace(`}`, `,"correct":false}`) }

test "mistyped invoices are corrected, and later runs and records go by that" {
  with_books([], () => {
    mistyped = [
      stamp_line(invoice("F-1", 116), "01"),
      stamp_line(invoice("F-2", 500), "02"),
      not_correcting(stamp_line(invoice("F-3", 900), "03")),
      stamp_line(credit_note("N-1", "F-1", 100), "04"),
    ]
    expect record_lines(mistyped) == ["4 recorded, 0 already known"]

    faulty = [
      not_correcting(stamp_line(invoice("F-1", 1160), "01")),
      correcting(stamp_line(Document { ..invoice("F-2", 500), currency: "USD" }, "06")),
      correcting(stamp_line(invoice("F-3", 900), "02")),
      correcting(stamp_line(credit_note("N-1", "F-1", 90), "04")),
      correcting(stamp_line(invoice("F-9", 10), "09")),
    ]
    expect record_lines(faulty, exit_code: 1) == [
      "line 1: it differs from what this folder has",
      "line 2: it differs from what this folder has",
      "line 3: its uuid belongs to another document",
      "line 4: only a recorded invoice can be corrected",
      "line 5: only a recorded invoice can be corrected",
      "nothing was recorded",
    ]

    clashing = [
      correcting(stamp_line(invoice("F-2", 500), "06")),
      stamp_line(invoice("F-4", 70), "02"),
      correcting(stamp_line(invoice("f-1", 1160), "01")),
      correcting(stamp_line(invoice("F-3", 90), "07")),
      correcting(stamp_line(invoice("F-3 ", 91), "08")),
    ]
    expect record_lines(clashing, exit_code: 1) == [
      "line 2: its uuid belongs to another document",
      "line 3: it differs from what this folder has",
      "line 4: its folio is on more than one line",
      "line 5: its folio is on more than one line",
      "nothing was recorded",
    ]

    mended: List<Text> = [
      stamp_line(credit_note("N-2", "F-1", 400), "05"),
      correcting(stamp_line(invoice("F-1", 1160), "01")),
      correcting(stamp_line(invoice("F-2", 500), "06", is_upper: true)),
      correcting(stamp_line(invoice("F-3", 90), "07")),
    ]
    expect record_lines(mended) == ["4 recorded, 0 already known"]
    expect record_lines(mended + [stamp_line(invoice("F-4", 70), "02")])
      == ["1 recorded, 4 already known"]

    month = [
      invoice("F-1", 1160),
      invoice("F-2", 500),
      invoice("F-3", 900),
      credit_note("N-3", "F-1", 660.01),
      credit_note("N-4", "F-1", 660),
    ]
    expect rows_offline([as_lines(month)]) == [
      "1,{issuer},F-1,invoice,1160.00,stamped,,{uuid_start}01,stamped elsewhere",
      "2,{issuer},F-2,invoice,500.00,stamped,,{uuid_start}06,stamped elsewhere",
      "3,{issuer},F-3,invoice,900.00,{edited}",
      "4,{issuer},N-3,credit_note,660.01,rejected,,,only 660.00 remains on F-1",
      "5,{issuer},N-4,credit_note,660.00,{unpaid}",
      ",{issuer},F-3,invoice,90.00,stamped,,{uuid_start}07,stamped elsewhere",
    ]

    original = stamp_line(invoice("F-3", 900), "03")
    expect record_lines([original], exit_code: 1)
      == ["line 1: it differs from what this folder has", "nothing was recorded"]
    expect record_lines([correcting(original), stamp_line(invoice("F-1", 1160), "01")])
      == ["1 recorded, 1 already known"]
  })
}

test "a doubt that was settled by hand can't be corrected" {
  with_books([invoice("A")], () => {
    set_peer("alfa", :status(500))
    expect run_month() == "A unresolved"
    expect record_lines([stamp_line(invoice("A"), "01")]) == ["1 recorded, 0 already known"]
    expect record_lines([correcting(stamp_line(invoice("A"), each("01", "02")))], exit_code: 1)
      == ["line 1: only a recorded invoice can be corrected", "nothing was recorded"]
  })
}

test "a total can't be corrected to less than its stamped, recorded and unresolved credit notes" {
  with_books([credit_note("N2", "A", 20)], () => {
    Peers.stamp_elsewhere(invoice("A"), stamp(77))
    _ = record_lines([as_stamps([(invoice("A"), 77), (credit_note("N1", "A", 10), 78)])])
    expect run_month() == "N2 stamped"
    set_peer("alfa", :status(500))
    write_file("month", as_lines([credit_note("N3", "A", 30)]))
    expect run_month() == "N3 unresolved"

    expect record_lines([correcting(as_stamps([(invoice("A", 59.99), 77)]))], exit_code: 1)
      == ["line 1: its total is below the 60.00 credited on A", "nothing was recorded"]
    expect record_lines([correcting(as_stamps([(invoice("A", 60), 77)]))])
      == ["1 recorded, 0 already known"]
  })
}

test "after a uuid is corrected, what was sent keeps its row, and only the new uuid goes out" {
  notes = [credit_note("N1", "A", 5), credit_note("N2", "A", 5), credit_note("N3", "A", 5)]
  with_books(notes[..1], () => {
    Peers.stamp_elsewhere(invoice("A"), stamp(77))
    _ = record_lines([as_stamps([(invoice("A"), 77)])])
    expect run_month() == "N1 stamped"
    set_peer("alfa", :status(500))
    write_file("month", as_lines(notes[..2]))
    expect run_month() == "N1 stamped, N2 unresolved"

    Peers.stamp_elsewhere(invoice("A"), stamp(78))
    _ = record_lines([correcting(as_stamps([(invoice("A"), 78)]))])
    expect run_month() == "N1 stamped, N2 unresolved"

    set_peer("alfa", :ok)
    write_file("month", as_lines(notes))
    expect run_month() == "N1 stamped, N2 rejected, N3 stamped"
  })
}

test "a credit note whose call never connected is an edit once the uuid that it cites is corrected" {
  with_books([], () => {
    history = [
      stamp_line(invoice("F-1", 1160), "01"),
      stamp_line(credit_note("N-1", "F-1", 100), "02"),
    ]
    expect record_lines(history) == ["2 recorded, 0 already known"]
    expect record_lines([correcting(stamp_line(invoice("F-1", 99.99), "01"))], exit_code: 1)
      == ["line 1: its total is below the 100.00 credited on F-1", "nothing was recorded"]

    note = credit_note("N-2", "F-1", 60)
    expect rows_offline(
      [as_lines([note, Document { ..invoice("G-1"), issuer: other_issuer }])],
      credits: 5,
    )
      == [
        "1,{issuer},N-2,credit_note,60.00,{refused}",
        "2,{other_issuer},G-1,invoice,100.00,{refused}",
      ]
    expect record_lines([correcting(stamp_line(invoice("F-1", 1160), "04"))])
      == ["1 recorded, 0 already known"]
    expect rows_offline([as_lines([note, credit_note("N-3", "F-1", 60)])])
      == ["1,{issuer},N-2,credit_note,60.00,{edited}", "2,{issuer},N-3,credit_note,60.00,{unpaid}"]
  })
}

test "a file with corrections is recorded whole or not at all, whatever fails" {
  set_time_limit(120s)
  with_books(
    [invoice("A", 1000), invoice("B"), credit_note("N", "A", 500)],
    alfa: 0,
    beta: 0,
    () => {
      _ = record_lines([as_stamps([(invoice("A"), 1), (invoice("B"), 2)])])
      corrections = correcting(as_stamps([(invoice("A", 1000), 1), (invoice("B"), 4)]))
      write_file("stamps", "{as_stamps([(credit_note("N", "A", 500), 3)])}\n{corrections}")
      check_all_or_nothing("--record books stamps", reads: ["books month"], ignored_files: [
        "books/journal",
      ])
    },
  )
}

test "of a lower total and a credit note that it has no room for, at once, just one goes through" {
  set_time_limit(120s)
  with_books([credit_note("N", "A", 60)], () => {
    Peers.stamp_elsewhere(invoice("A"), stamp(77))
    _ = record_lines([as_stamps([(invoice("A"), 77)])])
    write_file("stamps", correcting(as_stamps([(invoice("A", 50), 77)])))

    commands = ["books month", "--record books stamps"]
    results = simulate(only: [], () => tasks.map_index(2, which => run_command(commands[which])))
    expect results.count(result => result.exit_code == 0) == 1
    expect commands.map(command => run_command(command).exit_code)
      == results.map(result => min(result.exit_code, 1))
  })
}

// ## One provider's trouble

// An account with ample credits, and the default timeout and patience.
fn realistic(name: Str, concurrency: Int = 4) -> Listing {
  Listing {
    ..account(name, 9999),
    concurrency,
    timeout_seconds: none,
    settle_seconds: 60,
    patience_seconds: none,
  }
}

test "a provider that rejects everything uses up 13 folios at most" {
  with_books(invoices("F", 1000), () => {
    use_providers([realistic("alfa"), realistic("beta")])
    Peers.set_quirks("alfa", Quirks { delay_ms: 200 })
    Peers.set_quirks("beta", Quirks { rejects_all: true })
    rows = run_month()
    expect 10 <= rows.count("rejected") <= 13
    expect rows.count("stamped") == 1000 - rows.count("rejected")
  })
}

test "after 10 rejections in a row the rest are blocked, and each run counts afresh" {
  with_books(invoices("F", 25), () => {
    use_providers([realistic("beta", concurrency: 1)])
    Peers.set_quirks("beta", Quirks { rejects_all: true })
    for left in [15, 5] {
      rows = run_command("books month").stdout
      expect rows.count("blocked,,,beta: rejected 10 of this issuer's in a row\n") == left
      expect rows.count("rejected,beta,,the provider says: certificate expired\n") == 25 - left
    }
  })
}

// Four urgent invoices of one issuer, and 100 of another.
fn two_customers() -> List<Document> {
  urgent = invoices("G", 4, age: 2h)
  urgent.map(document => Document { ..document, issuer: other_issuer }) + invoices("F", 100)
}

test "a 403 for one issuer blocks no other" {
  with_books(two_customers(), () => {
    use_providers([realistic("alfa", concurrency: each(1, 4))])
    Peers.set_quirks("alfa", Quirks { forbidden_issuer: other_issuer })
    result = run_command("books month")
    expect statuses(result).count("stamped") == 100
    expect result.stdout.count("blocked,,,alfa: refused the token for this issuer\n") == 4
  })
}

test "a 401 or a 402 blocks every issuer's documents" {
  with_books(two_customers(), () => {
    (status, reason) = each((401, "refused the token"), (402, "says that its credits are used up"))
    use_providers([realistic("alfa")])
    set_peer("alfa", :status(status))
    expect run_command("books month").stdout.count("blocked,,,alfa: {reason}\n") == 104
  })
}

test "one bad document doesn't stop a working provider, in this run or the next" {
  with_books([], () => {
    use_providers([realistic("alfa", concurrency: each(1, 4))])
    Peers.set_quirks("alfa", Quirks { delay_ms: 200, failing_folio: "Odd" })
    Peers.fail_lookups_of("Odd")
    for month in 1..=2 {
      age = 72h - 3m - (Clock.now() - samples.morning())  // The deadlines are three minutes away.
      write_file("month", as_lines([invoice("Odd", age: 72h - 2m)] + invoices("{month}", 100, age)))
      process = start_command("books month")
      wait(30s)
      expect Peers.stamped.size == 100 * month

      exit_code = process.wait_for_exit(10m) else panic("it didn't end")
      rows = statuses(CommandResult { exit_code, stdout: process.stdout() })
      expect rows.starts_with("Odd unresolved") and rows.count("stamped") == 100
    }
  })
}

test "a rate limit costs little more than the time that it asks for" {
  with_books(invoices("F", 300), () => {
    use_providers([realistic("alfa", concurrency: each(1, 4))])
    Peers.set_quirks("alfa", Quirks { delay_ms: 20, stamps_per_second: 10 })
    start = Clock.monotonic()
    expect run_command("books month").exit_code == 0
    expect 29s <= Clock.monotonic() - start < 45s
  })
}

test "a provider that only ever answers 429 runs out of patience" {
  with_books(invoices("F", 5), () => {
    use_providers([realistic("alfa")])
    Peers.set_quirks("alfa", Quirks { stamps_per_second: 0 })
    start = Clock.monotonic()
    expect run_command("books month").stdout.count("blocked,,,alfa: too many requests\n") == 5
    expect 299s <= Clock.monotonic() - start < 310s
  })
}
