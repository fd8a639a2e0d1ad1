// These tests run the real main against two fake providers, on a simulated disk, network and clock.
import json
import tasks
import server/scenarios {
  CommandResult, Peers, check_all_or_nothing, run_command, set_peer, start_command, wait,
  write_file,
}
import ./documents { Document }
import ./samples {
  as_lines, as_stamps, correcting, credit_note, invoice, invoices, issuer, other_issuer,
  replacement, stamp,
}
import ./end_to_end/books {
  Listing, account, provider_list, record_lines, rows_offline, run_month, statuses, use_providers,
  with_books,
}
import ./end_to_end/fake_providers { Providers }

with scenarios
with Peers = Providers()

// ## Tests

test "each kind of document gets its status, and a second run changes nothing" {
  month = [
    credit_note("N1", "A", 60, age: 2h),
    credit_note("N2", "A", 60),
    replacement("R", "B", 90),
    invoice("A"),
    invoice("B"),
    invoice("Bad"),
    credit_note("N3", "Bad", 1),
    Document { ..invoice("Wrong"), total: 1 },
    invoice("Late", age: 73h),
  ]
  with_books(month, () => {
    first = run_command("books month")
    expect statuses(first)
      == "N1 stamped, N2 rejected, R stamped, A stamped, B stamped, Bad rejected, N3 blocked, "
        + "Wrong rejected, Late rejected"
    expect first.stderr.contains("a new empty one was created")
    expect run_command("books month")
      == CommandResult { ..first, stderr: "4 stamped, 4 rejected, 1 blocked, 0 unresolved\n" }
  })
}

test "a bad setup stops the run before anything is sent" {
  with_books([invoice("A")], () => {
    alfa = account("alfa", 9)
    ftp = alfa.url.replace("http", "ftp")
    (file, contents, complaint) = each(
      ("rules.json", `{"taxes":{}}`, "stamp_within_hours"),
      ("providers.json", provider_list([]), "at least one"),
      ("providers.json", provider_list([alfa, alfa]), "same name"),
      ("providers.json", provider_list([Listing { ..alfa, settle_seconds: 0 }]), "settle_seconds"),
      ("providers.json", provider_list([Listing { ..alfa, url: ftp }]), "provider alfa"),
      ("beta.token", "", "provider beta"),
    )
    write_file("books/{file}", contents)
    result = run_command("books month")
    expect result.exit_code == 2 and result.stderr.contains(complaint) and Peers.bodies.is_empty()
  })
}

test "credits are counted across runs, and buying more unblocks the rest" {
  month = [invoice("A"), invoice("B", age: 3h), invoice("C", age: 2h)]
  with_books(month, alfa: 1, beta: 1, () => {
    for _ in 0..2 { expect run_month() == "A blocked, B stamped, C stamped" }
    use_providers([account("alfa", 1), account("beta", 2)])
    expect run_month() == "A stamped, B stamped, C stamped"
  })
}

test "a later month's credit notes count the earlier ones" {
  with_books([invoice("A"), credit_note("N1", "A", 70)], () => {
    expect run_month() == "A stamped, N1 stamped"
    write_file("month", as_lines([credit_note("N2", "A", 30.01), credit_note("N3", "A", 30)]))
    expect run_month() == "N2 rejected, N3 stamped"
  })
}

test "slow providers are called at the same time" {
  with_books(invoices("F", 8), () => {
    for name in ["alfa", "beta"] { set_peer(name, :slow(3s)) }
    start = Clock.monotonic()
    expect run_command("books month").exit_code == 0
    expect 6s <= Clock.monotonic() - start < 9s
  })
}

// ## Exact registers, for lines as a user writes them

const new_years_eve = "2026-12-31T20:00:00-06:00"
const same_moment_in_utc = "2027-01-01T02:00:00Z"
const refused = `blocked,,,"a: not sent, because the connection failed: connection refused"`
const unpaid = "blocked,,,a: no credits left"
const repeated = "rejected,,,its folio is on more than one line"
const edited = "rejected,,,other content has already been sent under this folio"

fn chair(folio: Str, issued_at: Str = new_years_eve) -> Text {
  json.object()
    .put("kind", "invoice")
    .put("issuer", "AAA010101AAA")
    .put("folio", folio)
    .put("receiver", "XAXX010101000")
    .put("issued_at", issued_at)
    .raw_list("lines", [`{"description":"Chair","quantity":1,"unit_price":100,"taxes":["iva"]}`])
    .put("subtotal", 100)
    .put("tax", 16)
    .put("total", 116)
    .finish()
}

fn chair_row(folio: Str, ending: Str, line: Int = 1) -> Text {
  "{line},AAA010101AAA,{folio},invoice,116.00,{ending}"
}

test "an evening invoice reaches the provider with its own date" {
  with_books([], () => {
    line = as_lines([invoice("A")])
    write_file("month", line.replace("2027-03-01T08:00:00.000Z", "2027-02-28T20:00:00-06:00"))
    expect run_month() == "A stamped"
    expect Peers.bodies["A"].contains(`"issued_at":"2027-02-28T20:00:00.000-06:00"`)
  })
}

test "the offset is part of the content" {
  with_books([], () => {
    expect rows_offline([chair("F-1")], credits: 5) == [chair_row("F-1", refused)]
    expect rows_offline([chair("F-1", same_moment_in_utc)]) == [chair_row("F-1", edited)]
    expect rows_offline([chair("F-1", "2026-12-31T20:00:00.000-06:00")])
      == [chair_row("F-1", unpaid)]
  })
}

test "a document first tried in UTC matches a line with another offset" {
  with_books([], () => {
    expect rows_offline([chair("U-1", same_moment_in_utc)], credits: 5)
      == [chair_row("U-1", refused)]
    expect rows_offline([chair("U-1")]) == [chair_row("U-1", unpaid)]
  })
}

test "a stamped invoice isn't stamped again under another spelling" {
  with_books([invoice("F-1")], () => {
    expect run_month() == "F-1 stamped"
    respelled = each("F-1 ", "f-1", "\u{a0}F-1")
    write_file("month", as_lines([invoice(respelled)]))
    expect run_month() == "{respelled} rejected, F-1 stamped"
  })
}

test "another spelling of a folio that's been tried is an edit" {
  with_books([], () => {
    expect rows_offline([chair("F-1")], credits: 5) == [chair_row("F-1", refused)]
    expect rows_offline([chair("f-1 ")]) == [chair_row("f-1 ", edited)]
    expect rows_offline([chair("F-1")]) == [chair_row("F-1", unpaid)]
  })
}

test "spellings of one folio in a file are repeats" {
  with_books([], () => {
    lines = ["F-1", "f-1", "F-1 ", "F-01", "F -1"].map(folio => chair(folio))
    expect rows_offline(lines + [chair("f-1").replace("AAA", "BBB")]) == [
      chair_row("F-1", repeated),
      chair_row("f-1", repeated, line: 2),
      chair_row("F-1 ", repeated, line: 3),
      chair_row("F-01", unpaid, line: 4),
      chair_row("F -1", unpaid, line: 5),
      chair_row("f-1", unpaid, line: 6).replace("AAA", "BBB"),
    ]
    expect rows_offline([chair("F-1"), chair(" f-1") + ","])[0] == chair_row("F-1", repeated)
  })
}

test "a citation needs the exact spelling" {
  month = [invoice("F 1 "), credit_note("N", "f 1", 5), credit_note("M", "F 1 ", 5)]
  with_books(month, () => { expect run_month() == "F 1  stamped, N blocked, M stamped" })
}

test "a document with no lines, or with a tax named twice, isn't sent" {
  with_books([], () => {
    sale = `{"description":"Chair","quantity":1,"unit_price":100,"taxes":["iva"]}`
    totals = `"subtotal":100,"tax":16,"total":116`
    lines: List<Text> = [
      chair("T-1").replace(`["iva"]`, `["iva","iva"]`),
      chair("T-2").replace(`["iva"]`, `["iva","isr","isr","iva"]`),
      chair("T-3")
        .replace(sale, "{sale},{sale}")
        .replace(totals, `"subtotal":200,"tax":32,"total":232`),
      chair("E-1").replace(sale, "").replace(totals, `"subtotal":0,"tax":0,"total":0`),
      chair("E-2").replace(sale, ""),
    ]
    expect rows_offline(lines) == [
      "1,AAA010101AAA,T-1,invoice,116.00,rejected,,,a line names the tax iva twice",
      "2,AAA010101AAA,T-2,invoice,116.00,rejected,,,a line names the tax isr twice",
      "3,AAA010101AAA,T-3,invoice,232.00,blocked,,,a: no credits left",
      "4,AAA010101AAA,E-1,invoice,0.00,rejected,,,it has no lines",
      "5,AAA010101AAA,E-2,invoice,116.00,rejected,,,it has no lines",
    ]
  })
}

fn untaxed_chair(folio: Str) -> Text {
  chair(folio).replace(`,"taxes":["iva"]`, "").replace(`"tax":16,"total":116`, `"total":100`)
}

fn with_field(line: Str, field: Str) -> Text { "{line.trim_suffix(`}`)},{field}\}" }

test "an unknown field isn't blamed on line 1" {
  with_books([], () => {
    lines = ["F-1", "F-2", "F-3"].map(folio => untaxed_chair(folio))
    expect rows_offline([lines[0], lines[1], with_field(lines[2], `"note":1`)]) == [
      "1,{issuer},F-1,invoice,100.00,{unpaid}",
      "2,{issuer},F-2,invoice,100.00,{unpaid}",
      "3,,,,,rejected,,,the name at column 215 isn't allowed here",
    ]

    discounted = lines[2].replace(`}]`, `,"discount":5}]`)
    expect rows_offline([with_field(lines[0], `"memo":"x"`), lines[1], "", discounted]) == [
      "1,,,,,rejected,,,the name at column 215 isn't allowed here",
      "2,{issuer},F-2,invoice,100.00,{unpaid}",
      `4,,,,,rejected,,,"""lines[0]"": the name at column 186 isn't allowed here"`,
    ]
  })
}

// ## Recording stamps made elsewhere

const uuid_start = "abcdef00-0000-4000-8000-0000000000"

fn stamp_line(document: Document, uuid_end: Str, is_upper: Bool = false) -> Text {
  written = "{uuid_start}{uuid_end}"
  as_stamps([(document, 0)])
    .replace("{stamp(0)}", if is_upper { written.upper_ascii() } else { written })
}

test "a new customer's stamps are recorded, refused, known and cited" {
  with_books([], () => {
    history = [
      stamp_line(credit_note("N-1", "F-1", 400), "01"),
      stamp_line(replacement("R-2", "F-2", 600), "02"),
      stamp_line(credit_note("N-2", "F-2", 100), "03"),
      stamp_line(invoice("F-1", 1160), "04", is_upper: true),
      stamp_line(invoice("F-2", 500), "05"),
    ]
    expect record_lines(history) == ["5 recorded, 0 already known"]

    january = [
      Document { ..invoice("F-1", 1160, age: 24h * 365 * 127), subtotal: 7 },
      credit_note("N-3", "F-1", 760.01),
      credit_note("N-4", "F-1", 760),
      credit_note("N-5", "F-2", 1),
      credit_note("N-6", "R-2", 500.01),
      credit_note("n-1", "F-1", 400),
      credit_note("N-2", "F-2", 100),
    ]
    expect rows_offline([as_lines(january)]) == [
      "1,{issuer},F-1,invoice,1160.00,stamped,,{uuid_start}04,stamped elsewhere",
      "2,{issuer},N-3,credit_note,760.01,rejected,,,only 760.00 remains on F-1",
      "3,{issuer},N-4,credit_note,760.00,{unpaid}",
      "4,{issuer},N-5,credit_note,1.00,rejected,,,F-2 has been replaced",
      "5,{issuer},N-6,credit_note,500.01,rejected,,,only 500.00 remains on R-2",
      "6,{issuer},n-1,credit_note,400.00,{edited}",
      "7,{issuer},N-2,credit_note,100.00,stamped,,{uuid_start}03,stamped elsewhere",
      ",{issuer},N-1,credit_note,400.00,stamped,,{uuid_start}01,stamped elsewhere",
    ]

    faulty = [
      stamp_line(invoice("F-9", 300), "09"),
      stamp_line(invoice("F-2", 501), "05"),
      stamp_line(invoice("F-4", 100), "02", is_upper: true),
      stamp_line(credit_note("N-7", "F-1", 720), "07"),
      stamp_line(credit_note("N-8", "F-1", 40.01), "08"),
      stamp_line(credit_note("N-9", "F-4", 10), "10"),
      stamp_line(invoice("F-5", 100), "11"),
      stamp_line(invoice("f-5 ", 100), "12"),
      stamp_line(Document { ..credit_note("N-10", "F-9", 10), currency: "USD" }, "13"),
      stamp_line(replacement("R-7", "R-8", 100), "14"),
      stamp_line(replacement("R-8", "R-7", 100), "15"),
    ]
    expect record_lines(faulty, exit_code: 1) == [
      "line 2: it differs from what this folder has",
      "line 3: its uuid belongs to another document",
      "line 5: only 40.00 remains on F-1",
      "line 6: F-4 isn't known to be stamped",
      "line 7: its folio is on more than one line",
      "line 8: its folio is on more than one line",
      "line 9: its receiver or currency isn't that of F-9",
      "line 10: R-8 isn't known to be stamped",
      "line 11: R-7 isn't known to be stamped",
      "nothing was recorded",
    ]

    mended = [
      stamp_line(invoice("F-1", 1160), "04"),
      stamp_line(credit_note("N-1", "F-1", 400), "01"),
      stamp_line(invoice("F-9", 300), "09"),
      stamp_line(credit_note("N-11", "F-1", 760), "16"),
    ]
    expect record_lines(mended) == ["2 recorded, 2 already known"]

    february = [invoice("F-9", 300), credit_note("N-11", "F-1", 760)]
    expect rows_offline([as_lines(february)], exit_code: 0) == [
      "1,{issuer},F-9,invoice,300.00,stamped,,{uuid_start}09,stamped elsewhere",
      "2,{issuer},N-11,credit_note,760.00,stamped,,{uuid_start}16,stamped elsewhere",
    ]
  })
}

test "a record takes the place of a document that was tried and not stamped" {
  with_books([], () => {
    tried = [invoice("G-1", 100)]
    expect rows_offline([as_lines(tried)], credits: 1)
      == ["1,{issuer},G-1,invoice,100.00,{refused}"]

    found = [stamp_line(invoice("G-1", 120), "20")]
    expect record_lines(found) == ["1 recorded, 0 already known"]

    later = [invoice("G-1", 100), credit_note("N-1", "G-1", 120)]
    expect rows_offline([as_lines(later)], credits: 1) == [
      "1,{issuer},G-1,invoice,100.00,{edited}",
      "2,{issuer},N-1,credit_note,120.00,{refused}",
      ",{issuer},G-1,invoice,120.00,stamped,,{uuid_start}20,stamped elsewhere",
    ]
  })
}

test "a recorded invoice isn't sent, and what cites it carries its uuid" {
  with_books([invoice("A"), credit_note("N", "A", 5), replacement("R", "A", 90)], () => {
    Peers.stamp_elsewhere(invoice("A"), stamp(77))
    expect record_lines([as_stamps([(invoice("A"), 77)])]) == ["1 recorded, 0 already known"]
    expect run_month() == "A stamped, N stamped, R stamped"
    expect Peers.bodies.keys() == ["N", "R"]
  })
}

test "a stamp from a provider's website settles its doubt, and uses its credit" {
  with_books([invoice("A")], alfa: 1, beta: 0, () => {
    set_peer("alfa", :status(500))
    expect run_month() == "A unresolved"

    Peers.stamp_elsewhere(invoice("A"), stamp(77), "alfa")
    expect record_lines([as_stamps([(invoice("A"), 77)])]) == ["1 recorded, 0 already known"]
    write_file("month", as_lines([invoice("A"), invoice("B")]))
    expect run_command("books month").stdout.lines()[1..] == [
      "1,{issuer},A,invoice,100.00,stamped,alfa,{stamp(77)},",
      "2,{issuer},B,invoice,100.00,blocked,,,alfa: no credits left; beta: no credits left",
    ]
  })
}

test "an unknown field in a file of stamps is blamed on its own line" {
  with_books([], () => {
    lines = [
      stamp_line(invoice("F-1", 1160), "01"),
      stamp_line(credit_note("N-1", "F-1", 100), "02"),
      with_field(
        stamp_line(invoice("F-2", 500), "03")
          .replace("500.00", "500")
          .replace(`"currency":"MXN",`, ""),
        `"note":1`,
      ),
    ]
    expect record_lines(lines, exit_code: 1)
      == ["line 3: the name at column 142 isn't allowed here", "nothing was recorded"]
  })
}

test "recording needs the same folder as a run" {
  with_books([], () => {
    write_file(each("books/rules.json", "books/providers.json", "books/beta.token"), "")
    expect record_lines([as_stamps([(invoice("A"), 1)])], exit_code: 2).is_empty()
  })
}

// Leaves A unresolved, and writes a file of stamps that settles it and adds two documents.
fn prepare_recording() {
  set_peer("alfa", :status(500))
  expect run_month() == "A unresolved"

  use_providers([account("beta", 0)])
  write_file("month", as_lines([invoice("A"), invoice("B"), credit_note("N", "A", 5)]))
  write_file("stamps", as_stamps([
    (credit_note("N", "A", 5), 3),
    (invoice("A"), 1),
    (invoice("B"), 2),
  ]))
}

test "a file is recorded whole or not at all, whatever fails" {
  set_time_limit(120s)
  with_books([invoice("A")], () => {
    prepare_recording()
    check_all_or_nothing("--record books stamps", reads: ["books month"], ignored_files: [
      "books/journal",
    ])
  })
}

test "recording exits with 2 while a run has the folder" {
  with_books([invoice("A")], () => {
    set_peer("alfa", :slow(4s))
    process = start_command("books month")
    wait(1s)
    write_file("stamps", as_stamps([(invoice("B"), 77)]))
    expect run_command("--record books stamps")
      == CommandResult { exit_code: 2, stderr: "stamp: another run is using this folder\n" }
    expect process.wait_for_exit(1m) == 0
  })
}

test "of two recordings and a run at once, just one gets what remains on an invoice" {
  set_time_limit(120s)
  with_books([credit_note("N0", "A", 60)], () => {
    Peers.stamp_elsewhere(invoice("A"), stamp(77))
    _ = record_lines([as_stamps([(invoice("A"), 77)])])
    for number in 1..=2 {
      write_file("stamps{number}", as_stamps([(credit_note("N{number}", "A", 60), 77 + number)]))
    }

    commands = ["books month", "--record books stamps1", "--record books stamps2"]
    results = simulate(only: [], () => tasks.map_index(3, which => run_command(commands[which])))
    expect results.count(result => result.exit_code == 0) == 1
    expect results.all(result => result.exit_code <= 1 or result.stderr.contains("another run"))
    expect commands.map(command => run_command(command).exit_code == 0)
      == results.map(result => result.exit_code == 0)
  })
}

// ## Correcting a record

fn not_correcting(line: Str) -> Text { line.replace(`}`, `,"correct":false}`) }

test "mistyped invoices are corrected, and later runs and records go by that" {
  with_books([], () => {
    mistyped = [
      stamp_line(invoice("F-1", 116), "01"),
      stamp_line(invoice("F-2", 500), "02"),
      not_correcting(stamp_line(invoice("F-3", 900), "03")),
      stamp_line(credit_note("N-1", "F-1", 100), "04"),
    ]
    expect record_lines(mistyped) == ["4 recorded, 0 already known"]

    faulty = [
      not_correcting(stamp_line(invoice("F-1", 1160), "01")),
      correcting(stamp_line(Document { ..invoice("F-2", 500), currency: "USD" }, "06")),
      correcting(stamp_line(invoice("F-3", 900), "02")),
      correcting(stamp_line(credit_note("N-1", "F-1", 90), "04")),
      correcting(stamp_line(invoice("F-9", 10), "09")),
    ]
    expect record_lines(faulty, exit_code: 1) == [
      "line 1: it differs from what this folder has",
      "line 2: it differs from what this folder has",
      "line 3: its uuid belongs to another document",
      "line 4: only a recorded invoice can be corrected",
      "line 5: only a recorded invoice can be corrected",
      "nothing was recorded",
    ]

    clashing = [
      correcting(stamp_line(invoice("F-2", 500), "06")),
      stamp_line(invoice("F-4", 70), "02"),
      correcting(stamp_line(invoice("f-1", 1160), "01")),
      correcting(stamp_line(invoice("F-3", 90), "07")),
      correcting(stamp_line(invoice("F-3 ", 91), "08")),
    ]
    expect record_lines(clashing, exit_code: 1) == [
      "line 2: its uuid belongs to another document",
      "line 3: it differs from what this folder has",
      "line 4: its folio is on more than one line",
      "line 5: its folio is on more than one line",
      "nothing was recorded",
    ]

    mended: List<Text> = [
      stamp_line(credit_note("N-2", "F-1", 400), "05"),
      correcting(stamp_line(invoice("F-1", 1160), "01")),
      correcting(stamp_line(invoice("F-2", 500), "06", is_upper: true)),
      correcting(stamp_line(invoice("F-3", 90), "07")),
    ]
    expect record_lines(mended) == ["4 recorded, 0 already known"]
    expect record_lines(mended + [stamp_line(invoice("F-4", 70), "02")])
      == ["1 recorded, 4 already known"]

    month = [
      invoice("F-1", 1160),
      invoice("F-2", 500),
      invoice("F-3", 900),
      credit_note("N-3", "F-1", 660.01),
      credit_note("N-4", "F-1", 660),
    ]
    expect rows_offline([as_lines(month)]) == [
      "1,{issuer},F-1,invoice,1160.00,stamped,,{uuid_start}01,stamped elsewhere",
      "2,{issuer},F-2,invoice,500.00,stamped,,{uuid_start}06,stamped elsewhere",
      "3,{issuer},F-3,invoice,900.00,{edited}",
      "4,{issuer},N-3,credit_note,660.01,rejected,,,only 660.00 remains on F-1",
      "5,{issuer},N-4,credit_note,660.00,{unpaid}",
      ",{issuer},F-3,invoice,90.00,stamped,,{uuid_start}07,stamped elsewhere",
    ]

    original = stamp_line(invoice("F-3", 900), "03")
    expect record_lines([original], exit_code: 1)
      == ["line 1: it differs from what this folder has", "nothing was recorded"]
    expect record_lines([correcting(original), stamp_line(invoice("F-1", 1160), "01")])
      == ["1 recorded, 1 already known"]
  })
}

test "a doubt that was settled by hand can't be corrected" {
  with_books([invoice("A")], () => {
    set_peer("alfa", :status(500))
    expect run_month() == "A unresolved"
    expect record_lines([stamp_line(invoice("A"), "01")]) == ["1 recorded, 0 already known"]
    expect record_lines([correcting(stamp_line(invoice("A"), each("01", "02")))], exit_code: 1)
      == ["line 1: only a recorded invoice can be corrected", "nothing was recorded"]
  })
}

test "a total can't be corrected to less than its stamped, recorded and unresolved credit notes" {
  with_books([credit_note("N2", "A", 20)], () => {
    Peers.stamp_elsewhere(invoice("A"), stamp(77))
    _ = record_lines([as_stamps([(invoice("A"), 77), (credit_note("N1", "A", 10), 78)])])
    expect run_month() == "N2 stamped"
    set_peer("alfa", :status(500))
    write_file("month", as_lines([credit_note("N3", "A", 30)]))
    expect run_month() == "N3 unresolved"

    expect record_lines([correcting(as_stamps([(invoice("A", 59.99), 77)]))], exit_code: 1)
      == ["line 1: its total is below the 60.00 credited on A", "nothing was recorded"]
    expect record_lines([correcting(as_stamps([(invoice("A", 60), 77)]))])
      == ["1 recorded, 0 already known"]
  })
}

test "after a uuid is corrected, what was sent keeps its row, and only the new uuid goes out" {
  notes = [credit_note("N1", "A", 5), credit_note("N2", "A", 5), credit_note("N3", "A", 5)]
  with_books(notes[..1], () => {
    Peers.stamp_elsewhere(invoice("A"), stamp(77))
    _ = record_lines([as_stamps([(invoice("A"), 77)])])
    expect run_month() == "N1 stamped"
    set_peer("alfa", :status(500))
    write_file("month", as_lines(notes[..2]))
    expect run_month() == "N1 stamped, N2 unresolved"

    Peers.stamp_elsewhere(invoice("A"), stamp(78))
    _ = record_lines([correcting(as_stamps([(invoice("A"), 78)]))])
    expect run_month() == "N1 stamped, N2 unresolved"

    set_peer("alfa", :ok)
    write_file("month", as_lines(notes))
    expect run_month() == "N1 stamped, N2 rejected, N3 stamped"
  })
}

test "a credit note whose call never connected is an edit once the uuid that it cites is corrected" {
  with_books([], () => {
    history = [
      stamp_line(invoice("F-1", 1160), "01"),
      stamp_line(credit_note("N-1", "F-1", 100), "02"),
    ]
    expect record_lines(history) == ["2 recorded, 0 already known"]
    expect record_lines([correcting(stamp_line(invoice("F-1", 99.99), "01"))], exit_code: 1)
      == ["line 1: its total is below the 100.00 credited on F-1", "nothing was recorded"]

    note = credit_note("N-2", "F-1", 60)
    expect rows_offline(
      [as_lines([note, Document { ..invoice("G-1"), issuer: other_issuer }])],
      credits: 5,
    )
      == [
        "1,{issuer},N-2,credit_note,60.00,{refused}",
        "2,{other_issuer},G-1,invoice,100.00,{refused}",
      ]
    expect record_lines([correcting(stamp_line(invoice("F-1", 1160), "04"))])
      == ["1 recorded, 0 already known"]
    expect rows_offline([as_lines([note, credit_note("N-3", "F-1", 60)])])
      == ["1,{issuer},N-2,credit_note,60.00,{edited}", "2,{issuer},N-3,credit_note,60.00,{unpaid}"]
  })
}

test "a file with corrections is recorded whole or not at all, whatever fails" {
  set_time_limit(120s)
  with_books(
    [invoice("A", 1000), invoice("B"), credit_note("N", "A", 500)],
    alfa: 0,
    beta: 0,
    () => {
      _ = record_lines([as_stamps([(invoice("A"), 1), (invoice("B"), 2)])])
      corrections = correcting(as_stamps([(invoice("A", 1000), 1), (invoice("B"), 4)]))
      write_file("stamps", "{as_stamps([(credit_note("N", "A", 500), 3)])}\n{corrections}")
      check_all_or_nothing("--record books stamps", reads: ["books month"], ignored_files: [
        "books/journal",
      ])
    },
  )
}

test "of a lower total and a credit note that it has no room for, at once, just one goes through" {
  set_time_limit(120s)
  with_books([credit_note("N", "A", 60)], () => {
    Peers.stamp_elsewhere(invoice("A"), stamp(77))
    _ = record_lines([as_stamps([(invoice("A"), 77)])])
    write_file("stamps", correcting(as_stamps([(invoice("A", 50), 77)])))

    commands = ["books month", "--record books stamps"]
    results = simulate(only: [], () => tasks.map_index(2, which => run_command(commands[which])))
    expect results.count(result => result.exit_code == 0) == 1
    expect commands.map(command => run_command(command).exit_code)
      == results.map(result => min(result.exit_code, 1))
  })
}
