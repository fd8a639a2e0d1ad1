// `stamp --record`, and the runs that follow it.
import tasks
import server/scenarios {
  CommandResult, Peers, check_all_or_nothing, run_command, set_peer, start_command, wait,
  write_file,
}
import ../documents { Document }
import ../samples { as_lines, as_stamps, credit_note, invoice, issuer, replacement, stamp }
import ./books {
  account, edited, record_lines, refused, rows_offline, run_month, stamp_line, unpaid,
  use_providers, uuid_start, with_books, with_field,
}
import ./fake_providers { Providers }

with scenarios
with Peers = Providers()

test "a new customer's stamps are recorded, refused, known and cited" {
  with_books([], () => {
    history = [
      stamp_line(credit_note("N-1", "F-1", 400), "01"),
      stamp_line(replacement("R-2", "F-2", 600), "02"),
      stamp_line(credit_note("N-2", "F-2", 100), "03"),
      stamp_line(invoice("F-1", 1160), "04", is_upper: true),
      stamp_line(invoice("F-2", 500), "05"),
    ]
    expect record_lines(history) == ["5 recorded, 0 already known"]

    january = [
      Document { ..invoice("F-1", 1160, age: 24h * 365 * 127), subtotal: 7 },
      credit_note("N-3", "F-1", 760.01),
      credit_note("N-4", "F-1", 760),
      credit_note("N-5", "F-2", 1),
      credit_note("N-6", "R-2", 500.01),
      credit_note("n-1", "F-1", 400),
      credit_note("N-2", "F-2", 100),
    ]
    expect rows_offline([as_lines(january)]) == [
      "1,{issuer},F-1,invoice,1160.00,stamped,,{uuid_start}04,stamped elsewhere",
      "2,{issuer},N-3,credit_note,760.01,rejected,,,only 760.00 remains on F-1",
      "3,{issuer},N-4,credit_note,760.00,{unpaid}",
      "4,{issuer},N-5,credit_note,1.00,rejected,,,F-2 has been replaced",
      "5,{issuer},N-6,credit_note,500.01,rejected,,,only 500.00 remains on R-2",
      "6,{issuer},n-1,credit_note,400.00,{edited}",
      "7,{issuer},N-2,credit_note,100.00,stamped,,{uuid_start}03,stamped elsewhere",
      ",{issuer},N-1,credit_note,400.00,stamped,,{uuid_start}01,stamped elsewhere",
    ]

    faulty = [
      stamp_line(invoice("F-9", 300), "09"),
      stamp_line(invoice("F-2", 501), "05"),
      stamp_line(invoice("F-4", 100), "02", is_upper: true),
      stamp_line(credit_note("N-7", "F-1", 720), "07"),
      stamp_line(credit_note("N-8", "F-1", 40.01), "08"),
      stamp_line(credit_note("N-9", "F-4", 10), "10"),
      stamp_line(invoice("F-5", 100), "11"),
      stamp_line(invoice("f-5 ", 100), "12"),
      stamp_line(Document { ..credit_note("N-10", "F-9", 10), currency: "USD" }, "13"),
      stamp_line(replacement("R-7", "R-8", 100), "14"),
      stamp_line(replacement("R-8", "R-7", 100), "15"),
    ]
    expect record_lines(faulty, exit_code: 1) == [
      "line 2: it differs from what this folder has",
      "line 3: its uuid belongs to another document",
      "line 5: only 40.00 remains on F-1",
      "line 6: F-4 isn't known to be stamped",
      "line 7: its folio is on more than one line",
      "line 8: its folio is on more than one line",
      "line 9: its receiver or currency isn't that of F-9",
      "line 10: R-8 isn't known to be stamped",
      "line 11: R-7 isn't known to be stamped",
      "nothing was recorded",
    ]

    mended = [
      stamp_line(invoice("F-1", 1160), "04"),
      stamp_line(credit_note("N-1", "F-1", 400), "01"),
      stamp_line(invoice("F-9", 300), "09"),
      stamp_line(credit_note("N-11", "F-1", 760), "16"),
    ]
    expect record_lines(mended) == ["2 recorded, 2 already known"]

    february = [invoice("F-9", 300), credit_note("N-11", "F-1", 760)]
    expect rows_offline([as_lines(february)], exit_code: 0) == [
      "1,{issuer},F-9,invoice,300.00,stamped,,{uuid_start}09,stamped elsewhere",
      "2,{issuer},N-11,credit_note,760.00,stamped,,{uuid_start}16,stamped elsewhere",
    ]
  })
}

test "records from a file with a byte order mark and CR LF obey the rules for citing" {
  with_books([], () => {
    history: List<Text> = [
      "\u{feff}{stamp_line(invoice("F-1"), "01")}",
      "",
      stamp_line(credit_note("N-1", "F-1", 60), "02"),
      stamp_line(invoice("F-2"), "03"),
    ]
    expect record_lines([history.join("\r\n")]) == ["3 recorded, 0 already known"]

    citing = as_lines([
      replacement("R-1", "F-1", 59.99),
      credit_note("N-2", "N-1", 1),
      Document { ..credit_note("N-3", "F-1", 1), currency: "USD" },
      Document { ..replacement("R-2", "F-2", 50), currency: "USD" },
    ])
    unreadable = as_lines([invoice("F-2")]).replace(`"total"`, `"memo":"x","total"`)
    expect rows_offline([citing, unreadable]) == [
      "1,{issuer},R-1,replacement,59.99,rejected,,,its total is below the 60.00 credited on F-1",
      "2,{issuer},N-2,credit_note,1.00,rejected,,,N-1 is a credit note and can't be cited",
      "3,{issuer},N-3,credit_note,1.00,rejected,,,its receiver or currency isn't that of F-1",
      "4,{issuer},R-2,replacement,50.00,{unpaid}",
      "5,,,,,rejected,,,the name at column 273 isn't allowed here",
      ",{issuer},F-2,invoice,100.00,stamped,,{uuid_start}03,stamped elsewhere",
    ]
    expect rows_offline([], exit_code: 0).is_empty()
  })
}

test "a record takes the place of a document that was tried and not stamped" {
  with_books([], () => {
    tried = [invoice("G-1", 100)]
    expect rows_offline([as_lines(tried)], credits: 1)
      == ["1,{issuer},G-1,invoice,100.00,{refused}"]

    found = [stamp_line(invoice("G-1", 120), "20")]
    expect record_lines(found) == ["1 recorded, 0 already known"]

    later = [invoice("G-1", 100), credit_note("N-1", "G-1", 120)]
    expect rows_offline([as_lines(later)], credits: 1) == [
      "1,{issuer},G-1,invoice,100.00,{edited}",
      "2,{issuer},N-1,credit_note,120.00,{refused}",
      ",{issuer},G-1,invoice,120.00,stamped,,{uuid_start}20,stamped elsewhere",
    ]
  })
}

test "a recorded invoice isn't sent, and what cites it carries its uuid" {
  with_books([invoice("A"), credit_note("N", "A", 5), replacement("R", "A", 90)], () => {
    Peers.stamp_elsewhere(invoice("A"), stamp(77))
    expect record_lines([as_stamps([(invoice("A"), 77)])]) == ["1 recorded, 0 already known"]
    expect run_month() == "A stamped, N stamped, R stamped"
    expect Peers.bodies.keys() == ["N", "R"]
  })
}

test "a stamp from a provider's website settles its doubt, and uses its credit" {
  with_books([invoice("A")], alfa: 1, beta: 0, () => {
    set_peer("alfa", :status(500))
    expect run_month() == "A unresolved"

    Peers.stamp_elsewhere(invoice("A"), stamp(77), "alfa")
    expect record_lines([as_stamps([(invoice("A"), 77)])]) == ["1 recorded, 0 already known"]
    write_file("month", as_lines([invoice("A"), invoice("B")]))
    expect run_command("books month").stdout.lines()[1..] == [
      "1,{issuer},A,invoice,100.00,stamped,alfa,{stamp(77)},",
      "2,{issuer},B,invoice,100.00,blocked,,,alfa: no credits left; beta: no credits left",
    ]
  })
}

test "an unknown field in a file of stamps is blamed on its own line" {
  with_books([], () => {
    lines = [
      stamp_line(invoice("F-1", 1160), "01"),
      stamp_line(credit_note("N-1", "F-1", 100), "02"),
      with_field(
        stamp_line(invoice("F-2", 500), "03")
          .replace("500.00", "500")
          .replace(`"currency":"MXN",`, ""),
        `"note":1`,
      ),
    ]
    expect record_lines(lines, exit_code: 1)
      == ["line 3: the name at column 142 isn't allowed here", "nothing was recorded"]
  })
}

test "recording needs the same folder as a run" {
  with_books([], () => {
    write_file(each("books/rules.json", "books/providers.json", "books/beta.token"), "")
    expect record_lines([as_stamps([(invoice("A"), 1)])], exit_code: 2).is_empty()
  })
}

// ## Failures, and commands that overlap

// Leaves A unresolved, and writes a file of stamps that settles it and adds two documents.
fn prepare_recording() {
  set_peer("alfa", :status(500))
  expect run_month() == "A unresolved"

  use_providers([account("beta", 0)])
  write_file("month", as_lines([invoice("A"), invoice("B"), credit_note("N", "A", 5)]))
  write_file("stamps", as_stamps([
    (credit_note("N", "A", 5), 3),
    (invoice("A"), 1),
    (invoice("B"), 2),
  ]))
}

test "a file is recorded whole or not at all, whatever fails" {
  set_time_limit(120s)
  with_books([invoice("A")], () => {
    prepare_recording()
    check_all_or_nothing("--record books stamps", reads: ["books month"], ignored_files: [
      "books/journal",
    ])
  })
}

test "recording exits with 2 while a run has the folder" {
  with_books([invoice("A")], () => {
    set_peer("alfa", :slow(4s))
    process = start_command("books month")
    wait(1s)
    write_file("stamps", as_stamps([(invoice("B"), 77)]))
    expect run_command("--record books stamps")
      == CommandResult { exit_code: 2, stderr: "stamp: another run is using this folder\n" }
    expect process.wait_for_exit(1m) == 0
  })
}

test "of two recordings and a run at once, just one gets what remains on an invoice" {
  set_time_limit(120s)
  with_books([credit_note("N0", "A", 60)], () => {
    Peers.stamp_elsewhere(invoice("A"), stamp(77))
    _ = record_lines([as_stamps([(invoice("A"), 77)])])
    for number in 1..=2 {
      write_file("stamps{number}", as_stamps([(credit_note("N{number}", "A", 60), 77 + number)]))
    }

    commands = ["books month", "--record books stamps1", "--record books stamps2"]
    results = simulate(only: [], () => tasks.map_index(3, which => run_command(commands[which])))
    expect results.count(result => result.exit_code == 0) == 1
    expect results.all(result => result.exit_code <= 1 or result.stderr.contains("another run"))
    expect commands.map(command => run_command(command).exit_code == 0)
      == results.map(result => result.exit_code == 0)
  })
}
