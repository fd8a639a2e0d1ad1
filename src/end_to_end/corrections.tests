// `stamp --record` with lines that correct a record, and the runs that follow it.
import tasks
import server/scenarios { Peers, check_all_or_nothing, run_command, set_peer, write_file }
import ../documents { Document }
import ../samples {
  as_lines, as_stamps, correcting, credit_note, invoice, issuer, other_issuer, stamp,
}
import ./books {
  edited, record_lines, refused, rows_offline, run_month, stamp_line, unpaid, uuid_start,
  with_books,
}
import ./fake_providers { Providers }

with scenarios
with Peers = Providers()

fn not_correcting(line: Str) -> Text { line.replace(`}`, `,"correct":false}`) }

test "mistyped invoices are corrected, and later runs and records go by that" {
  with_books([], () => {
    mistyped = [
      stamp_line(invoice("F-1", 116), "01"),
      stamp_line(invoice("F-2", 500), "02"),
      not_correcting(stamp_line(invoice("F-3", 900), "03")),
      stamp_line(credit_note("N-1", "F-1", 100), "04"),
    ]
    expect record_lines(mistyped) == ["4 recorded, 0 already known"]

    faulty = [
      not_correcting(stamp_line(invoice("F-1", 1160), "01")),
      correcting(stamp_line(Document { ..invoice("F-2", 500), currency: "USD" }, "06")),
      correcting(stamp_line(invoice("F-3", 900), "02")),
      correcting(stamp_line(credit_note("N-1", "F-1", 90), "04")),
      correcting(stamp_line(invoice("F-9", 10), "09")),
    ]
    expect record_lines(faulty, exit_code: 1) == [
      "line 1: it differs from what this folder has",
      "line 2: it differs from what this folder has",
      "line 3: its uuid belongs to another document",
      "line 4: only a recorded invoice can be corrected",
      "line 5: only a recorded invoice can be corrected",
      "nothing was recorded",
    ]

    clashing = [
      correcting(stamp_line(invoice("F-2", 500), "06")),
      stamp_line(invoice("F-4", 70), "02"),
      correcting(stamp_line(invoice("f-1", 1160), "01")),
      correcting(stamp_line(invoice("F-3", 90), "07")),
      correcting(stamp_line(invoice("F-3 ", 91), "08")),
    ]
    expect record_lines(clashing, exit_code: 1) == [
      "line 2: its uuid belongs to another document",
      "line 3: it differs from what this folder has",
      "line 4: its folio is on more than one line",
      "line 5: its folio is on more than one line",
      "nothing was recorded",
    ]

    mended: List<Text> = [
      stamp_line(credit_note("N-2", "F-1", 400), "05"),
      correcting(stamp_line(invoice("F-1", 1160), "01")),
      correcting(stamp_line(invoice("F-2", 500), "06", is_upper: true)),
      correcting(stamp_line(invoice("F-3", 90), "07")),
    ]
    expect record_lines(mended) == ["4 recorded, 0 already known"]
    expect record_lines(mended + [stamp_line(invoice("F-4", 70), "02")])
      == ["1 recorded, 4 already known"]

    month = [
      invoice("F-1", 1160),
      invoice("F-2", 500),
      invoice("F-3", 900),
      credit_note("N-3", "F-1", 660.01),
      credit_note("N-4", "F-1", 660),
    ]
    expect rows_offline([as_lines(month)]) == [
      "1,{issuer},F-1,invoice,1160.00,stamped,,{uuid_start}01,stamped elsewhere",
      "2,{issuer},F-2,invoice,500.00,stamped,,{uuid_start}06,stamped elsewhere",
      "3,{issuer},F-3,invoice,900.00,{edited}",
      "4,{issuer},N-3,credit_note,660.01,rejected,,,only 660.00 remains on F-1",
      "5,{issuer},N-4,credit_note,660.00,{unpaid}",
      ",{issuer},F-3,invoice,90.00,stamped,,{uuid_start}07,stamped elsewhere",
    ]

    original = stamp_line(invoice("F-3", 900), "03")
    expect record_lines([original], exit_code: 1)
      == ["line 1: it differs from what this folder has", "nothing was recorded"]
    expect record_lines([correcting(original), stamp_line(invoice("F-1", 1160), "01")])
      == ["1 recorded, 1 already known"]
  })
}

test "a doubt that was settled by hand can't be corrected" {
  with_books([invoice("A")], () => {
    set_peer("alfa", :status(500))
    expect run_month() == "A unresolved"
    expect record_lines([stamp_line(invoice("A"), "01")]) == ["1 recorded, 0 already known"]
    expect record_lines([correcting(stamp_line(invoice("A"), each("01", "02")))], exit_code: 1)
      == ["line 1: only a recorded invoice can be corrected", "nothing was recorded"]
  })
}

test "a total can't be corrected to less than its stamped, recorded and unresolved credit notes" {
  with_books([credit_note("N2", "A", 20)], () => {
    Peers.stamp_elsewhere(invoice("A"), stamp(77))
    _ = record_lines([as_stamps([(invoice("A"), 77), (credit_note("N1", "A", 10), 78)])])
    expect run_month() == "N2 stamped"
    set_peer("alfa", :status(500))
    write_file("month", as_lines([credit_note("N3", "A", 30)]))
    expect run_month() == "N3 unresolved"

    expect record_lines([correcting(as_stamps([(invoice("A", 59.99), 77)]))], exit_code: 1)
      == ["line 1: its total is below the 60.00 credited on A", "nothing was recorded"]
    expect record_lines([correcting(as_stamps([(invoice("A", 60), 77)]))])
      == ["1 recorded, 0 already known"]
  })
}

test "after a uuid is corrected, what was sent keeps its row, and only the new uuid goes out" {
  notes = [credit_note("N1", "A", 5), credit_note("N2", "A", 5), credit_note("N3", "A", 5)]
  with_books(notes[..1], () => {
    Peers.stamp_elsewhere(invoice("A"), stamp(77))
    _ = record_lines([as_stamps([(invoice("A"), 77)])])
    expect run_month() == "N1 stamped"
    set_peer("alfa", :status(500))
    write_file("month", as_lines(notes[..2]))
    expect run_month() == "N1 stamped, N2 unresolved"

    Peers.stamp_elsewhere(invoice("A"), stamp(78))
    _ = record_lines([correcting(as_stamps([(invoice("A"), 78)]))])
    expect run_month() == "N1 stamped, N2 unresolved"

    set_peer("alfa", :ok)
    write_file("month", as_lines(notes))
    expect run_month() == "N1 stamped, N2 rejected, N3 stamped"
  })
}

test "a credit note whose call never connected is an edit once the uuid that it cites is corrected" {
  with_books([], () => {
    history = [
      stamp_line(invoice("F-1", 1160), "01"),
      stamp_line(credit_note("N-1", "F-1", 100), "02"),
    ]
    expect record_lines(history) == ["2 recorded, 0 already known"]
    expect record_lines([correcting(stamp_line(invoice("F-1", 99.99), "01"))], exit_code: 1)
      == ["line 1: its total is below the 100.00 credited on F-1", "nothing was recorded"]

    note = credit_note("N-2", "F-1", 60)
    expect rows_offline(
      [as_lines([note, Document { ..invoice("G-1"), issuer: other_issuer }])],
      credits: 5,
    )
      == [
        "1,{issuer},N-2,credit_note,60.00,{refused}",
        "2,{other_issuer},G-1,invoice,100.00,{refused}",
      ]
    expect record_lines([correcting(stamp_line(invoice("F-1", 1160), "04"))])
      == ["1 recorded, 0 already known"]
    expect rows_offline([as_lines([note, credit_note("N-3", "F-1", 60)])])
      == ["1,{issuer},N-2,credit_note,60.00,{edited}", "2,{issuer},N-3,credit_note,60.00,{unpaid}"]
  })
}

test "a file with corrections is recorded whole or not at all, whatever fails" {
  set_time_limit(120s)
  with_books(
    [invoice("A", 1000), invoice("B"), credit_note("N", "A", 500)],
    alfa: 0,
    beta: 0,
    () => {
      _ = record_lines([as_stamps([(invoice("A"), 1), (invoice("B"), 2)])])
      corrections = correcting(as_stamps([(invoice("A", 1000), 1), (invoice("B"), 4)]))
      write_file("stamps", "{as_stamps([(credit_note("N", "A", 500), 3)])}\n{corrections}")
      check_all_or_nothing("--record books stamps", reads: ["books month"], ignored_files: [
        "books/journal",
      ])
    },
  )
}

test "of a lower total and a credit note that it has no room for, at once, just one goes through" {
  set_time_limit(120s)
  with_books([credit_note("N", "A", 60)], () => {
    Peers.stamp_elsewhere(invoice("A"), stamp(77))
    _ = record_lines([as_stamps([(invoice("A"), 77)])])
    write_file("stamps", correcting(as_stamps([(invoice("A", 50), 77)])))

    commands = ["books month", "--record books stamps"]
    results = simulate(only: [], () => tasks.map_index(2, which => run_command(commands[which])))
    expect results.count(result => result.exit_code == 0) == 1
    expect commands.map(command => run_command(command).exit_code)
      == results.map(result => min(result.exit_code, 1))
  })
}
