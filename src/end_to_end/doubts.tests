// Submissions whose fate isn't known, and runs that are interrupted or overlap.
import tasks
import server/scenarios {
  CommandResult, Peers, move_clock, run_command, set_disk_fault, set_peer, start_command, wait,
  write_file,
}
import ../documents { Document }
import ../samples { Drafts, as_lines, credit_note, drafted_month, invoice }
import ./books { run_month, statuses, with_books }
import ./fake_providers { Providers }

with scenarios
with Peers = Providers()

// ## Doubts

test "a document goes elsewhere once its provider is known not to have stamped it" {
  with_books([invoice("A")], () => {
    set_peer("alfa", each(:down, :status(401), :status(402), :status(403), :status(429)))
    expect run_month() == "A stamped" and Peers.stamped["A"].provider == "beta"
  })
}

test "a submission in doubt stays with its provider, and holds what cites it" {
  with_books([invoice("A"), credit_note("N", "A", 5)], () => {
    set_peer("alfa", each(:stall, :drop, :status(500), :status(404), :late(19s)))
    expect run_month() == "A unresolved, N blocked"
    set_peer("alfa", :ok)
    expect run_month() == "A stamped, N stamped"
  })
}

test "a doubt from last month that turns out unstamped gets a row" {
  with_books([invoice("J")], () => {
    set_peer("alfa", :status(500))
    expect run_month() == "J unresolved"

    set_peer("alfa", :ok)
    write_file("month", as_lines([invoice("F")]))
    february = run_command("books month")
    expect statuses(february) == "F stamped, J blocked" and february.exit_code == 1
    expect february.stdout.lines()[2]
      == `,AAA010101AAA,J,invoice,100.00,blocked,,,"it wasn't stamped, and isn't in this file"`

    write_file("month", as_lines([invoice("J")]))
    expect run_month() == "J stamped"
  })
}

test "a stamp that's made late is found, even if the clock is set ahead" {
  with_books([invoice("A")], () => {
    set_peer("alfa", :late(19s))
    process = start_command("books month")
    wait(500ms)
    set_peer("alfa", :ok)
    move_clock(1h)
    expect process.wait_for_exit(1m) == 0 and Peers.stamped["A"].provider == "alfa"
  })
}

test "any month comes to rest after flaky providers recover" (drafts: Drafts) {
  month = drafted_month(drafts)
  with_books(month, alfa: 3, () => {
    for name in ["alfa", "beta"] { set_peer(name, :flaky(40), optional: true) }
    _ = run_month()
    for name in ["alfa", "beta"] { set_peer(name, :ok) }

    for position, row in run_month().split_text(", ").list() {
      match month[position].cites {
        none => expect row.ends_with("stamped")
        some(cited) if Peers.stamped.has(cited) =>
          expect row.ends_with("stamped") or row.ends_with("rejected")
        some(_) => expect row.ends_with("blocked")
      }
    }
  })
}

// ## Interrupted and overlapping runs

test "nothing is sent once the journal can't be written" {
  with_books([invoice("A"), credit_note("N", "A", 5)], () => {
    set_peer("alfa", :slow(2s))
    process = start_command("books month")
    wait(1s)
    set_disk_fault(:error)
    expect process.wait_for_exit(1m) == 3 and not Peers.bodies.has("N")

    set_disk_fault(:ok)
    expect run_month() == "A stamped, N stamped"
  })
}

test "a signal lets the calls under way finish, and a second doesn't" {
  with_books([invoice("A"), credit_note("N", "A", 5)], () => {
    (signals, expected) = each((1, "A stamped, N blocked"), (2, "A unresolved, N blocked"))
    set_peer("alfa", :slow(4s))
    process = start_command("books month")
    for _ in 0..signals {
      wait(1s)
      process.signal(:int)
    }

    exit_code = process.wait_for_exit(1m) else panic("it didn't stop")
    expect statuses(CommandResult { exit_code, stdout: process.stdout() }) == expected
    expect run_month() == "A stamped, N stamped"
  })
}

fn contested_month() -> List<Document> {
  [invoice("A"), invoice("B"), credit_note("N1", "A", 60), credit_note("N2", "A", 60)]
}

fn expect_contest_ends_well() {
  expect run_month() == "A stamped, B stamped, N1 stamped, N2 rejected"
  wait(1m)  // A call that's still on its way would now reach the fake.
  expect Peers.stamped.size == 3
}

test "whatever fails, each document is stamped once" {
  set_time_limit(120s)
  with_books(contested_month(), alfa: 1, beta: 2, () => {
    _ = simulate(() => run_command("books month"))
    expect_contest_ends_well()
  })
}

test "two people can start a run at once, against flaky providers" {
  set_time_limit(120s)
  with_books(contested_month(), alfa: 2, beta: 2, () => {
    for name in ["alfa", "beta"] { set_peer(name, :flaky(40), optional: true) }
    results = simulate(only: [], () => tasks.map_index(2, _ => run_command("books month")))
    for result in results {
      if result.exit_code == 2 {
        expect result.stderr.contains("another run")
      } else {
        _ = statuses(result)
      }
    }

    for name in ["alfa", "beta"] { set_peer(name, :ok) }
    expect_contest_ends_well()
  })
}
