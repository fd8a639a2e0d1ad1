// stamp FOLDER DOCUMENTS
// stamp --record FOLDER STAMPS
//
// Gets the documents stamped by the providers in FOLDER, and prints the register. Or records stamps
// that were made elsewhere.
import cli
import client
import io
import settings
import web
import ./accounts { Account, Accounts }
import ./batch
import ./journal { Journal }
import ./ledger { Ledger }
import ./recording { Decision }
import ./register { Row }
import ./rules { Rules }
import ./runner
import ./scheduler { Scheduler }
import ./stamps
import ./providers

// There's no way to a provider but the calls that the runner has saved and handed out.
claim never uses network except [runner.make_call]
claim never uses providers.submit except [runner.make_call]
claim never uses runner.make_call except [runner.make_calls]
claim never uses runner.calls except [runner.hand_out, runner.make_calls]
claim never uses runner.hand_out except [runner.direct]

// Only what the journal has already recorded gets past the checks of credits and spellings.
claim never uses Ledger.restore except [Ledger.begin, journal.open]

// A run can't put a record in place of a document that it has tried, or correct one.
claim never uses Ledger.record except [recording.decide, journal.open]
claim never uses Ledger.correct except [recording.decide, journal.open]
claim never uses recording.decide except [record_all]

// Gets invoices, credit notes and replacements stamped, and prints the register as CSV.
data Options {
  folder: cli.File,     // has rules.json and providers.json, and keeps the journal
  documents: cli.File,  // has a JSON document on each line, or with --record a stamp
  record: Bool,         // record stamps that were made elsewhere, and call no provider
}

Options is cli.Cli { folder as "FOLDER", documents as "DOCUMENTS" }

type Failure = cannot_start(LogLine) | cut_short(LogLine)

fn read_accounts() -> List<Account> {
  settings.load(() => {
    settings.read_json<Accounts>("{cli.given<Options>().folder.path()}/providers.json").providers
  })
}

fn read_setup(folder: Path) -> (List<Account>, List<web.Client>, Rules) {
  claim if succeeds {
    every api in result.1 { api.retry is none }
  }

  listed = read_accounts() catch e { fail Failure.cannot_start("{e}") }
  clients = listed.map(account => account.client(folder) catch e {
    fail Failure.cannot_start("provider {account.name}: {e}")
  })

  user_rules = settings.json_file<Rules>("{folder}/rules.json") catch e {
    fail Failure.cannot_start("{e}")
  }

  (listed, clients, user_rules)
}

fn open_journal(folder: Path) -> (Journal, Ledger) {
  journal.open("{folder}/journal") catch e {
    if e.cause is :busy {
      fail Failure.cannot_start("another run is using this folder")
    }

    fail Failure.cannot_start("can't open the journal: {e}")
  }
}

fn stamp_all(folder: Path, documents: Path) -> List<Row> {
  // The run gets the whole batch, the journal's ledger, and each provider's own promises.
  claim before Scheduler.new(items, ledger, all_limits) {
    last batch.parse returned given
      and identical(items, given.items)
      and (any journal.open returned opened { identical(ledger, opened.1) })
      and last read_accounts returned listed
      and all_limits.size == listed.size
      and every i, limits in all_limits {
        limits.name == listed[i].name
          and limits.credits == listed[i].credits
          and limits.settle == listed[i].settle_seconds
      }
  }

  (listed, clients, user_rules) = read_setup(folder)
  given = batch.parse(io.read(documents), user_rules) catch e { fail Failure.cannot_start("{e}") }
  var (log, ledger) = open_journal(folder)

  var run = Scheduler(given.items, ledger, listed.map(account => account.limits()))
  runner.work(edit run, edit log, clients) catch e {
    fail Failure.cut_short("can't write the journal, so mend that and run this again: {e}")
  }

  register.rows(given, run, Clock.now())
}

fn run(options: Options) -> u8 {
  rows = with Http = client.new_pool(quiet: true) {
    stamp_all(options.folder.path(), options.documents.path())
  }

  io.write_stdout(register.to_csv(rows)) catch e {
    fail Failure.cut_short("the register is incomplete, so run this again: {e}")
  }

  io.print_error(register.summary(rows))
  if rows.all(row => row.status is :stamped) { 0 } else { 1 }
}

fn record_all(folder: Path, file: Path) -> Decision {
  claim never uses network

  // The whole file is judged, and is saved in one piece or not at all.
  claim before recording.decide(judged, _) {
    last stamps.parse returned parsed and identical(judged, parsed)
  }

  claim Journal.save.calls.size <= 1
  claim before Journal.save(_, events) {
    last recording.decide returned :accepted(decided, _) and events == decided
  }

  claim if succeeds and result is :accepted(events, _) { Journal.save(_, events) returned _ }

  _ = read_setup(folder)  // A mistyped folder mustn't start an empty journal.
  given = stamps.parse(io.read(file)) catch e { fail Failure.cannot_start("{e}") }
  var (log, ledger) = open_journal(folder)

  decision = recording.decide(given, edit ledger)
  if decision is :accepted(events, _) {
    log.save(events) catch e {
      fail Failure.cut_short("can't write the journal, so mend that and run this again: {e}")
    }
  }

  decision
}

fn record(options: Options) -> u8 {
  decision = record_all(options.folder.path(), options.documents.path())
  io.write_stdout(decision.report()) catch e {
    fail Failure.cut_short("the report is incomplete, so run this again: {e}")
  }

  if decision is :accepted(_, _) { 0 } else { 1 }
}

fn main() -> u8 {
  options = cli.read<Options>("stamp") catch e { return cli.report(e) }
  (if options.record { record(options) } else { run(options) }) catch failure {
    match failure {
      :cannot_start(message) => io.report(2, "stamp: {message}")
      :cut_short(message) => io.report(3, "stamp: {message}")
    }
  }
}
