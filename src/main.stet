// stamp FOLDER DOCUMENTS
//
// Gets the documents stamped by the providers in FOLDER, and prints the register.
import cli
import client
import io
import settings
import ./accounts { Account, Accounts }
import ./batch
import ./journal
import ./ledger { Ledger }
import ./register { Row }
import ./rules { Rules }
import ./runner
import ./scheduler { Scheduler }
import ./providers

// There's no way to a provider but the calls that the runner has saved and handed out.
claim never uses network except [runner.make_call]
claim never uses providers.submit except [runner.make_call]
claim never uses runner.make_call except [runner.make_calls]
claim never uses runner.calls except [runner.hand_out, runner.make_calls]
claim never uses runner.hand_out except [runner.direct]

// Only what the journal has already recorded gets past the checks of credits and spellings.
claim never uses Ledger.restore except [Ledger.begin, journal.open]

// Gets invoices, credit notes and replacements stamped, and prints the register as CSV.
data Options {
  folder: cli.File,     // has rules.json and providers.json, and keeps the journal
  documents: cli.File,  // has a JSON document on each line
}

Options is cli.Cli { folder as "FOLDER", documents as "DOCUMENTS" }

type Failure = cannot_start(LogLine) | cut_short(LogLine)

fn read_accounts() -> List<Account> {
  settings.load(() => {
    settings.read_json<Accounts>("{cli.given<Options>().folder.path()}/providers.json").providers
  })
}

fn stamp_all(folder: Path, documents: Path) -> List<Row> {
  // The run gets the whole batch, the journal's ledger, and each provider's own promises.
  claim before Scheduler.new(items, ledger, all_limits) {
    last batch.parse returned given
      and identical(items, given.items)
      and (any journal.open returned opened { identical(ledger, opened.1) })
      and last read_accounts returned listed
      and all_limits.size == listed.size
      and every i, limits in all_limits {
        limits.name == listed[i].name
          and limits.credits == listed[i].credits
          and limits.settle == listed[i].settle_seconds
      }
  }

  listed = read_accounts() catch e { fail Failure.cannot_start("{e}") }
  clients = listed.map(account => account.client(folder) catch e {
    fail Failure.cannot_start("provider {account.name}: {e}")
  })

  user_rules = settings.json_file<Rules>("{folder}/rules.json") catch e {
    fail Failure.cannot_start("{e}")
  }

  given = batch.parse(io.read(documents), user_rules) catch e { fail Failure.cannot_start("{e}") }
  var (log, ledger) = journal.open("{folder}/journal") catch e {
    if e.cause is :busy {
      fail Failure.cannot_start("another run is using this folder")
    }

    fail Failure.cannot_start("can't open the journal: {e}")
  }

  var run = Scheduler(given.items, ledger, listed.map(account => account.limits()))
  runner.work(edit run, edit log, clients) catch e {
    fail Failure.cut_short("can't write the journal, so mend that and run this again: {e}")
  }

  register.rows(given, run, Clock.now())
}

fn run(options: Options) -> u8 {
  rows = with Http = client.new_pool(quiet: true) {
    stamp_all(options.folder.path(), options.documents.path())
  }

  io.write_stdout(register.to_csv(rows)) catch e {
    fail Failure.cut_short("the register is incomplete, so run this again: {e}")
  }

  io.print_error(register.summary(rows))
  if rows.all(row => row.status is :stamped) { 0 } else { 1 }
}

fn main() -> u8 {
  options = cli.read<Options>("stamp") catch e { return cli.report(e) }
  run(options) catch failure {
    match failure {
      :cannot_start(message) => io.report(2, "stamp: {message}")
      :cut_short(message) => io.report(3, "stamp: {message}")
    }
  }
}
