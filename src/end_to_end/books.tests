// The tests in this folder run the real main against fake providers, on a simulated disk, network
// and clock. This sets up the folder books/ for them, and runs the commands.
import csv
import json { Json }
import server/scenarios {
  CommandResult, Peers, peer_address, run_command, set_peer, set_peer_deadline, write_file,
}
import ../documents { Document }
import ../main
import ../register { Row }
import ../samples { as_lines, as_stamps, stamp }
import ./fake_providers { Providers }

with scenarios
with Peers = Providers()

// ## The folder

// A provider as providers.json lists it. A field that's none is left out, and gets its default.
pub data Listing {
  name: Text,
  url: Text,
  token_file: Text?,
  credits: Int,
  concurrency: Int?,
  timeout_seconds: Int?,
  settle_seconds: Int,
  patience_seconds: Int?,
}

data Listings is Json { providers: List<Listing> }

pub fn account(name: Str, credits: Int) -> Listing {
  Listing {
    name,
    url: peer_address(name),
    token_file: "{name}.token",
    credits,
    concurrency: 2,
    timeout_seconds: 5,
    settle_seconds: 20,
    patience_seconds: 60,
  }
}

// Returns the text of providers.json, and has the fakes hold each account to its credits.
pub fn provider_list(all: [Listing]) -> Text {
  for listed in all { Peers.sell(listed.name, listed.credits) }
  json.encode(Listings { providers: all })
}

pub fn use_providers(all: [Listing]) { write_file("books/providers.json", provider_list(all)) }

// Plays a story with the documents in the file `month`, and with two providers that have these
// credits.
pub fn with_books(month: [Document], alfa: Int = 99, beta: Int = 99, story: fn()) {
  listed = provider_list([account("alfa", alfa), account("beta", beta)])
  lines = as_lines(month)
  for name in ["alfa", "beta"] { set_peer_deadline(name, 20s) }
  scenarios.run(
    main.main,
    autostart: false,
    files: [
      ("books/rules.json", `{"stamp_within_hours":72,"taxes":{}}`),
      ("books/providers.json", listed),
      ("books/alfa.token", "token-of-alfa\n"),
      ("books/beta.token", "token-of-beta\n"),
      ("month", lines),
    ],
    story,
  )
}

// ## The commands

// Checks the register against what the providers did, and returns each row's folio and status.
pub fn statuses(result: CommandResult) -> Text {
  rows = csv.decode<Row>(result.stdout, ',') catch _ { panic("the register can't be read") }
  for row in rows {
    if row.status is :stamped { expect Peers.stamped[row.folio].uuid == row.uuid }
    if Peers.stamped.get(row.folio) is some(done) {
      expect rows.any(other => {
        other.folio == row.folio
          and other.provider == done.provider
          and other.status is :stamped | :unresolved
      })
    }
  }

  expect result.exit_code == if rows.all(row => row.status is :stamped) { 0 } else { 1 }
  rows.map(row => "{row.folio} {row.status.name}").join(", ")
}

pub fn run_month() -> Text { statuses(run_command("books month")) }

// How rows of `rows_offline` end.
pub const refused = `blocked,,,"a: not sent, because the connection failed: connection refused"`
pub const unpaid = "blocked,,,a: no credits left"
pub const edited = "rejected,,,other content has already been sent under this folio"

// Runs these lines against one provider that can't be reached, and returns the register's rows.
// `more_rules` is a field or two for rules.json.
pub fn rows_offline(
  lines: [Text],
  credits: Int = 0,
  exit_code: Int = 1,
  more_rules: Str? = none,
) -> List<Text> {
  rules =
    `{"stamp_within_hours":876000,"taxes":{"iva":{"rate":0.16},"isr":{"rate":0.1,"withheld":true}}}`
  write_file("books/rules.json", more_rules.map(fields => with_field(rules, fields)) else rules)
  offline = Listing {
    ..account("alfa", credits),
    name: "a",
    token_file: none,
    concurrency: none,
    timeout_seconds: 1,
    settle_seconds: 1,
    patience_seconds: 1,
  }

  use_providers([offline])
  write_file("month", lines.join("\n"))
  if credits > 0 { set_peer("alfa", :down) }

  result = run_command("books month")
  expect result.exit_code == exit_code
  result.stdout.lines()[1..].map(row => "{row}")
}

// Records these lines, and returns those that it prints.
pub fn record_lines(lines: [Text], exit_code: Int = 0) -> List<Text> {
  write_file("stamps", lines.join("\n"))
  result = run_command("--record books stamps")
  expect result.exit_code == exit_code
  result.stdout.lines().map(line => "{line}")
}

// ## Lines for their files

pub const uuid_start = "abcdef00-0000-4000-8000-0000000000"

pub fn stamp_line(document: Document, uuid_end: Str, is_upper: Bool = false) -> Text {
  written = "{uuid_start}{uuid_end}"
  as_stamps([(document, 0)])
    .replace("{stamp(0)}", if is_upper { written.upper_ascii() } else { written })
}

pub fn with_field(line: Str, field: Str) -> Text { "{line.trim_suffix(`}`)},{field}\}" }
