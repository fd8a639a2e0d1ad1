// These tests run the real main against two fake providers, on a simulated disk, network and clock.
import csv
import json { Json }
import uuid { Uuid }
import server/scenarios {
  CommandResult, FakeResponse, PeerRequest, Peers, peer_address, run_command, set_peer_deadline,
  write_file,
}
import ./documents { Document }
import ./samples { as_lines, credit_note, invoice, replacement, stamp }

with scenarios

// ## The fake providers, which check the rules at every call

data Submission is Json { document: Document, cited_uuid: Uuid? }
data Stamped { document: Document, provider: Text, uuid: Uuid }

shared type Providers {
  credits: Map<Text, Int> = Map(),
  bodies: Map<Text, Text> = Map(),
  stamped: Map<Text, Stamped> = Map(),
}

Providers is Peers {
  fn respond(edit self, request: PeerRequest) -> FakeResponse {
    expect request.header("authorization") == "Bearer token-of-{request.peer}"
    match request.route {
      ["POST", "stamps"] => @take_submission(request.peer, request.body)
      ["GET", "stamps"] => @report(request.peer, request.query["folio"])
      else => FakeResponse { status: 404 }
    }
  }
}

fn Providers.take_submission(edit self, provider: Text, body: Text) -> FakeResponse {
  Submission { document, cited_uuid } = json.try_decode<Submission>(body) else panic("bad content")
  folio = document.folio
  expect @bodies.get_or_insert(folio, body) == body
  expect not @stamped.has(folio)
  expect @stamped.count((_, done) => done.provider == provider) < @credits[provider]
  expect document.total == document.subtotal

  if document.cites is some(cited) {
    expect cited_uuid == @stamped[cited].uuid
    citing = @stamped.values().map(done => done.document) + [document]
    notes = citing.filter(other => other.kind is :credit_note and other.cites == cited)
    expect notes.sum(note => note.total.units) <= @stamped[cited].document.total.units
  }

  if folio.starts_with("Bad") {
    return FakeResponse { status: 422, body: `{"status":"rejected","reason":"unknown RFC"}` }
  }

  @stamped[folio] = Stamped { document, provider, uuid: stamp(@stamped.size + 1) }
  @report(provider, folio)
}

fn Providers.report(self, provider: Text, folio: Text) -> FakeResponse {
  if @stamped.get(folio) is some(done) and done.provider == provider {
    return FakeResponse { body: "\{\"status\":\"stamped\",\"uuid\":\"{done.uuid}\"\}" }
  }

  FakeResponse { body: `{"status":"absent"}` }
}

fn Providers.sell(edit self, provider: Text, credits: Int) { @credits[provider] = credits }

with Peers = Providers {}

// ## Running the tool

fn account(name: Str, credits: Int) -> Text {
  Peers.sell(name, credits)
  json.object()
    .put("name", name)
    .put("url", peer_address(name))
    .put("token_file", "{name}.token")
    .put("credits", credits)
    .put("concurrency", 2)
    .put("timeout_seconds", 5)
    .put("settle_seconds", 20)
    .put("patience_seconds", 60)
    .finish()
}

fn provider_list(all: [Text]) -> Text { json.object().raw_list("providers", all).finish() }

fn with_books(month: [Document], alfa: Int = 99, beta: Int = 99, story: fn()) {
  listed = provider_list([account("alfa", alfa), account("beta", beta)])
  lines = as_lines(month)
  for name in ["alfa", "beta"] { set_peer_deadline(name, 20s) }
  scenarios.run(
    main,
    autostart: false,
    files: [
      ("books/rules.json", `{"stamp_within_hours":72,"taxes":{}}`),
      ("books/providers.json", listed),
      ("books/alfa.token", "token-of-alfa\n"),
      ("books/beta.token", "token-of-beta\n"),
      ("month", lines),
    ],
    story,
  )
}

// Checks the register against what the providers did, and returns each row's folio and status.
fn statuses(result: CommandResult) -> Text {
  rows = csv.decode<Row>(result.stdout, ',') catch _ { panic("the register can't be read") }
  for row in rows {
    if row.status is :stamped { expect Peers.stamped[row.folio].uuid == row.uuid }
    if Peers.stamped.get(row.folio) is some(done) {
      expect rows.any(other => {
        other.folio == row.folio
          and other.provider == done.provider
          and other.status is :stamped | :unresolved
      })
    }
  }

  expect result.exit_code == if rows.all(row => row.status is :stamped) { 0 } else { 1 }
  rows.map(row => "{row.folio} {row.status.name}").join(", ")
}

fn run_month() -> Text { statuses(run_command("books month")) }

// ## Tests

test "a month with every kind of document" {
  month = [
    credit_note("N1", "A", 60, age: 2h),
    credit_note("N2", "A", 60),
    replacement("R", "B", 90),
    invoice("A"),
    invoice("B"),
    invoice("Bad"),
    credit_note("N3", "Bad", 1),
    Document { ..invoice("Wrong"), total: 1 },
    invoice("Late", age: 73h),
  ]
  with_books(month, () => {
    first = run_command("books month")
    expect statuses(first)
      == "N1 stamped, N2 rejected, R stamped, A stamped, B stamped, Bad rejected, N3 blocked, "
        + "Wrong rejected, Late rejected"
    expect first.stderr.contains("a new empty one was created")
    expect run_command("books month")
      == CommandResult { ..first, stderr: "4 stamped, 4 rejected, 1 blocked, 0 unresolved\n" }
  })
}

test "a bad setup stops the run before anything is sent" {
  with_books([invoice("A")], () => {
    alfa = account("alfa", 9)
    (file, contents, complaint) = each(
      ("rules.json", `{"taxes":{}}`, "stamp_within_hours"),
      ("providers.json", provider_list([]), "at least one"),
      ("providers.json", provider_list([alfa, alfa]), "same name"),
      ("providers.json", provider_list([alfa.replace(`s":20`, `s":0`)]), "settle_seconds"),
      ("providers.json", provider_list([alfa.replace("http", "ftp")]), "provider alfa"),
      ("beta.token", "", "provider beta"),
    )
    write_file("books/{file}", contents)
    result = run_command("books month")
    expect result.exit_code == 2 and result.stderr.contains(complaint) and Peers.bodies.is_empty()
  })
}
