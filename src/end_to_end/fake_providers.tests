// Providers for the real main to call, which check the rules at every call. They reject each folio
// that begins with "Bad".
import json { Json }
import uuid { Uuid }
import server/scenarios { FakeResponse, PeerRequest, Peers }
import ../documents { Document }
import ../samples { stamp }

data Submission is Json { document: Document, cited_uuid: Uuid? }
pub data Stamped { document: Document, provider: Text, uuid: Uuid }

// How a provider differs from one that stamps every sound document at once.
pub data Quirks {
  delay_ms: Int = 0,
  rejects_all: Bool = false,
  forbidden_issuer: Text? = none,
  failing_folio: Text? = none,
  stamps_per_second: Int? = none,
}

pub shared type Providers {
  credits: Map<Text, Int> = Map(),
  quirks: Map<Text, Quirks> = Map(),
  pub readonly bodies: Map<Text, Text> = Map(),
  pub readonly stamped: Map<Text, Stamped> = Map(),
  bad_lookups: Set<Text> = Set(),
  submissions: Map<(Text, Int), Int> = Map(),  // by provider and second
}

pub fn Providers.new() -> Providers { Providers {} }

pub Providers is Peers {
  fn respond(edit self, request: PeerRequest) -> FakeResponse {
    expect request.header("authorization") == "Bearer token-of-{request.peer}"
    quirks = @quirks.get(request.peer) else Quirks {}
    response = match request.route {
      ["POST", "stamps"] => @take_submission(request.peer, request.body, quirks)
      ["GET", "stamps"] if @bad_lookups.has(request.query["folio"]) => FakeResponse { status: 500 }
      ["GET", "stamps"] => @report(request.peer, request.query["folio"])
      else => FakeResponse { status: 404 }
    }

    FakeResponse { ..response, delay_ms: quirks.delay_ms }
  }
}

fn Providers.take_submission(
  edit self,
  provider: Text,
  body: Text,
  quirks: Quirks,
) -> FakeResponse {
  Submission { document, cited_uuid } = json.try_decode<Submission>(body) else panic("bad content")
  folio = document.folio
  expect @bodies.get_or_insert(folio, body) == body
  expect not @stamped.has(folio)
  expect @stamped.count((_, done) => done.provider == provider) < @credits[provider]
  expect document.total == document.subtotal

  if document.cites is some(cited) {
    expect cited_uuid == @stamped[cited].uuid
    citing = @stamped.values().map(done => done.document) + [document]
    notes = citing.filter(other => other.kind is :credit_note and other.cites == cited)
    expect notes.sum(note => note.total.units) <= @stamped[cited].document.total.units
  }

  if document.issuer == quirks.forbidden_issuer { return FakeResponse { status: 403 } }
  if quirks.stamps_per_second is some(limit) {
    second = Clock.now().seconds()
    @submissions.increment((provider, second))
    if @submissions[(provider, second)] > limit {
      return FakeResponse { status: 429, headers: [("retry-after", "1")] }
    }
  }

  if folio == quirks.failing_folio { return FakeResponse { status: 500 } }
  if quirks.rejects_all {
    return FakeResponse {
      status: 422,
      body: `{"status":"rejected","reason":"certificate expired"}`,
    }
  }

  if folio.starts_with("Bad") {
    return FakeResponse { status: 422, body: `{"status":"rejected","reason":"unknown RFC"}` }
  }

  @stamped[folio] = Stamped { document, provider, uuid: stamp(@stamped.size + 1) }
  @report(provider, folio)
}

fn Providers.report(self, provider: Text, folio: Text) -> FakeResponse {
  if @stamped.get(folio) is some(done) and done.provider == provider {
    return FakeResponse { body: "\{\"status\":\"stamped\",\"uuid\":\"{done.uuid}\"\}" }
  }

  FakeResponse { body: `{"status":"absent"}` }
}

pub fn Providers.stamp_elsewhere(edit self, document: Document, uuid: Uuid, provider: Text = "") {
  @stamped[document.folio] = Stamped { document, provider, uuid }
}

pub fn Providers.sell(edit self, provider: Text, credits: Int) { @credits[provider] = credits }

pub fn Providers.set_quirks(edit self, provider: Text, quirks: Quirks) {
  @quirks[provider] = quirks
}

pub fn Providers.fail_lookups_of(edit self, folio: Text) { @bad_lookups.add(folio) }
