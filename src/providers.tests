import ./samples { id, stamp }

const stamped_body = `{"status":"stamped","uuid":"00000000-0000-0000-0000-00000000000A","more":1}`

fn api() -> web.Client { web.Client { site: web.site("https://alfa.example/v1") } }

fn submitted(status: u16, body: Str = "") -> Answer {
  var http = web.FakeHttp { replies: [web.reply(status, body)] }
  with Http = edit http { submit(api(), `{}`) }
}

fn looked_up(status: u16, body: Str = "") -> Answer {
  var http = web.FakeHttp { replies: [web.reply(status, body)] }
  with Http = edit http { look_up(api(), id("A")) }
}

test "a submission's verdicts and refusals are read from its response" {
  expect submitted(201, stamped_body) == :report(:stamped(Stamp { uuid: stamp(10) }))
  expect submitted(422, `{"status":"rejected","reason":"bad RFC"}`)
    == :report(:rejected(Rejection { reason: "bad RFC" }))
  expect submitted(202, `{"status":"pending"}`) == :report(:pending)
  expect submitted(429) is :busy(_, _)
  expect submitted(each(401, 402)) is :closed(_)
  expect submitted(403) is :forbidden
}

test "a response with no verdict or refusal leaves a submission in doubt" {
  expect submitted(each(302, 400, 404, 409, 500, 503), stamped_body) is :unclear(_)
  expect submitted(each(200, 422), each("<html>", `{"status":"stamped","uuid":""}`)) is :unclear(_)
  expect read_submission(:timed_out, Moment.epoch()) is :unclear(_)
}

test "a document is absent only if the provider says so" {
  expect looked_up(200, `{"status":"absent"}`) == :report(:absent)
  expect looked_up(each(401, 402, 404, 429, 500), `{"status":"absent"}`) is :unclear(_)
}

test "any issuer and folio can be looked up" {
  var http = web.FakeHttp { replies: [web.reply(500)] }
  with Http = edit http { _ = look_up(api(), Id { issuer: "Ñ&A", folio: "../1 #" }) }
  expect http.sent[0].url == "https://alfa.example/v1/stamps?issuer=%C3%91%26A&folio=..%2F1%20%23"
}
