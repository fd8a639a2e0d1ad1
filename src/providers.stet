// The two calls to a provider, and what each response shows. README.md has the API.
import json { Json }
import uuid { Uuid }
import web
import ./documents { Id }

// What a provider says of a document, in response to either call.
pub type Report = stamped(Stamp) | rejected(Rejection) | pending | absent
pub data Stamp { uuid: Uuid }
pub data Rejection { reason: Text }
Report is Json { tag = :member("status") }

// Only a submission is ever `busy`, `closed` or `forbidden`, which all mean that it wasn't acted
// on.
pub type Answer =
  | report(Report)
  | busy(reason: Text, retry_after: Duration)
  | closed(reason: Text)
  | forbidden  // for this document's issuer
  | unclear(reason: Text)

// Sends the content once. Whether to try again isn't for the HTTP client to decide.
pub fn submit(api: web.Client, content: Str) -> Answer {
  proved require api.retry is none

  claim web.Http.send.calls.size <= 1
  claim before web.Client.send(client, _, request) {
    identical(client, api) and request.body.data() == content.bytes and request.max_redirects == 0
  }

  claim if result is :busy(_, _) | :closed(_) | :forbidden {
    last web.Client.send returned sent and is_turned_away(sent)
  }

  sent = api.send("/stamps", web.Request { method: "POST", body: :json(content) })
  read_submission(sent, Clock.now())
}

pub fn look_up(api: web.Client, id: Id) -> Answer {
  claim result is :unclear(_)
    or (result is :report(_) and last web.Client.send returned :response(ok) and ok.status == 200)

  // An "absent" from a cache could be older than the stamp.
  request = web.Request { headers: [("cache-control", "no-cache")] }
  read_lookup(api.send("/stamps?issuer={id.issuer}&folio={id.folio}", request))
}

// A timeout, a lost connection or a server's error never counts as "not stamped".
spec fn is_turned_away(sent: web.SendResult) -> Bool {
  sent is :not_sent(_) | :invalid(_)
    or (sent is :response(refusal) and refusal.status is 401 | 402 | 403 | 429)
}

fn read_submission(sent: web.SendResult, now: Moment) -> Answer {
  claim (result is :busy(_, _) | :closed(_) | :forbidden) == is_turned_away(sent)
  claim (result is :forbidden) == (sent is :response(refusal) and refusal.status == 403)

  match sent {
    :not_sent(_) => :busy(sent.describe(), 0s)
    :invalid(_) => :closed(sent.describe())
    :response(response) => match response.status {
      200 | 201 | 202 | 422 => read_report(response)
      401 => :closed("refused the token")
      402 => :closed("says that its credits are used up")
      403 => :forbidden
      429 => :busy("too many requests", response.retry_after(now) else 0s)
      else => :unclear("status {response.status}")
    }
    else => :unclear(sent.describe())
  }
}

// A bare 404 isn't `absent`, since a wrong URL or a proxy gives one too.
fn read_lookup(sent: web.SendResult) -> Answer {
  claim result is :unclear(_)
    or (result is :report(_) and sent is :response(ok) and ok.status == 200)

  :response(response) = sent else return :unclear(sent.describe())
  if response.status == 200 { read_report(response) } else { :unclear("status {response.status}") }
}

fn read_report(response: web.Response) -> Answer {
  report = json.decode<Report>(response.body) catch _ {
    return :unclear("status {response.status} with a body that can't be read")
  }

  :report(report)
}
