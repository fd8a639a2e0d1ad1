// One provider's share of a run: when it may be called, and which documents it still has to answer
// for. Times are measured from the start of the run, by a clock that can't be set.
import ./documents { Id }
import ./ledger { Outcome }
import ./providers { Answer }

const first_pause = 1s
const max_rest = 8s    // between submissions to a provider that's failing
const max_pause = 30s  // between lookups of one document

// A rejection uses up a folio, and this many of one issuer's in a row may be the provider's fault.
const max_rejections = 10

// Once a provider has kept failing for this long, no other leaves a document for it.
const long_trouble = 15s

pub data Limits { name: Text, credits: Int, concurrency: Int, settle: Duration, patience: Duration }

// A submission whose fate isn't known. The provider may act on it until `settles_at`.
pub type Inquiry {
  pub readonly id: Id,
  pub readonly settles_at: Duration,
  pub readonly ask_at: Duration,
  pause: Duration = first_pause,
}

fn is_sooner(a: Inquiry, b: Inquiry) -> Bool { a.ask_at < b.ask_at }

// A run of failed submissions, with no stamp or rejection between them.
data Trouble { since: Duration, rest: Duration = first_pause, is_long: Bool = false }

pub type Lane {
  pub readonly limits: Limits,
  pub readonly calls: Int = 0,
  pub readonly closed_because: Text? = none,        // It gets no more documents in this run.
  pub readonly closed_to: Map<Text, Text> = Map(),  // issuers that it gets no more of, and why
  rejections: Map<Text, Int> = Map(),               // by issuer, since that issuer's latest stamp
  inquiries: Heap<Inquiry> = Heap(),
  unanswered: Set<Id> = Set(),  // documents whose latest lookup failed
  new_doubts: Set<Id> = Set(),  // documents that it has left in doubt since its latest verdict
  is_silent: Bool = false,      // It holds an earlier run's doubt, and hasn't answered since.
  trial: Id? = none,            // the document that it was given while it was suspect
  trouble: Trouble? = none,
  rests_until: Duration = 0s,
  has_retry_after: Bool = false,  // Its latest failure said when to make the next submission.
}
  claim every method { @limits == old @limits }
  claim every method { @keeps_closed(old self) }
  claim every method except [end_submission, end_lookup, note_verdict, close_to] {
    identical(@closed_to, old @closed_to) and identical(@rejections, old @rejections)
  }
  // Only the end of a call can bring a provider back.
  claim every method except [end_submission, end_lookup, note_verdict] {
    if (old self).is_shunned() { @is_shunned() }
  }

// Whether it's closed or silent, or is failing the lookups of a new doubt.
pub spec fn Lane.is_shunned(self) -> Bool {
  @closed_because is not none or @is_silent or any id in @new_doubts { @unanswered.has(id) }
}

// Whether it's still closed to each issuer that it was closed to.
pub spec fn Lane.keeps_closed(self, was: Lane) -> Bool {
  every issuer: Text {
    if was.closed_to.has(issuer) { @closed_to.has(issuer) }
  }
}

spec fn Lane.rejections_of(self, issuer: Text) -> Int { @rejections.get(issuer) else 0 }

// Whether the answer has counted for or against this issuer, and has left the others as they were.
pub spec fn Lane.has_counted(
  self,
  was: Lane,
  issuer: Text,
  answer: Answer,
  is_submission: Bool,
) -> Bool {
  in_a_row = match answer {
    :report(:stamped(_)) => 0
    :report(:rejected(_)) => was.rejections_of(issuer) + 1
    else => was.rejections_of(issuer)
  }

  is_rejected = answer is :report(:rejected(_))
  is_forbidden = answer is :forbidden and is_submission
  closes = is_forbidden or (is_rejected and in_a_row >= 10)
  @rejections_of(issuer) == in_a_row
    and @closed_to.has(issuer) == (was.closed_to.has(issuer) or closes)
    and (if is_rejected or is_forbidden { @closed_because == was.closed_because })
    and every other: Text {
      other == issuer
        or (@closed_to.has(other) == was.closed_to.has(other)
          and @rejections_of(other) == was.rejections_of(other))
    }
}

// How many inquiries about this document, with this time to settle, are waiting to be made.
pub spec fn Lane.waiting(self, id: Id, settles_at: Duration) -> Int {
  @inquiries.items().count(inquiry => inquiry.id == id and inquiry.settles_at == settles_at)
}

pub spec fn Lane.has_same_inquiries(self, other: Lane) -> Bool {
  every id: Id {
    every time: Duration { @waiting(id, time) == other.waiting(id, time) }
  }
}

// Whether this lane has the other's inquiries, and just that one more.
pub spec fn Lane.has_one_more(self, other: Lane, added: Id, settles_at: Duration) -> Bool {
  every id: Id {
    every time: Duration {
      more = if id == added and time == settles_at { 1 } else { 0 }
      @waiting(id, time) == other.waiting(id, time) + more
    }
  }
}

// Whether a stamp or a rejection is recorded just when the provider reports it, and as it does.
pub spec fn follows_verdict(outcome: Outcome?, answer: Answer) -> Bool {
  match answer {
    :report(:stamped(stamp)) => outcome is some(:stamped(uuid)) and uuid == stamp.uuid
    :report(:rejected(rejection)) =>
      outcome is some(:rejected(reason)) and reason == rejection.reason
    else => outcome is none | some(:unstamped)
  }
}

pub fn Lane.new(take limits: Limits) -> Lane {
  claim result.limits == limits and not result.is_shunned()
  claim result.closed_to.is_empty() and result.rejections.is_empty()
  claim every id: Id {
    every time: Duration { result.waiting(id, time) == 0 }
  }

  Lane { limits }
}

// When the provider can take another document, or none if that depends on an answer.
pub fn Lane.next_submission_at(self) -> Duration? {
  claim if @closed_because is not none
      or (@is_shunned() and (@calls > 0 or @trial is not none))
      or (@trouble is not none
        and @calls > 0
        and not (@has_retry_after and @new_doubts.is_empty())) {
    result is none
  }

  // Failed lookups alone never stop a provider.
  claim if not @is_shunned() and @trouble is none and @calls < @limits.concurrency {
    result == @rests_until
  }

  if @closed_because is not none or @calls >= @limits.concurrency { return none }

  // Each document that a failing provider takes may be stuck there, so it gets one at a time. A
  // suspect one gets just one, as a trial, and not before a lookup has had its chance.
  has_room = if @is_suspect() {
    @calls == 0 and @trial is none and not @unanswered.is_empty()
  } else if @trouble is not none {
    @calls == 0 or (@has_retry_after and @new_doubts.is_empty())
  } else {
    true
  }

  if has_room { @rests_until } else { none }
}

// Whether it may be failing every call. Only another document can show if just one is at fault.
fn Lane.is_suspect(self) -> Bool { @is_silent or @unanswered.has_any(@new_doubts) }

// Whether a document that's on offer to both should be left for the other.
pub fn Lane.gives_way_to(self, other: Lane) -> Bool {
  is_last_resort = @is_suspect() or @unanswered.size > 1
  is_last_resort and other.is_worth_waiting_for() and other.risk() < @risk()
}

fn Lane.is_worth_waiting_for(self) -> Bool {
  @closed_because is none and not @has_failed_trial() and @trouble?.is_long != true
}

fn Lane.has_failed_trial(self) -> Bool {
  @is_suspect() and @trial is some(id) and @new_doubts.has(id)
}

// Orders providers by how likely they are to strand a document. Equals take their trials in turn.
fn Lane.risk(self) -> (Bool, Int, Bool) { (@is_suspect(), @unanswered.size, @trial is none) }

pub fn Lane.next_lookup_at(self) -> Duration? {
  if @calls < @limits.concurrency { @inquiries.peek()?.ask_at } else { none }
}

pub fn Lane.start_submission(edit self, id: Id) {
  claim if @is_shunned() { @closed_because is not none or @trial == id }
  claim not @has_retry_after

  @calls += 1
  @has_retry_after = false
  if @is_suspect() { @trial = id }
}

pub fn Lane.start_lookup(edit self, now: Duration) -> Inquiry? {
  claim if result is some(inquiry) {
    inquiry.ask_at == now and (old self).has_one_more(self, inquiry.id, inquiry.settles_at)
  } else {
    @has_same_inquiries(old self)
  }

  if (try @next_lookup_at()) > now { return none }
  inquiry = @inquiries.pop(is_sooner) else panic("a lookup is due")
  @calls += 1
  Inquiry { ..inquiry, ask_at: now }
}

// Starts asking after a document that was sent at some time before `now`.
pub fn Lane.inquire(edit self, take id: Id, now: Duration) {
  claim @has_one_more(old self, id, now + @limits.settle)

  inquiry = Inquiry { id, settles_at: now + @limits.settle, ask_at: now + first_pause }
  @inquiries.push(inquiry, is_sooner)
}

// Takes on a doubt from an earlier run. That may have sent the document an instant ago, so the
// whole time to settle starts again.
pub fn Lane.inherit(edit self, take id: Id) {
  claim @has_one_more(old self, id, @limits.settle) and @is_shunned()

  @inquire(id, 0s)
  @is_silent = true
}

// Returns the submission's outcome, or starts an inquiry if the answer doesn't show it.
pub fn Lane.end_submission(edit self, id: Id, answer: Answer, now: Duration) -> Outcome? {
  claim (result is some(:unstamped)) == (answer is :busy(_, _) | :closed(_) | :forbidden)
  claim follows_verdict(result, answer)
  claim @has_counted(old self, id.issuer, answer, is_submission: true)
  claim if (old self).is_shunned() and answer is not :report(_) { @is_shunned() }

  // The provider's whole time to settle is counted from the end of the call.
  claim if result is none {
    @has_one_more(old self, id, now + @limits.settle)
  } else {
    @has_same_inquiries(old self)
  }

  @calls -= 1
  match answer {
    :report(:stamped(stamp)) => @note_verdict(id, :stamped(stamp.uuid))
    :report(:rejected(rejection)) => @note_verdict(id, :rejected(rejection.reason))
    :closed(reason) => {
      @closed_because = reason
      @let_go(id)
    }
    :forbidden => {
      @close_to(id.issuer, "refused the token for this issuer")
      @let_go(id)
    }
    :busy(reason, retry_after) => {
      @note_failure(reason, now, retry_after)
      @let_go(id)
    }
    :report(:pending | :absent) => @doubt(id, "gave no verdict", now)
    :unclear(reason) => @doubt(id, reason, now)
  }
}

// Returns the submission's outcome if the answer shows it. Otherwise the provider is asked again
// later, until patience runs out and the document is left unresolved.
pub fn Lane.end_lookup(edit self, inquiry: Inquiry, answer: Answer, now: Duration) -> Outcome? {
  // "Absent" is believed only if it was asked after the provider's last chance to act.
  claim (result is some(:unstamped))
    == (answer is :report(:absent) and inquiry.ask_at >= inquiry.settles_at)
  claim follows_verdict(result, answer)
  claim @has_counted(old self, inquiry.id.issuer, answer, is_submission: false)

  // A provider is shunned if it doesn't answer for a new doubt, even at the last lookup.
  claim if old @closed_because is not none
      or ((old @new_doubts).has(inquiry.id) and answer is not :report(_)) {
    @is_shunned()
  }

  // A silent one stays so until it answers, or else counts as failing once no lookup is left.
  claim if answer is :report(_) {
    not @is_silent
  } else if old @is_silent {
    if @inquiries.is_empty() and @calls == 0 {
      not @is_silent and @trouble is not none
    } else {
      @is_silent
    }
  }

  // Asking again never moves the time to settle.
  claim if result is none and inquiry.ask_at < inquiry.settles_at + @limits.patience {
    @has_one_more(old self, inquiry.id, inquiry.settles_at)
  } else {
    @has_same_inquiries(old self)
  }

  @calls -= 1
  @unanswered.swap_remove(inquiry.id)
  if answer is :report(_) { @is_silent = false }
  is_settled = inquiry.ask_at >= inquiry.settles_at
  match answer {
    :report(:stamped(stamp)) => return @note_verdict(inquiry.id, :stamped(stamp.uuid))
    :report(:rejected(rejection)) => return @note_verdict(inquiry.id, :rejected(rejection.reason))
    :report(:absent) if is_settled => {
      @rests_until = max(@rests_until, now + first_pause)  // The others get first pick.
      @new_doubts.swap_remove(inquiry.id)
      return @let_go(inquiry.id)
    }
    else => {}
  }

  if inquiry.ask_at >= inquiry.settles_at + @limits.patience {
    // It stays suspect, but is only closed after a trial, since one document may be at fault.
    if answer is not :report(_) and @new_doubts.has(inquiry.id) { @unanswered.add(inquiry.id) }
    if @has_failed_trial() and @closed_because is none { @closed_because = "doesn't answer" }

    // For the same reason, a silent one is tried as a failing one once no lookup is left.
    if @is_silent and @inquiries.is_empty() and @calls == 0 {
      @is_silent = false
      @trouble = Trouble { since: now }
    }

    return none
  }

  if answer is not :report(_) { @unanswered.add(inquiry.id) }
  ask_at = if is_settled {
    now + inquiry.pause
  } else {
    min(now + inquiry.pause, inquiry.settles_at)
  }

  @inquiries.push(
    Inquiry { ..inquiry, ask_at, pause: min(inquiry.pause * 2, max_pause) },
    is_sooner,
  )
  none
}

fn Lane.note_verdict(edit self, id: Id, take verdict: Outcome) -> Outcome {
  @trouble = none
  @new_doubts.clear()
  @is_silent = false
  @trial = none

  edit in_a_row = @rejections.get_or_insert(id.issuer, 0)
  in_a_row = if verdict is :rejected(_) { in_a_row + 1 } else { 0 }
  if in_a_row >= max_rejections {
    @close_to(id.issuer, "rejected {max_rejections} of this issuer's in a row")
  }

  verdict
}

fn Lane.close_to(edit self, issuer: Text, reason: Str) {
  if not @closed_to.has(issuer) { @closed_to[issuer] = reason }
}

// The document isn't stranded here, so if it was a trial, there can be another.
fn Lane.let_go(edit self, id: Id) -> Outcome {
  if @trial == id { @trial = none }
  :unstamped
}

fn Lane.doubt(edit self, id: Id, reason: Str, now: Duration) -> Outcome? {
  @new_doubts.add(id)
  @note_failure(reason, now)
  @inquire(id, now)
  none
}

fn Lane.note_failure(edit self, reason: Str, now: Duration, retry_after: Duration = 0s) {
  var trouble = @trouble else Trouble { since: now }
  if now + retry_after - trouble.since >= @limits.patience { @closed_because = reason }
  trouble.is_long = now - trouble.since >= long_trouble

  @has_retry_after = retry_after >= 1s
  if @has_retry_after {
    @rests_until = max(@rests_until, now + retry_after)
  } else {
    @rests_until = max(@rests_until, now + trouble.rest)
    trouble.rest = min(trouble.rest * 2, max_rest)
  }

  @trouble = trouble
}
