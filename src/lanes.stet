// One provider's share of a run: when it may be called, and which documents it still has to answer
// for. Times are measured from the start of the run, by a clock that can't be set.
import ./documents { Id }
import ./health { Health }
import ./ledger { Outcome }
import ./providers { Answer }

// The pause between lookups of one document doubles from the first of these to the second.
const first_pause = 1s
const max_pause = 30s

// A rejection uses up a folio, and this many of one issuer's in a row may be the provider's fault.
const max_rejections = 10

pub data Limits { name: Text, credits: Int, concurrency: Int, settle: Duration, patience: Duration }

// A submission whose fate isn't known. The provider may act on it until `settles_at`.
pub type Inquiry {
  pub readonly id: Id,
  pub readonly settles_at: Duration,
  pub readonly ask_at: Duration,
  pause: Duration = first_pause,
}

fn is_sooner(a: Inquiry, b: Inquiry) -> Bool { a.ask_at < b.ask_at }

// Whether it was asked after the provider's last chance to act.
fn Inquiry.is_settled(self) -> Bool { @ask_at >= @settles_at }

// The next lookup, which doesn't wait past the first moment when "absent" could be believed.
fn Inquiry.repeated(self, now: Duration) -> Inquiry {
  ask_at = if @is_settled() { now + @pause } else { min(now + @pause, @settles_at) }
  Inquiry { ..self, ask_at, pause: min(@pause * 2, max_pause) }
}

pub type Lane {
  pub readonly limits: Limits,
  pub readonly calls: Int = 0,
  pub readonly health: Health = Health(),
  pub readonly closed_to: Map<Text, Text> = Map(),  // issuers that it gets no more of, and why
  rejections: Map<Text, Int> = Map(),               // by issuer, since that issuer's latest stamp
  inquiries: Heap<Inquiry> = Heap(),
}
  claim every method { @limits == old @limits }
  claim every method { @keeps_closed(old self) }
  claim every method except [end_submission, end_lookup, note_verdict, close_to] {
    identical(@closed_to, old @closed_to) and identical(@rejections, old @rejections)
  }
  // Only the end of a call can bring a provider back.
  claim every method except [end_submission, end_lookup, follow_up, note_verdict] {
    if (old @health).is_closed_or_suspect() { @health.is_closed_or_suspect() }
  }

// Whether it's still closed to each issuer that it was closed to.
pub spec fn Lane.keeps_closed(self, was: Lane) -> Bool {
  every issuer: Text {
    if was.closed_to.has(issuer) { @closed_to.has(issuer) }
  }
}

spec fn Lane.rejections_of(self, issuer: Text) -> Int { @rejections.get(issuer) else 0 }

// Whether the answer has counted for or against this issuer, and has left the others as they were.
pub spec fn Lane.has_counted(
  self,
  was: Lane,
  issuer: Text,
  answer: Answer,
  is_submission: Bool,
) -> Bool {
  in_a_row = match answer {
    :report(:stamped(_)) => 0
    :report(:rejected(_)) => was.rejections_of(issuer) + 1
    else => was.rejections_of(issuer)
  }

  is_rejected = answer is :report(:rejected(_))
  is_forbidden = answer is :forbidden and is_submission
  closes = is_forbidden or (is_rejected and in_a_row >= 10)
  @rejections_of(issuer) == in_a_row
    and @closed_to.has(issuer) == (was.closed_to.has(issuer) or closes)
    and (if is_rejected or is_forbidden { @health.closed_because == was.health.closed_because })
    and every other: Text {
      other == issuer
        or (@closed_to.has(other) == was.closed_to.has(other)
          and @rejections_of(other) == was.rejections_of(other))
    }
}

// How many inquiries about this document, with this time to settle, are waiting to be made.
pub spec fn Lane.waiting(self, id: Id, settles_at: Duration) -> Int {
  @inquiries.items().count(inquiry => inquiry.id == id and inquiry.settles_at == settles_at)
}

pub spec fn Lane.has_same_inquiries(self, other: Lane) -> Bool {
  every id: Id {
    every time: Duration { @waiting(id, time) == other.waiting(id, time) }
  }
}

// Whether this lane has the other's inquiries, and just that one more.
pub spec fn Lane.has_one_more(self, other: Lane, added: Id, settles_at: Duration) -> Bool {
  every id: Id {
    every time: Duration {
      more = if id == added and time == settles_at { 1 } else { 0 }
      @waiting(id, time) == other.waiting(id, time) + more
    }
  }
}

// Whether a stamp or a rejection is recorded just when the provider reports it, and as it does.
pub spec fn follows_verdict(outcome: Outcome?, answer: Answer) -> Bool {
  match answer {
    :report(:stamped(stamp)) => outcome is some(:stamped(uuid)) and uuid == stamp.uuid
    :report(:rejected(rejection)) =>
      outcome is some(:rejected(reason)) and reason == rejection.reason
    else => outcome is none | some(:unstamped)
  }
}

pub fn Lane.new(take limits: Limits) -> Lane {
  claim result.limits == limits and not result.health.is_closed_or_suspect()
  claim result.closed_to.is_empty() and result.rejections.is_empty()
  claim every id: Id {
    every time: Duration { result.waiting(id, time) == 0 }
  }

  Lane { limits }
}

// When the provider can take another document, or none if that depends on an answer.
pub fn Lane.next_submission_at(self) -> Duration? {
  claim if @health.closed_because is not none
      or (@health.is_closed_or_suspect() and (@calls > 0 or @health.trial is not none))
      or (@health.trouble is some(trouble)
        and @calls > 0
        and not (trouble.has_retry_after and @health.new_doubts.is_empty())) {
    result is none
  }

  // Failed lookups alone never stop a provider.
  claim if not @health.is_closed_or_suspect()
      and @health.trouble is none
      and @calls < @limits.concurrency {
    result == @health.rests_until
  }

  has_room = @calls < @limits.concurrency and @health.has_room(is_idle: @calls == 0)
  if has_room { @health.rests_until } else { none }
}

pub fn Lane.next_lookup_at(self) -> Duration? {
  if @calls < @limits.concurrency { @inquiries.peek()?.ask_at } else { none }
}

pub fn Lane.start_submission(edit self, id: Id) {
  claim if @health.is_closed_or_suspect() {
    @health.closed_because is not none or @health.trial == id
  }

  claim @health.trouble?.has_retry_after != true

  @calls += 1
  @health.note_submission(id)
}

pub fn Lane.start_lookup(edit self, now: Duration) -> Inquiry? {
  claim if result is some(inquiry) {
    inquiry.ask_at == now and (old self).has_one_more(self, inquiry.id, inquiry.settles_at)
  } else {
    @has_same_inquiries(old self)
  }

  if (try @next_lookup_at()) > now { return none }
  inquiry = @inquiries.pop(is_sooner) else panic("a lookup is due")
  @calls += 1
  Inquiry { ..inquiry, ask_at: now }
}

// Starts asking after a document that was sent at some time before `now`.
pub fn Lane.inquire(edit self, take id: Id, now: Duration) {
  claim @has_one_more(old self, id, now + @limits.settle)

  inquiry = Inquiry { id, settles_at: now + @limits.settle, ask_at: now + first_pause }
  @inquiries.push(inquiry, is_sooner)
}

// Takes on a doubt from an earlier run. That may have sent the document an instant ago, so the
// whole time to settle starts again.
pub fn Lane.inherit(edit self, take id: Id) {
  claim @has_one_more(old self, id, @limits.settle) and @health.is_closed_or_suspect()

  @inquire(id, 0s)
  @health.note_old_doubt()
}

// Returns the submission's outcome, or starts an inquiry if the answer doesn't show it.
pub fn Lane.end_submission(edit self, id: Id, answer: Answer, now: Duration) -> Outcome? {
  claim (result is some(:unstamped)) == (answer is :busy(_, _) | :closed(_) | :forbidden)
  claim follows_verdict(result, answer)
  claim @has_counted(old self, id.issuer, answer, is_submission: true)
  claim if (old @health).is_closed_or_suspect() and answer is not :report(_) {
    @health.is_closed_or_suspect()
  }

  // The provider's whole time to settle is counted from the end of the call.
  claim if result is none {
    @has_one_more(old self, id, now + @limits.settle)
  } else {
    @has_same_inquiries(old self)
  }

  @calls -= 1
  match answer {
    :report(:stamped(stamp)) => @note_verdict(id, :stamped(stamp.uuid))
    :report(:rejected(rejection)) => @note_verdict(id, :rejected(rejection.reason))
    :closed(reason) => {
      @health.close(reason)
      @turn_away(id)
    }
    :forbidden => {
      @close_to(id.issuer, "refused the token for this issuer")
      @turn_away(id)
    }
    :busy(reason, retry_after) => {
      @health.note_failure(reason, now, @limits.patience, retry_after)
      @turn_away(id)
    }
    :report(:pending | :absent) => @doubt(id, "gave no verdict", now)
    :unclear(reason) => @doubt(id, reason, now)
  }
}

// Returns the submission's outcome if the answer shows it. Otherwise the provider is asked again
// later, until patience runs out and the document is left unresolved.
pub fn Lane.end_lookup(edit self, inquiry: Inquiry, answer: Answer, now: Duration) -> Outcome? {
  // "Absent" is believed only if it was asked after the provider's last chance to act.
  claim (result is some(:unstamped))
    == (answer is :report(:absent) and inquiry.ask_at >= inquiry.settles_at)
  claim follows_verdict(result, answer)
  claim @has_counted(old self, inquiry.id.issuer, answer, is_submission: false)

  // A provider is suspect if it doesn't answer for a new doubt, even at the last lookup.
  claim if old @health.closed_because is not none
      or ((old @health.new_doubts).has(inquiry.id) and answer is not :report(_)) {
    @health.is_closed_or_suspect()
  }

  // A silent one stays so until it answers, or else counts as failing once no lookup is left.
  claim if answer is :report(_) {
    not @health.is_silent
  } else if old @health.is_silent {
    if @inquiries.is_empty() and @calls == 0 {
      not @health.is_silent and @health.trouble is not none
    } else {
      @health.is_silent
    }
  }

  // Asking again never moves the time to settle.
  claim if result is none and inquiry.ask_at < inquiry.settles_at + @limits.patience {
    @has_one_more(old self, inquiry.id, inquiry.settles_at)
  } else {
    @has_same_inquiries(old self)
  }

  @calls -= 1
  id = inquiry.id
  if answer is :report(_) {
    @health.note_answered_lookup(id)
  } else {
    @health.note_failed_lookup(id)
  }

  match answer {
    :report(:stamped(stamp)) => @note_verdict(id, :stamped(stamp.uuid))
    :report(:rejected(rejection)) => @note_verdict(id, :rejected(rejection.reason))
    :report(:absent) if inquiry.is_settled() => {
      @health.note_loss(id, now)
      :unstamped
    }
    else => {
      @follow_up(inquiry, now)
      none
    }
  }
}

// Plans the next lookup of a document that's still in doubt, unless patience has run out.
fn Lane.follow_up(edit self, inquiry: Inquiry, now: Duration) {
  if inquiry.ask_at < inquiry.settles_at + @limits.patience {
    @inquiries.push(inquiry.repeated(now), is_sooner)
  } else {
    @health.note_given_up(inquiry.id, now, is_last_inquiry: @inquiries.is_empty() and @calls == 0)
  }
}

fn Lane.note_verdict(edit self, id: Id, take verdict: Outcome) -> Outcome {
  @health.note_verdict()

  edit in_a_row = @rejections.get_or_insert(id.issuer, 0)
  in_a_row = if verdict is :rejected(_) { in_a_row + 1 } else { 0 }
  if in_a_row >= max_rejections {
    @close_to(id.issuer, "rejected {max_rejections} of this issuer's in a row")
  }

  verdict
}

fn Lane.close_to(edit self, issuer: Text, reason: Str) {
  if not @closed_to.has(issuer) { @closed_to[issuer] = reason }
}

fn Lane.turn_away(edit self, id: Id) -> Outcome {
  @health.note_unstamped(id)
  :unstamped
}

fn Lane.doubt(edit self, id: Id, reason: Str, now: Duration) -> Outcome? {
  @health.note_doubt(id)
  @health.note_failure(reason, now, @limits.patience)
  @inquire(id, now)
  none
}
