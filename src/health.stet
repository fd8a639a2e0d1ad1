// What a run has seen of one provider's failures, and so how many documents it may have at once.
// Each document that a provider in trouble takes may be stranded there, in doubt.
import ./documents { Id }

const first_rest = 1s
const max_rest = 8s

// Once a provider has kept failing for this long, no other leaves a document for it.
const long_trouble = 15s

// A provider is in the last of these that applies. A verdict, which is a stamp or a rejection,
// takes it back to `working` from any but `closed`.
//
// - `working`: it gets as many documents as its concurrency allows.
// - `failing`: a submission has failed. It rests after each failure, and gets one at a time.
// - `suspect`: it may be failing every call, because a submission and its lookup have both failed,
//   or because it's silent about an earlier run's doubt. One bad document would look the same, so
//   it gets one other as a trial.
// - `closed`: it gets no more in this run. It has refused the account, has been failing for longer
//   than its patience, or had failed its trial when a document's lookups were given up.
type Condition = working | failing | suspect(Trial) | closed

type Trial = to_come | under_way | failed

// A run of failed submissions, with no verdict between them.
pub data Trouble {
  since: Duration,
  rest: Duration = first_rest,  // after the next failure
  is_long: Bool = false,
  has_retry_after: Bool = false,  // The latest failure said when to make the next submission.
}

// How likely a provider is to strand a document, by each field in turn. The last has providers that
// are otherwise equal take their trials one after another.
data Risk { is_suspect: Bool, failed_lookups: Int, is_untried: Bool }
Risk is Ordered

// The facts that a provider's `condition` is worked out from.
pub type Health {
  pub readonly closed_because: Text? = none,
  pub readonly trouble: Trouble? = none,
  pub readonly rests_until: Duration = 0s,
  pub readonly new_doubts: Set<Id> = Set(),  // left in doubt since its latest verdict
  pub readonly failed_lookups: Set<Id> = Set(),  // documents whose latest lookup failed
  pub readonly is_silent: Bool = false,  // It holds an earlier run's doubt, and has yet to answer.
  pub readonly trial: Id? = none,  // the document that it was given while it was suspect
}

pub spec fn Health.is_closed_or_suspect(self) -> Bool {
  @closed_because is not none or @is_silent or any id in @new_doubts { @failed_lookups.has(id) }
}

pub fn Health.new() -> Health { Health {} }

// ## What the provider may have

fn Health.condition(self) -> Condition {
  if @closed_because is not none { return :closed }
  if @is_silent or @failed_lookups.has_any(@new_doubts) {
    id = @trial else return :suspect(:to_come)
    return :suspect(if @new_doubts.has(id) { :failed } else { :under_way })
  }

  if @trouble is none { :working } else { :failing }
}

// Whether it may have another document once it has rested. It's idle if it has no call under way.
pub fn Health.has_room(self, is_idle: Bool) -> Bool {
  match @condition() {
    :working => true
    :failing => is_idle or (@trouble?.has_retry_after == true and @new_doubts.is_empty())
    :suspect(:to_come) => is_idle and not @failed_lookups.is_empty()  // A lookup goes first.
    :suspect(:under_way | :failed) | :closed => false
  }
}

// Whether a document that's on offer to both should be left for the other.
pub fn Health.gives_way_to(self, other: Health) -> Bool {
  risk = @risk()
  is_last_resort = risk.is_suspect or risk.failed_lookups > 1
  is_last_resort and other.is_worth_waiting_for() and other.risk() < risk
}

fn Health.is_worth_waiting_for(self) -> Bool {
  @condition() is not :closed | :suspect(:failed) and @trouble?.is_long != true
}

fn Health.risk(self) -> Risk {
  Risk {
    is_suspect: @condition() is :suspect(_),
    failed_lookups: @failed_lookups.size,
    is_untried: @trial is none,
  }
}

// ## What happens to it

pub fn Health.close(edit self, reason: Str) { @closed_because = reason }

pub fn Health.note_old_doubt(edit self) { @is_silent = true }

pub fn Health.note_submission(edit self, id: Id) {
  if edit @trouble is some(trouble) { trouble.has_retry_after = false }
  if @condition() is :suspect(_) { @trial = id }
}

pub fn Health.note_verdict(edit self) {
  @trouble = none
  @new_doubts.clear()
  @is_silent = false
  @trial = none
}

pub fn Health.note_failure(
  edit self,
  reason: Str,
  now: Duration,
  patience: Duration,
  retry_after: Duration = 0s,
) {
  var trouble = @trouble else Trouble { since: now }
  if now + retry_after - trouble.since >= patience { @close(reason) }
  trouble.is_long = now - trouble.since >= long_trouble

  trouble.has_retry_after = retry_after >= 1s
  if trouble.has_retry_after {
    @rest_until(now + retry_after)
  } else {
    @rest_until(now + trouble.rest)
    trouble.rest = min(trouble.rest * 2, max_rest)
  }

  @trouble = trouble
}

pub fn Health.note_doubt(edit self, id: Id) { @new_doubts.add(id) }

// The document isn't stranded here, so if it was a trial, there can be another.
pub fn Health.note_unstamped(edit self, id: Id) {
  if @trial == id { @trial = none }
}

// A doubt has turned out unstamped. The provider rests, so that the others get first pick of it.
pub fn Health.note_loss(edit self, id: Id, now: Duration) {
  @new_doubts.swap_remove(id)
  @note_unstamped(id)
  @rest_until(now + first_rest)
}

pub fn Health.note_answered_lookup(edit self, id: Id) {
  @failed_lookups.swap_remove(id)
  @is_silent = false
}

pub fn Health.note_failed_lookup(edit self, id: Id) { @failed_lookups.add(id) }

// There'll be no more lookups of this document. It may be the one at fault, so this only closes a
// provider that has failed its trial too.
pub fn Health.note_given_up(edit self, id: Id, now: Duration, is_last_inquiry: Bool) {
  // A new doubt keeps its provider suspect, but an older one no longer counts against it.
  if not @new_doubts.has(id) { @failed_lookups.swap_remove(id) }
  if @condition() is :suspect(:failed) { @close("doesn't answer") }

  // With nothing left to ask a silent provider, only a submission can show whether it works.
  if @is_silent and is_last_inquiry {
    @is_silent = false
    @trouble = Trouble { since: now }
  }
}

fn Health.rest_until(edit self, time: Duration) { @rests_until = max(@rests_until, time) }
