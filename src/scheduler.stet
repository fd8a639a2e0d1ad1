// Decides which calls to make next. It does no input or output, and is told the time.
import sorted { SortedSet }
import ./batch { Item }
import ./documents { Id }
import ./journal { Event }
import ./lanes { Inquiry, Lane, Limits, follows_verdict }
import ./ledger { Entry, Ledger, Outcome, is_unsent }
import ./providers { Answer }
import ./standing { Sealed, is_sealed_from, standing_of }

// A provider that has lost a document this often in one run isn't offered it again.
const max_losses = 3

pub type Request = submit(Sealed) | look_up(Inquiry)

fn Request.id(self) -> Id {
  match self {
    :submit(sealed) => sealed.terms.id
    :look_up(inquiry) => inquiry.id
  }
}

// `provider` is a position in the list of providers.
pub data Call { provider: Size, request: Request }

// The events have to be saved before any of the calls is made.
pub data Step { events: List<Event>, calls: List<Call> }

// An item is known by its position in `items`, so the lowest in a queue has the nearest deadline.
pub type Scheduler {
  pub readonly items: [Item],
  positions: Map<Id, Int>,
  pub readonly ledger: Ledger,
  pub readonly lanes: List<Lane>,
  pub readonly inherited: List<Id> = [],  // what earlier runs left in flight
  pub readonly is_stopping: Bool = false,
  queues: List<SortedSet<Int>>,            // what's on offer to each provider
  held: Map<Id, Set<Int>> = Map(),         // blocked items, by the document that they cite
  turns: Map<Id, SortedSet<Int>> = Map(),  // unsent items that no later one may pass, likewise
  losses: Map<(Id, Int), Int> = Map(),     // by document and provider
  unsaved: List<Event> = [],
}
  claim every method {
    @lanes.size == old @lanes.size
      and every i, lane in @lanes { lane.limits == (old @lanes)[i].limits }
  }
  claim every method { stay_closed(old @lanes, @lanes) }
  // The register finds all that's in flight by these two lists.
  claim every id, entry in @ledger.entries {
    entry.outcome is not none or @inherited.has(id) or @items.any(item => item.document.id() == id)
  }
  claim every method {
    identical(@items, old @items) and @inherited == old @inherited
  }
  // These say how they keep the events in step with the ledger. Nothing else touches either.
  claim every method except [step, begin, hear, settle] {
    identical(@ledger, old @ledger) and @unsaved == old @unsaved
  }

// Whether this is the content of an item that has no fault and is still in time.
pub spec fn is_sound(sealed: Sealed, items: [Item], entries: Map<Id, Entry>, now: Moment) -> Bool {
  any item in items {
    item.fault is none and now <= item.deadline and is_sealed_from(sealed, item.document, entries)
  }
}

// An event for each submission, with its terms and its provider's name.
spec fn beginnings(calls: [Call], lanes: [Limits]) -> [Event] {
  calls.flat_map(call => {
    if call.request is :submit(sealed) and lanes.get(call.provider) is some(limits) {
      [Event.began(sealed.terms, limits.name)]
    } else {
      []
    }
  })
}

spec fn submissions(calls: [Call], id: Id) -> Int {
  calls.count(call => call.request is :submit(sealed) and sealed.terms.id == id)
}

// Whether the ledger has put just these submissions in flight, each once, at its call's provider.
spec fn are_begun(
  calls: [Call],
  lanes: [Limits],
  before: Map<Id, Entry>,
  after: Map<Id, Entry>,
) -> Bool {
  (every call in calls {
    if call.request is :submit(sealed) {
      lanes.get(call.provider) is some(limits)
        and is_unsent(before, sealed.terms)
        and is_in_flight_at(after, sealed.terms.id, limits.name)
        and after[sealed.terms.id].terms == sealed.terms
    }
  })
    and every id: Id {
      submissions(calls, id) == if after.get(id) == before.get(id) { 0 } else { 1 }
    }
}

spec fn are_sound(calls: [Call], items: [Item], entries: Map<Id, Entry>, now: Moment) -> Bool {
  every call in calls {
    if call.request is :submit(sealed) { is_sound(sealed, items, entries, now) }
  }
}

spec fn stay_closed(before: [Lane], after: [Lane]) -> Bool {
  before.size == after.size and every i, lane in after { lane.keeps_closed(before[i]) }
}

// Whether no submission is to a provider that's closed to its issuer.
spec fn are_welcome(calls: [Call], lanes: [Lane]) -> Bool {
  every call in calls {
    if call.request is :submit(sealed) {
      lanes.get(call.provider) is some(lane) and not lane.closed_to.has(sealed.terms.id.issuer)
    }
  }
}

spec fn is_in_flight_at(entries: Map<Id, Entry>, id: Id, provider: Text) -> Bool {
  entries.get(id) is some(entry) and entry.outcome is none and entry.provider == provider
}

spec fn lookups(calls: [Call], provider: Int, id: Id, settles_at: Duration) -> Int {
  calls.count(call => {
    call.provider == provider
      and call.request is :look_up(inquiry)
      and inquiry.id == id
      and inquiry.settles_at == settles_at
  })
}

// Whether the inquiries that have left the lanes are just the lookups among the calls.
spec fn took_lookups(calls: [Call], before: [Lane], after: [Lane]) -> Bool {
  before.size == after.size and every i, lane in after {
    every id: Id {
      every time: Duration {
        lane.waiting(id, time) + lookups(calls, i, id, time) == before[i].waiting(id, time)
      }
    }
  }
}

pub fn Scheduler.new(items: [Item], take ledger: Ledger, providers: [Limits]) -> Scheduler {
  claim identical(result.items, items) and identical(result.ledger, old ledger)
  claim result.lanes.size == providers.size
  claim every id, entry in result.ledger.entries {
    result.inherited.has(id) == entry.is_in_flight()
  }

  // Each document left in flight is asked after at its own provider, with its whole time to settle.
  claim every i, lane in result.lanes {
    lane.limits == providers[i] and every id: Id {
      every time: Duration {
        is_owed = is_in_flight_at(result.ledger.entries, id, lane.limits.name)
          and time == lane.limits.settle
        lane.waiting(id, time) == if is_owed { 1 } else { 0 }
      }
    }
  }

  // A provider starts with no documents just if it holds a doubt.
  claim every lane in result.lanes {
    lane.health.is_closed_or_suspect() == any id, _ in result.ledger.entries {
      is_in_flight_at(result.ledger.entries, id, lane.limits.name)
    }
  }

  var positions = Map<Id, Int>()
  for position, item in items {
    if item.fault is none { positions[item.document.id()] = position }
  }

  var inherited = List<Id>()
  for id, entry in ledger.entries {
    if entry.is_in_flight() { inherited.push(id) }
  }

  lanes = providers.map(limits => lane_with_doubts(limits, ledger.entries))
  queues = List.filled(lanes.size, SortedSet.of(positions.values()))
  Scheduler { items, positions, ledger, lanes, inherited, queues }
}

fn lane_with_doubts(limits: Limits, entries: Map<Id, Entry>) -> Lane {
  claim result.limits == limits and every id: Id {
    every time: Duration {
      is_owed = is_in_flight_at(entries, id, limits.name) and time == limits.settle
      result.waiting(id, time) == if is_owed { 1 } else { 0 }
    }
  }

  claim result.health.is_closed_or_suspect()
    == any id, _ in entries { is_in_flight_at(entries, id, limits.name) }

  var lane = Lane(limits)
  for id, entry in entries {
    invariant lane.limits == limits and every other: Id {
      every time: Duration {
        is_owed = is_in_flight_at(entries, other, limits.name) and time == limits.settle
        lane.waiting(other, time) == if is_owed and not _rest.has(other) { 1 } else { 0 }
      }
    }

    if entry.is_in_flight() and entry.provider == limits.name { lane.inherit(id) }
  }

  lane
}

// Starts every call that can start. `elapsed` is the time since the run began.
pub fn Scheduler.step(edit self, elapsed: Duration, now: Moment) -> Step {
  spec limits = (old @lanes).map(lane => lane.limits)
  spec earlier = (old @ledger).entries
  claim are_begun(result.calls, limits, earlier, @ledger.entries)
  claim are_sound(result.calls, @items, @ledger.entries, now)
  claim are_welcome(result.calls, old @lanes)
  claim before Ledger.begin(_, _, name, prepaid) {
    any lane in old @lanes { lane.limits.name == name and lane.limits.credits == prepaid }
  }

  // The events are what's been heard since the last step, and then one for each submission.
  claim result.events == old @unsaved + beginnings(result.calls, limits) and @unsaved.is_empty()

  claim took_lookups(result.calls, old @lanes, @lanes)
  claim every call in result.calls {
    if call.request is :look_up(inquiry) { inquiry.ask_at == elapsed }
  }

  var calls = List<Call>()
  for provider in 0..@lanes.size {
    invariant are_begun(calls, limits, earlier, @ledger.entries)
    invariant are_sound(calls, @items, @ledger.entries, now)
    invariant are_welcome(calls, old @lanes) and stay_closed(old @lanes, @lanes)
    invariant @unsaved == old @unsaved + beginnings(calls, limits)
    invariant took_lookups(calls, old @lanes, @lanes)
    invariant @lanes.size == limits.size and every i, lane in @lanes { lane.limits == limits[i] }
    invariant identical(@items, old @items)

    if @is_stopping { break }
    while @lanes[provider].start_lookup(elapsed) is some(inquiry) {
      // Both inner loops repeat the invariants, or the proof takes over a minute.
      invariant are_begun(calls, limits, earlier, @ledger.entries)
      invariant are_sound(calls, @items, @ledger.entries, now)
      invariant are_welcome(calls, old @lanes) and stay_closed(old @lanes, @lanes)
      invariant @unsaved == old @unsaved + beginnings(calls, limits)
      invariant took_lookups(calls, old @lanes, @lanes)
      invariant @lanes.size == limits.size and every i, lane in @lanes { lane.limits == limits[i] }
      invariant identical(@items, old @items)

      calls.push(Call { provider, request: :look_up(inquiry) })
    }

    while @next_submission_at(provider) is some(time) and time <= elapsed {
      // What's begun is in flight, so it can't be begun again in this step.
      invariant are_begun(calls, limits, earlier, @ledger.entries)
      invariant are_sound(calls, @items, @ledger.entries, now)
      invariant are_welcome(calls, old @lanes) and stay_closed(old @lanes, @lanes)
      invariant @unsaved == old @unsaved + beginnings(calls, limits)
      invariant took_lookups(calls, old @lanes, @lanes)
      invariant @lanes.size == limits.size and every i, lane in @lanes { lane.limits == limits[i] }
      invariant identical(@items, old @items)

      sealed = @take_nearest(provider, now) else continue
      @begin(sealed, provider)

      // This is its first submission in this step. Without these the proof is a long search.
      prove every call in calls {
        call.request is not :submit(_) or call.request.id() != sealed.terms.id
      }

      prove submissions(calls, sealed.terms.id) == 0 and is_unsent(earlier, sealed.terms)
      calls.push(Call { provider, request: :submit(sealed) })
    }
  }

  Step { events: replace(edit @unsaved, []), calls }
}

pub fn Scheduler.hear(edit self, call: Call, answer: Answer, elapsed: Duration) {
  // Only the provider that has a document can answer for it.
  require @ledger.entries.get(call.request.id()) is some(entry)
    and entry.is_in_flight()
    and entry.provider == @lanes[call.provider].limits.name

  spec id = call.request.id()
  spec was = (old @lanes)[call.provider]
  claim @ledger.entries.get(id) is some(entry) and follows_verdict(entry.outcome, answer)
  claim every other: Id {
    other == id or @ledger.entries.get(other) == (old @ledger).entries.get(other)
  }

  claim @unsaved
    == old @unsaved + match @ledger.entries[id].outcome {
      some(outcome) => [Event.settled(id, outcome)]
      none => []
    }

  // A document is set free only if it was turned away, or was absent after its time to settle.
  claim (@ledger.entries[id].outcome is some(:unstamped)) == match call.request {
    :submit(_) => answer is :busy(_, _) | :closed(_) | :forbidden
    :look_up(inquiry) => answer is :report(:absent) and inquiry.ask_at >= inquiry.settles_at
  }

  // That time is counted from the end of the submission, and no later answer moves it.
  claim {
    lane = @lanes[call.provider]
    match call.request {
      _ if @ledger.entries[id].outcome is not none => lane.has_same_inquiries(was)
      :submit(_) => lane.has_one_more(was, id, elapsed + was.limits.settle)
      :look_up(inquiry) =>
        lane.has_one_more(was, id, inquiry.settles_at) or lane.has_same_inquiries(was)
    }
  }

  claim @lanes[call.provider].has_counted(was, id.issuer, answer, call.request is :submit(_))
  claim every i, other in @lanes { i == call.provider or identical(other, (old @lanes)[i]) }

  match call.request {
    :submit(sealed) => {
      outcome = @lanes[call.provider].end_submission(sealed.terms.id, answer, elapsed) else return
      @settle(sealed.terms.id, outcome)
    }
    :look_up(inquiry) => {
      outcome = @lanes[call.provider].end_lookup(inquiry, answer, elapsed) else return
      if outcome is :unstamped { @losses.increment((inquiry.id, call.provider)) }
      @settle(inquiry.id, outcome)
    }
  }
}

// Starts no more calls. The run is over when those under way have been answered.
pub fn Scheduler.stop(edit self) { @is_stopping = true }

// After a step, how long to wait for an answer before the next. Returns none when the run is over.
pub fn Scheduler.time_to_wait(self, elapsed: Duration) -> Duration? {
  var waits = List<Duration>()
  for provider, lane in @lanes {
    if lane.calls > 0 { waits.push(forever) }
    if @is_stopping { continue }
    if lane.next_lookup_at() is some(time) { waits.push(max(time - elapsed, 0s)) }
    if @next_submission_at(provider) is some(time) { waits.push(max(time - elapsed, 0s)) }
  }

  waits.min()
}

pub fn Scheduler.is_holding(self, item: Item) -> Bool {
  cited = item.document.cited_id() else return false
  @held.get(cited) is some(waiting) and waiting.has(@positions[item.document.id()])
}

fn Scheduler.next_submission_at(self, provider: Size) -> Duration? {
  time = try @lanes[provider].next_submission_at()
  nearest = try @queues[provider].first()
  if @has_credit(provider) and not @is_left_for_another(nearest, provider) { time } else { none }
}

fn Scheduler.has_credit(self, provider: Size) -> Bool {
  limits = @lanes[provider].limits
  @ledger.has_credit(limits.name, limits.credits)
}

// Whether this provider gives way to one that can take the item, even if that's busy just now.
fn Scheduler.is_left_for_another(self, position: Int, provider: Size) -> Bool {
  for other, lane in @lanes {
    if @lanes[provider].health.gives_way_to(lane.health)
        and @has_credit(other)
        and @queues[other].has(position)
        and not lane.closed_to.has(@items[position].document.issuer) {
      return true
    }
  }

  false
}

// Takes the provider's most urgent item off all the queues, and returns it if it can be sent. If
// the provider is closed to its issuer, it stays on offer to the others.
fn Scheduler.take_nearest(edit self, provider: Size, now: Moment) -> Sealed? {
  claim if result is some(sealed) { is_sound(sealed, @items, @ledger.entries, now) }
  claim if result is some(sealed) { not @lanes[provider].closed_to.has(sealed.terms.id.issuer) }
  claim identical(@lanes, old @lanes)

  position = @queues[provider].pop_first() else panic("the queue has an item")
  item = @items[position]
  if @lanes[provider].closed_to.has(item.document.issuer) { return none }
  for edit queue in @queues { _ = queue.remove(position) }

  match standing_of(item, @ledger, now) {
    :ready(sealed) if not @is_behind_another(position) => {
      if @first_turn(position) == position { @make_way(position) }
      return sealed
    }
    :ready(_) | :blocked(_) => {
      cited = item.document.cited_id() else panic("only a citing document waits")
      @held.get_or_insert(cited, Set()).add(position)
      if item.document.kind is :replacement { @keep_turn(position) }
    }
    :rejected(_) => @make_way(position)
    :sent(_) => {}
  }

  none
}

fn Scheduler.begin(edit self, sealed: Sealed, provider: Size) {
  proved require @items.any(item => item.document.id() == sealed.terms.id)

  spec name = (old @lanes)[provider].limits.name
  claim is_unsent((old @ledger).entries, sealed.terms)
  claim is_in_flight_at(@ledger.entries, sealed.terms.id, name)
    and @ledger.entries[sealed.terms.id].terms == sealed.terms
  claim every other: Id {
    other == sealed.terms.id or @ledger.entries.get(other) == (old @ledger).entries.get(other)
  }

  claim @unsaved == old @unsaved + [Event.began(sealed.terms, name)]
  claim every i, lane in @lanes { lane.has_same_inquiries((old @lanes)[i]) }

  limits = @lanes[provider].limits
  @ledger.begin(sealed.terms, limits.name, limits.credits) catch _ {
    panic("the document is ready, and the provider has a credit")
  }

  @unsaved.push(:began(sealed.terms, limits.name))
  @lanes[provider].start_submission(sealed.terms.id)
}

fn Scheduler.settle(edit self, id: Id, outcome: Outcome) {
  @ledger.settle(id, outcome) catch _ { panic("a call is about a document in flight") }
  @unsaved.push(:settled(id, outcome))

  // If an earlier release tried another spelling of its folio, that one may now be free to go.
  for other in @ledger.spellings_of(id).filter(tried => tried != id) {
    if @positions.get(other) is some(position) { @offer(position) }
  }

  // One that's to be tried again keeps its turn, so what's held behind it stays held, unless its
  // line no longer cites that invoice, or the turn is another's.
  sent_citing = @ledger.entries[id].terms.role.cited()
  if outcome is :unstamped and @positions.get(id) is some(position) {
    @offer(position)
    if @items[position].document.cited_id() == sent_citing and not @is_behind_another(position) {
      return
    }
  }

  // This may decide the documents that cite it, and those that cite the same invoice.
  @release_held(id)
  if sent_citing is some(cited) { @release_held(cited) }
}

fn Scheduler.release_held(edit self, cited: Id) {
  for position in @held.swap_remove(cited) else return { @offer(position) }
}

fn Scheduler.offer(edit self, position: Int) {
  id = @items[position].document.id()
  for provider in 0..@queues.size {
    if (@losses.get((id, provider)) else 0) < max_losses {
      _ = @queues[provider].add(position)
    } else {
      @keep_turn(position)  // This provider's queue no longer keeps its place.
    }
  }
}

// Holds up the later items that cite the same invoice, until this one is sent or rejected.
fn Scheduler.keep_turn(edit self, position: Int) {
  cited = @items[position].document.cited_id() else return
  _ = @turns.get_or_insert(cited, SortedSet()).add(position)
}

fn Scheduler.make_way(edit self, position: Int) {
  cited = @items[position].document.cited_id() else return
  if edit @turns.get(cited) is some(kept) { _ = kept.remove(position) }
  @release_held(cited)
}

// The most urgent item that keeps a turn on the invoice that this one cites.
fn Scheduler.first_turn(self, position: Int) -> Int? {
  cited = try @items[position].document.cited_id()
  (try @turns.get(cited)).first()
}

fn Scheduler.is_behind_another(self, position: Int) -> Bool {
  @first_turn(position) is some(first) and first < position
}
