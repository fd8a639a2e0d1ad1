import ./samples { id, rejected, stamp, stamped }

fn idle() -> Lane {
  Lane(Limits { name: "alfa", credits: 9, concurrency: 2, settle: 10s, patience: 1m })
}

fn Lane.submit(edit self, answer: Answer, now: Duration, folio: Str = "A") -> Outcome? {
  @start_submission(id(folio))
  @end_submission(id(folio), answer, now)
}

fn Lane.look_up(edit self, answer: Answer, asked: Duration, takes: Duration = 0s) -> Outcome? {
  inquiry = @start_lookup(asked) else panic("no lookup is due")
  @end_lookup(inquiry, answer, asked + takes)
}

fn Lane.gives_way_to(self, other: Lane) -> Bool { @health.gives_way_to(other.health) }

test "calls stay within the concurrency" {
  var lane = idle()
  lane.inquire(id("B"), 0s)
  lane.start_submission(id("C"))
  expect lane.next_submission_at() == 0s
  lane.start_submission(id("C"))
  expect lane.next_submission_at() is none and lane.next_lookup_at() is none
}

test "absent is believed only if it's asked late enough" {
  var lane = idle()
  expect lane.submit(each(:unclear("lost"), :report(:absent), :report(:pending)), 5s) is none
  expect lane.look_up(:report(:absent), 14s, takes: 5s) is none
  expect lane.look_up(:report(:pending), 19s) is none
  expect lane.look_up(:report(:absent), 30s) == :unstamped
}

test "a lookup can show a rejection" {
  var lane = idle()
  expect lane.submit(:unclear("lost"), 0s) is none
  expect lane.look_up(rejected(), 1s) == :rejected("no")
}

// It has failed the submission of each of these, and then its lookup.
fn suspect(folios: [Str]) -> Lane {
  var lane = idle()
  for folio in folios { expect lane.submit(:unclear("lost"), 0s, folio) is none }
  for _ in folios { expect lane.look_up(:unclear("lost"), 1s) is none }
  lane
}

test "a provider that doesn't answer for one document gets just one more" {
  var lane = suspect(["A"])
  expect lane.next_submission_at() == 1s
  expect lane.submit(:unclear("lost"), 1s, "B") is none
  expect lane.next_submission_at() is none
  expect lane.look_up(stamped(), 2s) == :stamped(stamp(1))
  expect lane.next_submission_at() == 3s
}

test "a trial that's turned away leaves room for another" {
  var lane = suspect(["A"])
  expect lane.submit(each(:busy("down", 0s), :forbidden), 1s, "B") == :unstamped
  expect lane.next_submission_at() is not none
}

test "giving up on a document closes its provider only if that has failed its trial" {
  var lane = suspect(["A"])
  lost = Answer.unclear("lost")
  cases: List<List<Answer>> = [[], [stamped(), :busy("down", 0s)], [stamped(), lost], [lost]]
  answers = cases[each(0..4)]
  for number, answer in answers { _ = lane.submit(answer, 50s, "{number}") }
  expect lane.look_up(lost, 70s) is none
  expect (lane.health.closed_because is not none) == (answers == [lost])
}

test "a provider that stamps gives way to a sound one only if several of its lookups fail" {
  var one = suspect(["A"]), several = suspect(["A", "B"])
  expect one.gives_way_to(idle()) and not idle().gives_way_to(one)
  _ = one.submit(stamped(), 3s, "C")
  _ = several.submit(stamped(), 3s, "C")
  expect not one.gives_way_to(idle()) and several.gives_way_to(idle())
}

test "suspect providers are tried in turn, beginning with the one that fails the fewest lookups" {
  var first = suspect(["A"])
  second = suspect(["B"])
  expect suspect(["C", "D"]).gives_way_to(first) and not second.gives_way_to(first)
  first.start_submission(id("E"))
  expect second.gives_way_to(first)
  _ = first.end_submission(id("E"), :unclear("lost"), 2s)
  expect not second.gives_way_to(first)
}

test "an inquiry is given up when patience runs out" {
  var lane = idle()
  lane.inquire(id("A"), 0s)
  expect lane.look_up(:unclear("lost"), 69s) is none
  expect lane.look_up(:unclear("lost"), 70s) is none
  expect lane.next_lookup_at() is none and lane.next_submission_at() == 0s
}

test "any answer about an earlier run's doubt lets a provider have documents" {
  var lane = idle()
  lane.inherit(id("A"))
  expect lane.next_submission_at() is none
  _ = lane.look_up(each(stamped(), :report(:pending), :report(:absent)), 1s)
  lane.start_submission(id("C"))
  expect lane.next_submission_at() == 0s
}

test "a silent provider waits for its last lookup to be given up, and then counts as failing" {
  var lane = idle()
  for folio in ["A", "B"] { lane.inherit(id(folio)) }
  last = lane.start_lookup(70s) else panic("both are due")
  expect lane.look_up(:unclear("lost"), 70s) is none and lane.next_submission_at() is none
  expect lane.end_lookup(last, :unclear("lost"), 71s) is none and lane.next_submission_at() == 0s

  lane.start_submission(id("C"))
  expect lane.next_submission_at() is none
  _ = lane.end_submission(id("C"), stamped(), 72s)
  lane.start_submission(id("C"))
  expect lane.next_submission_at() == 0s
}

test "a failing provider rests for longer each time, and is closed in the end" {
  var lane = idle()
  failures = [(0s, 0s, 1s), (1s, 0s, 3s), (3s, 20s, 23s), (23s, 0s, 27s), (50s, 0s, 58s)]
  for (now, retry_after, next) in failures {
    expect lane.submit(:busy("down", retry_after), now) == :unstamped
    expect lane.next_submission_at() == next
  }

  has_recovered = each(true, false)
  if has_recovered { _ = lane.submit(stamped(), 58s) }
  _ = lane.submit(:busy("down", 0s), 60s)
  expect (lane.health.closed_because is none) == has_recovered
}

test "after a Retry-After just one document goes, until there's a verdict" {
  var lane = idle()
  _ = lane.submit(:busy("too many requests", 5s), 0s)
  expect lane.next_submission_at() == 5s
  lane.start_submission(id("A"))
  expect lane.next_submission_at() is none
}
