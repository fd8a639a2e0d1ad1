import ./providers { Rejection, Stamp }
import ./samples { id, stamp }

fn idle() -> Lane {
  Lane(Limits { name: "alfa", credits: 9, concurrency: 2, settle: 10s, patience: 1m })
}

fn stamped() -> Answer { :report(:stamped(Stamp { uuid: stamp(1) })) }

fn Lane.submit(edit self, answer: Answer, now: Duration) -> Outcome? {
  @start_submission()
  @end_submission(id("A"), answer, now)
}

fn Lane.look_up(edit self, answer: Answer, asked: Duration, takes: Duration = 0s) -> Outcome? {
  inquiry = @start_lookup(asked) else panic("no lookup is due")
  @end_lookup(inquiry, answer, asked + takes)
}

test "calls stay within the concurrency" {
  var lane = idle()
  lane.inquire(id("B"), 0s)
  lane.start_submission()
  expect lane.next_submission_at() == 0s
  lane.start_submission()
  expect lane.next_submission_at() is none and lane.next_lookup_at() is none
}

test "absent is believed only if it's asked late enough" {
  var lane = idle()
  expect lane.submit(each(:unclear("lost"), :report(:absent), :report(:pending)), 5s) is none
  expect lane.look_up(:report(:absent), 14s, takes: 5s) is none
  expect lane.look_up(:report(:pending), 19s) is none
  expect lane.look_up(:report(:absent), 30s) == :unstamped
}

test "a lookup can show a rejection" {
  var lane = idle()
  expect lane.submit(:unclear("lost"), 0s) is none
  expect lane.look_up(:report(:rejected(Rejection { reason: "no" })), 1s) == :rejected("no")
}

test "a provider that doesn't answer for one document gets no more" {
  var lane = idle()
  expect lane.submit(:unclear("lost"), 0s) is none
  expect lane.look_up(:unclear("lost"), 1s) is none
  expect lane.next_submission_at() is none
  expect lane.look_up(stamped(), 2s) == :stamped(stamp(1))
  expect lane.next_submission_at() == 1s
}

test "an inquiry is given up when patience runs out" {
  var lane = idle()
  lane.inquire(id("A"), 0s)
  expect lane.look_up(:unclear("lost"), 69s) is none
  expect lane.look_up(:unclear("lost"), 70s) is none
  expect lane.next_lookup_at() is none and lane.next_submission_at() == 0s
}

test "any answer about an earlier run's doubt lets a provider have documents" {
  var lane = idle()
  lane.inherit(id("A"))
  expect lane.next_submission_at() is none
  _ = lane.look_up(each(stamped(), :report(:pending), :report(:absent)), 1s)
  lane.start_submission()
  expect lane.next_submission_at() == 0s
}

test "with no answer it waits for the last lookup to be given up, and then counts as failing" {
  var lane = idle()
  for folio in ["A", "B"] { lane.inherit(id(folio)) }
  last = lane.start_lookup(70s) else panic("both are due")
  expect lane.look_up(:unclear("lost"), 70s) is none and lane.next_submission_at() is none
  expect lane.end_lookup(last, :unclear("lost"), 71s) is none and lane.next_submission_at() == 0s

  lane.start_submission()
  expect lane.next_submission_at() is none
  _ = lane.end_submission(id("C"), stamped(), 72s)
  lane.start_submission()
  expect lane.next_submission_at() == 0s
}

test "a failing provider rests for longer each time, and is closed in the end" {
  var lane = idle()
  for (now, retry_after, next) in [(0s, 0s, 1s), (1s, 0s, 3s), (3s, 20s, 23s), (50s, 0s, 58s)] {
    expect lane.submit(:busy("down", retry_after), now) == :unstamped
    expect lane.next_submission_at() == next
  }

  has_recovered = each(true, false)
  if has_recovered { _ = lane.submit(stamped(), 58s) }
  _ = lane.submit(:busy("down", 0s), 60s)
  expect (lane.closed_because is none) == has_recovered
}
