// Carries out the scheduler's steps. One task owns the scheduler and the journal, and a pool of
// others make the calls.
import queue { Queue }
import sockets
import tasks
import web
import ./journal { Journal }
import ./providers { Answer }
import ./scheduler { Call, Scheduler }

type News = answered(Call, Answer) | signaled

shared port Calls = Queue<Call> { handle }
shared port Inbox = Queue<News> { handle }

fn calls(take request: queue.Request<Call>) -> queue.Response<Call> { Calls.handle(request) }
fn inbox(take request: queue.Request<News>) -> queue.Response<News> { Inbox.handle(request) }

// Runs until nothing more can be done. If the journal can't be written, it fails at once, and what
// was in flight is left for the next run to resolve. After a signal it only waits for the calls
// under way, and after a second it doesn't even do that.
pub fn work(edit scheduler: Scheduler, edit journal: Journal, clients: [web.Client]) {
  proved require every api in clients { api.retry is none }

  claim identical(scheduler.items, old scheduler.items)
  claim scheduler.inherited == old scheduler.inherited

  // The scheduler never has more calls out than this, so no call waits for a worker.
  slots = scheduler.lanes.sum(lane => lane.limits.concurrency)
  with Calls = Queue<Call>.new(slots), Inbox = Queue<News>.new(slots) {
    sockets.receive_signals(
      [:int, :term],
      signals => tasks.cancel_when(
        () => direct(edit scheduler, edit journal, Clock.monotonic()),
        () => tasks.cancel_when(
          () => tasks.each_index(slots, _ => make_calls(clients)),
          () => {
            while signals.next() is not none and queue.put(inbox, :signaled) {}
          },
        ),
      ),
    )
  }
}

fn direct(edit scheduler: Scheduler, edit journal: Journal, start: MonotonicTime) {
  // A call is made only once its step is on disk. Otherwise a crash could hide a submission.
  claim before hand_out(call) {
    last Scheduler.step returned latest
      and latest.calls.has(call)
      and last Journal.save(_, events) returned _
      and events == latest.events
  }

  // Nothing that's been heard is left unsaved, even if no call follows it.
  claim if succeeds {
    after Scheduler.hear returned _ { Scheduler.step called }
  }

  claim if succeeds {
    after Scheduler.step returned step { Journal.save(_, step.events) returned _ }
  }

  // The times that decide when a provider has settled come from the clock that can't be set, and
  // an answer's time is read after it has arrived.
  claim before Scheduler.step(_, elapsed, now) {
    last Clock.monotonic returned time
      and elapsed == time - start
      and last Clock.now returned wall
      and now == wall
  }

  claim before Scheduler.hear(_, _, _, elapsed) {
    last Clock.monotonic returned time
      and elapsed == time - start
      and after inbox returned _ { Clock.monotonic called }
  }

  var is_in_a_hurry = false
  loop {
    step = scheduler.step(Clock.monotonic() - start, Clock.now())
    journal.save(step.events)
    for call in step.calls { hand_out(call) }

    if is_in_a_hurry { return }
    wait = scheduler.time_to_wait(Clock.monotonic() - start) else return
    :ok(all_news) = tasks.limit_waits(wait, () => queue.pop_many(inbox, 1 << 32)) else continue
    for news in all_news {
      match news {
        :answered(call, answer) => scheduler.hear(call, answer, Clock.monotonic() - start)
        :signaled if scheduler.is_stopping => is_in_a_hurry = true
        :signaled => scheduler.stop()
      }
    }
  }
}

fn hand_out(call: Call) {
  if not queue.put(calls, call) { panic("the workers outlive this task") }
}

fn make_calls(clients: [web.Client]) {
  proved require every api in clients { api.retry is none }

  while queue.pop(calls) is :ok(call) {
    if not queue.put(inbox, :answered(call, make_call(clients, call))) { return }
  }
}

// A call goes to its own provider, once, and a submission has the content that was hashed.
fn make_call(clients: [web.Client], call: Call) -> Answer {
  proved require every api in clients { api.retry is none }

  claim before providers.submit(api, content) {
    identical(api, clients[call.provider])
      and call.request is :submit(sealed)
      and content == sealed.content
  }

  claim before providers.look_up(api, id) {
    identical(api, clients[call.provider])
      and call.request is :look_up(inquiry)
      and id == inquiry.id
  }

  claim providers.submit.calls.size + providers.look_up.calls.size <= 1
  claim providers.submit returned result or providers.look_up returned result

  match call.request {
    :submit(sealed) => providers.submit(clients[call.provider], sealed.content)
    :look_up(inquiry) => providers.look_up(clients[call.provider], inquiry.id)
  }
}
