// Decides whether a file of stamps can be recorded, and with which events.
import uuid { Uuid }
import ./batch { repeated_folio }
import ./documents { Id }
import ./journal { Event }
import ./ledger { Ledger, Refusal }
import ./stamps { Stamp, Stamps }
import ./standing { citation_text }

pub data RefusedLine { line: Int, reason: Text }

// There's an event for each line that isn't already known.
pub type Decision = accepted(events: List<Event>, known: Int) | refused(List<RefusedLine>)

// How a line compares with what the ledger has under its folio.
type Comparison = known | settles | differs | free

fn compare(stamp: Stamp, ledger: Ledger) -> Comparison {
  if ledger.entries.get(stamp.terms.id) is some(entry) and entry.terms.agrees_with(stamp.terms) {
    if entry.outcome == :stamped(stamp.uuid) { return :known }
    if entry.is_in_flight() { return :settles }
  }

  if ledger.is_taken(stamp.terms.id) { :differs } else { :free }
}

// The lines are tried on the ledger as they're judged, so after a refusal it has to be thrown away.
pub fn decide(file: Stamps, edit ledger: Ledger) -> Decision {
  var refused = file.unreadable.map(bad => RefusedLine { line: bad.line, reason: bad.reason })
  var events = List<Event>(), fresh = List<Stamp>(), known = 0
  repeated = file.repeated_folios()
  uses = uuid_uses(file.readable, ledger)
  for stamp in file.readable {
    line = stamp.line
    match compare(stamp, ledger) {
      _ if repeated.has(stamp.terms.id.key()) =>
        refused.push(RefusedLine { line, reason: repeated_folio })
      :differs => refused.push(RefusedLine { line, reason: "it differs from what this folder has" })
      :known => known += 1
      _ if uses[stamp.uuid] > 1 =>
        refused.push(RefusedLine { line, reason: "its uuid belongs to another document" })
      :settles => {
        ledger.settle(stamp.terms.id, :stamped(stamp.uuid)) catch _ { panic("it's in flight") }
        events.push(:settled(stamp.terms.id, :stamped(stamp.uuid)))
      }
      :free => fresh.push(stamp)
    }
  }

  // A line comes after the one that it cites, and an invoice's credit notes before its
  // replacements.
  depths = citing_depths(fresh)
  fresh.sort_by(stamp => (depths[stamp.terms.id], stamp.terms.role is :replacement(_)))
  for stamp in fresh {
    ledger.record(stamp.terms, stamp.uuid) catch refusal {
      refused.push(RefusedLine { line: stamp.line, reason: explain(refusal, stamp) })
      continue
    }

    events.push(:recorded(stamp.terms, stamp.uuid))
  }

  refused.sort_by(bad => bad.line)
  if refused.is_empty() { :accepted(events, known) } else { :refused(refused) }
}

// How many of these lines and of the ledger's stamps have each uuid.
fn uuid_uses(lines: [Stamp], ledger: Ledger) -> Map<Uuid, Int> {
  var uses = Map<Uuid, Int>()
  for stamp in lines { uses.increment(stamp.uuid) }
  for _, entry in ledger.entries {
    if entry.outcome is some(:stamped(made)) { uses.increment(made) }
  }

  uses
}

// For each line, how many of these lines it cites, directly or through others. It's left at 0 if
// that leads round a circle, since such a line is refused in any order.
fn citing_depths(lines: [Stamp]) -> Map<Id, Int> {
  var depths = Map.of(lines, stamp => (stamp.terms.id, 0))
  var citing = Map<Id, List<Id>>(), reached = List<Id>()
  for stamp in lines {
    if stamp.terms.role.cited() is some(cited) and depths.has(cited) {
      citing.get_or_insert(cited, []).push(stamp.terms.id)
    } else {
      reached.push(stamp.terms.id)
    }
  }

  while reached.pop() is some(cited) {
    for id in citing.swap_remove(cited) else continue {
      depths[id] = depths[cited] + 1
      reached.push(id)
    }
  }

  depths
}

fn explain(refusal: Refusal, stamp: Stamp) -> Text {
  cited = stamp.terms.role.cited() else panic("a free folio is only refused for what it cites")
  if refusal is :cited_not_stamped { return "{cited.folio} isn't known to be stamped" }
  citation_text(refusal, cited.folio)
}

pub fn Decision.report(self) -> Text {
  match self {
    :accepted(events, known) => "{events.size} recorded, {known} already known\n"
    :refused(lines) =>
      lines.map(bad => "line {bad.line}: {bad.reason}\n").join("") + "nothing was recorded\n"
  }
}
