// Decides whether a file of stamps can be recorded, and with which events.
import uuid { Uuid }
import ./batch { repeated_folio }
import ./documents { Id }
import ./journal { Event }
import ./ledger { Entry, Ledger, Terms }
import ./refusals { CorrectionRefusal, RecordRefusal }
import ./stamps { StampLine, StampFile }

pub data RefusedLine { line: Int, reason: Text }

// There's an event for each line that isn't already known.
pub type Decision = accepted(events: List<Event>, known: Int) | refused(List<RefusedLine>)

pub fn Decision.report(self) -> Text {
  match self {
    :accepted(events, known) => "{events.size} recorded, {known} already known\n"
    :refused(lines) =>
      lines.map(bad => "line {bad.line}: {bad.reason}\n").join("") + "nothing was recorded\n"
  }
}

// What's been made of a file's lines so far. A line that's entered in the ledger has an event.
data Findings { refused: List<RefusedLine>, events: List<Event> = [], known: Int = 0 }

spec fn Findings.count(self) -> Int { @refused.size + @events.size + @known }

fn Findings.refuse(edit self, stamp: StampLine, take reason: Text) {
  @refused.push(RefusedLine { line: stamp.line, reason })
}

fn Findings.decision(take self) -> Decision {
  @refused.sort_by(bad => bad.line)
  if @refused.is_empty() { :accepted(@events, @known) } else { :refused(@refused) }
}

// Whether the ledger has this line's terms, stamped with its uuid.
spec fn is_held(stamp: StampLine, entries: Map<Id, Entry>) -> Bool {
  entries.get(stamp.terms.id) is some(entry)
    and Terms { ..entry.terms, hash: none } == Terms { ..stamp.terms, hash: none }
    and entry.outcome == :stamped(stamp.uuid)
}

spec fn is_event_of(event: Event, stamp: StampLine) -> Bool {
  if stamp.is_correction {
    return event == :corrected(stamp.terms.id, stamp.terms.cents, stamp.uuid)
  }

  event == :settled(stamp.terms.id, :stamped(stamp.uuid))
    or event == :recorded(stamp.terms, stamp.uuid)
}

// Whether it's in the ledger now, and either was before or has an event.
spec fn is_entered(
  stamp: StampLine,
  events: [Event],
  before: Map<Id, Entry>,
  after: Map<Id, Entry>,
) -> Bool {
  is_held(stamp, after)
    and (is_held(stamp, before) or any event in events { is_event_of(event, stamp) })
}

spec fn are_from(events: [Event], lines: [StampLine]) -> Bool {
  every event in events {
    any stamp in lines { is_event_of(event, stamp) }
  }
}

spec fn keeps_uncorrected(
  lines: [StampLine],
  before: Map<Id, Entry>,
  after: Map<Id, Entry>,
) -> Bool {
  every id, entry in before {
    entry.outcome is not some(:stamped(_))
      or after.get(id) == entry
      or any stamp in lines { stamp.is_correction and stamp.terms.id == id }
  }
}

// The lines are tried on the ledger as they're judged, so after a refusal it has to be thrown away.
pub fn decide(file: StampFile, edit ledger: Ledger) -> Decision {
  // A file is only accepted whole, and no stamp is made up.
  spec earlier = (old ledger).entries
  claim if result is :accepted(events, known) {
    file.unreadable.is_empty()
      and events.size + known == file.readable.size
      and are_from(events, file.readable)
      and every stamp in file.readable { is_entered(stamp, events, earlier, ledger.entries) }
  }

  // A stamp only changes by a line that says that it's a correction.
  claim keeps_uncorrected(file.readable, earlier, ledger.entries)

  var (findings, fresh) = judge_lines(file, edit ledger)
  sort_for_citing(edit fresh)
  record_fresh(fresh, edit ledger, edit findings)
  findings.decision()
}

// ## Judging each line by what the folder has

// Whether each of these lines is refused, is entered, or is fresh and has yet to be recorded.
spec fn are_judged(
  lines: [StampLine],
  file: StampFile,
  findings: Findings,
  fresh: [StampLine],
  before: Map<Id, Entry>,
  after: Map<Id, Entry>,
) -> Bool {
  findings.count() + fresh.size == file.unreadable.size + lines.size
    and findings.refused.size >= file.unreadable.size
    and are_from(findings.events, file.readable)
    and keeps_uncorrected(file.readable, before, after)
    and (every stamp in fresh { file.readable.has(stamp) and not stamp.is_correction })
    and (not findings.refused.is_empty() or every stamp in lines {
      fresh.has(stamp) or is_entered(stamp, findings.events, before, after)
    })
}

// Settles doubts and makes corrections. The fresh lines, whose folios are free, are returned.
fn judge_lines(file: StampFile, edit ledger: Ledger) -> (Findings, List<StampLine>) {
  spec earlier = (old ledger).entries
  claim are_judged(file.readable, file, result.0, result.1, earlier, ledger.entries)

  unreadable = file.unreadable.map(bad => RefusedLine { line: bad.line, reason: bad.reason })
  var findings = Findings { refused: unreadable }, fresh = List<StampLine>()
  repeated = file.repeated_folios()
  uses = uuid_uses(file.readable, ledger)
  for at, stamp in file.readable {
    invariant are_judged(file.readable[..at], file, findings, fresh, earlier, ledger.entries)
    invariant every id: Id {
      ledger.entries.get(id) == earlier.get(id)
        or any done in file.readable[..at] { done.terms.id == id }
    }

    match compare(stamp, ledger) {
      _ if repeated.has(stamp.terms.id.key()) => findings.refuse(stamp, repeated_folio)
      :not_correctable => findings.refuse(stamp, explain_correction(:not_correctable, stamp))
      :differs => findings.refuse(stamp, "it differs from what this folder has")
      :known => findings.known += 1
      _ if uses[stamp.uuid] > 1 and not keeps_uuid(stamp, ledger) =>
        findings.refuse(stamp, "its uuid belongs to another document")
      :settles => settle(stamp, edit ledger, edit findings)
      :corrects => correct(stamp, edit ledger, edit findings)
      :free => fresh.push(stamp)
    }
  }

  (findings, fresh)
}

// How a line compares with what the ledger has under its folio.
type Comparison = known | settles | corrects | differs | not_correctable | free

fn compare(stamp: StampLine, ledger: Ledger) -> Comparison {
  if stamp.is_correction { return compare_correction(stamp, ledger) }
  if ledger.entries.get(stamp.terms.id) is some(entry) and entry.terms.agrees_with(stamp.terms) {
    if entry.outcome == :stamped(stamp.uuid) { return :known }
    if entry.is_in_flight() { return :settles }
  }

  if ledger.is_taken(stamp.terms.id) { :differs } else { :free }
}

fn compare_correction(stamp: StampLine, ledger: Ledger) -> Comparison {
  spellings = ledger.spellings_of(stamp.terms.id)
  id = spellings.first_where(other => ledger.entries[other].is_recorded_invoice())
    else return :not_correctable
  entry = ledger.entries[id]
  if not entry.terms.agrees_with(Terms { ..stamp.terms, cents: entry.terms.cents }) {
    return :differs
  }

  if entry.terms.cents == stamp.terms.cents and keeps_uuid(stamp, ledger) {
    :known
  } else {
    :corrects
  }
}

fn keeps_uuid(stamp: StampLine, ledger: Ledger) -> Bool {
  ledger.stamp_of(stamp.terms.id) == stamp.uuid
}

// How many of these lines and of the ledger's stamps have each uuid.
fn uuid_uses(lines: [StampLine], ledger: Ledger) -> Map<Uuid, Int> {
  var uses = Map<Uuid, Int>()
  for stamp in lines { uses.increment(stamp.uuid) }
  for _, entry in ledger.entries {
    if entry.outcome is some(:stamped(made)) { uses.increment(made) }
  }

  uses
}

fn settle(stamp: StampLine, edit ledger: Ledger, edit findings: Findings) {
  ledger.settle(stamp.terms.id, :stamped(stamp.uuid)) catch _ { panic("it's in flight") }
  findings.events.push(:settled(stamp.terms.id, :stamped(stamp.uuid)))
}

fn correct(stamp: StampLine, edit ledger: Ledger, edit findings: Findings) {
  ledger.correct(stamp.terms.id, stamp.terms.cents, stamp.uuid) catch refusal {
    findings.refuse(stamp, explain_correction(refusal, stamp))
    return
  }

  findings.events.push(:corrected(stamp.terms.id, stamp.terms.cents, stamp.uuid))
}

fn explain_correction(refusal: CorrectionRefusal, stamp: StampLine) -> Text {
  refusal.reason(stamp.terms.id.folio)
}

// ## Recording the fresh lines

// A line comes after the one that it cites, and an invoice's credit notes before its replacements.
fn sort_for_citing(edit lines: [StampLine]) {
  depths = citing_depths(lines)
  lines.sort_by(stamp => (depths[stamp.terms.id], stamp.terms.role is :replacement(_)))
}

// For each line, how many of these lines it cites, directly or through others. It's left at 0 if
// that leads round a circle, since such a line is refused in any order.
fn citing_depths(lines: [StampLine]) -> Map<Id, Int> {
  var depths = Map.of(lines, stamp => (stamp.terms.id, 0))
  var citing = Map<Id, List<Id>>(), reached = List<Id>()
  for stamp in lines {
    if stamp.terms.role.cited() is some(cited) and depths.has(cited) {
      citing.get_or_insert(cited, []).push(stamp.terms.id)
    } else {
      reached.push(stamp.terms.id)
    }
  }

  while reached.pop() is some(cited) {
    for id in citing.swap_remove(cited) else continue {
      depths[id] = depths[cited] + 1
      reached.push(id)
    }
  }

  depths
}

// Whether each of these lines has been refused or recorded, and all that was found before stands.
spec fn are_recorded(
  lines: [StampLine],
  was: Findings,
  findings: Findings,
  before: Map<Id, Entry>,
  after: Map<Id, Entry>,
) -> Bool {
  findings.count() == was.count() + lines.size
    and findings.refused.size >= was.refused.size
    and (every event in was.events { findings.events.has(event) })
    and (every event in findings.events {
      was.events.has(event) or any stamp in lines { is_event_of(event, stamp) }
    })
    and keeps_uncorrected([], before, after)
    and (not findings.refused.is_empty() or every stamp in lines {
      is_held(stamp, after) and any event in findings.events { is_event_of(event, stamp) }
    })
}

fn record_fresh(take lines: List<StampLine>, edit ledger: Ledger, edit findings: Findings) {
  proved require every stamp in lines { not stamp.is_correction }

  spec earlier = (old ledger).entries
  claim are_recorded(old lines, old findings, findings, earlier, ledger.entries)

  for at, stamp in take lines {
    invariant are_recorded((old lines)[..at], old findings, findings, earlier, ledger.entries)

    ledger.record(stamp.terms, stamp.uuid) catch refusal {
      findings.refuse(stamp, explain_record(refusal, stamp))
      continue
    }

    findings.events.push(:recorded(stamp.terms, stamp.uuid))
  }
}

fn explain_record(refusal: RecordRefusal, stamp: StampLine) -> Text {
  (:citation(misfit), some(cited)) =
    (refusal, stamp.terms.role.cited()) else panic("a free folio is only refused for what it cites")

  // A record doesn't wait for its invoice, as a document does.
  if misfit is :cited_not_stamped { return "{cited.folio} isn't known to be stamped" }
  misfit.reason(cited.folio)
}
