// Reads a file of stamps that were made elsewhere, one on each line.
import json { Json }
import uuid { Uuid }
import ./batch { Unreadable }
import ./documents { Folio, FolioKey, Id, Kind, Money, Rfc }
import ./ledger { Role, Terms }
import ./salvage

// A line as the user writes it. All but `uuid` and `correct` are as in a Document.
pub data Written {
  kind: Kind,
  issuer: Rfc,
  folio: Folio,
  cites: Folio? = none,
  receiver: Rfc,
  currency: Text = "MXN",
  total: Money,
  uuid: Uuid,
  correct: Bool = false,
}
  where (kind is :invoice) == (cites is none),
    "a credit note or a replacement needs `cites`, and an invoice can't have it"

pub Written is Json

fn Written.terms(self) -> Terms {
  Terms {
    id: Id { issuer: @issuer, folio: @folio },
    role: Role.of(@kind, @cites.map(folio => Id { issuer: @issuer, folio })),
    receiver: @receiver,
    currency: @currency,
    cents: @total.units,
    hash: none,
  }
}

pub data Stamp { line: Int, terms: Terms, uuid: Uuid, is_correction: Bool = false }

// Both lists are in line order.
pub data Stamps { readable: List<Stamp>, unreadable: List<Unreadable> }

pub fn parse(input: [u8]) -> Stamps {
  // Each line that isn't blank is there once, whether or not it can be read.
  spec lines = (input.strip_prefix("\u{feff}") else input).parts('\n')
  claim every number: Int {
    result.readable.count(stamp => stamp.line == number)
        + result.unreadable.count(bad => bad.line == number)
      == if 1 <= number <= lines.size and not lines[number - 1].trim().is_empty() { 1 } else { 0 }
  }

  var readable = List<Stamp>(), unreadable = List<Unreadable>(), line = 0
  for text in (input.strip_prefix("\u{feff}") else input).split('\n') {
    invariant 0 <= line <= lines.size and _rest.remaining() == lines[line..]
    invariant every number: Int {
      readable.count(stamp => stamp.line == number) + unreadable.count(bad => bad.line == number)
        == if 1 <= number <= line and not lines[number - 1].trim().is_empty() { 1 } else { 0 }
    }

    line += 1
    if text.trim().is_empty() { continue }
    written = json.decode_strict<Written>(text) catch e {
      reason = "{e}".trim_prefix("line 1: ")  // The decoder takes each line for a whole file.
      unreadable.push(Unreadable { line, reason, ids: salvage.ids_in(text) })
      continue
    }

    readable.push(Stamp {
      line,
      terms: written.terms(),
      uuid: written.uuid,
      is_correction: written.correct,
    })
  }

  Stamps { readable, unreadable }
}

spec fn has_repeats_of(keys: Set<FolioKey>, lines: [Stamp]) -> Bool {
  every later, stamp in lines {
    every sooner in 0..later {
      if lines[sooner].terms.id.key() == stamp.terms.id.key() { keys.has(stamp.terms.id.key()) }
    }
  }
}

// The readable lines' folios that another line names too, even one that can't be read.
pub fn Stamps.repeated_folios(self) -> Set<FolioKey> {
  claim has_repeats_of(result, @readable)

  var seen = Set.of(@unreadable.flat_map(bad => bad.ids).map(id => id.key()))
  var repeated = Set<FolioKey>()
  for at, stamp in @readable {
    invariant every done in @readable[..at] { seen.has(done.terms.id.key()) }

    key = stamp.terms.id.key()
    if not seen.add(key) { repeated.add(key) }
  }

  repeated
}
