// Reads a file of stamps that were made elsewhere, one on each line.
import json { Json }
import uuid { Uuid }
import ./documents { Folio, FolioKey, Id, Kind, Money, Rfc }
import ./json_lines { Unreadable, has_line }
import ./ledger { Role, Terms }

// A line as the user writes it. All but `uuid` and `correct` are as in a Document.
pub data StampJson {
  kind: Kind,
  issuer: Rfc,
  folio: Folio,
  cites: Folio? = none,
  receiver: Rfc,
  currency: Text = "MXN",
  total: Money,
  uuid: Uuid,
  correct: Bool = false,
}
  where kind.allows(cites),
    "a credit note or a replacement needs `cites`, and an invoice can't have it"

pub StampJson is Json

// A line as the ledger needs it.
pub data StampLine { line: Int, terms: Terms, uuid: Uuid, is_correction: Bool = false }

fn StampJson.on_line(take self, line: Int) -> StampLine {
  terms = Terms {
    id: Id { issuer: @issuer, folio: @folio },
    role: Role.of(@kind, @cites.map(folio => Id { issuer: @issuer, folio })),
    receiver: @receiver,
    currency: @currency,
    cents: @total.units,
    hash: none,
  }

  StampLine { line, terms, uuid: @uuid, is_correction: @correct }
}

// Both lists are in line order.
pub data StampFile { readable: List<StampLine>, unreadable: List<Unreadable> }

pub fn parse(input: [u8]) -> StampFile {
  // Each line that isn't blank is there once, whether or not it can be read.
  claim every number: Int {
    result.readable.count(stamp => stamp.line == number)
        + result.unreadable.count(bad => bad.line == number)
      == if has_line(input, number) { 1 } else { 0 }
  }

  var readable = List<StampLine>(), unreadable = List<Unreadable>()
  lines = json_lines.split(input)
  for at, line in lines {
    invariant every number: Int {
      readable.count(stamp => stamp.line == number) + unreadable.count(bad => bad.line == number)
        == lines[..at].count(done => done.number == number)
    }

    given = line.decode<StampJson>() catch bad {
      unreadable.push(bad)
      continue
    }

    readable.push(given.on_line(line.number))
  }

  StampFile { readable, unreadable }
}

spec fn has_repeats_of(keys: Set<FolioKey>, lines: [StampLine]) -> Bool {
  every later, stamp in lines {
    every sooner in 0..later {
      if lines[sooner].terms.id.key() == stamp.terms.id.key() { keys.has(stamp.terms.id.key()) }
    }
  }
}

// The readable lines' folios that another line names too, even one that can't be read.
pub fn StampFile.repeated_folios(self) -> Set<FolioKey> {
  claim has_repeats_of(result, @readable)

  var seen = Set.of(@unreadable.flat_map(bad => bad.ids).map(id => id.key()))
  var repeated = Set<FolioKey>()
  for at, stamp in @readable {
    invariant every done in @readable[..at] { seen.has(done.terms.id.key()) }

    key = stamp.terms.id.key()
    if not seen.add(key) { repeated.add(key) }
  }

  repeated
}
