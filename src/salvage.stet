// Finds which documents a line names, when it can't be read as one.
import json { Json }
import scan { Scanner }
import ./documents { Id }

data Heading is Json { issuer: Text, folio: Text }

// There may be several, as when a line break has been lost.
pub fn ids_in(line: [u8]) -> List<Id> {
  text = line.utf8_lossy()
  Heading { issuer, folio } = json.try_decode<Heading>(text) else return ids_in_broken(text)
  [Id { issuer, folio }]
}

// Pairs each issuer with the folio inside the same braces. It doesn't skip over other strings,
// since one stray quote turns them all inside out.
fn ids_in_broken(text: Str) -> List<Id> {
  var scanner = scan.new(text), ids = List<Id>(), depth = 0
  var issuers = Map<Int, Text>(), folios = Map<Int, Text>()  // those not yet paired, by depth
  while scanner.next() is some(char) {
    match char {
      '{' => depth += 1
      '}' => {
        _ = issuers.swap_remove(depth)
        _ = folios.swap_remove(depth)
        depth -= 1
      }
      '"' => {
        if eat_member(edit scanner, "issuer") is some(issuer) {
          issuers[depth] = issuer
        } else if eat_member(edit scanner, "folio") is some(folio) {
          folios[depth] = folio
        }

        if issuers.get(depth) is some(issuer) and folios.swap_remove(depth) is some(folio) {
          ids.push(Id { issuer, folio })
          _ = issuers.swap_remove(depth)
        }
      }
      else => {}
    }
  }

  ids
}

// Reads `"name": "value"` from just after its first quote, or else consumes nothing.
fn eat_member(edit scanner: Scanner, name: Str) -> Text? {
  var ahead = scanner
  if not (ahead.eat(name) and ahead.eat(`"`) and ahead.eat_token(":")) { return none }

  start = ahead.offset()
  if not ahead.eat_token(`"`) { return none }
  while not ahead.eat(`"`) {
    if (try ahead.next()) == '\\' { _ = ahead.next() }
  }

  value = try json.try_decode<Text>(ahead.text_since(start))
  scanner = ahead
  value
}
