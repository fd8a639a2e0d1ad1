# Notes

## Open questions
- **Should a 429 to a lookup put off submissions too?** The ticket doesn't say which calls it means.
  Here only a submission's `Retry-After` is obeyed, and a lookup's 429 is a failed lookup. Otherwise
  one document's lookups could again stop a working provider.

## Rules that must always hold
1. No document is stamped twice, however its folio is capitalized or padded. It goes to a second
   provider only after the first is known not to have stamped it, even if the program is killed in
   between.
2. Credit notes never exceed their invoice, counting recorded ones, ours and those in flight together.
3. A document's content never changes between retries, even in a folder from an earlier release.
4. No provider is asked for more stamps than were prepaid, counting those in flight.
5. A credit note or a replacement is only sent with the identifier of the invoice that it cites.
6. A document whose totals break the user's rules is never sent.
7. The register leaves out no document, and never calls one rejected or blocked if it may have been
   stamped.
8. A run that learns that an unresolved document wasn't stamped never leaves its folio out of the
   register.
9. A file of stamps, with its corrections, is recorded whole or not at all, even if the program is
   killed.
10. A recorded folio is never sent to a provider afterwards, in any spelling.
11. A stamp that has a provider never changes.
12. A record only changes by a line that says `"correct": true`.
13. A run submits nothing more of an issuer's to a provider that's closed to that issuer.
14. One issuer's rejections or 403s never close a provider to another issuer.

## Other rules
- A line that can't be read, or has an unknown field, is rejected by itself. So are all the lines
  that share an issuer and a folio, even with one that can't be read, unless that very content has
  been sent already.
- A line whose issuer or folio can't be found, as in a UTF-16 file, is rejected with no folio, though
  it may once have been a stamped document.
- A document with no lines, or with a tax named twice on a line, is rejected ahead of any fault in its
  totals. If a provider already has it, or may have, it keeps its row.
- One issuer's folios that differ only in the case of A to Z, or in white space at either end, are one
  folio. Once one spelling has been tried, a line with another is an edit of that document.
- A folder from an earlier release may have tried several spellings. Each keeps its row, and shows
  whenever the file names that folio. One is only tried again while all the others are known not to
  have been acted on, and is otherwise rejected as an edit.
- A document that was never submitted can be corrected under its folio. From the first try its
  content is fixed, even if that call never connected.
- The offset of `issued_at` is part of the content. But a document that was first tried in UTC matches
  a line with any offset for that moment, and is retried in UTC. A time that's outside the years 0 to
  9999, locally or in UTC, is sent in UTC.
- If a line is edited after it was sent, or removed while it's unresolved, what was sent gets a row
  of its own with no line number, unless it's known not to have been acted on. That includes a line
  that's no longer JSON. One whose issuer or folio is itself damaged or changed counts as removed.
- An earlier run's doubt that turns out unstamped has only its line's row, if a line that can be read
  has its folio, even an edited or respelled one. Otherwise it's `blocked`, with no line number.
- A provider is known not to have stamped a document if the call never left, if it was turned away
  unread, or if the provider says "absent" after its `settle_seconds` have passed.
- A verdict is believed for good, even if it disagrees with its status code.
- Only a stamp costs a credit. A provider's rejection is final: the document can't be corrected under
  its folio, and isn't offered to another provider. Only a recorded stamp can take its place.
- No credit is kept for a document that waits for its invoice, so a later deadline can take the last.
- Cents that were credited on an invoice carry over to its replacement, and it takes no more itself.
- A submission in doubt is still resolved after its deadline. A date in the future is left for the
  provider to judge. A document that waits for another stays blocked even after its own deadline.
- A credit note needs its invoice's receiver and currency. So does the replacement of an invoice
  that has been credited, and its total can't be less than those cents. A credit note can't be cited.
- A credit note that doesn't fit is blocked while others on its invoice are in flight, and is
  rejected only once they're settled. A later one that fits may pass it, even if the first then no
  longer fits. A replacement waits for all that's in flight on its invoice, and nothing with a later
  deadline on that invoice passes it.
- A failing provider gets one document at a time. "Pending" for a submission counts as failing, so a
  provider that always says so gets about one document every two seconds.
- When a `Retry-After` is over, one document goes, and the rest follow its provider's next verdict. It
  only waits for the calls under way if that provider has left a doubt since its latest verdict. A
  longer rest that another failure has begun still holds.
- A suspect provider's trial waits until one of its lookups has failed, and it has no call under way.
  If the trial turns out unstamped, there can be another. A provider that holds an earlier run's doubt
  stops being suspect at any answer to a lookup, even "pending" or "absent".
- When a document's lookups are given up, a suspect provider is closed to all if its trial is in doubt.
  Otherwise it stays suspect, unless its doubts are all from earlier runs. Once those are all given up,
  it just counts as failing, and gets what's left one at a time until it gives a verdict.
- A provider that gives verdicts, but fails the lookups of several documents, only gets what no other
  can take, until those are given up.
- Another provider can take a document even if it's busy or resting, or has yet to be asked about an
  earlier run's doubt. It can't if it's closed to it, has no credit, keeps losing it, has stranded its
  own trial, or has kept failing for 15 seconds. Only the most urgent document is considered. Of
  several suspect providers, the one that's failing the fewest lookups is tried first.
- Verdicts count toward closing a provider to an issuer in the order that the run hears them, even by
  a lookup of an earlier run's doubt. A stamp that comes after the closing doesn't undo it. The
  register gives the first reason that closed it to that issuer, ahead of any that applies to all.
- A provider that loses a document three times isn't offered it again in that run. Later documents
  that cite the same invoice wait until another provider has taken it.
- A second run on a folder that's in use exits with 2, with or without `--record`.

## Recording stamps made elsewhere
- A record's terms are compared exactly, so the spellings of `folio` and `cites` count.
- A line that's already known is still refused if its folio is on another line.
- If an earlier release left two spellings of a folio stamped or unresolved, a line that matches one
  is already known, or settles that doubt.
- A line with an unresolved document's terms settles it at its provider, before any other line
  counts. It isn't checked against its invoice again. If it's refused, the document stays in flight.
- Any other record has no provider and uses no credit. If its folio was rejected or unstamped, it
  stands in place of every spelling that was tried, and no later register shows that rejection.
- Lines that cite one invoice count in line order, but credit notes before replacements. A refused
  line counts for nothing there, but still counts as a repeat of its folio and, if it can be read, of
  its uuid. Lines that cite each other in a circle are all refused.
- A record that would have to wait for an unresolved document on its invoice is refused, in the
  register's words.
- A document with a providerless record's terms is `stamped`, whatever its lines, totals or deadline.
  Other terms or another spelling are an edit. A line that can't be read is still rejected, and the
  record gets a row of its own.
- If `--record` exits with 3, the file may have been recorded. Running it again says which.

## Correcting a record
- A correction gives a providerless invoice a new total, a new uuid or both, even if it's been cited or
  replaced. It counts before the file's new records, and a refused one leaves them the old total.
- A correction of anything else is refused, even if it would change nothing.
- A correction that keeps its record's uuid is never refused for it, whatever else has that uuid.
- A document that's unresolved or has a provider's verdict keeps its line's row when the uuid that it
  cites is corrected.
- One that was tried with the old uuid and wasn't stamped is rejected as an edit, even if its call
  never connected. It needs a new folio, unless the uuid is corrected back.
