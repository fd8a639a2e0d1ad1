# Notes

These are the rules that must always hold, and the others that neither SPEC.md nor README.md gives.
README.md explains the terms.

## Rules that must always hold
1. No document is stamped twice, in any spelling of its folio, even if the program is killed. It goes
   to a second provider only after the first is known not to have stamped it, and to none once its
   folio is recorded.
2. Credit notes never exceed their invoice, counting recorded ones, ours and those in flight together.
3. A document's content never changes between retries, whichever release made the first try.
4. No provider is asked for more stamps than were prepaid, counting those in flight.
5. A credit note or a replacement is only sent with the identifier of the invoice that it cites.
6. A document whose totals break the user's rules is never sent.
7. The register leaves out no document, not even an earlier run's doubt that this run finds unstamped.
   It never calls one rejected or blocked if it may have been stamped.
8. A file of stamps, with its corrections, is recorded whole or not at all, even if the program is
   killed.
9. A stamp never changes, unless it has no provider and a line that says `"correct": true` changes it.
10. A run submits nothing more of an issuer's to a provider that's closed to that issuer, and one
    issuer's rejections or 403s never close it to another.

## Other rules

### Lines and folios
- A line with an unknown field can't be read. One whose issuer or folio can't be found, as in a UTF-16
  file, is rejected with no folio, though it may once have been a stamped document.
- All the lines that share an issuer and a folio are rejected, even if one of them can't be read.
- Having no lines, or naming a tax twice on a line, is reported ahead of any fault in the totals.
- A line whose very content is in flight or has a verdict shows that, even if it's repeated, faulty or
  late. A doubt is still resolved after its deadline.
- A date in the future is left for the provider to judge.
- Two folios are one if they differ only in the case of A to Z, or in white space at either end. Once
  one spelling has been tried, a line with another is an edit of that document.
- A folder from an earlier release may have tried several spellings. Each keeps its row, and shows
  whenever the file names that folio. One is only tried again while all the others are known not to
  have been acted on, and is otherwise rejected as an edit.

### Edits
- A document's content is fixed from its first try, even if that call never connected. Until then it
  can be changed under its folio.
- The offset of `issued_at` is part of the content. But a document that was first tried in UTC matches
  a line with any offset for that moment, and is retried in UTC. A time that's outside the years 0 to
  9999, locally or in UTC, is sent in UTC.
- If a line is edited after it was sent, or removed while it's unresolved, what was sent gets a row
  of its own with no line number, unless it's known not to have been acted on. That includes a line
  that's no longer JSON. One whose issuer or folio is itself damaged or changed counts as removed.
- An earlier run's doubt that turns out unstamped has only its line's row, if a line that can be read
  has its folio, even an edited or respelled one.

### Citing
- A credit note needs its invoice's receiver and currency. So does the replacement of an invoice
  that has been credited, and its total can't be less than those cents. A credit note can't be cited.
- Cents that were credited on an invoice carry over to its replacement, and it takes no more itself.
- A credit note that doesn't fit is blocked while others on its invoice are in flight, and is
  rejected only once they're settled. A later one that fits may pass it, even if the first then no
  longer fits. A replacement waits for all that's in flight on its invoice, and nothing with a later
  deadline on that invoice passes it.
- A document that waits for another stays blocked even after its own deadline. No credit is kept for
  it, so a later deadline can take the last.

### Providers
- A verdict is believed for good, and only a stamp costs a credit. A document that one provider has
  rejected isn't offered to another.
- "Pending" for a submission counts as failing, so a provider that always says so gets about one
  document every two seconds.
- Only a submission's `Retry-After` is obeyed. A 429 to a lookup is just a failed lookup.
- When a `Retry-After` is over, one document goes, and the rest follow its provider's next verdict. It
  only waits for the calls under way if that provider has left a doubt since its latest verdict. A
  longer rest that another failure has begun still holds.
- A suspect provider's trial waits until one of its lookups has failed, and it has no call under way.
  If the trial turns out unstamped, there can be another. A provider that holds an earlier run's doubt
  stops being suspect at any answer to a lookup, even "pending" or "absent".
- When a document's lookups are given up, a suspect provider is closed to all if its trial is in doubt.
  Otherwise it stays suspect, unless its doubts are all from earlier runs. Once those are all given up,
  it just counts as failing.
- A provider that gives verdicts, but fails the lookups of several documents, only gets what no other
  can take, until those are given up.
- Another provider can take a document even if it's busy or resting, or has yet to be asked about an
  earlier run's doubt. It can't if it's closed to it, has no credit, keeps losing it, has stranded its
  own trial, or has kept failing for 15 seconds. Only the most urgent document is considered. Of
  several suspect providers, the one that's failing the fewest lookups is tried first.
- Verdicts count toward closing a provider to an issuer in the order that the run hears them, even by
  a lookup of an earlier run's doubt. The register gives the first reason that closed it to that
  issuer, ahead of any that applies to all.
- A provider that loses a document three times isn't offered it again in that run. Later documents
  that cite the same invoice wait until another provider has taken it.

### Records and corrections
- A record's terms are compared exactly, so the spellings of `folio` and `cites` count.
- A line that's already known is still refused if its folio is on another line.
- If an earlier release left two spellings of a folio stamped or unresolved, a line that matches one
  is already known, or settles that doubt.
- A line that settles a doubt counts before any new record, and isn't checked against its invoice
  again. If it's refused, the document stays in flight.
- A record of a folio that was rejected or unstamped stands in place of every spelling that was tried,
  and no later register shows that rejection.
- Lines that cite one invoice count in line order, but credit notes before replacements. A refused
  line counts for nothing there, but still counts as a repeat of its folio and, if it can be read, of
  its uuid. Lines that cite each other in a circle are all refused.
- A record that would have to wait for an unresolved document on its invoice is refused.
- A document with a record's terms is `stamped` whatever its lines, totals or deadline. But a line
  that can't be read is still rejected, and the record gets a row of its own.
- If `--record` exits with 3, the file may have been recorded. Running it again says which.
- A recorded invoice can be corrected even if it's been cited or replaced. A correction of anything
  else is refused, even if it would change nothing.
- After a refused correction, the file's new records are judged by the old total.
- An unstamped document that was tried with an invoice's old uuid can be retried once that uuid is
  corrected back.
