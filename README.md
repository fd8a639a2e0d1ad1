# stamp

In Mexico an invoice has to be *stamped*, which means that an outside provider checks it and gives it
an official identifier, its `uuid`. This program gets a month's invoices, credit notes and replacements
stamped by the providers that you have accounts with. It checks their totals by your rules, and
submits several at once, nearest deadline first and within each provider's prepaid credits. Then it
prints a *register*, which says what became of each one.

It's built so that no document is stamped twice, even if a reply is lost or the program is killed,
and so that credit notes never exceed their invoice. The last three sections say
[what's proved](#whats-proved) of that, and [what's only tested](#whats-only-tested). It has never
been tried against a real provider, which would need [an adapter](#limits).

## Try it
Run `stet build`, which writes the program to tmp/main. Then these commands start two stand-in
providers, and send them a month of four documents:

    python3 example/provider.py 8701 8702 &
    sleep 1
    tmp/main example/books example/month.jsonl
    kill $!

The program prints this register:

    line,issuer,folio,kind,total,status,provider,uuid,detail
    1,AAA010101AAA,F-1,invoice,1160.00,stamped,alfa,75dbc956-af6b-5762-9f0d-a5d840f81f97,
    2,AAA010101AAA,N-1,credit_note,580.00,stamped,beta,2639aa10-acfd-57ef-975b-80eae5969373,
    3,AAA010101AAA,F-2,invoice,2300.00,rejected,,,its tax is 300.00 but should be 320.00
    4,AAA010101AAA,N-2,credit_note,116.00,blocked,,,it waits for F-2 to be stamped

The invoice F-1 used alfa's only credit, so its credit note went to beta. F-2 has the wrong tax and
was never sent, which leaves N-2 with no stamp to cite. The exit code is 1, since some weren't stamped.

If you run it again, on any day, it sends nothing and prints the same register. To start afresh,
remove example/books/journal. The example's rules allow 100 years for a stamp so that it never
expires, where real ones might allow 72 hours.

## Stamping a month

    stamp FOLDER DOCUMENTS > register.csv

Here `stamp` is the built program. DOCUMENTS is the month's file, and FOLDER has your `rules.json` and
`providers.json`. All three are described [below](#files). The register has a row for each line of
DOCUMENTS that isn't blank. Its cells are exact, so import them into a spreadsheet as text.

| Status | Meaning |
|-|-|
| stamped | `uuid` is its official identifier. `provider` is empty if it was [stamped elsewhere](#stamps-made-elsewhere). |
| rejected | Your rules refused it, or the provider in that row did. `detail` says why. |
| blocked | It isn't stamped. It waits for another document, for credits or for a working provider. |
| unresolved | The provider may have stamped it, and hasn't said. The next run asks again. |

The exit code is 0 if all are stamped, and 1 if some aren't. It's 2 if the run couldn't start, as when
another is using the folder, and 3 if the journal or the register couldn't be written. After Ctrl-C or
SIGTERM the program waits for the calls under way, and prints the register. A second one skips the wait.

### Lost replies, and running again
A provider's *verdict* on a document is a stamp or a rejection. A document is *in flight* from when
it's sent until its outcome is known. If its call ends without showing that, as after a timeout, it's
a *doubt*: the provider may have stamped it. The program then asks that provider about it, which is a
*lookup*, and only sends it again once it's known to be unstamped. A doubt that outlasts the run is
`unresolved`.

The program keeps a *journal* of all this in FOLDER, so it's safe to run again, even after a crash.
That resolves the doubts and sends what's left. **Use the same folder every month.** Without the
journal, or with a copy that's older or cut short, the program can't know what's been stamped, and
would send it again. Once it has tried to send a document, it rejects other content under the same
number as an *edit*.

A run only sends what's in its file, so run a month's own file until nothing in it is unresolved, or
blocked for a reason that can pass. If a run finds that an earlier doubt wasn't stamped, and its file
lacks that document, it gives it a `blocked` row with no line number and exits with 1. Later runs
don't repeat that row.

## Files
The folder [example/](example) has one of each. Fields in brackets can be left out.

**DOCUMENTS** has a JSON object on each line.

| Field | Meaning |
|-|-|
| `kind` | `invoice`, `credit_note` or `replacement` |
| `issuer`, `folio` | The issuer's RFC, or taxpayer's code, and its own number for the document, which together name it. `F-1`, `f-1` and `F-1 ` are one folio, which is sent and printed as written |
| `cites` | Except on an invoice: the same issuer's folio, in its exact spelling, from this run, an earlier one or [a record](#stamps-made-elsewhere) |
| `receiver`, `issued_at`, [`currency`] | An RFC, an RFC 3339 time that's sent with its own offset (`Z` for zero), and by default `MXN` |
| `lines` | At least one. Each has `description`, `quantity`, `unit_price` and [`taxes`], a list of different names |
| `subtotal`, [`tax`], [`withheld`], `total` | Amounts, with at most two places |
| [`extra`] | Any other JSON that the providers need |

**rules.json** says how totals are worked out, and how long a document may wait.

| Field | Meaning |
|-|-|
| `stamp_within_hours` | A document's deadline is this long after the moment of `issued_at`. It isn't sent after that |
| `taxes` | For each name, its `rate` and whether it's [`withheld`] |
| [`rounding`] | `half_up` (the default), `half_even`, `half_down`, `up` or `down` |
| [`round_taxes_by`] | `line` (the default) or `document` |
| [`tolerance`] | How far `subtotal`, `tax` and `withheld` may each be off, by default 0 |

**providers.json** lists `providers`, in order of preference.

| Field | Meaning |
|-|-|
| `name` | How the journal knows this account. Never change it, or reuse it for another |
| `url`, [`token_file`] | Its address, and a file in FOLDER that holds a bearer token |
| `credits` | All the stamps bought for this folder, including those used. Raise it when you buy more |
| `settle_seconds` | The longest that the provider may still act on a call after the program has given up on it |
| [`concurrency`] | Calls at once, by default 4 |
| [`timeout_seconds`] | For each call, by default 30 |
| [`patience_seconds`] | How long to keep trying while it fails, by default 300 |

## What a provider has to offer
- `POST URL/stamps` takes `{"document": {…}, "cited_uuid": "…"}`, with no `cited_uuid` for an
  invoice. It responds 200 or 201 with `{"status": "stamped", "uuid": "…"}`, or 422 with
  `{"status": "rejected", "reason": "…"}`. Either body is believed with any of those codes, or 202.
  A 401, 402 (no credits), 403 or 429 has to mean that nothing was done. Anything else leaves the
  submission in doubt.
- `GET URL/stamps?issuer=…&folio=…` resolves a doubt. It responds 200 with one of those two bodies,
  `{"status": "pending"}` or `{"status": "absent"}`.

## When a provider has trouble
A provider is *failing* from when a submission to it fails until its next verdict. It then gets one
document at a time, and rests for 1 to 8 seconds after each failure. After a 429 with a `Retry-After`
of a second or more, submissions resume when that says.

A provider is *suspect* if a submission and its lookup have both failed since its last verdict, or if
it holds a doubt from an earlier run and hasn't yet answered. It then gets just one document, as a
*trial*, and only if no other provider can take it. If it gives a verdict on that, it goes back to work,
so one bad document doesn't hold up the rest. A provider that's failing every call leaves its trial
unresolved, in each run. To prevent that, set its `credits` to 0. It's still asked about the documents
that it has.

A provider is *closed* for the rest of the run after a 401 or a 402, or once it has been failing for
longer than its `patience_seconds`. The wait for a `Retry-After` counts toward that. **Many urgent
documents that all get a 500 can use up that patience,** and leave the good ones behind them blocked.
If their lookups fail too, it only takes one more in a row than the provider's `concurrency`, or a bad
one as its trial.

A provider is *closed to one issuer* for the rest of the run if it answers that issuer's submission
with a 403, or rejects 10 of that issuer's documents with no stamp for that issuer between them. Calls
under way, lookups and other issuers go on. Other providers take that issuer's documents, and what's
left is `blocked`. **Rejections are final, and each run counts afresh.** At the default `concurrency`,
a provider that rejects every submission can use up 13 of each issuer's folios in every run, so read
its reason before you run again. It can be more if it says "pending" first, since those documents are
already with it.

## Stamps made elsewhere
This command *records* stamps that an earlier system made, or that you found on a provider's website:

    stamp --record FOLDER STAMPS

It calls no provider. It needs the same folder as a run, locks it likewise, and has the same exit
codes 2 and 3. **Records are final,** but for [an invoice's total and uuid](#correcting-a-record), so
check the file first. **Record an invoice's earlier credit notes along with it.** The program can't
discover them, and without them it would let the invoice be credited past its total.

Each line of STAMPS is a JSON object with a `uuid`, in either case, and the document's *terms*, which
are `kind`, `issuer`, `folio`, `cites`, `receiver`, [`currency`] and `total`, as in DOCUMENTS.

- A line with the terms and uuid of a stamp that the folder has is already known, and changes nothing.
- A line with the terms of an unresolved document settles it, and uses that provider's credit.
- Any other record has no provider and uses no credit. It may take a folio that a provider rejected,
  or that's known to be unstamped. In later runs, a document with its terms is `stamped`, with the
  detail `stamped elsewhere`, and one with other terms or another spelling is rejected as an edit.

Records can be cited, and obey the same rules for citing as your documents. A line may come before
the one that it cites. The command prints `3 recorded, 1 already known` and exits with 0, unless a
line is refused. Then it records nothing, prints `line 4: REASON` for each such line and then
`nothing was recorded`, and exits with 1. The reason is the first of these that applies:

1. Why the line can't be read.
2. `its folio is on more than one line`, in any spelling.
3. `it differs from what this folder has`, which is a stamp or an unresolved document with that folio.
4. `its uuid belongs to another document`, in the folder or on another line.
5. `F-1 isn't known to be stamped`, where F-1 is what it cites.
6. What the register would say of the citation, such as `only 40.00 remains on F-1`.

### Correcting a record
To give a recorded invoice a new `total`, a new `uuid` or both, record its line again with the right
values and `"correct": true`. Later runs and records go by those, and it can be corrected again.

**Still final** are that invoice's other terms, including its folio's spelling, every recorded credit
note and replacement, and every stamp that has a provider, even a doubt that you settled by hand.
Nothing removes a record.

Corrections count before the file's new records, wherever they stand. Each is reported as recorded, or
as already known if it changes nothing. The old uuid is free for later files, but not for this one.
A refused correction stops the whole file, like any line. After reasons 1 and 2 above, these apply:

1. `only a recorded invoice can be corrected`, if no spelling of its folio is an invoice that was
   recorded with no provider.
2. `it differs from what this folder has`, in any term but the total.
3. `its uuid belongs to another document`, unless it's the record's own.
4. `its total is below the 100.00 credited on F-1`, counting unresolved credit notes.

**A new uuid doesn't mend what was sent with the old one.** A credit note or a replacement that's
stamped, rejected or unresolved keeps its row, and still cites the old uuid. One that was tried and
wasn't stamped can't change its content, so it's rejected as an edit. Give that one a new folio.

## Limits
**Providers:**
- The program speaks only [the API above](#what-a-provider-has-to-offer). A real provider needs an
  adapter, which also has to build and seal the XML. Canceling a replaced invoice with the tax
  authority is left to you.
- A `token_file` can't have a slash in its name.
- A provider that acts on a call after its `settle_seconds` can cause a second stamp.
- If a provider already has a folio and answers 409, the new document shows the old stamp. So does a
  new document that reuses a record's folio and terms.
- Nothing checks a currency, a credit note's date against its invoice's, or that a provider's uuids
  differ.

**Documents:**
- A line that can't be read gets a sound one rejected as a repeat, if its `extra` has that one's issuer
  and folio.
- An `extra` that's written again with other escapes, or in another order, is an edit.
- White space around a folio is Unicode's, which has the no-break space but no zero-width character.
  So `F-1` with a zero-width one at its end is another folio.
- A credit note on an invoice that a provider rejected stays blocked.
- A credit note can wait for the next run behind a later one that a provider keeps losing.

**Records:**
- An invoice that was stamped without this folder is sent again, and can't be cited, until it's
  recorded. A record is believed, and is never checked with a provider or the tax authority.
- A credit note that was made elsewhere can't be recorded if it doesn't fit, or if its invoice has been
  replaced. It then doesn't count against that invoice.
- A doubt can be recorded as stamped, but can't be declared unstamped by hand.

**The journal:**
- A journal that's been cut short opens with only a warning, and what it has lost is sent again.
- Once a folder has a record with no provider, or a correction, releases from before those can't
  open it.
- Only the run that settles an earlier month's doubt gives it a row, stamped or not. If that run is
  killed before it prints, or its register is lost, the document has none until it's in a file again.

**Time and memory:**
- Occasional failures and "pending" answers slow a run greatly. Waiting on a doubt uses up its
  provider's patience.
- A lookup that hangs takes up one of its provider's calls until `timeout_seconds`, and a trial waits
  for it. A run doesn't end until a bad document's lookups are given up, after `settle_seconds` and
  `patience_seconds`, though the rest are stamped meanwhile.
- Memory grows with the folder's whole history. With 3.6 million records, a run takes 3.8 GB.
- A month of 300,000 documents took a minute against the stand-ins, with a kill partway. Running it
  again took 2.4 s and 420 MB. Recording a million stamps took 4 s and 1.5 GB, and correcting them all
  took 3 s and 1.4 GB.

## What's proved
The proofs are about one run. They believe the providers' promises, the clock, and Stet's libraries
for the log and for HTTP. Several jobs that they rest on are [only tested](#whats-only-tested), above
all reading the files, and remembering earlier runs.

In this section, a *record* only means one that has no provider, and not a doubt that was settled by
hand.

**The ledger,** which is the program's account of submissions and records:
- A document stays with its provider until it's known not to be stamped there.
- A rejection is final, and a retry has the first try's content, as compared by its hash. Only a
  record can take the place of either.
- A stamp that has a provider never changes. Nor does a record, except that an invoice's total and
  uuid can be corrected. The ledger allows that if, and only if, the total covers what's been credited.
- Nothing is sent while any spelling of its folio is in flight, has a verdict or is recorded, and no
  new spelling is sent once one has been tried.
- The ledger takes a record if, and only if, no spelling of its folio is stamped or in flight, and
  the rules for citing in NOTES.md allow it. A record uses no credit.
- Credit notes that are stamped, recorded or in flight never exceed their invoice, less what was
  credited on those that it replaces. No invoice is replaced twice, and only a stamped one is cited.
- No submission takes a provider past its credits, counting those in flight.
- The ledger accepts every document that these rules and the rules for citing allow. It only makes one
  wait for an invoice that isn't stamped, or for others in flight on that invoice. None is turned away
  for good over cents that are still in flight.

**Which documents may be sent:**
- A document is only sent if it's in the file, and its deadline hadn't passed when it was scheduled.
- It isn't sent if its issuer and folio, in any spelling, were also read from another line, even a
  damaged one.
- It has to have an entry in `lines`, and no entry may name a tax twice.
- Its subtotal, tax and withholding have to agree with its `lines` and your rules, within your
  tolerance, and add up to its total exactly. This covers every way of rounding.
- Totals that are right pass that check, unless the program finds them too large to work out. That
  this takes trillions is only tested.

**How they're sent:**
- The ledger judges the document's own kind, total, receiver and currency, and the hash of the very
  text that goes out.
- A credit note's or a replacement's text is made with the stamp of the document that it cites.
- Each submission is in the journal, with its provider and its hash, before the call is handed to a
  worker. The worker makes that call at most once, and nothing else uses the network.

**Closing a provider to an issuer:**
- An answer does that if, and only if, it was read as a 403 to that issuer's submission, or as the
  tenth rejection with no stamp for that issuer between them.
- It then stays closed, and no further document of that issuer's is scheduled for it.
- A rejection, or a 403 to a submission, never closes it to another issuer, or to all.

**Recording:**
- A file is accepted only if each line that isn't blank was read, and the ledger then has its terms
  with its uuid. What's saved is a change for each line that wasn't already known, and nothing else.
- A stamp only changes if a line with its folio was read as a correction.
- A file's changes go to the journal in a single write, and nothing does if it's refused. The
  command doesn't use the network.

**Doubts:**
- A submission counts as "not stamped" only if the call never left, or got a 401, 402, 403 or 429, or
  the provider said "absent" to a lookup that was made after its time to settle.
- That time is `settle_seconds` after the call ended, or after the run began if an earlier run made
  the call, by a clock that can't be set. No later answer moves it.
- A verdict goes into the ledger just as it was read from the provider's response. A run that ends
  without an error has saved every outcome in the ledger.

**The register's rows:**
- Each line that isn't blank has exactly one. A line that can't be read is rejected.
- A line with a record's terms is stamped. A line that's matched to a submission that's in flight, or
  has a verdict, shows that. Any other line is rejected or blocked. The matching is only tested, so it
  isn't proved that a sent document's own line won't be taken for an edit.
- Correcting an invoice doesn't change what a line that cites it is matched to.
- Whatever is matched, every submission in doubt has a row. So does every verdict or record on an
  issuer and folio that were read from a line, even an edited or respelled one.
- No row has a stamp that the ledger lacks.
- The folio of each doubt that an earlier run left has a row, even if it turns out unstamped.

## What's checked on every call
The program stops if either of these checks fails:
- A document is only sent once the ledger has accepted it, by the rules above.
- An answer is only taken for a document that's in flight at the provider that gave it.

## What's only tested
Tests check each of these, but no proof covers it:
- The journal brings back the same ledger after a crash, and keeps a second run out. A file of stamps
  survives a kill or a power cut whole or not at all.
- The files, including `correct`, and the providers' responses are read rightly. The issuer and folio
  are found on a damaged line, and the right spellings are taken for one folio.
- A document's JSON, a lookup's URL, the CSV, its `detail` and the exit code are written rightly. A
  time goes out with its line's own date and offset.
- An unchanged line is matched to what was sent for it, including a document that was first tried in
  UTC, and one that cites another.
- A sound file of stamps is accepted, and each faulty line is refused for the right reason. That
  includes repeated folios and uuids, and the order in which lines count. These are compared with a
  slow model.
- Each call and answer passes between the scheduler and the workers just once, and each provider's
  calls go to its own address, with its own token.
- A run finishes, and sends all that it can within the limits above, nearest deadline first. Documents
  take their turns on an invoice. It's only proved that the file's documents are sorted by deadline.
- A suspect provider gets just its trial, and only if no other can take it. It's proved that it's
  marked unavailable while it has a trial, but not that the scheduler heeds the mark.
- Other providers take what one is closed to, one bad document holds up no others, and submissions
  resume when a `Retry-After` says.

Generated months are run through the scheduler and the journal, with kills between steps, against
providers that act as late as they may. Some are edited, respelled, partly recorded or corrected
between runs, and some are compared with sending one document at a time. Others are timed, against
providers that reject, refuse, fail or limit their rate. The whole program is run against fake
providers that check the rules at every call, with lost replies, late work, kills, power cuts and two
runs at once. Scripts run the built program over real sockets, and on the example above.
