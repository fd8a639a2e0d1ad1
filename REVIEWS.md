# Reviews

## 2027-01-08, at df159d6
Ran the built program against fake providers over real sockets. Nothing lost data, panicked or broke
one of NOTES.md's rules that must always hold, outside the gaps that are listed below.

**Tried:** odd folios, RFCs, times, amounts, JSON and settings; lost replies, dropped connections,
odd responses, late stamps, rate limits, and bad documents among good ones; chains of replacements;
corrections at each refusal's edge, repeated and swapped; the same line twice; links, pipes, signals,
two runs at once, and a journal that can't grow; a journal cut short, damaged, or replaced in use; a
document of 300,000 lines; and 60 random months, each with three flaky providers and five kills.

### Bugs
1. **A provider's rate limit makes a run seven times slower than it has to be.**
   - Input: 300 good invoices, and one provider with the default `concurrency`, `timeout_seconds` and
     `patience_seconds`. It stamps the first 10 calls of each second, and answers the rest with 429
     and `Retry-After: 1`. Each answer takes 20 ms.
   - Right: about 30 s. That's what the provider allows, and what the same run takes with
     `"concurrency": 1`. The provider only ever asks for a second's wait, and stamps after each one.
   - Seen: 199 s and 211 s, and 196 s with answers that take 100 ms. After most bursts of 10 stamps the
     program makes no call for 8 s. At that pace a month of 300,000 takes over 55 hours and not 8,
     against deadlines such as the example's 72.
2. **The register points to line 1 for an unknown field on any line.** This one is minor.
   - Input: three good invoices, of which the third also has `"note": 1`.
   - Right: a `detail` that names line 3 or no line. For the same slip `--record` prints
     `line 3: the name at column 150 isn't allowed here`.
   - Seen: `3,,,,,rejected,,,line 1: the name at column 230 isn't allowed here`, though line 1 is
     sound and was stamped.

### For the owner to decide
Each was seen. None is ruled out by README.md or NOTES.md, but each could hurt a user.

**Good documents go unsent:**
- A few bad documents with the nearest deadlines can shut a provider to all the rest, run after run.
  With one provider that answers 403 for one issuer's 4 invoices, none of another issuer's 100 was
  sent in three runs. With 500 for 20 invoices, none of the 100 behind them was sent in 364 s, nor in
  three runs with less patience. Nothing says which lines to take out.
- A document whose call never connected can't be edited, and nor can such a credit note be sent once
  its invoice's uuid is corrected. The register says `other content has already been sent under this
  folio`, though no provider saw it. The second case is an open question in NOTES.md.
- An earlier month's doubt that turns out unstamped is reported once. The next run exits with 0.
- A later deadline takes the last credit while a more urgent credit note waits for its invoice.
- A new invoice that reuses a record's folio, receiver and total, as a monthly fee might once folios
  start again, is called `stamped` with the old uuid. It isn't sent, and the run exits with 0.

**An invoice is credited past its total:**
- A credit note that was stamped elsewhere and found late can't always be recorded, and then doesn't
  count. Record F for 100 and its replacement R. An older note for 60 on F is refused with `F has been
  replaced`, and a run then stamps a note for 100 on R. One that exceeds what remains is refused
  likewise, and runs go on crediting that remainder.
- A mistyped credit note is final. With one recorded as 116 for 1160, on an invoice of 1160, a run
  stamps another for 1044.

**A document is stamped twice, or credits are overrun, and the run exits with 0:**
- After a journal is cut in half, the run warns and goes straight on to send what was lost. Removing
  the journal does the same.
- A provider stamps a document after its `settle_seconds`, when another already has. Nothing shows it.
- A stamped folio comes again with a zero-width space or a byte order mark at one end.
- Changing a provider's `name`, even from `a` to `A`, gives it all its credits again, with no warning.

**Other:**
- Two invoices whose uuids were recorded the wrong way round can't be corrected in one file, so one
  of them needs a made-up uuid meanwhile.
- If a provider gives two documents one uuid, both are `stamped`, with no warning.
- 40,000 credit notes on one invoice take 16 s, but 151 s if every other one has the wrong receiver,
  and the time grows as the square. That's not counted as a bug, since the input is far-fetched.

## 2027-01-08, at 23c06dc
A second review of the same code, which looks where the first didn't. The two bugs above are still
open. It found three more, none of which loses data, panics or stamps a document twice.

**Tried:** token files, URLs with a path or a query, TLS, odd folder names, closed or full output,
few file descriptors, and the largest `concurrency`; `extra` that's exported again or resembles a
document; a journal with a file missing, emptied or added; rare failures, outages and failing lookups
at realistic settings; a provider that's gone, or that rejects everything; 3.6 million records in one
file; and 100,000 credit notes that overdraw one invoice. Also 300 random months whose folders went
through up to four earlier releases and then this one, with flaky providers, kills, edits,
respellings, records and corrections. Those broke no rule that was checked: one stamp for each folio,
unchanged content, the right cited uuid, no hidden stamp, and nothing left for a further run to send.

### Bugs
1. **A credit note that fits isn't sent, because it waits behind one with a later deadline.**
   - Input: a recorded invoice F for 100, and one provider, which answers 500 for the credit note N2
     and stamps anything else. A first run sends N2, for 60 on F, and leaves it unresolved, as lookups
     say "pending". Now they say "absent". The second run's file has N2 and also N1, for 60 on F,
     which was issued before N2.
   - Right: N1 is stamped once N2 is known to be unstamped. It has the nearest deadline, all 100
     remain, and the provider works and has credits. NOTES.md only has *later* documents wait behind
     one that keeps getting lost, and README.md says that a run sends all that it can.
   - Seen: N2 is tried twice more and N1 never. The run ends with nothing in flight, and N1 `blocked`
     with `it waits for an unsent document that cites the same invoice`. A third run, with nothing
     changed, stamps N1 at once.
2. **A sound invoice is rejected as a repeat when a bad line's `extra` mentions it.** This is minor.
   - Input: line 1 is a good invoice F-1 of AAA010101AAA. Line 2 is another invoice, with the slip
     `"folio": 2` and with `"extra": {"related": {"issuer": "AAA010101AAA", "folio": "F-1"}}`. It's
     the same if line 2 has the folio `"F-2"` and lacks its last brace.
   - Right: F-1 is stamped, as it is when line 2 is sound or has an unknown field. No other line has
     its folio, and by NOTES.md a line that can't be read is rejected by itself.
   - Seen: F-1 isn't sent, and is `rejected` with `its folio is on more than one line`.
3. **A token file in FOLDER is refused if its name has a slash.** This is minor.
   - Input: `"token_file": "./a.token"` or `"tokens/a"`, where that file is in FOLDER and holds `abc`.
   - Right: the token is used, as it is with a bare name. README.md only asks for "a file in FOLDER".
   - Seen: a run and `--record` both exit with 2 and `stamp: provider a: "the token file": it can't be
     read: invalid`, which doesn't say that the name is at fault.

### For the owner to decide
Each was seen, and isn't in the list above. None is ruled out by README.md or NOTES.md.

**Good documents are lost for good:**
- A provider that rejects everything uses up the month's folios. A second-choice provider that
  answered 422 `certificate expired` at once took 992 of 1,000 invoices in 0.4 s, while the healthy
  first choice, at 200 ms a call, stamped 8. They stay rejected after that provider is removed.
- A doubt at a provider that's gone can be settled by hand as stamped, but not as unstamped. A credit
  note in that state holds its cents, its invoice can't be replaced, and every later run exits with 1.
- A provider that says "pending" for ever strands more in each run, though another is healthy: 7, 13
  and then 19 in three runs, with a `patience_seconds` of 30.

**Good documents wait:**
- One document whose submission and lookups fail stops a working provider for the rest. With
  `settle_seconds` of 60, 90 good invoices waited 360 s. In a shorter trial 93 of 100 passed their
  deadlines meanwhile, and were rejected. The next month's run waited just as long.
- Rare failures cost minutes. With `settle_seconds` of 60, 2,000 invoices take 10 s, but 161 s if 1% of
  all calls get a 503, and 504 s at 5%, with pauses of up to 83 s in which nothing is submitted.
- A provider that always answers 202 "pending", and stamps at once, takes 193 s for 100 invoices.
- Waiting for a doubt to settle uses up patience. With `settle_seconds` of 300, one 503 and then a 429
  with `Retry-After: 1` on the retry ended the run with the invoice and its credit notes blocked.
- With `settle_seconds` of 5, a minute of 503s for submissions left the three most urgent of 100
  invoices blocked as `kept losing it`. The same run then stamped the other 97.

**The register shows the wrong stamp, and the run exits with 0:**
- A provider already has a folio from an earlier system, and answers a new document under it with
  409. The lookup finds the old stamp, so the new one is `stamped` with that uuid and its own total,
  and a credit note for that whole total is sent.
- A doubt is settled by hand with a mistyped uuid. It's final, the provider isn't asked again once it
  recovers, and credit notes cite the wrong uuid.

**Other:**
- The same `extra`, exported again with `ñ` for `\u00f1` or with its members in another order, is
  rejected as an edit. So is `"extra": null` in place of none.
- A credit note on an invoice that a provider rejected is `blocked`, waiting for a stamp that no run
  can make. README.md says to run a file until nothing in it is blocked.
- If lookups get a 401, the register only says that the next run asks again, and nothing mentions the
  token. Lookups also ignore `Retry-After`.
- A credit note that's dated before its invoice is sent, and so is a `currency` of `""` or `"pesos"`.
- Memory grows with the folder's whole history. With 3.6 million records, which is a year at 300,000
  a month, stamping one invoice takes 3.8 GB.
