# Reviews

## 2027-01-08, at df159d6
Ran the built program against fake providers over real sockets. Nothing lost data, panicked or broke
one of NOTES.md's rules that must always hold, outside the gaps that are listed below.

**Tried:** odd folios, RFCs, times, amounts, JSON and settings; lost replies, dropped connections,
odd responses, late stamps, rate limits, and bad documents among good ones; chains of replacements;
corrections at each refusal's edge, repeated and swapped; the same line twice; links, pipes, signals,
two runs at once, and a journal that can't grow; a journal cut short, damaged, or replaced in use; a
document of 300,000 lines; and 60 random months, each with three flaky providers and five kills.

### Bugs
1. **A provider's rate limit makes a run seven times slower than it has to be.**
   - Input: 300 good invoices, and one provider with the default `concurrency`, `timeout_seconds` and
     `patience_seconds`. It stamps the first 10 calls of each second, and answers the rest with 429
     and `Retry-After: 1`. Each answer takes 20 ms.
   - Right: about 30 s. That's what the provider allows, and what the same run takes with
     `"concurrency": 1`. The provider only ever asks for a second's wait, and stamps after each one.
   - Seen: 199 s and 211 s, and 196 s with answers that take 100 ms. After most bursts of 10 stamps the
     program makes no call for 8 s. At that pace a month of 300,000 takes over 55 hours and not 8,
     against deadlines such as the example's 72.
2. **The register points to line 1 for an unknown field on any line.** This one is minor.
   - Input: three good invoices, of which the third also has `"note": 1`.
   - Right: a `detail` that names line 3 or no line. For the same slip `--record` prints
     `line 3: the name at column 150 isn't allowed here`.
   - Seen: `3,,,,,rejected,,,line 1: the name at column 230 isn't allowed here`, though line 1 is
     sound and was stamped.

### For the owner to decide
Each was seen. None is ruled out by README.md or NOTES.md, but each could hurt a user.

**Good documents go unsent:**
- A few bad documents with the nearest deadlines can shut a provider to all the rest, run after run.
  With one provider that answers 403 for one issuer's 4 invoices, none of another issuer's 100 was
  sent in three runs. With 500 for 20 invoices, none of the 100 behind them was sent in 364 s, nor in
  three runs with less patience. Nothing says which lines to take out.
- A document whose call never connected can't be edited, and nor can such a credit note be sent once
  its invoice's uuid is corrected. The register says `other content has already been sent under this
  folio`, though no provider saw it. The second case is an open question in NOTES.md.
- An earlier month's doubt that turns out unstamped is reported once. The next run exits with 0.
- A later deadline takes the last credit while a more urgent credit note waits for its invoice.
- A new invoice that reuses a record's folio, receiver and total, as a monthly fee might once folios
  start again, is called `stamped` with the old uuid. It isn't sent, and the run exits with 0.

**An invoice is credited past its total:**
- A credit note that was stamped elsewhere and found late can't always be recorded, and then doesn't
  count. Record F for 100 and its replacement R. An older note for 60 on F is refused with `F has been
  replaced`, and a run then stamps a note for 100 on R. One that exceeds what remains is refused
  likewise, and runs go on crediting that remainder.
- A mistyped credit note is final. With one recorded as 116 for 1160, on an invoice of 1160, a run
  stamps another for 1044.

**A document is stamped twice, or credits are overrun, and the run exits with 0:**
- After a journal is cut in half, the run warns and goes straight on to send what was lost. Removing
  the journal does the same.
- A provider stamps a document after its `settle_seconds`, when another already has. Nothing shows it.
- A stamped folio comes again with a zero-width space or a byte order mark at one end.
- Changing a provider's `name`, even from `a` to `A`, gives it all its credits again, with no warning.

**Other:**
- Two invoices whose uuids were recorded the wrong way round can't be corrected in one file, so one
  of them needs a made-up uuid meanwhile.
- If a provider gives two documents one uuid, both are `stamped`, with no warning.
- 40,000 credit notes on one invoice take 16 s, but 151 s if every other one has the wrong receiver,
  and the time grows as the square. That's not counted as a bug, since the input is far-fetched.
