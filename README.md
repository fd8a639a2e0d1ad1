# stamp

Gets a month's invoices, credit notes and replacements stamped by several outside providers. It
checks totals by your rules, submits several documents at once, nearest deadline first and within
each provider's prepaid credits, and prints a register.

    stamp FOLDER DOCUMENTS > register.csv

FOLDER has your `rules.json` and `providers.json`, and the program keeps `journal/` there. It's safe
to run again, even after a crash: that resolves what was in doubt and sends what's left. **Use the
same folder every month.** Without the journal, or with an older copy of it, the program can't know
what's been stamped, and would send it again.

## Try it
`stet build` writes the program to tmp/main. This runs it against two stand-in providers:

    python3 example/provider.py 8701 8702 &
    sed "s/TODAY/$(date +%F)/" example/month.template > example/month.jsonl
    tmp/main example/books example/month.jsonl
    kill $!

## The register
It has a row for each line of DOCUMENTS, with the columns `line`, `issuer`, `folio`, `kind`, `total`,
`status`, `provider`, `uuid` and `detail`. Cells are exact, so import them into a spreadsheet as text.

| Status | Meaning |
|-|-|
| stamped | `uuid` is its official identifier. |
| rejected | By your rules, or by the provider in that row. `detail` says why. |
| blocked | It isn't stamped. It waits for another document, for credits or for a working provider. |
| unresolved | The provider may have stamped it, and hasn't said. The next run asks again. |

The exit code is 0 if all are stamped, 1 if some aren't, 2 if the run couldn't start, and 3 if the
journal or the register couldn't be written. After Ctrl-C or SIGTERM it waits for the calls under
way, and prints the register. A second one skips the wait.

## Files
[example/](example) has one of each. Fields in brackets can be left out.

**DOCUMENTS** has a JSON object on each line.

| Field | Meaning |
|-|-|
| `kind` | `invoice`, `credit_note` or `replacement` |
| `issuer`, `folio` | An RFC and that issuer's number, which together name the document |
| `cites` | Except on an invoice: the same issuer's folio, from this run or an earlier one |
| `receiver`, `issued_at`, [`currency`] | An RFC, an RFC 3339 time, and by default `MXN` |
| `lines` | Each has `description`, `quantity`, `unit_price` and [`taxes`], a list of names |
| `subtotal`, [`tax`], [`withheld`], `total` | Amounts, with at most two places |
| [`extra`] | Any other JSON that the providers need |

**rules.json**

| Field | Meaning |
|-|-|
| `stamp_within_hours` | A document's deadline is this long after `issued_at`. It isn't sent after that |
| `taxes` | For each name, its `rate` and whether it's [`withheld`] |
| [`rounding`] | `half_up` (the default), `half_even`, `half_down`, `up` or `down` |
| [`round_taxes_by`] | `line` (the default) or `document` |
| [`tolerance`] | How far `subtotal`, `tax` and `withheld` may each be off, by default 0 |

**providers.json** lists `providers`, in order of preference.

| Field | Meaning |
|-|-|
| `name` | How the journal knows this account. Never change it, or reuse it for another |
| `url`, [`token_file`] | Its address, and a file in FOLDER that holds a bearer token |
| `credits` | All the stamps bought for this folder, including those used. Raise it when you buy more |
| `settle_seconds` | The longest that the provider may still act on a call after we've given up on it |
| [`concurrency`] | Calls at once, by default 4 |
| [`timeout_seconds`] | For each call, by default 30 |
| [`patience_seconds`] | How long to keep trying while it fails, by default 300 |

## What a provider has to offer
- `POST URL/stamps` takes `{"document": {…}, "cited_uuid": "…"}`, with no `cited_uuid` for an
  invoice. It responds 200 or 201 with `{"status": "stamped", "uuid": "…"}`, or 422 with
  `{"status": "rejected", "reason": "…"}`. A 401, 402 (no credits), 403 or 429 has to mean that
  nothing was done. Anything else leaves the submission in doubt.
- `GET URL/stamps?issuer=…&folio=…` resolves a doubt. It responds 200 with one of those two bodies,
  `{"status": "pending"}` or `{"status": "absent"}`.

## What's proved
Of the ledger, which is the program's record of submissions:
- A document stays with its provider until it's recorded as not stamped there. A stamp or a
  rejection is final.
- Credit notes that are stamped or in flight never exceed their invoice, less what was credited on
  those that it replaces. No invoice is replaced twice, and only a stamped one is cited.
- The hash of a document's content never changes after its first submission.
- No submission takes a provider past its credits, counting those in flight.

And around it:
- An answer counts as "not stamped" only if the call never left, or got a 401, 402, 403 or 429, or if
  it's an "absent" that was asked for after the submission's time to settle.
- Totals that pass the check add up: total = subtotal + tax − withheld.
- A document is found ready to send only if no fault was found in it, its deadline hasn't passed,
  and the ledger allows its content's hash.
- Each step of the schedule is saved before its calls go to the workers.

## What's only tested
That the scheduler puts each submission in the ledger and the journal, and times its settling
rightly; the order of deadlines; that a cited identifier is the right one; the arithmetic of lines
and taxes; the register; and that a run finishes. The whole program is run against fake providers
that check the rules at every call, with lost replies, late work, kills, power cuts and two runs at
once. A script runs it over real sockets. It has never been tried against a real provider.

A month of 300,000 documents took 30 s against the stand-ins. Running it again took 1.2 s and 370 MB.
