#!/usr/bin/env python3
# Records a large history with the built program, which is first killed as it writes. Each line comes
# before the one that it cites, in one long chain. Then it corrects as many mistyped invoices, with
# a kill too. An argument sets the number of invoices.
import csv
import json
import os
import pathlib
import subprocess
import sys
import uuid

invoices = int(sys.argv[1]) if len(sys.argv) > 1 else 10000


def terms(kind, folio, pesos, **more):
    return {"kind": kind, "issuer": "AAA010101AAA", "folio": folio, "receiver": "XAXX010101000",
            "total": pesos, **more}


def document(given):
    return {**given, "issued_at": "2020-01-01T00:00:00Z", "subtotal": given["total"],
            "lines": [{"description": "Work", "quantity": 1, "unit_price": given["total"]}]}


def write_lines(name, objects):
    pathlib.Path(name).write_text("".join(json.dumps(each) + "\n" for each in objects))


history = [terms("invoice", "F 0", invoices)]
for number in range(1, invoices):
    history.append(terms("credit_note", f"N {number}", 1, cites=f"F {number - 1}"))
    history.append(terms("replacement", f"F {number}", invoices, cites=f"F {number - 1}"))
history.reverse()
uuids = [str(uuid.UUID(int=number)) for number in range(len(history))]
write_lines("stamps", ({**given, "uuid": made.upper()} for given, made in zip(history, uuids)))
excess = terms("credit_note", "Excess", 2, cites=f"F {invoices - 1}")
write_lines("month", map(document, history + [excess]))

os.mkdir("books")
pathlib.Path("books/rules.json").write_text('{"stamp_within_hours": 72, "taxes": {}}')
pathlib.Path("books/providers.json").write_text(json.dumps({"providers": [
    {"name": "alfa", "url": os.environ["URL"], "credits": 0, "settle_seconds": 1},
]}))

program = os.environ["PROGRAM"]
command = [program, "--record", "books", "stamps"]
log = pathlib.Path("books/journal/stamps.0")


def record_with_a_kill(lines):
    partway = (log.stat().st_size if log.exists() else 0) + 10 * invoices
    first = subprocess.Popen(command, stdout=subprocess.DEVNULL)
    while first.poll() is None and not (log.exists() and log.stat().st_size > partway):
        pass
    first.kill()
    first.wait()

    second = subprocess.run(command, stdout=subprocess.PIPE, text=True, check=True).stdout
    assert second in (f"{lines} recorded, 0 already known\n",
                      f"0 recorded, {lines} already known\n"), second


record_with_a_kill(len(history))
run = subprocess.run([program, "books", "month"], stdout=subprocess.PIPE, text=True)
assert run.returncode == 1, run.returncode
rows = list(csv.DictReader(run.stdout.splitlines()))
assert [(row["uuid"], row["detail"]) for row in rows] == (
    [(made, "stamped elsewhere") for made in uuids] + [("", f"only 1.00 remains on F {invoices - 1}")])

right = [terms("invoice", f"M {number}", 1160) for number in range(invoices)]
right_uuids = [str(uuid.UUID(int=(2 << 64) + number)) for number in range(invoices)]
write_lines("stamps", ({**given, "total": 116, "uuid": str(uuid.UUID(int=(1 << 64) + number))}
                       for number, given in enumerate(right)))
subprocess.run(command, stdout=subprocess.DEVNULL, check=True)
write_lines("stamps", ({**given, "uuid": made, "correct": True} for given, made in zip(right, right_uuids)))
record_with_a_kill(invoices)

write_lines("month", map(document, right))
run = subprocess.run([program, "books", "month"], stdout=subprocess.PIPE, text=True, check=True)
assert [row["uuid"] for row in csv.DictReader(run.stdout.splitlines())] == right_uuids
