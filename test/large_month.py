#!/usr/bin/env python3
# Runs a large month through the built program over real sockets. One provider loses some replies,
# and the first run is killed partway. An argument sets the number of invoices.
import csv
import datetime
import json
import os
import pathlib
import subprocess
import sys
import time

sys.dont_write_bytecode = True
sys.path.insert(0, str(pathlib.Path(__file__).resolve().parent.parent / "example"))
from provider import Handler, Provider

invoices = int(sys.argv[1]) if len(sys.argv) > 1 else 3000


class Forgetful(Handler):
    def do_POST(self):
        stamps = self.stamp()
        if len(self.server.stamps) % 500 == 0:
            self.close_connection = True
        else:
            self.report(stamps)


def document(kind, folio, pesos, **more):
    return json.dumps({
        "kind": kind, "issuer": "AAA010101AAA", "folio": folio, "receiver": "XAXX010101000",
        "issued_at": datetime.datetime.now(datetime.timezone.utc).isoformat(),
        "lines": [{"description": "Work", "quantity": 1, "unit_price": pesos}],
        "subtotal": pesos, "total": pesos, **more,
    }) + "\n"


with open("month", "w") as month:
    for number in range(invoices):
        month.write(document("invoice", f"F {number}", 100))
        month.write(document("credit_note", f"N/{number}", 60, cites=f"F {number}"))
        month.write(document("credit_note", f"Excess {number}", 60, cites=f"F {number}"))

port = int(os.environ["PORT"])
providers = {"alfa": Provider(port, Forgetful), "beta": Provider(port + 1)}
credits = {"alfa": invoices // 2, "beta": 2 * invoices}
os.mkdir("books")
pathlib.Path("books/rules.json").write_text('{"stamp_within_hours": 72, "taxes": {}}')
pathlib.Path("books/providers.json").write_text(json.dumps({"providers": [
    {"name": name, "url": f"http://127.0.0.1:{provider.server_port}", "credits": credits[name],
     "settle_seconds": 5, "concurrency": 16}
    for name, provider in providers.items()
]}))

command = [os.environ["PROGRAM"], "books", "month"]
first = subprocess.Popen(command, stdout=subprocess.DEVNULL)
while len(providers["beta"].stamps) < invoices // 4 and first.poll() is None:
    time.sleep(0.01)
first.kill()
first.wait()

second = subprocess.run(command, stdout=subprocess.PIPE, text=True)
assert second.returncode == 1, second.returncode
rows = list(csv.DictReader(second.stdout.splitlines()))
assert [row["status"] for row in rows] == ["stamped", "stamped", "rejected"] * invoices

registered = [(row["provider"], row["folio"], row["uuid"]) for row in rows if row["uuid"]]
made = [(name, folio, stamp) for name, provider in providers.items()
        for (_, folio), stamps in provider.stamps.items() for stamp in stamps]
assert sorted(registered) == sorted(made)
assert all(len(provider.stamps) <= credits[name] for name, provider in providers.items())
