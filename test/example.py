#!/usr/bin/env python3
# Runs README.md's example twice, on this script's own ports, and expects the register that it shows.
import os
import pathlib
import subprocess
import sys

project = pathlib.Path(__file__).resolve().parent.parent
sys.dont_write_bytecode = True
sys.path.insert(0, str(project / "example"))
from provider import Provider

accounts = (project / "example/books/providers.json").read_text()
for offset, shown in enumerate([8701, 8702]):
    port = Provider(int(os.environ["PORT"]) + offset).server_port
    accounts = accounts.replace(f':{shown}"', f':{port}"')

os.mkdir("books")
pathlib.Path("books/providers.json").write_text(accounts)
pathlib.Path("books/rules.json").write_text((project / "example/books/rules.json").read_text())

readme = (project / "README.md").read_text()
command = [os.environ["PROGRAM"], "books", project / "example/month.jsonl"]
for _ in range(2):
    run = subprocess.run(command, stdout=subprocess.PIPE, text=True)
    register = "".join(f"    {row}\n" for row in run.stdout.splitlines())
    assert run.returncode == 1 and f"\n\n{register}\n" in readme, run.stdout
