#!/usr/bin/env python3
"""Opens data from before there were verdicts, and gives the most and longest that there can be."""
import os
import pathlib
import sys
import zipfile

sys.dont_write_bytecode = True
SUPPORT = pathlib.Path(__file__).resolve().parent / "support"
sys.path.append(str(SUPPORT))
from server import running

PROGRAM, PORT = os.environ["PROGRAM"], int(os.environ["PORT"])
DATA = "old_data"

# Five visits that went from "bill" to "invoice", as the last version without verdicts saved them.
zipfile.ZipFile(SUPPORT / "before_verdicts.zip").extractall(DATA)

PAIRS = [(f"{number:04}" + " a" * 250, "bb" + " b" * 254) for number in range(9_999)]
LINES = [f"accept {left} = {right}" for left, right in PAIRS]
assert len(LINES[0]) == 1_024

with running(PROGRAM, PORT, DATA) as server:
    assert server.ask("status").startswith("events kept: 15 ")
    assert server.ask("verdicts") == ""
    assert "5  bill         invoice     /invoices\n" in server.ask("doubtful")

    for line in [*LINES, "reject bill = invoice"]:
        assert server.ask(line) == "ok\n", line
    assert server.ask("accept cat = dog").startswith("error: ")
    for line in ["accept bill = invoice", LINES[0].replace("accept", "forget")]:
        assert server.ask(line) == "ok\n", line

with running(PROGRAM, PORT, DATA) as server:
    assert server.ask("verdicts").splitlines() == [*LINES[1:], "accept bill = invoice"]
    exported = [f"{left} => {left}, {right}" for left, right in PAIRS[1:]]
    assert server.ask("export").splitlines() == [*exported, "bill => bill, invoice"]
    assert "10 searches in 5 quests" in server.ask("all")
