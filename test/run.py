#!/usr/bin/env python3
"""Runs the demo and the largest visit through the built server, with a kill between them."""
import json
import os
import pathlib
import sys

sys.dont_write_bytecode = True
HERE = pathlib.Path(__file__).resolve().parent
sys.path += [str(HERE / "support"), str(HERE.parent / "examples")]
import readers
from server import running

PROGRAM, PORT = os.environ["PROGRAM"], int(os.environ["PORT"])
EXPECTED = (HERE / "support" / "demo.txt").read_text()
MAX_DATAGRAM = 65_507
sent = 0

with running(PROGRAM, PORT, "data") as server:
    for habit, (count, actions) in enumerate(readers.HABITS):
        visits = (readers.datagram(f"{habit}-{reader}", actions) for reader in range(count))
        server.send(b"\n".join(visits))
        sent += count * len(actions)
        server.wait_for_events(sent)
    assert server.ask("all") == EXPECTED, server.ask("all")

with running(PROGRAM, PORT, "data") as server:
    assert server.ask("all") == EXPECTED, "a kill changed the reports"

    for seq in range(1, 1001):
        text = " ".join(f"w{seq + word}" for word in range(90))[:256]
        event = {"visit": "v" * 64, "seq": seq, "ms": 2**53 - 1, "type": "search", "text": text}
        datagram = json.dumps(event).encode()
        server.send(datagram.ljust(MAX_DATAGRAM) if seq == 1 else datagram)
        if seq % 50 == 0:
            server.wait_for_events(sent + seq)
    summary, rest = server.ask("all").split("\n\n", 1)
    assert "1522 searches" in summary.replace(",", ""), summary
    assert rest == EXPECTED.split("\n\n", 1)[1], "one visit changed the findings"

    server.process.terminate()
    assert server.process.wait(30) == 0, "the server didn't stop cleanly"
