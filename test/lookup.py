#!/usr/bin/env python3
"""Looks up the longest phrase, in the longest visits that there can be."""
import os
import pathlib
import sys

sys.dont_write_bytecode = True
HERE = pathlib.Path(__file__).resolve().parent
sys.path += [str(HERE / "support"), str(HERE.parent / "examples")]
from readers import click, datagram
from server import running

PROGRAM, PORT = os.environ["PROGRAM"], int(os.environ["PORT"])
PHRASE, NEXT, PATH = "ab " * 85 + "c", "xy " * 85 + "z", "/" + "p" * 511
HEADING = "# What readers did with this phrase\n"
ACTIONS = [{"type": "search", "text": text} for text in [PHRASE] * 998 + [NEXT]]
ACTIONS.append(click(PATH, "Help"))

with running(PROGRAM, PORT, "lookup_data") as server:
    for visit in range(5):
        assert server.ask(f"lookup {PHRASE}") == HEADING + "Nothing yet.\n"
        lines = datagram(str(visit), ACTIONS).split(b"\n")
        for start in range(0, 1000, 100):
            server.send(b"\n".join(lines[start : start + 100]))
            server.wait_for_events(1000 * visit + start + 100)

    table = "visits  what they did\n     5  "
    reply = server.ask(f"lookup {PHRASE}".ljust(1_024, "!"))
    assert reply == f"{HEADING}5 visits: 0 answered, 5 failed\n{table}searched {NEXT}\n", reply
    reply = server.ask(f"lookup {NEXT}")
    assert reply == f"{HEADING}5 visits: 5 answered, 0 failed\n{table}stayed on {PATH}\n", reply
    assert server.ask("lookup ".ljust(1_024, "a")) == HEADING + "Nothing yet.\n"
