#!/usr/bin/env python3
"""Fills the store, and times a report, a lookup, a report with verdicts, and a restart.

full_store.py PROGRAM PORT typical|longest
"""
import pathlib
import random
import string
import sys
import tempfile
import time
from concurrent.futures import ThreadPoolExecutor

sys.dont_write_bytecode = True
TOP = pathlib.Path(__file__).resolve().parent.parent
sys.path += [str(TOP / "test" / "support"), str(TOP / "examples")]
from readers import RETURN, click, datagram, typed
from server import running

CAPACITY = 2_000_000
random.seed(1)
WORDS = ["".join(random.choices(string.ascii_lowercase, k=7)) for _ in range(5_000)]


def typical():
    thing, other, missing = random.choices(WORDS, k=3)
    wrong, right = click(f"/{other}", f"About {other}"), click(f"/{thing}", f"About {thing}")
    return [*typed(f"remove {thing}"), wrong, RETURN, *typed(f"delete {thing}"), right, *typed(missing)]


def longest():
    """Every text is as long as it may be, and no two are alike."""
    shared = random.choices(WORDS, k=30)
    searches = [" ".join(random.choices(WORDS, k=2) + shared) for _ in range(19)]
    title = " ".join(random.choices(WORDS, k=64))
    return [*({"type": "search", "text": text} for text in searches), click(title, title)]


def fill(server, make_visit):
    sent = 0
    while sent <= CAPACITY:
        lines = b""
        while len(lines) < 55_000:
            actions = make_visit()
            lines += datagram(f"{random.getrandbits(128):032x}", actions) + b"\n"
            sent += len(actions)
        server.send(lines)
        server.wait_for_events(min(sent, CAPACITY))


def timed(work):
    start = time.monotonic()
    return work(), time.monotonic() - start


program, port, kind = sys.argv[1:]
with tempfile.TemporaryDirectory() as data:
    with running(program, int(port), data) as server, ThreadPoolExecutor() as pool:
        _, seconds = timed(lambda: fill(server, {"typical": typical, "longest": longest}[kind]))
        print(f"filled in {seconds:.0f} s")

        report = pool.submit(timed, lambda: server.ask("all"))
        slowest = 0
        while not report.done():
            slowest = max(slowest, timed(lambda: server.ask("status"))[1])
            time.sleep(0.1)
        text, seconds = report.result()
        assert "# Spelling fixes" in text, text[:200]
        assert "the store is full" in server.ask("status")
        print(f"reported in {seconds:.0f} s, and meanwhile status took up to {slowest:.2f} s")

        found, lookup_seconds = timed(lambda: server.ask(f"lookup remove {WORDS[0]}"))
        assert found.startswith("# What readers did with this phrase\n"), found[:200]
        print(f"looked up a phrase in {lookup_seconds:.1f} s")

        # Every typical visit is covered by one of these.
        for word in WORDS:
            assert server.ask(f"accept remove {word} = delete {word}") == "ok\n"
            assert server.ask(f"reject {word} = about {word}") == "ok\n"
        judged, judged_seconds = timed(lambda: server.ask("all"))
        assert "# Spelling fixes" in judged, judged[:200]
        assert judged_seconds <= 2 * seconds, f"verdicts took it to {judged_seconds:.0f} s"
        print(f"reported in {judged_seconds:.0f} s with 10,000 verdicts")

    start = time.monotonic()
    with running(program, int(port), data) as server:
        server.wait_for_events(CAPACITY)
        print(f"restarted in {time.monotonic() - start:.0f} s")
