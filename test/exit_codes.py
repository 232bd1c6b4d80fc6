#!/usr/bin/env python3
"""Starts servers that can't run, beside one that is running."""
import os
import pathlib
import subprocess
import sys

sys.dont_write_bytecode = True
sys.path.append(str(pathlib.Path(__file__).resolve().parent / "support"))
from server import running

PROGRAM, PORT = os.environ["PROGRAM"], int(os.environ["PORT"])


def exit_code(*options):
    ports = ["--events", f"127.0.0.1:{PORT + 1}", "--reports", str(PORT + 1)]
    return subprocess.run([PROGRAM, *ports, *options], capture_output=True, timeout=60).returncode


with running(PROGRAM, PORT, "busy_data") as server:
    assert exit_code("--data", "busy_data") == 3
    assert server.ask("status").startswith("events kept: 0 ")
    assert exit_code("--data", "other_data", "--min-visits", "0") == 2
