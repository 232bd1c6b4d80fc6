#!/usr/bin/env python3
"""Plays the readers of a made-up help site: readers.py EVENTS_PORT"""
import json
import socket
import sys
import time
import uuid

RETURN = {"type": "return"}


def typed(text):
    """The site searches as the reader types, about every third key."""
    sizes = [*range(2, len(text), 3), len(text)]
    return [{"type": "search", "text": text[:size]} for size in sizes]


def click(path, title):
    return {"type": "click", "path": path, "title": title}


MEMBERS = click("/team/members", "Managing members")
INVOICES = click("/invoices", "Your invoices")
CONCEPTS = click("/concepts", "Key concepts")
TOKENS = click("/api/tokens", "Access tokens")

# How many readers do each thing.
HABITS = [
    (14, [*typed("remove user"), *typed("deactivate user"), MEMBERS]),
    (6, [*typed("add teammate"), *typed("add mem"), MEMBERS]),
    (3, [*typed("add teammate"), *typed("add members"), MEMBERS]),
    (2, [*typed("teammate roles"), *typed("member roles"), click("/team/roles", "Roles")]),
    (11, [*typed("api key"), CONCEPTS, RETURN, *typed("api token"), TOKENS]),
    (3, [*typed("concepts"), CONCEPTS]),
    (12, [*typed("dark mode")]),
    (6, [*typed("dark theme"), *typed("pricing"), click("/pricing", "Pricing")]),
    (8, [*typed("receipt"), *typed("invoice"), INVOICES]),
    (7, [*typed("invoce"), *typed("invoice"), INVOICES]),
    (6, [*typed("invo")]),
    (1, [*typed("refund for ann@example.com")]),
]


def datagram(visit, actions):
    events = (
        {"visit": visit, "seq": seq, "ms": 800 * seq, **action}
        for seq, action in enumerate(actions, start=1)
    )
    return "\n".join(map(json.dumps, events)).encode()


if __name__ == "__main__":
    site = socket.socket(socket.AF_INET, socket.SOCK_DGRAM)
    for readers, actions in HABITS:
        for _ in range(readers):
            site.sendto(datagram(uuid.uuid4().hex, actions), ("127.0.0.1", int(sys.argv[1])))
            time.sleep(0.002)
