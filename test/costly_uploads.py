#!/usr/bin/env python3
"""Sends full uploads that take the most work for their size, and are within every limit.

Their references collapse to a few addresses, so the limit on resolved addresses doesn't stop them.
"""
import json
import time
from itertools import count

from harness import ok, record, run

# Each of these is as long as it may be, in one of its parts.
ADDRESSES = {
    "escapes": "http://a.example/" + "%C3%A9" * 330 + "/p",
    "segments": "http://a.example/" + "a/" * 990 + "p",
    "slashes": "http://a.example/" + "/" * 1980 + "p",
    "query": "http://a.example/p?" + "%2F" * 660,
    "host": "http://" + "a." * 990 + "example/p",
}

# There's one for each way to resolve a reference. The last are all written differently.
REFERENCES = ["", "a", "../a", "/a", "?a", "//b", "http:a", "1:a"] * 1000 + [f"a#{n}" for n in range(2000)]

seconds = count()


def compact(value):
    return json.dumps(value, separators=(",", ":"), ensure_ascii=False).encode()


def saved_in_time(records):
    body = compact({"captures": records})
    began = time.monotonic()
    assert ok("/captures", body)["added"] == len(records)
    seconds = time.monotonic() - began
    assert seconds < 10, (seconds, str(records[0])[:60])


def fill(address, references):
    fitting = ((8 << 20) - 100) // (len(compact(record(address, references))) + 1)
    saved_in_time([record(address, references, next(seconds)) for _ in range(fitting)])


def repeated_references():
    for folder in ("%C3%A9" * 330, "x"):
        saved_in_time([record(f"http://news.example/{folder}/{n}", "a" * 10_000) for n in range(50)])


def long_addresses():
    for address in ADDRESSES.values():
        fill(address, REFERENCES)


def long_references():
    for piece in ("../", "a/../", "%2e%2E/", "é/../"):
        fill(ADDRESSES["segments"], [piece * (8_000_000 // len(piece.encode()))])


run(repeated_references, long_addresses, long_references)
