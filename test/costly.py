#!/usr/bin/env python3
"""Sends full uploads that take the most work for their size, and are within every limit.

Their references collapse to a few addresses, so the limit on resolved addresses doesn't stop them.
"""
from itertools import count

from largest import compact, record, run, saved_in_time

# Each of these is as long as it may be, in one of its parts.
ADDRESSES = {
    "escapes": "http://a.example/" + "%C3%A9" * 330 + "/p",
    "segments": "http://a.example/" + "a/" * 990 + "p",
    "slashes": "http://a.example/" + "/" * 1980 + "p",
    "query": "http://a.example/p?" + "%2F" * 660,
    "host": "http://" + "a." * 990 + "example/p",
}

# There's one for each way to resolve a reference. The last are all written differently.
REFERENCES = ["", "a", "../a", "/a", "?a", "//b", "http:a", "1:a"] * 1000 + [f"a#{n}" for n in range(2000)]

seconds = count()


def fill(address, references):
    fitting = ((8 << 20) - 100) // (len(compact(record(address, references))) + 1)
    saved_in_time([record(address, references, next(seconds)) for _ in range(fitting)])


def long_addresses():
    for address in ADDRESSES.values():
        fill(address, REFERENCES)


def long_references():
    for piece in ("../", "a/../", "%2e%2E/", "é/../"):
        fill(ADDRESSES["segments"], [piece * (8_000_000 // len(piece.encode()))])


if __name__ == "__main__":
    run(long_addresses, long_references)
