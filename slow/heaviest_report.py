#!/usr/bin/env python3
"""Runs the report that needs the most memory. It uploads 1 GB, so the gate leaves it out.

After `stet build`:
    DATA=$(mktemp -d) PORT=8090 PROGRAM=tmp/main kit/bin/with-database slow/heaviest_report.py
"""
import sys
from pathlib import Path

sys.path.insert(0, str(Path(__file__).parent.parent / "test"))
from harness import collection_path, ok, record, revisit, run, upload


def heaviest_collection():
    """It's at both of a collection's limits, and each file is a revisit of the longest address."""
    site = "http://heavy.example/"
    pages = [f"{site}{n}/" for n in range(10_000)]
    names = [str(n).ljust(1040, "x") for n in range(24)]
    original = site.ljust(2048, "y")
    upload([record(original, second=-1)] + [record(page, names) for page in pages], batch=200)
    upload([revisit(page + name, 0, -1, original) for page in pages for name in names])
    assert ok(collection_path("heavy", pages))["complete_pages"] == 10_000


run(heaviest_collection)
