#!/usr/bin/env python3
"""Judges addresses that have been captured very many times, in full or as revisits."""
import timeit

from harness import collection_path, ok, record, report_path, revisit, run, upload


def much_captured_page():
    upload([record("http://busy.example/", second=2 * n - 49_999) for n in range(50_000)])
    assert ok(report_path("http://busy.example/"))["spread"]["latest"] == "2019-12-31T23:59:59.000Z"


def buried_capture():
    """A usable capture lies behind 100,000 nearer revisits, each of another lost original."""
    page = "http://buried.example/"
    upload([record(page, second=-100_000)] + [revisit(page, -n, -200_000 - n) for n in range(100_000)])
    reply = ok(report_path(page))
    assert reply["complete"] and reply["resources"][0]["capture"]["status"] == 200

    listed, after = [], ""
    while after is not None:
        reply = ok(f"/revisits/orphaned?after={after}")
        listed += [it["captured_at"] for it in reply["items"]]
        after = reply.get("next")
    assert len(listed) == 100_000 and listed == sorted(set(listed))


def deduplicated_year():
    """A year of weekly crawls is judged about as fast with revisits as it is in full."""
    seconds = {}
    for name in ("full", "deduplicated"):
        pages = [f"http://{name}.example/{n}/" for n in range(200)]
        files = [(page, "abcd") for page in pages] + [(page + n, ()) for page in pages for n in "abcd"]
        first, *later = (week * 7 * 86_400 for week in range(-40, 12))
        upload([record(address, needs, first) for address, needs in files])
        for second in later:
            if name == "full":
                upload([record(address, needs, second) for address, needs in files])
            else:
                upload([revisit(address, second, first) for address, _ in files])
        path = collection_path(name, pages)
        assert ok(path)["complete_pages"] == 200
        seconds[name] = min(timeit.repeat(lambda: ok(path), number=1, repeat=20))
    assert seconds["deduplicated"] < 3 * seconds["full"] + 0.02, seconds


run(much_captured_page, buried_capture, deduplicated_year)
