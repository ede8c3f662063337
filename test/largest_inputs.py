#!/usr/bin/env python3
"""Sends the largest uploads, pages and collections that the limits allow, and some just past them."""
from harness import call, collection_path, ok, record, replace, report_path, revisit, run, upload


def too_large(path):
    status, reply = call(path)
    assert (status, reply.get("code")) == (422, "too_large"), (status, str(reply)[:200])


def largest_correction():
    pages = [f"http://redo.example/{n}/" for n in range(1000)]
    upload([record(page) for page in pages])
    records = [record(page, map(str, range(380))) for page in pages]
    assert replace(records) == 1000 and replace(records) == 0

    # These have nearly the longest addresses, and 16 MB of references once they're resolved.
    pages = [page.ljust(2040, "x") + "/" for page in pages]
    upload([record(page, "abcdefgh") for page in pages])
    assert replace([record(page, "stuvwxyz") for page in pages]) == 1000


def largest_upload():
    records = [record(f"http://up.example/{n}/", map(str, range(380))) for n in range(1000)]
    assert upload(records) == 1000 and upload(records) == 0

    # This is small as it's sent, and 600 MB once its references are resolved.
    swelling = record("http://up.example/" + "x" * 2000 + "/", map(str, range(10_000)))
    assert call("/captures", {"captures": [swelling] * 30})[0] == 413


def largest_page():
    site, padding = "http://wide.example/", "x" * 2000
    frames = [f"{site}{n}{padding}" for n in range(7)]
    images = [[f"{site}{n}-{m}{padding}" for m in range(2856)] for n in range(7)]
    upload([record(site, frames), record(f"{site}outer", [site])])
    upload([record(frame, needs) for frame, needs in zip(frames, images)], batch=1)
    reply = ok(report_path(site))
    assert len(reply["resources"]) == 20_000 and len(reply["missing"]) == 19_992
    too_large(report_path(f"{site}outer"))


def wordy_page():
    """Each frame has 15 MB of references, all to the same files."""
    site = "http://wordy.example/" + "x" * 2000 + "/"
    frames = [f"{site}frame{n}" for n in range(5)]
    upload([record(frame, map(str, range(7500))) for frame in frames], batch=1)
    upload([record(f"{site}four", frames[:4]), record(f"{site}five", frames)])
    assert len(ok(report_path(f"{site}four"))["missing"]) == 7500
    too_large(report_path(f"{site}five"))

    # A later crawl isn't chosen, so it doesn't count toward the limit.
    upload([record(frame, map(str, range(7500)), second=10**8) for frame in frames], batch=1)
    assert len(ok(report_path(f"{site}four"))["missing"]) == 7500

    # A revisit has no references of its own, but its original's count.
    upload([revisit(frame, 86_400, 0) for frame in frames])
    assert len(ok(f"/report?page={site}four&at=2020-01-02")["missing"]) == 7500
    too_large(f"/report?page={site}five&at=2020-01-02")


def longest_revisits():
    long = [f"http://long.example/{n}/".ljust(2048, "x") for n in range(1001)]
    revisits = [revisit(address, 0, -1, long[0]) for address in long[1:]]
    assert upload(revisits) == 1000 and upload(revisits) == 0
    assert [it["address"] for it in ok("/revisits/orphaned")["items"]] == sorted(long[1:])
    upload([record(long[0], second=-1)])
    assert ok("/revisits/orphaned")["items"] == []


def largest_collection():
    site = "http://many.example/"
    pages = [f"{site}{n}/" for n in range(10_000)]
    shared = [f"/assets/{n:060}" for n in range(100)]
    for second in (-1, 1):
        needs = ["/style", *shared, *map(str, range(23))]
        upload([record(page, needs, second) for page in pages], batch=500)
    upload([record(site[:-1] + path) for path in shared])
    upload([record(f"{site}style", (f"font{n}" for n in range(100)))])
    reply = ok(collection_path("many", pages))
    assert (reply["complete_pages"], reply["absent_files"]) == (0, 230_100)
    assert [file["pages_affected"] for file in reply["absent"]] == [10_000] * 100


def collection_with_shared_icons():
    site = "http://icons.example/"
    pages = [f"{site}{n}" for n in range(10_000)]
    sheets = [f"{site}sheet{n}/" for n in range(3)]
    upload([record(page, sheets) for page in pages])
    upload([record(sheet, (f"{n}.png" for n in range(6000))) for sheet in sheets])
    reply = ok(collection_path("icons", pages))
    assert reply["absent_files"] == 18_000 and reply["absent"][99]["pages_affected"] == 10_000


def tangled_collection():
    site = "http://tangle.example/"
    files = [f"{site}f{n}" for n in range(700)]
    pages = [f"{site}{n}" for n in range(5000)]
    upload([record(file, files) for file in files], batch=100)
    upload([record(page, [files[n % 700]]) for n, page in enumerate(pages)])
    assert len(ok(report_path(pages[0]))["resources"]) == 701
    assert ok(collection_path("tangle", pages))["complete_pages"] == 5000


def nested_collection():
    """Each page frames the next, so no two lead to the same files."""
    pages = [f"http://nest.example/{n}/" for n in range(10_000)]
    upload([record(page, [*pages[n + 1 : n + 2], *"abcd"]) for n, page in enumerate(pages)])
    reply = ok(collection_path("nest", pages) + "&limit=40000")
    counts = [file["pages_affected"] for file in reply["absent"]]
    assert counts == [10_000 - n // 4 for n in range(40_000)]


run(
    largest_correction,
    largest_upload,
    largest_page,
    wordy_page,
    longest_revisits,
    largest_collection,
    collection_with_shared_icons,
    tangled_collection,
    nested_collection,
)
