#!/usr/bin/env python3
"""Races uploads, corrections, closings and reports across two servers that share a database."""
import time
from concurrent.futures import ThreadPoolExecutor

from harness import PORTS, call, ok, record, replace, report_path, revisit, run, upload


def racing_uploads():
    shared = [record(f"http://race.example/{n}") for n in range(3000)]

    def crawler(number):
        own = [record(f"http://race.example/{n}", second=number + 1) for n in range(3000)]
        mixed = [each for pair in zip(shared, own) for each in pair]
        return upload(mixed[:: 1 if number < 4 else -1], port=PORTS[number % 2])

    with ThreadPoolExecutor(8) as pool:
        assert sum(pool.map(crawler, range(8))) == 9 * 3000


def closings_during_uploads():
    """A capture is closed and removed while a long upload is on its way to that record."""
    site = "http://closing.example/"
    with ThreadPoolExecutor(1) as pool:
        for turn in range(20):
            last = record(f"{site}last", second=turn)
            upload([last])
            path = f"/captures/{ok(f'/captures?address={site}last')['items'][turn]['id']}"
            sending = pool.submit(upload, [record(f"{site}{turn}/{n}") for n in range(999)] + [last])
            time.sleep(turn / 500)
            assert call(f"{path}/access", {"access": "staff"}, PORTS[1], "PUT")[0] == 204
            assert call(path, None, PORTS[1], "DELETE")[0] == 204
            assert sending.result() + upload([last]) == 1000
    assert [it["access"] for it in ok(f"/captures?address={site}last")["items"]] == ["staff"] * 20


def closings_during_corrections():
    """An original is closed while a long upload is on its way to making its revisit a full record."""
    with ThreadPoolExecutor(1) as pool:
        for turn in range(40):
            site = f"http://leaving.example/{turn}/"
            page, is_original_late = f"{site}last", turn % 2
            original = [record(page, second=-1)]
            upload([revisit(page, 0, -1)] + ([] if is_original_late else original))
            sending = pool.submit(replace, [record(f"{site}{n}") for n in range(999)] + [record(page)])
            time.sleep(turn / 2000)
            if is_original_late:
                upload(original, port=PORTS[1])
            listing = f"/captures?address={page}"
            path = f"/captures/{ok(listing, port=PORTS[1])['items'][0]['id']}/access"
            assert call(path, {"access": "staff"}, PORTS[1], "PUT")[0] == 204
            seen_closed = "revisit_of" in ok(listing, port=PORTS[1])["items"][1]
            assert sending.result() == 1
            if seen_closed:
                assert ok(listing)["items"][1]["access"] == "staff", turn


def racing_corrections():
    """Each correction points all of a page's frames at one file, while reports are being made."""
    site = "http://correct.example/"
    frames = [f"{site}{n}" for n in range(1000)]
    upload([record(site, frames)] + [record(frame, ["first"]) for frame in frames])

    def held():
        reply = ok(report_path(site))
        assert len(reply["missing"]) == 1
        return [it["capture"]["id"] for it in reply["resources"] if "capture" in it]

    def operator(number):
        for turn in range(5):
            records = [record(frame, [f"file-{number}-{turn}"]) for frame in frames]
            assert replace(records[:: 1 if number < 2 else -1], PORTS[number % 2]) == 1000

    ids = held()
    with ThreadPoolExecutor(4) as pool:
        operators = [pool.submit(operator, number) for number in range(4)]
        while not all(it.done() for it in operators):
            assert held() == ids
        for it in operators:
            it.result()


run(
    racing_uploads,
    closings_during_uploads,
    closings_during_corrections,
    racing_corrections,
    copies=2,
)
