#!/usr/bin/env python3
"""Runs two copies of the built server on one database, with racing uploads and the largest inputs."""
import json
import os
import subprocess
import time
import timeit
import urllib.error
import urllib.request
from concurrent.futures import ThreadPoolExecutor

TOKEN = "a-token-for-this-script"
PORTS = [int(os.environ["PORT"]), int(os.environ["PORT"]) + 1]


def call(path, body=None, port=PORTS[0], method=None):
    request = urllib.request.Request(
        f"http://127.0.0.1:{port}{path}",
        method=method,
        data=body if body is None or isinstance(body, bytes) else json.dumps(body).encode(),
        headers={"authorization": f"Bearer {TOKEN}", "content-type": "application/json"},
    )
    try:
        with urllib.request.urlopen(request, timeout=120) as reply:
            return reply.status, None if reply.status == 204 else json.load(reply)
    except urllib.error.HTTPError as refusal:
        return refusal.code, json.load(refusal)


def ok(path, body=None, port=PORTS[0]):
    status, reply = call(path, body, port)
    assert status in (200, 201), (path, status, reply)
    return reply


def too_large(path):
    status, reply = call(path)
    assert (status, reply.get("code")) == (422, "too_large"), (status, str(reply)[:200])


def wait_for(port):
    for _ in range(600):
        try:
            return urllib.request.urlopen(f"http://127.0.0.1:{port}/healthz").close()
        except OSError:
            time.sleep(0.1)
    raise TimeoutError("the server didn't start")


def record(address, needs=(), second=0):
    return {
        "address": address,
        "captured_at": time.strftime("%Y-%m-%dT%H:%M:%SZ", time.gmtime(1577836800 + second)),
        "status": 200,
        "access": "public",
        "references": [{"address": need} for need in needs],
    }


def revisit(address, second, of_second, of_address=None):
    original = {"address": of_address, "captured_at": record(address, second=of_second)["captured_at"]}
    return {**record(address, second=second), "status": 304, "revisit_of": original}


def upload(records, batch=1000, port=PORTS[0]):
    batches = (records[at : at + batch] for at in range(0, len(records), batch))
    return sum(ok("/captures", {"captures": each}, port)["added"] for each in batches)


def replace(records, port=PORTS[0]):
    return ok("/captures", {"captures": records, "replace": True}, port)["replaced"]


def report_path(page):
    return f"/report?page={page}&at=2020-01-01"


def collection_path(name, pages):
    path = f"/collections/{ok('/collections', {'name': name})['id']}"
    assert ok(f"{path}/pages", {"pages": pages})["pages"] == len(pages)
    return f"{path}/report?at=2020-01-01"


def racing_uploads():
    shared = [record(f"http://race.example/{n}") for n in range(3000)]

    def crawler(number):
        own = [record(f"http://race.example/{n}", second=number + 1) for n in range(3000)]
        mixed = [each for pair in zip(shared, own) for each in pair]
        return upload(mixed[:: 1 if number < 4 else -1], port=PORTS[number % 2])

    with ThreadPoolExecutor(8) as pool:
        assert sum(pool.map(crawler, range(8))) == 9 * 3000


def closings_during_uploads():
    """A capture is closed and removed while a long upload is on its way to that record."""
    site = "http://closing.example/"
    with ThreadPoolExecutor(1) as pool:
        for turn in range(20):
            last = record(f"{site}last", second=turn)
            upload([last])
            path = f"/captures/{ok(f'/captures?address={site}last')['items'][turn]['id']}"
            sending = pool.submit(upload, [record(f"{site}{turn}/{n}") for n in range(999)] + [last])
            time.sleep(turn / 500)
            assert call(f"{path}/access", {"access": "staff"}, PORTS[1], "PUT")[0] == 204
            assert call(path, None, PORTS[1], "DELETE")[0] == 204
            assert sending.result() + upload([last]) == 1000
    assert [it["access"] for it in ok(f"/captures?address={site}last")["items"]] == ["staff"] * 20


def closings_during_corrections():
    """An original is closed while a long upload is on its way to making its revisit a full record."""
    with ThreadPoolExecutor(1) as pool:
        for turn in range(40):
            site = f"http://leaving.example/{turn}/"
            page, is_original_late = f"{site}last", turn % 2
            original = [record(page, second=-1)]
            upload([revisit(page, 0, -1)] + ([] if is_original_late else original))
            sending = pool.submit(replace, [record(f"{site}{n}") for n in range(999)] + [record(page)])
            time.sleep(turn / 2000)
            if is_original_late:
                upload(original, port=PORTS[1])
            listing = f"/captures?address={page}"
            path = f"/captures/{ok(listing, port=PORTS[1])['items'][0]['id']}/access"
            assert call(path, {"access": "staff"}, PORTS[1], "PUT")[0] == 204
            seen_closed = "revisit_of" in ok(listing, port=PORTS[1])["items"][1]
            assert sending.result() == 1
            if seen_closed:
                assert ok(listing)["items"][1]["access"] == "staff", turn


def racing_corrections():
    """Each correction points all of a page's frames at one file, while reports are being made."""
    site = "http://correct.example/"
    frames = [f"{site}{n}" for n in range(1000)]
    upload([record(site, frames)] + [record(frame, ["first"]) for frame in frames])

    def held():
        reply = ok(report_path(site))
        assert len(reply["missing"]) == 1
        return [it["capture"]["id"] for it in reply["resources"] if "capture" in it]

    def operator(number):
        for turn in range(5):
            records = [record(frame, [f"file-{number}-{turn}"]) for frame in frames]
            assert replace(records[:: 1 if number < 2 else -1], PORTS[number % 2]) == 1000

    ids = held()
    with ThreadPoolExecutor(4) as pool:
        operators = [pool.submit(operator, number) for number in range(4)]
        while not all(it.done() for it in operators):
            assert held() == ids
        for it in operators:
            it.result()


def largest_correction():
    pages = [f"http://redo.example/{n}/" for n in range(1000)]
    upload([record(page) for page in pages])
    records = [record(page, map(str, range(380))) for page in pages]
    assert replace(records) == 1000 and replace(records) == 0

    # These have nearly the longest addresses, and 16 MB of references once they're resolved.
    pages = [page.ljust(2040, "x") + "/" for page in pages]
    upload([record(page, "abcdefgh") for page in pages])
    assert replace([record(page, "stuvwxyz") for page in pages]) == 1000


def largest_upload():
    records = [record(f"http://up.example/{n}/", map(str, range(380))) for n in range(1000)]
    assert upload(records) == 1000 and upload(records) == 0

    # This is small as it's sent, and 600 MB once its references are resolved.
    swelling = record("http://up.example/" + "x" * 2000 + "/", map(str, range(10_000)))
    assert call("/captures", {"captures": [swelling] * 30})[0] == 413


def compact(value):
    return json.dumps(value, separators=(",", ":"), ensure_ascii=False).encode()


def saved_in_time(records):
    body = compact({"captures": records})
    began = time.monotonic()
    assert ok("/captures", body)["added"] == len(records)
    seconds = time.monotonic() - began
    assert seconds < 10, (seconds, str(records[0])[:60])


def repeated_references():
    for folder in ("%C3%A9" * 330, "x"):
        saved_in_time([record(f"http://news.example/{folder}/{n}", "a" * 10_000) for n in range(50)])


def largest_page():
    site, padding = "http://wide.example/", "x" * 2000
    frames = [f"{site}{n}{padding}" for n in range(7)]
    images = [[f"{site}{n}-{m}{padding}" for m in range(2856)] for n in range(7)]
    upload([record(site, frames), record(f"{site}outer", [site])])
    upload([record(frame, needs) for frame, needs in zip(frames, images)], batch=1)
    reply = ok(report_path(site))
    assert len(reply["resources"]) == 20_000 and len(reply["missing"]) == 19_992
    too_large(report_path(f"{site}outer"))


def wordy_page():
    """Each frame has 15 MB of references, all to the same files."""
    site = "http://wordy.example/" + "x" * 2000 + "/"
    frames = [f"{site}frame{n}" for n in range(5)]
    upload([record(frame, map(str, range(7500))) for frame in frames], batch=1)
    upload([record(f"{site}four", frames[:4]), record(f"{site}five", frames)])
    assert len(ok(report_path(f"{site}four"))["missing"]) == 7500
    too_large(report_path(f"{site}five"))

    # A later crawl isn't chosen, so it doesn't count toward the limit.
    upload([record(frame, map(str, range(7500)), second=10**8) for frame in frames], batch=1)
    assert len(ok(report_path(f"{site}four"))["missing"]) == 7500

    # A revisit has no references of its own, but its original's count.
    upload([revisit(frame, 86_400, 0) for frame in frames])
    assert len(ok(f"/report?page={site}four&at=2020-01-02")["missing"]) == 7500
    too_large(f"/report?page={site}five&at=2020-01-02")


def much_captured_page():
    upload([record("http://busy.example/", second=2 * n - 49_999) for n in range(50_000)])
    assert ok(report_path("http://busy.example/"))["spread"]["latest"] == "2019-12-31T23:59:59.000Z"


def buried_capture():
    """A usable capture lies behind 100,000 nearer revisits, each of another lost original."""
    page = "http://buried.example/"
    upload([record(page, second=-100_000)] + [revisit(page, -n, -200_000 - n) for n in range(100_000)])
    reply = ok(report_path(page))
    assert reply["complete"] and reply["resources"][0]["capture"]["status"] == 200

    listed, after = [], ""
    while after is not None:
        reply = ok(f"/revisits/orphaned?after={after}")
        listed += [it["captured_at"] for it in reply["items"]]
        after = reply.get("next")
    assert len(listed) == 100_000 and listed == sorted(set(listed))


def longest_revisits():
    long = [f"http://long.example/{n}/".ljust(2048, "x") for n in range(1001)]
    revisits = [revisit(address, 0, -1, long[0]) for address in long[1:]]
    assert upload(revisits) == 1000 and upload(revisits) == 0
    assert [it["address"] for it in ok("/revisits/orphaned")["items"]] == sorted(long[1:])
    upload([record(long[0], second=-1)])
    assert ok("/revisits/orphaned")["items"] == []


def deduplicated_year():
    """A year of weekly crawls is judged about as fast with revisits as it is in full."""
    seconds = {}
    for name in ("full", "deduplicated"):
        pages = [f"http://{name}.example/{n}/" for n in range(200)]
        files = [(page, "abcd") for page in pages] + [(page + n, ()) for page in pages for n in "abcd"]
        first, *later = (week * 7 * 86_400 for week in range(-40, 12))
        upload([record(address, needs, first) for address, needs in files])
        for second in later:
            if name == "full":
                upload([record(address, needs, second) for address, needs in files])
            else:
                upload([revisit(address, second, first) for address, _ in files])
        path = collection_path(name, pages)
        assert ok(path)["complete_pages"] == 200
        seconds[name] = min(timeit.repeat(lambda: ok(path), number=1, repeat=20))
    assert seconds["deduplicated"] < 3 * seconds["full"] + 0.02, seconds


def largest_collection():
    site = "http://many.example/"
    pages = [f"{site}{n}/" for n in range(10_000)]
    shared = [f"/assets/{n:060}" for n in range(100)]
    for second in (-1, 1):
        needs = ["/style", *shared, *map(str, range(23))]
        upload([record(page, needs, second) for page in pages], batch=500)
    upload([record(site[:-1] + path) for path in shared])
    upload([record(f"{site}style", (f"font{n}" for n in range(100)))])
    reply = ok(collection_path("many", pages))
    assert (reply["complete_pages"], reply["absent_files"]) == (0, 230_100)
    assert [file["pages_affected"] for file in reply["absent"]] == [10_000] * 100


def collection_with_shared_icons():
    site = "http://icons.example/"
    pages = [f"{site}{n}" for n in range(10_000)]
    sheets = [f"{site}sheet{n}/" for n in range(3)]
    upload([record(page, sheets) for page in pages])
    upload([record(sheet, (f"{n}.png" for n in range(6000))) for sheet in sheets])
    reply = ok(collection_path("icons", pages))
    assert reply["absent_files"] == 18_000 and reply["absent"][99]["pages_affected"] == 10_000


def tangled_collection():
    site = "http://tangle.example/"
    files = [f"{site}f{n}" for n in range(700)]
    pages = [f"{site}{n}" for n in range(5000)]
    upload([record(file, files) for file in files], batch=100)
    upload([record(page, [files[n % 700]]) for n, page in enumerate(pages)])
    assert len(ok(report_path(pages[0]))["resources"]) == 701
    assert ok(collection_path("tangle", pages))["complete_pages"] == 5000


def nested_collection():
    """Each page frames the next, so no two lead to the same files."""
    pages = [f"http://nest.example/{n}/" for n in range(10_000)]
    upload([record(page, [*pages[n + 1 : n + 2], *"abcd"]) for n, page in enumerate(pages)])
    reply = ok(collection_path("nest", pages) + "&limit=40000")
    counts = [file["pages_affected"] for file in reply["absent"]]
    assert counts == [10_000 - n // 4 for n in range(40_000)]


def run(*checks):
    servers = [
        subprocess.Popen(
            [os.environ["PROGRAM"]],
            env={**os.environ, "PORT": str(port), "ADMIN_TOKEN": TOKEN},
        )
        for port in PORTS
    ]
    try:
        for port in PORTS:
            wait_for(port)
        for check in checks:
            began = time.monotonic()
            check()
            print(f"{check.__name__}: {time.monotonic() - began:.1f} s", flush=True)
    finally:
        for server in servers:
            server.terminate()
            server.wait()


if __name__ == "__main__":
    run(
        racing_uploads,
        closings_during_uploads,
        closings_during_corrections,
        racing_corrections,
        largest_correction,
        largest_upload,
        repeated_references,
        largest_page,
        wordy_page,
        much_captured_page,
        longest_revisits,
        buried_capture,
        deduplicated_year,
        largest_collection,
        collection_with_shared_icons,
        tangled_collection,
        nested_collection,
    )
