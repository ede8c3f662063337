"""What the scripts share: it starts the built server, calls it, and builds records to upload.

It has no #! line, so `stet test --scripts` doesn't run it as a script.
"""
import json
import os
import subprocess
import time
import urllib.error
import urllib.request

TOKEN = "a-token-for-this-script"
PORTS = [int(os.environ["PORT"]), int(os.environ["PORT"]) + 1]


def call(path, body=None, port=PORTS[0], method=None):
    request = urllib.request.Request(
        f"http://127.0.0.1:{port}{path}",
        method=method,
        data=body if body is None or isinstance(body, bytes) else json.dumps(body).encode(),
        headers={"authorization": f"Bearer {TOKEN}", "content-type": "application/json"},
    )
    try:
        with urllib.request.urlopen(request, timeout=120) as reply:
            return reply.status, None if reply.status == 204 else json.load(reply)
    except urllib.error.HTTPError as refusal:
        return refusal.code, json.load(refusal)


def ok(path, body=None, port=PORTS[0]):
    status, reply = call(path, body, port)
    assert status in (200, 201), (path, status, reply)
    return reply


def wait_for(port):
    for _ in range(600):
        try:
            return urllib.request.urlopen(f"http://127.0.0.1:{port}/healthz").close()
        except OSError:
            time.sleep(0.1)
    raise TimeoutError("the server didn't start")


def record(address, needs=(), second=0):
    return {
        "address": address,
        "captured_at": time.strftime("%Y-%m-%dT%H:%M:%SZ", time.gmtime(1577836800 + second)),
        "status": 200,
        "access": "public",
        "references": [{"address": need} for need in needs],
    }


def revisit(address, second, of_second, of_address=None):
    original = {"address": of_address, "captured_at": record(address, second=of_second)["captured_at"]}
    return {**record(address, second=second), "status": 304, "revisit_of": original}


def upload(records, batch=1000, port=PORTS[0]):
    batches = (records[at : at + batch] for at in range(0, len(records), batch))
    return sum(ok("/captures", {"captures": each}, port)["added"] for each in batches)


def replace(records, port=PORTS[0]):
    return ok("/captures", {"captures": records, "replace": True}, port)["replaced"]


def report_path(page):
    return f"/report?page={page}&at=2020-01-01"


def collection_path(name, pages):
    path = f"/collections/{ok('/collections', {'name': name})['id']}"
    assert ok(f"{path}/pages", {"pages": pages})["pages"] == len(pages)
    return f"{path}/report?at=2020-01-01"


def run(*checks, copies=1):
    """Starts copies of the server on the script's database, and runs the checks in order."""
    ports = PORTS[:copies]
    servers = [
        subprocess.Popen(
            [os.environ["PROGRAM"]],
            env={**os.environ, "PORT": str(port), "ADMIN_TOKEN": TOKEN},
        )
        for port in ports
    ]
    try:
        for port in ports:
            wait_for(port)
        for check in checks:
            began = time.monotonic()
            check()
            print(f"{check.__name__}: {time.monotonic() - began:.1f} s", flush=True)
    finally:
        for server in servers:
            server.terminate()
            server.wait()
