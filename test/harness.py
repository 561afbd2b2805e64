"""Starts the built server and calls it, for the scripts in this folder."""
import contextlib
import datetime
import json
import os
import subprocess
import time
import urllib.error
import urllib.request

MANAGER = "the-manager-token-for-scripts"
START = datetime.datetime(2024, 6, 28, tzinfo=datetime.timezone.utc)


def call(method, path, body=None, token=MANAGER, status=200):
    request = urllib.request.Request(
        os.environ["URL"] + path,
        method=method,
        data=None if body is None else json.dumps(body).encode(),
        headers={"authorization": "Bearer " + token, "content-type": "application/json"},
    )
    try:
        reply = urllib.request.urlopen(request, timeout=120)
    except urllib.error.HTTPError as refusal:
        reply = refusal
    text = reply.read()
    assert reply.status == status, (method, path, reply.status, text[:300])
    return json.loads(text) if text.startswith(b"{") else None


def timed(method, path, body=None, status=200):
    began = time.monotonic()
    reply = call(method, path, body, status=status)
    print(f"{method} {path}: {time.monotonic() - began:.1f} s", flush=True)
    return reply


def listed(path):
    return timed("GET", path)["items"]


def add_place(place):
    call("POST", "/places", {"id": place, "name": place})


def add_device(device, place):
    return call("POST", "/devices", {"id": device, "place": place}, status=201)["token"]


def upload(token, records):
    """Sends any number of records, in the largest batches that are allowed."""
    for first in range(0, len(records), 1000):
        call("POST", "/records", {"records": records[first : first + 1000]}, token)


def flood(place, records):
    """Adds a place, and has a handheld with the same id upload the records."""
    add_place(place)
    upload(add_device(place, place), records)


def record(number, second, kind, **fields):
    at = START + datetime.timedelta(seconds=second)
    return {"number": number, "at": at.isoformat(), "type": kind, **fields}


@contextlib.contextmanager
def server():
    with open("server.log", "w") as log:
        environment = {**os.environ, "MANAGER_TOKEN": MANAGER}
        process = subprocess.Popen([os.environ["PROGRAM"]], env=environment, stderr=log)
    try:
        for _ in range(600):
            with contextlib.suppress(OSError):
                call("GET", "/healthz")
                break
            time.sleep(0.1)
        yield
    except BaseException:
        with open("server.log") as log:
            print("".join(log.readlines()[-10:]))
        raise
    finally:
        process.terminate()
        process.wait()
