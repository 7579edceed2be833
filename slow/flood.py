#!/usr/bin/env python3
"""Plans runs beside a flood of samples that are awaiting intake, on the built server.

It takes some minutes and 10 GB of disk, so the gate doesn't run it. Give it an empty database:

    stet build && DATA=$(mktemp -d) kit/bin/with-database slow/flood.py tmp/main

ORDERS sets the flood's size, in orders of 1,000 samples.
"""
import itertools
import json
import os
import subprocess
import sys
import threading
import time
import urllib.request
from concurrent.futures import ThreadPoolExecutor

ADMIN = "the-admin-token-for-this-script"
URL = f"http://127.0.0.1:{os.environ.get('PORT', 8080)}"
ORDERS = int(os.environ.get("ORDERS", 9_900))
PROMPT = 1.5  # seconds


def call(token, method, path, body=None):
    data = None if body is None else json.dumps(body, ensure_ascii=False).encode()
    request = urllib.request.Request(URL + path, data, {"authorization": f"Bearer {token}"}, method=method)
    with urllib.request.urlopen(request, timeout=60) as reply:
        text = reply.read()
    return json.loads(text) if text else None


def call_promptly(method, path, body=None):
    started = time.monotonic()
    reply = call(ADMIN, method, path, body)
    seconds = time.monotonic() - started
    print(f"{seconds:6.2f} s  {method} {path}", flush=True)
    assert seconds < PROMPT
    return reply


def wait_until_up():
    for _ in range(300):
        try:
            return urllib.request.urlopen(URL + "/healthz").close()
        except OSError:
            time.sleep(0.1)
    raise SystemExit("the server didn't start")


def order(token, read_type, samples):
    return call(token, "POST", "/orders", {"name": "leaf", "read_type_id": read_type, "samples": samples})["sample_ids"]


def plate(first):
    tags = ["".join("ACGT"[number >> 2 * at & 3] for at in range(8)) for number in range(first, first + 1000)]
    return [{"name": "🌱" * 100, "tag": tag, "reads_ordered": 100} for tag in tags]


def check():
    account = call(ADMIN, "POST", "/accounts", {"name": "bo", "role": "researcher"})["id"]
    bo = call(ADMIN, "POST", f"/accounts/{account}/token")["token"]
    flooded, other = [
        call(ADMIN, "POST", "/read-types", {"name": name, "cents_per_million": 10**6})["id"]
        for name in ["2x150", "1x50"]
    ]
    samples = plate(0)
    waiting = order(ADMIN, flooded, samples) + order(ADMIN, flooded, plate(1000))
    call(ADMIN, "POST", "/intake-checks", {"passed": waiting})
    unchecked = itertools.cycle(order(ADMIN, other, samples))
    is_over = threading.Event()

    def keep_checking():
        while not is_over.wait(1):
            call(ADMIN, "POST", "/intake-checks", {"passed": [next(unchecked)]})

    def flood():
        for _ in range(ORDERS):
            if not is_over.is_set():
                order(bo, flooded, samples)

    def plan():
        assert call_promptly("GET", f"/read-types/{flooded}/queue")["initial"] == {"samples": 2000, "reads": 200_000}
        run = call_promptly("POST", "/runs", {"read_type_id": flooded, "capacity": 10**12})
        assert run["sample_ids"] == waiting
        call(ADMIN, "DELETE", f"/runs/{run['id']}")

    with ThreadPoolExecutor() as pool:
        checking, flooding = pool.submit(keep_checking), pool.submit(flood)
        try:
            # Until the flood has ended, Postgres's statistics are far behind it.
            while not flooding.done():
                plan()
                time.sleep(10)
            flooding.result()
            print("The flood has ended.")
            for _ in range(5):
                plan()
        finally:
            is_over.set()
        checking.result()


server = subprocess.Popen([sys.argv[1]], env={**os.environ, "ADMIN_TOKEN": ADMIN})
try:
    wait_until_up()
    check()
finally:
    server.terminate()
    server.wait()
