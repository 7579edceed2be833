#!/usr/bin/env python3
"""Plans runs beside a flood of samples that are awaiting intake, on the built server.

It takes some minutes and 10 GB of disk, so the gate doesn't run it. Give it an empty database:

    stet build && DATA=$(mktemp -d) kit/bin/with-database slow/flood.py tmp/main

ORDERS sets the flood's size, in orders of 1,000 samples.
"""
import itertools
import os
import sys
import threading
import time
from concurrent.futures import ThreadPoolExecutor
from pathlib import Path

sys.path.insert(0, str(Path(__file__).resolve().parent.parent / "test"))
import lab
from lab import ADMIN, add_read_type, check_in

ORDERS = int(os.environ.get("ORDERS", 9_900))
PROMPT = 1.5  # seconds


def promptly(request, read_type):
    started = time.monotonic()
    reply = request(read_type)
    seconds = time.monotonic() - started
    print(f"{seconds:6.2f} s  {request.__name__}", flush=True)
    assert seconds < PROMPT
    return reply


def plate(first):
    return ["".join("ACGT"[number >> 2 * at & 3] for at in range(8)) for number in range(first, first + 1000)]


def order(token, read_type, tags):
    return lab.place_order(token, read_type, tags, 100, sample_name="🌱" * 100)["sample_ids"]


def check_plans_during_a_flood():
    bo = lab.add_account("bo", "researcher")
    flooded, other = add_read_type("2x150"), add_read_type("1x50")
    tags = plate(0)
    waiting = order(ADMIN, flooded, tags) + order(ADMIN, flooded, plate(1000))
    check_in(ADMIN, passed=waiting)
    unchecked = itertools.cycle(order(ADMIN, other, tags))
    is_over = threading.Event()

    def keep_checking():
        while not is_over.wait(1):
            check_in(ADMIN, passed=[next(unchecked)])

    def flood():
        for _ in range(ORDERS):
            if not is_over.is_set():
                order(bo, flooded, tags)

    def plan_and_cancel():
        assert promptly(lab.queue, flooded)["initial"] == {"samples": 2000, "reads": 200_000}
        run = promptly(lab.plan, flooded)
        assert run["sample_ids"] == waiting
        lab.call(ADMIN, "DELETE", f"/runs/{run['id']}")

    with ThreadPoolExecutor() as pool:
        checking, flooding = pool.submit(keep_checking), pool.submit(flood)
        try:
            # Until the flood has ended, Postgres's statistics are far behind it.
            while not flooding.done():
                plan_and_cancel()
                time.sleep(10)
            flooding.result()
            print("The flood has ended.")
            for _ in range(5):
                plan_and_cancel()
        finally:
            is_over.set()
        checking.result()


with lab.serving(sys.argv[1], [lab.PORT]):
    check_plans_during_a_flood()
