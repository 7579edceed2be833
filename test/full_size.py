#!/usr/bin/env python3
"""Sends the largest requests to two copies of the built server, which share one database.

ORDERS sets the backlog, in orders of 1,000 samples.
"""
import json
import os
import subprocess
import time
import urllib.error
import urllib.request
from concurrent.futures import ThreadPoolExecutor

ADMIN = "the-admin-token-for-this-script"
PORTS = [int(os.environ["PORT"]), int(os.environ["PORT"]) + 1]
ORDERS = int(os.environ.get("ORDERS", 8))
MOST_READS = 10**12
READS = MOST_READS // 2000  # so that 2,000 samples exactly fill the largest run
slowest = {}


def call(token, method, path, body=None, port=PORTS[0]):
    data = None if body is None else json.dumps(body, ensure_ascii=False).encode()
    headers = {"authorization": f"Bearer {token}", "content-type": "application/json"}
    request = urllib.request.Request(f"http://127.0.0.1:{port}{path}", data, headers, method=method)
    started = time.monotonic()
    with urllib.request.urlopen(request, timeout=60) as reply:
        text = reply.read()
    route = method + " " + "/".join(":id" if part.isdigit() else part for part in path.split("/"))
    slowest[route] = max(slowest.get(route, 0), time.monotonic() - started)
    return json.loads(text) if text else None


def wait_until_up(port):
    for _ in range(300):
        try:
            return urllib.request.urlopen(f"http://127.0.0.1:{port}/healthz").close()
        except OSError:
            time.sleep(0.1)
    raise SystemExit("the server didn't start")


def tag(number):
    """The longest tag, which only differs from the others at its very end."""
    return "A" * 32 + "+" + "".join("ACGT"[number >> 2 * at & 3] for at in reversed(range(32)))


def sequence(run, reads, port=PORTS[0], query=""):
    results = [{"sample_id": sample, "reads": reads} for sample in run["sample_ids"]]
    call(ADMIN, "PUT", f"/runs/{run['id']}/results{query}", {"samples": results}, port)


def check():
    account = call(ADMIN, "POST", "/accounts", {"name": "ann", "role": "researcher"})["id"]
    ann = call(ADMIN, "POST", f"/accounts/{account}/token")["token"]
    read_type = call(ADMIN, "POST", "/read-types", {"name": "2x150", "cents_per_million": 10**6})["id"]

    # Orders take their tags from two sets in turn, so only two neighbors can share a run.
    orders = []
    for number in range(ORDERS):
        tags = [tag(number % 2 * 1000 + at) for at in range(1000)]
        samples = [{"name": "🌱" * 100, "tag": each, "reads_ordered": READS} for each in tags]
        order = call(ann, "POST", "/orders", {"name": "leaf", "read_type_id": read_type, "samples": samples})
        shown = call(ann, "GET", f"/orders/{order['id']}")["samples"]
        assert [(each["id"], each["tag"]) for each in shown] == list(zip(order["sample_ids"], tags))
        call(ADMIN, "POST", "/intake-checks", {"passed": order["sample_ids"]})
        orders.append(order)

    for _ in range(20):
        call(ann, "POST", "/comparisons", {"name": "drought", "sample_ids": orders[0]["sample_ids"]})
    listed = call(ann, "GET", "/comparisons")["items"]
    assert [len(each["held_up_by"]) for each in listed] == [1000] * 20
    assert call(ADMIN, "GET", f"/read-types/{read_type}/queue")["initial"]["samples"] == ORDERS * 1000

    def plan(port=PORTS[0]):
        return call(ADMIN, "POST", "/runs", {"read_type_id": read_type, "capacity": MOST_READS}, port)

    with ThreadPoolExecutor() as pool:
        runs = list(pool.map(plan, PORTS))
        assert len({sample for run in runs for sample in run["sample_ids"]}) == 4000
        for run in runs:
            assert len({each["tag"] for each in call(ADMIN, "GET", f"/runs/{run['id']}")["samples"]}) == 2000
        list(pool.map(sequence, runs, [READS - 7] * 2, PORTS))

    top_up = plan()
    assert top_up["sample_ids"] == orders[0]["sample_ids"] + orders[1]["sample_ids"]
    for _ in range(2):
        sequence(top_up, 0)
    try:
        sequence(top_up, MOST_READS)
        raise SystemExit("a good run's results were replaced with no overwrite")
    except urllib.error.HTTPError as refusal:
        assert json.load(refusal)["code"] == "run_has_results"
    sequence(top_up, MOST_READS, query="?overwrite=true")
    assert call(ann, "GET", f"/orders/{orders[0]['id']}/bill")["total_cents"] == 1000 * (READS - 7)
    assert all(each["is_ready"] for each in call(ann, "GET", "/comparisons")["items"])

    call(ADMIN, "POST", f"/runs/{top_up['id']}/fail?overwrite=true")
    assert len(call(ann, "GET", f"/comparisons/{listed[0]['id']}")["held_up_by"]) == 1000
    call(ADMIN, "DELETE", f"/runs/{plan()['id']}")

    # The planner's worst case: a run with room left compares every waiting tag with those that are in.
    for order in orders[1::2]:
        call(ann, "POST", f"/samples/{order['sample_ids'][0]}/stop")
    assert len(plan()["sample_ids"]) == 1999


def check_backlog():
    """A breeding trial of 80,000 samples, tagged from four plates, so that no run is ever full."""
    read_type = call(ADMIN, "POST", "/read-types", {"name": "1x100", "cents_per_million": 1})["id"]
    ids = []
    for first in range(0, 80_000, 1000):
        samples = [{"name": "plot", "tag": tag((first + at) % 1536), "reads_ordered": 1} for at in range(1000)]
        order = call(ADMIN, "POST", "/orders", {"name": "trial", "read_type_id": read_type, "samples": samples})
        call(ADMIN, "POST", "/intake-checks", {"passed": order["sample_ids"]})
        ids += order["sample_ids"]

    run = call(ADMIN, "POST", "/runs", {"read_type_id": read_type, "capacity": MOST_READS})
    assert run["sample_ids"] == ids[:1536]


def check_corrections():
    """The largest intake request, in which an admin corrects a whole run after its top-up."""
    account = call(ADMIN, "POST", "/accounts", {"name": "tess", "role": "technician"})["id"]
    tess = call(ADMIN, "POST", f"/accounts/{account}/token")["token"]
    read_type = call(ADMIN, "POST", "/read-types", {"name": "1x50", "cents_per_million": 10**6})["id"]
    orders = []
    for first in range(0, 4000, 1000):
        samples = [{"name": "root", "tag": tag(first + at), "reads_ordered": 100} for at in range(1000)]
        order = call(ADMIN, "POST", "/orders", {"name": "roots", "read_type_id": read_type, "samples": samples})
        call(tess, "POST", "/intake-checks", {"failed": order["sample_ids"]})
        orders.append(order)

    for reads in [60, 40, 60, 40]:
        sequence(call(tess, "POST", "/runs", {"read_type_id": read_type, "capacity": MOST_READS}), reads)

    def bills():
        return [call(ADMIN, "GET", f"/orders/{order['id']}/bill")["total_cents"] for order in orders]

    ids = [sample for order in orders for sample in order["sample_ids"]]
    checks = {"passed": ids[:2000], "failed": ids[2000:]}
    try:
        call(tess, "POST", "/intake-checks", checks)
        raise SystemExit("a technician corrected samples that had been run")
    except urllib.error.HTTPError as refusal:
        assert refusal.code == 409
    assert bills() == [100_000] * 4

    call(ADMIN, "POST", "/intake-checks", checks)
    assert bills() == [60_000, 60_000, 100_000, 100_000]


def check_policies():
    """The largest policy, and a full run that's put on hold, with two servers releasing one of it."""
    read_type = call(ADMIN, "POST", "/read-types", {"name": "2x50", "cents_per_million": 10**6})["id"]

    def set_policy(**policy):
        call(ADMIN, "PUT", f"/read-types/{read_type}/top-up-policy", policy)

    def plan():
        return call(ADMIN, "POST", "/runs", {"read_type_id": read_type, "capacity": MOST_READS})

    def queue():
        return call(ADMIN, "GET", f"/read-types/{read_type}/queue")

    def release(port):
        try:
            return call(ADMIN, "POST", f"/samples/{ids[0]}/release", port=port) or 204
        except urllib.error.HTTPError as refusal:
            return refusal.code

    set_policy(tolerance_percent=20, margin_percent=200, min_top_up_reads=MOST_READS, max_top_ups=100)
    ids = []
    for first in [0, 1000]:
        samples = [{"name": "seed", "tag": tag(first + at), "reads_ordered": READS} for at in range(1000)]
        order = call(ADMIN, "POST", "/orders", {"name": "seeds", "read_type_id": read_type, "samples": samples})
        call(ADMIN, "POST", "/intake-checks", {"passed": order["sample_ids"]})
        ids += order["sample_ids"]

    sequence(plan(), READS * 4 // 5 - 1)
    assert queue()["top_up"] == {"samples": 2000, "reads": 2000 * MOST_READS}

    set_policy(max_top_ups=1)
    sequence(plan(), 0)
    nothing = {"samples": 0, "reads": 0}
    assert queue() == {"top_up": nothing, "initial": nothing, "on_hold": ids}

    with ThreadPoolExecutor() as pool:
        assert sorted(pool.map(release, PORTS)) == [204, 409]
    top_up = plan()
    assert top_up["sample_ids"] == ids[:1]
    sequence(top_up, 1)
    assert call(ADMIN, "GET", f"/samples/{ids[0]}")["status"] == "complete"
    assert queue()["on_hold"] == ids[1:]


def check_tags():
    """The longest tags in a full run, with two servers correcting pairs of them to ones that clash."""
    read_type = call(ADMIN, "POST", "/read-types", {"name": "2x75", "cents_per_million": 10**6})["id"]
    tags = {}
    for first in [0, 1000]:
        samples = [{"name": "stem", "tag": tag(first + at), "reads_ordered": READS} for at in range(1000)]
        order = call(ADMIN, "POST", "/orders", {"name": "stems", "read_type_id": read_type, "samples": samples})
        call(ADMIN, "POST", "/intake-checks", {"passed": order["sample_ids"]})
        tags.update(zip(order["sample_ids"], [each["tag"] for each in samples]))
    run = call(ADMIN, "POST", "/runs", {"read_type_id": read_type, "capacity": MOST_READS})
    ids = run["sample_ids"]

    def correct(sample, new, port=PORTS[0]):
        try:
            return call(ADMIN, "PUT", f"/samples/{sample}/tag", {"tag": new}, port) or 204
        except urllib.error.HTTPError as refusal:
            return refusal.code

    def shown():
        return {each["sample_id"]: each["tag"] for each in call(ADMIN, "GET", f"/runs/{run['id']}")["samples"]}

    assert correct(ids[0], tag(1999)) == 409
    with ThreadPoolExecutor() as pool:
        for at in range(0, 100, 2):
            pair, wanted = ids[at : at + 2], [tag(2000 + 2 * at), tag(2000 + 2 * at)[:-1]]
            statuses = list(pool.map(correct, pair, wanted, PORTS))
            assert sorted(statuses) == [204, 409]
            winner = statuses.index(204)
            tags[pair[winner]] = wanted[winner]

        # A whole plate was mistyped, and a script corrects its wells several at a time.
        plate = {sample: tag(3000 + at) for at, sample in enumerate(ids[-96:])}
        assert list(pool.map(correct, plate, plate.values(), PORTS * 48)) == [204] * 96
        tags.update(plate)
    assert shown() == tags

    sequence(run, READS)
    assert correct(ids[-1], tags[ids[0]]) == 204
    assert shown() == tags
    assert call(ADMIN, "GET", f"/orders/{order['id']}/bill")["total_cents"] == 1000 * READS


servers = [
    subprocess.Popen([os.environ["PROGRAM"]], env={**os.environ, "PORT": str(port), "ADMIN_TOKEN": ADMIN})
    for port in PORTS
]
try:
    for port in PORTS:
        wait_until_up(port)
    check()
    check_backlog()
    check_corrections()
    check_policies()
    check_tags()
finally:
    for server in servers:
        server.terminate()
        server.wait()
    for route, seconds in sorted(slowest.items()):
        print(f"{seconds:6.2f} s  {route}")
