#!/usr/bin/env python3
"""Sends the largest requests to two copies of the built server, which share one database.

ORDERS sets the first scene's backlog, in orders of 1,000 samples.
"""
import os
from concurrent.futures import ThreadPoolExecutor

import lab
from lab import ADMIN, MOST_READS, add_account, add_read_type, attempt, call, check_in, place_order, plan, queue

PORTS = [lab.PORT, lab.PORT + 1]
ORDERS = int(os.environ.get("ORDERS", 8))
READS = MOST_READS // 2000  # so that 2,000 samples exactly fill the largest run


def tag(number):
    """The longest tag, which only differs from the others at its very end."""
    return "A" * 32 + "+" + "".join("ACGT"[number >> 2 * at & 3] for at in reversed(range(32)))


def tags_from(first, count=1000):
    return [tag(first + at) for at in range(count)]


def passed_order(read_type, tags, reads):
    order = place_order(ADMIN, read_type, tags, reads)
    check_in(ADMIN, passed=order["sample_ids"])
    return order


def results(run, reads):
    return {"samples": [{"sample_id": sample, "reads": reads} for sample in run["sample_ids"]]}


def sequence(run, reads, port=PORTS[0], query=""):
    call(ADMIN, "PUT", f"/runs/{run['id']}/results{query}", results(run, reads), port)


def tags_in(run):
    """Each of its samples' tags, by the sample's id."""
    return {each["sample_id"]: each["tag"] for each in call(ADMIN, "GET", f"/runs/{run['id']}")["samples"]}


def bill(order, token=ADMIN):
    return call(token, "GET", f"/orders/{order['id']}/bill")["total_cents"]


def check_orders_through_top_ups():
    """The largest orders, comparisons and runs, through a top-up that's overwritten and then failed."""
    ann, read_type = add_account("ann", "researcher"), add_read_type("2x150")

    # Orders take their tags from two sets in turn, so only two neighbors can share a run.
    orders = []
    for number in range(ORDERS):
        tags = tags_from(number % 2 * 1000)
        order = place_order(ann, read_type, tags, READS, sample_name="🌱" * 100)
        shown = call(ann, "GET", f"/orders/{order['id']}")["samples"]
        assert [(each["id"], each["tag"]) for each in shown] == list(zip(order["sample_ids"], tags))
        check_in(ADMIN, passed=order["sample_ids"])
        orders.append(order)

    for _ in range(20):
        call(ann, "POST", "/comparisons", {"name": "drought", "sample_ids": orders[0]["sample_ids"]})
    listed = call(ann, "GET", "/comparisons")["items"]
    assert [len(each["held_up_by"]) for each in listed] == [1000] * 20
    assert queue(read_type)["initial"]["samples"] == ORDERS * 1000

    with ThreadPoolExecutor() as pool:
        runs = list(pool.map(lambda port: plan(read_type, port=port), PORTS))
        assert len({sample for run in runs for sample in run["sample_ids"]}) == 4000
        for run in runs:
            assert len(set(tags_in(run).values())) == 2000
        list(pool.map(sequence, runs, [READS - 7] * 2, PORTS))

    top_up = plan(read_type)
    assert top_up["sample_ids"] == orders[0]["sample_ids"] + orders[1]["sample_ids"]
    for _ in range(2):
        sequence(top_up, 0)
    status, refusal = attempt(ADMIN, "PUT", f"/runs/{top_up['id']}/results", results(top_up, MOST_READS))
    assert status == 409 and refusal["code"] == "run_has_results"
    sequence(top_up, MOST_READS, query="?overwrite=true")
    assert bill(orders[0], ann) == 1000 * (READS - 7)
    assert all(each["is_ready"] for each in call(ann, "GET", "/comparisons")["items"])

    call(ADMIN, "POST", f"/runs/{top_up['id']}/fail?overwrite=true")
    assert len(call(ann, "GET", f"/comparisons/{listed[0]['id']}")["held_up_by"]) == 1000
    call(ADMIN, "DELETE", f"/runs/{plan(read_type)['id']}")

    # The planner's worst case: a run with room left compares every waiting tag with those that are in.
    for order in orders[1::2]:
        call(ann, "POST", f"/samples/{order['sample_ids'][0]}/stop")
    assert len(plan(read_type)["sample_ids"]) == 1999


def check_backlog():
    """A breeding trial of 80,000 samples, tagged from four plates, so that no run is ever full."""
    read_type = add_read_type("1x100", cents_per_million=1)
    ids = []
    for first in range(0, 80_000, 1000):
        ids += passed_order(read_type, [tag((first + at) % 1536) for at in range(1000)], 1)["sample_ids"]

    assert plan(read_type)["sample_ids"] == ids[:1536]


def check_late_passes():
    """The largest intake request, in which an admin passes a whole run after its top-up."""
    tess, read_type = add_account("tess", "technician"), add_read_type("1x50")
    orders = [place_order(ADMIN, read_type, tags_from(first), 100) for first in range(0, 4000, 1000)]
    for order in orders:
        check_in(tess, failed=order["sample_ids"])
    for reads in [60, 40, 60, 40]:
        sequence(plan(read_type, tess), reads)

    ids = [sample for order in orders for sample in order["sample_ids"]]
    checks = {"passed": ids[:2000], "failed": ids[2000:]}
    assert attempt(tess, "POST", "/intake-checks", checks)[0] == 409
    assert [bill(order) for order in orders] == [100_000] * 4

    check_in(ADMIN, **checks)
    assert [bill(order) for order in orders] == [60_000, 60_000, 100_000, 100_000]


def check_policies_and_holds():
    """The largest policy, and a full run that's put on hold, with two servers releasing one of it."""
    read_type = add_read_type("2x50")

    def set_policy(**policy):
        call(ADMIN, "PUT", f"/read-types/{read_type}/top-up-policy", policy)

    def release(port):
        return attempt(ADMIN, "POST", f"/samples/{ids[0]}/release", port=port)[0]

    set_policy(tolerance_percent=20, margin_percent=200, min_top_up_reads=MOST_READS, max_top_ups=100)
    ids = []
    for first in [0, 1000]:
        ids += passed_order(read_type, tags_from(first), READS)["sample_ids"]

    sequence(plan(read_type), READS * 4 // 5 - 1)
    assert queue(read_type)["top_up"] == {"samples": 2000, "reads": 2000 * MOST_READS}

    set_policy(max_top_ups=1)
    sequence(plan(read_type), 0)
    nothing = {"samples": 0, "reads": 0}
    assert queue(read_type) == {"top_up": nothing, "initial": nothing, "on_hold": ids}

    with ThreadPoolExecutor() as pool:
        assert sorted(pool.map(release, PORTS)) == [204, 409]
    top_up = plan(read_type)
    assert top_up["sample_ids"] == ids[:1]
    sequence(top_up, 1)
    assert call(ADMIN, "GET", f"/samples/{ids[0]}")["status"] == "complete"
    assert queue(read_type)["on_hold"] == ids[1:]


def check_tag_corrections():
    """The longest tags in a full run, with two servers correcting pairs of them to ones that clash."""
    read_type = add_read_type("2x75")
    orders = [passed_order(read_type, tags_from(first), READS) for first in [0, 1000]]
    tags = dict(zip(orders[0]["sample_ids"] + orders[1]["sample_ids"], tags_from(0, 2000)))
    run = plan(read_type)
    ids = run["sample_ids"]

    def correct(sample, new, port=PORTS[0]):
        return attempt(ADMIN, "PUT", f"/samples/{sample}/tag", {"tag": new}, port)[0]

    assert correct(ids[0], tag(1999)) == 409
    with ThreadPoolExecutor() as pool:
        for at in range(0, 100, 2):
            pair, wanted = ids[at : at + 2], [tag(2000 + 2 * at), tag(2000 + 2 * at)[:-1]]
            statuses = list(pool.map(correct, pair, wanted, PORTS))
            assert sorted(statuses) == [204, 409]
            winner = statuses.index(204)
            tags[pair[winner]] = wanted[winner]

        # A whole plate was mistyped, and a script corrects its wells several at a time.
        plate = dict(zip(ids[-96:], tags_from(3000, 96)))
        assert list(pool.map(correct, plate, plate.values(), PORTS * 48)) == [204] * 96
        tags.update(plate)
    assert tags_in(run) == tags

    sequence(run, READS)
    assert correct(ids[-1], tags[ids[0]]) == 204
    assert tags_in(run) == tags
    assert bill(orders[1]) == 1000 * READS


try:
    with lab.serving(os.environ["PROGRAM"], PORTS):
        check_orders_through_top_ups()
        check_backlog()
        check_late_passes()
        check_policies_and_holds()
        check_tag_corrections()
finally:
    for route, seconds in sorted(lab.slowest.items()):
        print(f"{seconds:6.2f} s  {route}")
