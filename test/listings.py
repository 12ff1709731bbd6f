#!/usr/bin/env python3
"""A curator lists a core's requests again and again, while series are sent to two copies at once."""
from collections import Counter
from concurrent.futures import ThreadPoolExecutor

from desk import ADMIN, psql, serve

RESEARCHERS, SAMPLES, ROUNDS = 12, 500, 4
TOPS = [10 * i for i in reversed(range(SAMPLES))]


def list_to_the_end(server, core):
    items, after = [], ""
    while after is not None:
        page = server.expect(200, ADMIN, "GET", f"/requests?core_id={core}&after={after}")
        items += page["items"]
        after = page.get("next")

    ids = [item["id"] for item in items]
    assert ids == sorted(set(ids))
    sizes = Counter(item["series_id"] for item in items)
    assert all(size == SAMPLES for size in sizes.values()), sizes
    return items


def take_ids(count):
    return int(psql(f"select take_request_ids({count})"))


with serve(0) as first, serve(1) as second, ThreadPoolExecutor(RESEARCHERS) as pool:
    servers = [first, second]
    researchers = [first.add_person(f"researcher {i}", "researcher") for i in range(RESEARCHERS)]
    wishes = [(top, top + 10, 0.25) for top in TOPS]

    for number in range(ROUNDS):
        core = first.add_core(f"core {number}", 9000)
        sendings = [
            pool.submit(servers[i % 2].ask_series, token, core, wishes)
            for i, token in enumerate(researchers)
        ]
        while not all(sending.done() for sending in sendings):
            list_to_the_end(first, core)

        items = list_to_the_end(second, core)
        assert len(items) == RESEARCHERS * SAMPLES
        for sending in sendings:
            id = sending.result()
            assert [item["interval"]["top_mm"] for item in items if item["series_id"] == id] == TOPS

    # A series takes its ids too quickly for two to meet often, so this takes far more at once.
    firsts = sorted(pool.map(take_ids, [500_000] * 4))
    assert firsts == [firsts[0] + 500_000 * i for i in range(4)], firsts
