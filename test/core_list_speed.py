#!/usr/bin/env python3
"""A page of 100 cores takes under 2 s with 100,000 requests among them, however they're spread."""
from collections import Counter

from desk import ADMIN, STATUSES, load_requests, psql, serve, triggers_off

CORES, REQUESTS, ANN, BO = 100, 100_000, 2, 3


# Each purpose is about as long as Postgres keeps in its row, which makes the table slowest to read.
def load(requests):
    rows = ", ".join(map(str, requests))
    with triggers_off():
        psql("truncate cut, sample_request")
        load_requests(f"""
            select who, core, null, 0, 10, 0.0001, repeat('x', 1800), status
            from (values {rows}) sent (who, core, status)
        """)


# Most are Ann's, and declined. The few that are approved or pending come last.
def request(i, core):
    left = REQUESTS - i
    status = "pending" if left <= 50 else "approved" if left <= 1_000 else "declined"
    return (BO if i % 7 == 0 else ANN, core, status)


def check_pages(server, token, cores, seen):
    tally = Counter((core, status) for _, core, status in seen)
    for wanted in [None, *STATUSES]:
        path = f"/cores?status={wanted}" if wanted else "/cores"
        page = server.quick(200, token, "GET", path)
        kept = [core for core in cores if wanted is None or tally[core, wanted] > 0]
        assert [item["id"] for item in page["items"]] == kept and "next" not in page
        for item in page["items"]:
            assert all(item[status] == tally[item["id"], status] for status in STATUSES), item


with serve() as server:
    ann = server.add_person("Ann", "researcher")
    server.add_person("Bo", "researcher")
    cores = [server.add_core(f"{i:😀>200}", 9000) for i in range(CORES)]

    # Each is tried before and after Postgres has learnt how the requests are spread.
    for busy in [cores[-1:], cores]:
        requests = [request(i, busy[i % len(busy)]) for i in range(REQUESTS)]
        load(requests)
        for _ in range(2):
            check_pages(server, ADMIN, cores, requests)
            check_pages(server, ann, cores, [one for one in requests if one[0] == ANN])
            psql("analyze core, sample_request")
