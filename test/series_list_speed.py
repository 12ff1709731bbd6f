#!/usr/bin/env python3
"""A page of series takes under 2 s just after many are sent, before Postgres has learnt of them."""
import os
import subprocess
import time

from desk import ADMIN, serve

CORES, RESEARCHERS, SAMPLES, PURPOSE = 100, 10, 500, "x" * 1500


def psql(statements):
    subprocess.run(["psql", os.environ["DATABASE_URL"], "-qc", statements], check=True)


def timed(server, token, path):
    start = time.monotonic()
    page = server.expect(200, token, "GET", path)
    seconds = time.monotonic() - start
    print(f"{seconds:.2f} s: GET {path}")
    assert seconds < 2, (path, seconds)
    return page["items"]


with serve() as server:
    for table in ["core", "series", "sample_request"]:
        psql(f"alter table {table} set (autovacuum_enabled = false)")

    tokens = [server.add_person(f"researcher {i}", "researcher") for i in range(RESEARCHERS)]
    cores = [server.add_core(f"core {i}", 200_000) for i in range(CORES)]
    wishes = [(10 * i, 10 * i + 10, 0.01) for i in range(SAMPLES)]
    server.ask_series(tokens[0], cores[0], wishes[:100], PURPOSE)
    psql("analyze core, series, sample_request")
    for i in range(198):
        server.ask_series(tokens[(i + 1) % RESEARCHERS], cores[i % CORES], wishes, PURPOSE)

    for path in ["/series", "/series?status=pending"]:
        items = timed(server, ADMIN, path)
        counts = [(item["pending"], item["approved"], item["declined"]) for item in items]
        assert counts == [(100, 0, 0)] + [(SAMPLES, 0, 0)] * 99
