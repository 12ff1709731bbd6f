#!/usr/bin/env python3
"""A page of series takes under 2 s just after many are sent, before Postgres has learnt of them."""
from desk import ADMIN, keep_statistics, psql, serve

CORES, RESEARCHERS, SAMPLES, PURPOSE = 100, 10, 500, "x" * 1500

with serve() as server:
    keep_statistics()
    tokens = [server.add_person(f"researcher {i}", "researcher") for i in range(RESEARCHERS)]
    cores = [server.add_core(f"core {i}", 200_000) for i in range(CORES)]
    wishes = [(10 * i, 10 * i + 10, 0.01) for i in range(SAMPLES)]
    server.ask_series(tokens[0], cores[0], wishes[:100], PURPOSE)
    psql("analyze core, series, sample_request")
    for i in range(198):
        server.ask_series(tokens[(i + 1) % RESEARCHERS], cores[i % CORES], wishes, PURPOSE)

    for path in ["/series", "/series?status=pending"]:
        items = server.quick_page(ADMIN, path)
        counts = [(item["pending"], item["approved"], item["declined"]) for item in items]
        assert counts == [(100, 0, 0)] + [(SAMPLES, 0, 0)] * 99
