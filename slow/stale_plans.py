#!/usr/bin/env python3
"""Each list takes under 2 s with 100,000 requests, whatever Postgres learnt while there were few.

This can take over a minute, so the gate doesn't run it. After `stet build`, from an empty folder:

    PROGRAM=$DESK/tmp/main PORT=8090 PYTHONPATH=$DESK/test \\
      $DESK/kit/bin/with-database $DESK/slow/stale_plans.py

DESK is the project's folder.
"""
from collections import namedtuple

from desk import ADMIN, STATUSES, keep_statistics, load_requests, psql, serve, triggers_off

CORES, REQUESTS, ANN, BO = 1_000, 100_000, 2, 3
LISTS = [
    (route, core, status)
    for route in ["series", "cores", "requests"]
    for core in ([None] if route == "cores" else [None, 1])
    for status in [None, *STATUSES]
]

Series = namedtuple("Series", "id who core size status")


def add(added):
    rows = ", ".join(str(tuple(one)) for one in added)
    sent = f"(values {rows}) sent (id, who, core, size, status)"
    psql(f"insert into series select id, who, core, repeat('x', 1500) from {sent}")
    load_requests(f"""
        select who, core, id, 0, 10, 0.0001, repeat('x', 1500), status
        from {sent}, generate_series(1, size) order by id
    """)


# Most are Ann's, on the first core, and in the usual status. The few others come last.
def many(size, usual):
    ids = range(2, 2 + REQUESTS // size)
    return [
        Series(id, BO if id % 7 == 0 else ANN, 1, size, usual)
        if id < ids[-20]
        else Series(id, ANN, 1 + id % CORES, size, STATUSES[id % 3])
        for id in ids
    ]


def path_of(route, core, status):
    filters = [("core_id", core), ("status", status)]
    return f"/{route}?" + "&".join(f"{name}={value}" for name, value in filters if value)


def check_lists(server, token, seen):
    for route, core, status in LISTS:
        items = server.quick_page(token, path_of(route, core, status))
        kept = [one for one in seen if core in (None, one.core) and status in (None, one.status)]
        if route == "series":
            assert [[item[name] for name in ["id", *STATUSES]] for item in items] == [
                [one.id, *(one.size * (one.status == name) for name in STATUSES)] for one in kept[:100]
            ]
        elif route == "cores":
            assert len(items) == (len({one.core for one in kept}) if status else 100)
        else:
            assert len(items) == min(100, sum(one.size for one in kept))


# The triggers stay off throughout, so that the connections keep their plans.
with serve() as server, triggers_off():
    keep_statistics()
    ann = server.add_person("Ann", "researcher")
    server.add_person("Bo", "researcher")
    for i in range(CORES):
        server.add_core(f"core {i}", 9000)

    for first, later in [
        (Series(1, ANN, 1, 100, "pending"), many(500, "pending")),
        (Series(1, ANN, 1, 500, "pending"), many(50, "declined")),
        (Series(1, ANN, 1, 1, "approved"), many(500, "pending")),
        (Series(1, BO, 2, 100, "declined"), many(50, "approved")),
    ]:
        psql("truncate cut, sample_request, series")
        add([first])
        psql("analyze core, series, sample_request")

        # A connection may keep its plan for a statement that it has run five times.
        for token in [ADMIN, ann] * 25:
            for listed in LISTS:
                server.expect(200, token, "GET", path_of(*listed))

        add(later)
        for _ in range(2):
            check_lists(server, ADMIN, [first, *later])
            check_lists(server, ann, [one for one in [first, *later] if one.who == ANN])
            psql("analyze core, series, sample_request")
