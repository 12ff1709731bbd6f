#!/usr/bin/env python3
"""Curators on two copies of the server approve rival requests, and rival series, at once."""
import random
import subprocess
from concurrent.futures import ThreadPoolExecutor

from desk import interval, psql, serve

LENGTH, CORES, REQUESTS = 100, 5, 60

with serve(0) as first, serve(1) as second, ThreadPoolExecutor(16) as pool:
    servers = [first, second]
    ann = first.add_person("Ann", "researcher")
    curators = [first.add_person(name, "curator") for name in ["Cy", "Di"]]
    rng = random.Random(1)

    for number in range(CORES):
        core = first.add_core(f"core {number}", LENGTH)
        tops = [rng.randrange(LENGTH - 20) for _ in range(REQUESTS)]
        wishes = [(top, top + rng.randint(1, 20), rng.randint(1, 4)) for top in tops]

        def ask(i):
            top, bottom, eighths = wishes[i]
            return servers[i % 2].ask(ann, core, top, bottom, eighths / 8)

        def approve(i):
            return servers[i % 2].call(curators[i % 2], "POST", f"/requests/{ids[i]}/approve")

        ids = list(pool.map(ask, range(REQUESTS)))
        replies = list(pool.map(approve, range(REQUESTS)))

        taken, approved, refused = [0] * LENGTH, [], []
        for id, (top, bottom, eighths), (status, reply) in zip(ids, wishes, replies):
            if status == 200:
                approved.append(id)
                for depth in range(top, bottom):
                    taken[depth] += eighths
            else:
                assert (status, reply.get("code")) == (409, "over_limit"), (status, reply)
                refused.append((top, bottom, eighths))

        assert max(taken) <= 4, "more than half was taken"
        assert refused, "the requests were meant to be rivals"
        for top, bottom, eighths in refused:
            assert max(taken[top:bottom]) + eighths > 4, "a request that fits was refused"

        cuts = second.expect(200, curators[0], "GET", f"/cores/{core}/cuts")["items"]
        assert sorted(cut["request_id"] for cut in cuts) == sorted(approved)

    # Twelve researchers each ask for 500 samples of a quarter. Each series only overlaps the others
    # in its last sample, so two can be approved.
    core = first.add_core("series", 100_000)
    researchers = [first.add_person(f"researcher {i}", "researcher") for i in range(12)]

    def ask_series(i):
        tops = [*range(5000 * i, 5000 * i + 4990, 10), 90_000]
        wishes = [(top, top + 10, 0.25) for top in tops]
        return servers[i % 2].ask_series(researchers[i], core, wishes)

    def approve_series(i):
        return servers[i % 2].call(curators[i % 2], "POST", f"/series/{ids[i]}/approve")

    ids = list(pool.map(ask_series, range(12)))
    replies = list(pool.map(approve_series, range(12)))
    assert sorted(status for status, _ in replies) == [200] * 2 + [409] * 10, replies

    for id, (status, reply) in zip(ids, replies):
        series = second.expect(200, curators[0], "GET", f"/series/{id}")
        assert series["approved" if status == 200 else "pending"] == 500, series
        assert status == 200 or reply["stretches"] == [interval(90_000, 90_010)], reply

    # What's left of the other ten fits, whatever order they're approved in.
    def approve_what_fits(i):
        server, curator, path = servers[i % 2], curators[i % 2], f"/series/{refused[i]}"
        fits = server.expect(200, curator, "GET", f"{path}/fit")["fits"]
        return server.expect(200, curator, "POST", f"{path}/approve", {"only": fits})["approved"]

    refused = [id for id, (status, _) in zip(ids, replies) if status == 409]
    assert list(pool.map(approve_what_fits, range(10))) == [499] * 10

    # The database's own check holds for programs that aren't serializable. Each of two rivals has
    # its cut checked, and then waits before it commits.
    def force_approval(level, id):
        statement = f"""
            begin isolation level {level};
            with approved as (
              update sample_request set status = 'approved', decided_by = 1, decided_at = now()
              where id = {id} returning *)
            insert into cut select id, researcher_id, core_id, top_mm, bottom_mm, fraction from approved;
            set constraints all immediate;
            select pg_sleep(0.5);
            commit
        """
        try:
            psql(statement)
            return True
        except subprocess.CalledProcessError:
            return False

    for level in ["read committed", "repeatable read"]:
        core = first.add_core(level, LENGTH)
        rivals = [first.ask(ann, core, top, top + 10, 0.3) for top in [0, 9]]
        assert sorted(pool.map(force_approval, [level] * 2, rivals)) == [False, True], level
