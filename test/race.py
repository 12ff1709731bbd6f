#!/usr/bin/env python3
"""Curators on two copies of the server approve rival requests at once."""
import random
from concurrent.futures import ThreadPoolExecutor

from desk import serve

LENGTH, CORES, REQUESTS = 100, 5, 60

with serve(0) as first, serve(1) as second, ThreadPoolExecutor(16) as pool:
    servers = [first, second]
    ann = first.add_person("Ann", "researcher")
    curators = [first.add_person(name, "curator") for name in ["Cy", "Di"]]
    rng = random.Random(1)

    for number in range(CORES):
        core = first.add_core(f"core {number}", LENGTH)
        tops = [rng.randrange(LENGTH - 20) for _ in range(REQUESTS)]
        wishes = [(top, top + rng.randint(1, 20), rng.randint(1, 4)) for top in tops]

        def ask(i):
            top, bottom, eighths = wishes[i]
            return servers[i % 2].ask(ann, core, top, bottom, eighths / 8)

        def approve(i):
            return servers[i % 2].call(curators[i % 2], "POST", f"/requests/{ids[i]}/approve")

        ids = list(pool.map(ask, range(REQUESTS)))
        replies = list(pool.map(approve, range(REQUESTS)))

        taken, approved, refused = [0] * LENGTH, [], []
        for id, (top, bottom, eighths), (status, reply) in zip(ids, wishes, replies):
            if status == 200:
                approved.append(id)
                for depth in range(top, bottom):
                    taken[depth] += eighths
            else:
                assert (status, reply.get("code")) == (409, "over_limit"), (status, reply)
                refused.append((top, bottom, eighths))

        assert max(taken) <= 4, "more than half was taken"
        assert refused, "the requests were meant to be rivals"
        for top, bottom, eighths in refused:
            assert max(taken[top:bottom]) + eighths > 4, "a request that fits was refused"

        cuts = second.expect(200, curators[0], "GET", f"/cores/{core}/cuts")["items"]
        assert sorted(cut["request_id"] for cut in cuts) == sorted(approved)
