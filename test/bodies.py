#!/usr/bin/env python3
"""Writes at the limit on a body's size and over it, sent whole and in chunks."""
import contextlib
import http.client
import json

from desk import ADMIN, interval, serve

LIMIT, CHUNK = 65_536, 4_000

with serve() as server:

    def post(token, path, body, size, in_chunks):
        padded = json.dumps(body).encode().ljust(size)
        chunks = (padded[at : at + CHUNK] for at in range(0, size, CHUNK))
        address = server.url.removeprefix("http://")
        with contextlib.closing(http.client.HTTPConnection(address, timeout=60)) as connection:
            headers = {"Authorization": f"Bearer {token}"}
            connection.request("POST", path, chunks if in_chunks else padded, headers)
            reply = connection.getresponse()
            return reply.status, json.load(reply)

    def saved():
        return [server.expect(200, ADMIN, "GET", path) for path in ["/cores", "/requests", "/series"]]

    ann, cy = server.add_person("Ann", "researcher"), server.add_person("Cy", "curator")
    core = server.add_core("KTB-1", 9000)
    sample = {"interval": interval(0, 10), "fraction": 0.1}

    for in_chunks in [False, True]:
        writes = [
            (ann, "/requests", {"core_id": core, **sample}, 201),
            (ann, "/series", {"core_id": core, "samples": [sample]}, 201),
        ]
        for token in [cy, ADMIN]:
            first, second = (server.ask(ann, core, 0, 10, 0.1) for _ in range(2))
            third, fourth = (server.ask_series(ann, core, [(10, 20, 0.1)]) for _ in range(2))
            writes += [
                (token, "/cores", {"name": f"core {first}", "interval": interval(0, 10)}, 201),
                (token, f"/requests/{first}/approve", {}, 200),
                (token, f"/requests/{second}/decline", {}, 200),
                (token, f"/series/{third}/approve", {}, 200),
                (token, f"/series/{fourth}/decline", {}, 200),
            ]

        for token, path, body, status in writes:
            at_first = saved()
            for size in [LIMIT + 1, 2 * LIMIT]:
                reply = post(token, path, body, size, in_chunks)
                assert reply == (413, {"error": "the request is too large"}), (path, size, reply)
            assert saved() == at_first, path

            reply = post(token, path, body, LIMIT, in_chunks)
            assert reply[0] == status, (path, reply)
