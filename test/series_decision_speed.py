#!/usr/bin/env python3
"""Recording, checking or deciding 500 short samples takes under 2 s on a core with 10,000 cuts."""
from desk import ADMIN, interval, load_requests, serve, triggers_off

LENGTH, CUTS, SAMPLES, STEP = 150_000, 10_000, 500, 300


# Some of the cuts run the whole core, so that each sample overlaps them all. The rest are short.
def load(core, long_cuts):
    load_requests(f"""
        select 2, {core}, null, top, bottom, 0.0001, '', 'approved' from (
          select i, 0, {LENGTH} from generate_series(1, {long_cuts}) i
          union all
          select i, i * 15 - 15, i * 15 - 5 from generate_series(1, {CUTS - long_cuts}) i
        ) made (i, top, bottom) order by md5(i::text)
    """)


with serve() as server:
    ann = server.add_person("Ann", "researcher")
    spots = [interval(i * STEP, i * STEP + 20) for i in range(SAMPLES)]

    for long_cuts in [0, 4_998]:
        core = server.add_core(f"{long_cuts} long cuts", LENGTH)
        with triggers_off():
            load(core, long_cuts)

        def ask(fraction):
            samples = [{"interval": spot, "fraction": fraction} for spot in spots]
            body = {"core_id": core, "purpose": "😀" * 2000, "samples": samples}
            return f"/series/{server.quick(201, ann, 'POST', '/series', body)['id']}"

        small, large = ask(0.0001), ask(0.5)
        fits = server.quick(200, ADMIN, "GET", f"{small}/fit")["fits"]
        decided = server.quick(200, ADMIN, "POST", f"{small}/approve", {"only": fits})
        assert decided["approved"] == SAMPLES

        assert len(server.quick(200, ADMIN, "GET", f"{large}/fit")["blocked"]) == SAMPLES
        assert server.quick(409, ADMIN, "POST", f"{large}/approve")["stretches"] == spots
        assert server.quick(200, ADMIN, "POST", f"{large}/decline")["declined"] == SAMPLES
