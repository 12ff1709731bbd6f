#!/usr/bin/env python3
"""Recording, checking or deciding 500 short samples takes under 2 s on a core with 10,000 cuts."""
import os
import subprocess
import time

from desk import ADMIN, interval, serve

LENGTH, CUTS, SAMPLES, STEP = 150_000, 10_000, 500, 300


# Some of the cuts run the whole core, so that each sample overlaps them all. The rest are short.
def load(core, long_cuts):
    return f"""
        alter table sample_request disable trigger user;
        alter table cut disable trigger user;
        insert into sample_request (
          researcher_id, core_id, top_mm, bottom_mm, fraction, purpose, status, decided_by, decided_at)
        select 2, {core}, top, bottom, 0.0001, '', 'approved', 1, now() from (
          select i, 0, {LENGTH} from generate_series(1, {long_cuts}) i
          union all
          select i, i * 15 - 15, i * 15 - 5 from generate_series(1, {CUTS - long_cuts}) i
        ) wish (i, top, bottom) order by md5(i::text);
        insert into cut select id, researcher_id, core_id, top_mm, bottom_mm, fraction
        from sample_request where core_id = {core};
        alter table sample_request enable trigger user;
        alter table cut enable trigger user
    """


with serve() as server:

    def timed(status, token, method, path, body=None):
        start = time.monotonic()
        reply = server.expect(status, token, method, path, body)
        seconds = time.monotonic() - start
        print(f"{seconds:.2f} s: {method} {path}")
        assert seconds < 2, (method, path, seconds)
        return reply

    ann = server.add_person("Ann", "researcher")
    spots = [interval(i * STEP, i * STEP + 20) for i in range(SAMPLES)]

    for long_cuts in [0, 4_998]:
        core = server.add_core(f"{long_cuts} long cuts", LENGTH)
        subprocess.run(["psql", os.environ["DATABASE_URL"], "-qc", load(core, long_cuts)], check=True)

        def ask(fraction):
            samples = [{"interval": spot, "fraction": fraction} for spot in spots]
            body = {"core_id": core, "purpose": "😀" * 2000, "samples": samples}
            return f"/series/{timed(201, ann, 'POST', '/series', body)['id']}"

        small, large = ask(0.0001), ask(0.5)
        fits = timed(200, ADMIN, "GET", f"{small}/fit")["fits"]
        assert timed(200, ADMIN, "POST", f"{small}/approve", {"only": fits})["approved"] == SAMPLES

        assert len(timed(200, ADMIN, "GET", f"{large}/fit")["blocked"]) == SAMPLES
        assert timed(409, ADMIN, "POST", f"{large}/approve")["stretches"] == spots
        assert timed(200, ADMIN, "POST", f"{large}/decline")["declined"] == SAMPLES
