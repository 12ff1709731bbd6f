#!/usr/bin/env python3
"""Each route, on the deepest core with 100,000 cuts, and with the longest texts."""
import os
import subprocess
import time

from desk import ADMIN, interval, serve

DEEPEST, SHORT_CUTS, LONG_CUTS, RESEARCHERS = 100_000_000, 97_500, 2_500, 1_000

# The long cuts run the whole core, and take a quarter between them. Each short one takes another
# quarter, which brings its stretch to the limit. Checking each as it's loaded would take too long.
LOAD = f"""
    alter table sample_request disable trigger user;
    alter table cut disable trigger user;
    insert into account (name, role)
    select repeat('é', 200), 'researcher' from generate_series(1, {RESEARCHERS});
    insert into sample_request (
      researcher_id, core_id, top_mm, bottom_mm, fraction, purpose, status, decided_by, decided_at)
    select 3 + i % {RESEARCHERS}, 1, top, bottom, fraction, '', 'approved', 1, now() from (
      select i, 0, {DEEPEST}, 0.0001 from generate_series(1, {LONG_CUTS}) i
      union all
      select i, i * 1000, i * 1000 + 500, 0.25 from generate_series(1, {SHORT_CUTS}) i
    ) wish (i, top, bottom, fraction) order by md5(i::text);
    insert into cut
    select id, researcher_id, core_id, top_mm, bottom_mm, fraction from sample_request;
    alter table sample_request enable trigger user;
    alter table cut enable trigger user;
    analyze account, sample_request, cut
"""

with serve() as server:

    def timed(status, method, path):
        start = time.monotonic()
        reply = server.expect(status, ADMIN, method, path)
        print(f"{time.monotonic() - start:.2f} s: {method} {path}")
        return reply

    ann = server.add_person("😀" * 200, "researcher")
    core = server.add_core("😀" * 200, DEEPEST)
    subprocess.run(["psql", os.environ["DATABASE_URL"], "-qc", LOAD], check=True)
    full = [interval(i * 1000, i * 1000 + 500) for i in range(1, SHORT_CUTS + 1)]

    whole = server.ask(ann, core, 0, DEEPEST, 0.0001, "😀" * 2000)
    assert timed(409, "POST", f"/requests/{whole}/approve")["stretches"] == full
    timed(200, "POST", f"/requests/{whole}/decline")

    page = timed(200, "GET", f"/cores/{core}/at-limit")
    assert [item["interval"] for item in page["items"]] == full[:100]
    assert all(len(item["holders"]) == RESEARCHERS for item in page["items"])

    # The largest series: 500 samples that each overlap every cut, with the longest purpose. It's
    # tried where none fits. Another has a sample in 500 of the gaps, all down the core.
    path = f"/series/{server.ask_series(ann, core, [(1000, DEEPEST, 0.0001)] * 500, '😀' * 2000)}"
    fit = timed(200, "GET", f"{path}/fit")
    assert (fit["fits"], len(fit["blocked"]), fit["stretches"]) == ([], 500, full)
    assert timed(409, "POST", f"{path}/approve")["stretches"] == full
    assert timed(200, "POST", f"{path}/decline")["declined"] == 500

    gaps = [(top + 600, top + 700, 0.125) for top in range(0, 500 * 190_000, 190_000)]
    path = f"/series/{server.ask_series(ann, core, gaps, '😀' * 2000)}"
    assert len(timed(200, "GET", f"{path}/fit")["fits"]) == 500
    assert timed(200, "POST", f"{path}/approve")["approved"] == 500

    rest = server.ask(ann, core, full[-1]["bottom_mm"], DEEPEST, 0.25)
    timed(200, "POST", f"/requests/{rest}/approve")
    page = timed(200, "GET", f"/cores/{core}/at-limit?after={full[-2]['bottom_mm']}")
    assert [item["interval"] for item in page["items"]] == [interval(full[-1]["top_mm"], DEEPEST)]

    for path in [f"/cores/{core}/cuts?top_mm=90000000", "/requests?status=approved", "/accounts"]:
        assert len(timed(200, "GET", path)["items"]) == 100
