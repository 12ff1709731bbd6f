#!/usr/bin/env python3
"""Each route, on the deepest core with 100,000 cuts, and with the longest texts."""
from desk import ADMIN, interval, load_requests, psql, serve, triggers_off

DEEPEST, SHORT_CUTS, LONG_CUTS, RESEARCHERS = 100_000_000, 97_500, 2_500, 1_000

# The long cuts run the whole core, and take a quarter between them. Each short one takes another
# quarter, which brings its stretch to the limit.
CUTS = f"""
    select 3 + i % {RESEARCHERS}, 1, null, top, bottom, fraction, '', 'approved' from (
      select i, 0, {DEEPEST}, 0.0001 from generate_series(1, {LONG_CUTS}) i
      union all
      select i, i * 1000, i * 1000 + 500, 0.25 from generate_series(1, {SHORT_CUTS}) i
    ) made (i, top, bottom, fraction) order by md5(i::text)
"""
HOLDERS = f"""
    insert into account (name, role)
    select repeat('é', 200), 'researcher' from generate_series(1, {RESEARCHERS})
"""

with serve() as server:
    ann = server.add_person("😀" * 200, "researcher")
    core = server.add_core("😀" * 200, DEEPEST)
    psql(HOLDERS)
    with triggers_off():
        load_requests(CUTS)
    psql("analyze account, sample_request, cut")
    full = [interval(i * 1000, i * 1000 + 500) for i in range(1, SHORT_CUTS + 1)]

    whole = server.ask(ann, core, 0, DEEPEST, 0.0001, "😀" * 2000)
    assert server.timed(409, ADMIN, "POST", f"/requests/{whole}/approve")["stretches"] == full
    server.timed(200, ADMIN, "POST", f"/requests/{whole}/decline")

    page = server.timed(200, ADMIN, "GET", f"/cores/{core}/at-limit")
    assert [item["interval"] for item in page["items"]] == full[:100]
    assert all(len(item["holders"]) == RESEARCHERS for item in page["items"])

    # The largest series: 500 samples that each overlap every cut, with the longest purpose. It's
    # tried where none fits. Another has a sample in 500 of the gaps, all down the core.
    path = f"/series/{server.ask_series(ann, core, [(1000, DEEPEST, 0.0001)] * 500, '😀' * 2000)}"
    fit = server.timed(200, ADMIN, "GET", f"{path}/fit")
    assert (fit["fits"], len(fit["blocked"]), fit["stretches"]) == ([], 500, full)
    assert server.timed(409, ADMIN, "POST", f"{path}/approve")["stretches"] == full
    assert server.timed(200, ADMIN, "POST", f"{path}/decline")["declined"] == 500

    gaps = [(top + 600, top + 700, 0.125) for top in range(0, 500 * 190_000, 190_000)]
    path = f"/series/{server.ask_series(ann, core, gaps, '😀' * 2000)}"
    assert len(server.timed(200, ADMIN, "GET", f"{path}/fit")["fits"]) == 500
    assert server.timed(200, ADMIN, "POST", f"{path}/approve")["approved"] == 500

    rest = server.ask(ann, core, full[-1]["bottom_mm"], DEEPEST, 0.25)
    server.timed(200, ADMIN, "POST", f"/requests/{rest}/approve")
    page = server.timed(200, ADMIN, "GET", f"/cores/{core}/at-limit?after={full[-2]['bottom_mm']}")
    assert [item["interval"] for item in page["items"]] == [interval(full[-1]["top_mm"], DEEPEST)]

    for path in [f"/cores/{core}/cuts?top_mm=90000000", "/requests?status=approved", "/accounts"]:
        assert len(server.timed(200, ADMIN, "GET", path)["items"]) == 100
