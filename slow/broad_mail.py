#!/usr/bin/env python3
"""Times a search that's mailed 80,000 wagons beside many small ones, and edits and deletes it meanwhile.

Its argument is how many small searches each of the 500 depots has. Try 0, 1 and 4, after `stet build`:

    DATA=$(mktemp -d) PROGRAM=tmp/main PORT=8080 kit/bin/with-database slow/broad_mail.py 1
"""
import re
import sys
import time
from pathlib import Path
from statistics import median

sys.path.append(str(Path(__file__).resolve().parent.parent / "test"))
from big_fleet import add_fleet, night, sql, wait_for
from rig import running

SEARCHES_PER_DEPOT = int(sys.argv[1])
COVERED = [f"W{100000 + n}" for n in range(100000) if n // 500 % 5]


def halfway(server, ann, id, method, body=None):
    wait_for(f"count(*) >= 40 from mail where search_id = {id}", 60)
    began = time.monotonic()
    server.call(method, f"/searches/{id}", body, ann)
    took = time.monotonic() - began
    print(f"{method} halfway through: {took:.1f} s")
    assert took < 5


with running(1) as [server]:
    add_fleet()
    for name, kg_per_axle, kg_per_meter in [("a", 16000, 5000), ("b2", 18000, 6400), ("c4", 20000, 8000), ("d4", 22500, 8000)]:
        server.put_class(name, kg_per_axle, kg_per_meter)
    ann, *others = (server.add_shipper(f"shipper{n}") for n in range(101))
    for n in range(500 * SEARCHES_PER_DEPOT):
        small = f"depot = 'Depot {n % 500}' and payload_c4 >= 58000 and covered"
        server.add_search(others[n % 100], small)
    print(f"the small searches' night: {night('true', 600):.1f} s")
    assert int(sql("select count(*) from mailed_wagon")) == 40021 * SEARCHES_PER_DEPOT
    sql("set client_min_messages = error; analyze")

    already_logged = len(server.log())
    id = server.add_search(ann, "covered")
    took = night(f"id = {id}", 60, lambda: halfway(server, ann, id, "PUT", {"name": "Renamed", "filter": "covered"}))
    times = [float(at) for at in sql(f"select extract(epoch from written_at) from mail where search_id = {id} order by 1").split()]
    gaps = [later - earlier for earlier, later in zip(times, times[1:])]
    first, last = median(gaps[:10]), median(gaps[-10:])
    print(f"{len(times)} mails: {took:.1f} s, with {first:.2f} s for each of the first and {last:.2f} s for the last")
    assert len(times) == 80 and last < 2 * first

    for when in ["before", "after"]:
        print(f"a night with nothing new, {when} analyze: {night(f'id = {id}', 3):.1f} s")
        sql("set client_min_messages = error; analyze")
    assert re.findall(r'"(W\d+): ', server.log()[already_logged:]) == COVERED  # The log quotes each line.

    id = server.add_search(ann, "covered")
    night(f"id = {id}", 3, lambda: halfway(server, ann, id, "DELETE"))
