#!/usr/bin/env python3
"""Runs two copies of the built server on one database, with as many classes as they allow.

`main` lists the stages. Each leaves its rows for those after it. WAGONS sets the size of the fleet.
"""
import os
import random
import re
import time
from concurrent.futures import ThreadPoolExecutor
from contextlib import contextmanager
from datetime import datetime, timedelta, timezone
from urllib.parse import quote

from rig import ADMIN, running

WAGONS = int(os.environ.get("WAGONS", 2500))
KG_PER_METER = 6400
FIRST_AXLE_LIMITS = {f"c{n}": 16000 + 100 * n for n in range(50)}
AXLE_LIMITS = FIRST_AXLE_LIMITS | {"c4": 20000}  # once the fleet is loaded
START = datetime.now(timezone.utc).date() + timedelta(days=2)  # Midnight may pass meanwhile.


@contextmanager
def timed(what):
    began = time.monotonic()
    yield
    print(f"{what}: {time.monotonic() - began:.2f} s", flush=True)


def at_once(act, turns):
    """Calls `act` with each turn, twenty at a time, and returns the results in order."""
    with ThreadPoolExecutor(20) as pool:
        return list(pool.map(act, turns))


# The fleet

def wagon(n):
    return {"tare_kg": 15000 + n * 37 % 30000, "axles": 2 + n % 3 * 2, "length_mm": 8000 + n % 12001,
            "covered": n % 5 > 0, "depot": "Leeds"}


def payload(n, class_name):
    w = wagon(n)
    return max(min(AXLE_LIMITS[class_name] * w["axles"], KG_PER_METER * w["length_mm"] // 1000) - w["tare_kg"], 0)


def load_fleet_while_a_class_changes(servers):
    for name, kg_per_axle in FIRST_AXLE_LIMITS.items():
        servers[0].put_class(name, kg_per_axle, KG_PER_METER)

    with timed(f"saving {WAGONS} wagons"), ThreadPoolExecutor(8) as pool:
        saves = [pool.submit(servers[n % 2].call, "PUT", f"/wagons/W{n}", wagon(n)) for n in range(WAGONS)]
        saves[WAGONS * 9 // 10].result()
        with timed("changing a class meanwhile"):
            servers[0].put_class("c4", AXLE_LIMITS["c4"], KG_PER_METER)
        for save in saves:
            save.result()


def check_longest_filter(server):
    longest = " or ".join(f"payload_c{n % 50}<0" for n in range(238))
    assert 3950 < len(longest) <= 4000, len(longest)
    with timed("the longest filter, on every wagon"):
        assert server.call("GET", f"/wagons?filter={quote(longest)}")["items"] == []


# Mail

def mailed_lines(servers):
    logs = "".join(server.log() for server in servers)
    return re.findall(r'"(W\d+: .*)"', logs)  # The log quotes each line.


def line(n):
    payloads = {name: payload(n, name) for name in ["c4", *AXLE_LIMITS]}
    return f"W{n}: Leeds, covered" + "".join(
        f", {kg} kg on {name}" if kg else f", unusable on {name}" for name, kg in payloads.items())


def share_a_nights_mail(servers, ann):
    # It names every class, so that its mail has the most payloads that one can.
    filter = "payload_c4 >= 20000 and covered" + "".join(f" and payload_{name} >= 0" for name in AXLE_LIMITS)
    id = servers[0].add_search(ann, filter)
    expected = {f"W{n}": payload(n, "c4") for n in range(WAGONS) if payload(n, "c4") >= 20000 and wagon(n)["covered"]}
    assert len(expected) > 1000  # more than one mail's worth

    with timed(f"reading {len(expected)} results"):
        found = {w["number"]: w["payload_c4"] for w in servers[1].all_items(f"/searches/{id}/wagons", ann)}
    assert found == expected

    deadline = time.monotonic() + 300
    with timed("waiting for the night's mail"):
        while len(mailed_lines(servers)) < len(expected) and time.monotonic() < deadline:
            time.sleep(0.5)
    time.sleep(2)  # for any repeat
    assert sorted(mailed_lines(servers)) == sorted(line(int(number[1:])) for number in expected)

    mails = servers[1].all_items(f"/searches/{id}/mails", ann)
    assert all(mail["status"] == "sent" for mail in mails)
    assert sorted(number for mail in mails for number in mail["wagons"]) == sorted(expected)


# Hires

def day(n):
    return str(START + timedelta(days=n))


def hire(server, token, wagons, first, last):
    return server.send("POST", "/hires", {"wagons": [f"W{n}" for n in wagons], "from": day(first), "to": day(last)}, token)


def move_end(server, token, id, last):
    return server.send("PUT", f"/hires/{id}", {"to": day(last)}, token)


def race_for_the_same_wagons(servers, shippers):
    orders = [[1, 2, 3], [3, 2, 1]]
    with timed("20 races of 20 requests"):
        for first in range(0, 80, 4):
            replies = at_once(
                lambda n: hire(servers[n % 2], shippers[n // 2 % 2], orders[n // 4 % 2], first, first + 3), range(20))
            refusals = [(status, reply["code"], reply["wagons"]) for status, reply in replies if status != 201]
            assert refusals == [(409, "wagons_taken", ["W1", "W2", "W3"])] * 19, replies


def hire_and_move(servers, turn, token):
    """Returns the hire as it should end up, if it was granted."""
    rng = random.Random(turn)
    wagons, first = rng.sample(range(12), 3), rng.randrange(100, 200)
    status, reply = hire(servers[turn % 2], token, wagons, first, first + 1)
    if status != 201:
        assert reply["code"] == "wagons_taken", (status, reply)
        return None
    last = first + rng.randrange(8)
    status, refusal = move_end(servers[(turn + 1) % 2], token, reply["id"], last)
    assert status == 204 or (last > first + 1 and refusal["code"] == "wagons_taken"), (status, refusal)
    return reply["id"], sorted(f"W{n}" for n in wagons), day(first), day(last if status == 204 else first + 1)


def race_to_hire_and_move(servers, callers):
    with timed("400 hires of a dozen wagons, and moving their ends"):
        granted = sorted(filter(None, at_once(lambda n: hire_and_move(servers, n, callers[n % 3]), range(400))))
    shown = [(h["id"], h["wagons"], h["from"], h["to"])
             for h in servers[1].all_items("/hires", ADMIN) if h["from"] >= day(100)]
    assert shown == granted and len(granted) > 20
    wagon_days = [(number, n) for _, wagons, first, last in shown for number in wagons
                  for n in range(100, 210) if first <= day(n) <= last]
    assert len(set(wagon_days)) == len(wagon_days)


def take_the_most_hires(servers, hirer, onlooker):
    # Each hundred of the first 2,000 wagons is hired for ten spells of 300 days.
    with timed("200 hires of 100 wagons"):
        for n in range(200):
            first = 300 + n // 20 * 300
            assert hire(servers[n % 2], hirer, range(n % 20 * 100, n % 20 * 100 + 100), first, first + 299)[0] == 201
    assert hire(servers[0], hirer, [0], 250, 250)[1]["code"] == "too_many_hires"
    assert [len(h["wagons"]) for h in servers[1].all_items("/hires", hirer)] == [100] * 200

    with timed("reading the free wagons"):
        free = servers[1].all_items("/wagons", onlooker, f"free_from={day(290)}&free_to={day(300)}")
    assert [w["number"] for w in free] == sorted(f"W{n}" for n in range(2000, WAGONS))


# Renumbering

def renumber(server, number, new_number):
    status, reply = server.send("POST", f"/wagons/{number}/renumber", {"number": new_number})
    return reply["code"] if status == 409 else status


def race_for_one_number(servers):
    with timed("20 races for one number"):
        for n in range(100, 140, 2):
            replies = at_once(lambda at: renumber(servers[at % 2], f"W{at}", f"N{n}"), [n, n + 1])
            assert set(replies) == {204, "number_in_use"}, replies
            winner, loser = [n, n + 1] if replies[0] == 204 else [n + 1, n]
            assert servers[0].call("GET", f"/wagons/N{n}")["tare_kg"] == wagon(winner)["tare_kg"]
            assert servers[0].call("GET", f"/wagons/W{loser}")["tare_kg"] == wagon(loser)["tare_kg"]
            assert servers[0].send("GET", f"/wagons/W{winner}")[0] == 404


def by_tare(server, token, numbers):
    wanted = quote("number in (" + ", ".join(f"'{number}'" for number in numbers) + ")")
    return sorted(server.all_items("/wagons", token, f"filter={wanted}"), key=lambda w: w["tare_kg"])


def renumber_while_a_hire_moves(servers, bo):
    numbers = [f"W{n}" for n in range(20, 26)] + [f"X{n}" for n in range(6)]  # These wagons' tares all differ.
    held = hire(servers[0], bo, range(20, 24), 3400, 3400)[1]["id"]

    def renumber_or_move(turn):
        server, rng = servers[turn % 2], random.Random(turn)
        if turn % 3 == 0:
            assert move_end(server, bo, held, 3400 + turn % 7)[0] == 204
        else:
            assert renumber(server, rng.choice(numbers), rng.choice(numbers)) in [204, 404, "number_in_use"]

    before = by_tare(servers[1], bo, numbers)
    with timed("400 renumberings of six wagons, and moving the end of a hire that has four"):
        at_once(renumber_or_move, range(600))
    after = by_tare(servers[1], bo, numbers)
    assert after != before and [w | {"number": ""} for w in after] == [w | {"number": ""} for w in before]
    assert servers[0].call("GET", f"/hires/{held}", token=bo)["wagons"] == sorted(w["number"] for w in after[:4])


def main():
    with running(2) as servers:
        load_fleet_while_a_class_changes(servers)
        check_longest_filter(servers[1])
        ann, bo, cy = (servers[0].add_shipper(name) for name in ["ann", "bo", "cy"])

    with running(2, mail_at=time.time() + 15) as servers:
        share_a_nights_mail(servers, ann)

    with running(2) as servers:
        race_for_the_same_wagons(servers, [ann, bo])
        race_to_hire_and_move(servers, [ann, bo, ADMIN])
        take_the_most_hires(servers, hirer=cy, onlooker=bo)
        race_for_one_number(servers)
        renumber_while_a_hire_moves(servers, bo)


main()
