#!/usr/bin/env python3
"""Runs two copies of the built server on one database, with as many classes as they allow.

Both load the fleet while a class changes, answer the longest filter, and share a night's mail.
Then shippers race each other for wagons, and one takes the most hires that they may.
Last, staff renumber wagons that are on hire, while those hires are changed.
WAGONS sets the size of the fleet.
"""
import http.client
import json
import os
import random
import re
import subprocess
import time
from concurrent.futures import ThreadPoolExecutor
from contextlib import ExitStack, contextmanager
from datetime import datetime, timedelta, timezone
from urllib.parse import quote

WAGONS = int(os.environ.get("WAGONS", 2500))
ADMIN = "the-admin-token-for-this-script"
PORTS = [int(os.environ["PORT"]), int(os.environ["PORT"]) + 1]


def send(turn, method, path, body=None, token=ADMIN):
    connection = http.client.HTTPConnection("127.0.0.1", PORTS[turn % 2], timeout=600)
    headers = {"authorization": f"Bearer {token}", "content-type": "application/json"}
    connection.request(method, path, body and json.dumps(body), headers)
    reply = connection.getresponse()
    text = reply.read()
    connection.close()
    return reply.status, json.loads(text) if text else None


def call(turn, method, path, body=None, token=ADMIN):
    status, reply = send(turn, method, path, body, token)
    assert status < 300, (method, path[:80], status, reply)
    return reply


@contextmanager
def servers(mail_at):
    with ExitStack() as stack:
        for port in PORTS:
            settings = {
                "PORT": str(port),
                "ADMIN_TOKEN": ADMIN,
                "SMTP": "log",
                "MAIL_FROM": "wagons@example.com",
                "MAIL_AT": time.strftime("%H:%M:%S", time.gmtime(mail_at)),
            }
            log = stack.enter_context(open(f"{port}.log", "a"))
            server = stack.enter_context(subprocess.Popen(
                [os.environ["PROGRAM"]], env=os.environ | settings, stdout=subprocess.PIPE, stderr=log))
            stack.callback(server.terminate)
            assert server.stdout.readline().startswith(b"ready")
        yield


@contextmanager
def timed(what):
    began = time.monotonic()
    yield
    print(f"{what}: {time.monotonic() - began:.2f} s", flush=True)


def wagon(n):
    return {"tare_kg": 15000 + n * 37 % 30000, "axles": 2 + n % 3 * 2, "length_mm": 8000 + n % 12001,
            "covered": n % 5 > 0, "depot": "Leeds"}


def payload(n, kg_per_axle):
    w = wagon(n)
    return max(min(kg_per_axle * w["axles"], 6400 * w["length_mm"] // 1000) - w["tare_kg"], 0)


def put_class(name, kg_per_axle):
    call(0, "PUT", f"/line-classes/{name}", {"kg_per_axle": kg_per_axle, "kg_per_meter": 6400})


def read_pages(path, token, query=""):
    after = ""
    while after is not None:
        page = call(1, "GET", f"{path}?after={after}&{query}", token=token)
        yield from page["items"]
        after = page.get("next")


def mailed_wagons():
    logs = "".join(open(f"{port}.log").read() for port in PORTS)
    return re.findall(r'"(W\d+: .*)"', logs)  # The log quotes each line.


def line(n):
    payloads = {"c4": payload(n, 20000)} | {f"c{c}": payload(n, 16000 + 100 * c) for c in range(50) if c != 4}
    return f"W{n}: Leeds, covered" + "".join(
        f", {kg} kg on {name}" if kg else f", unusable on {name}" for name, kg in payloads.items())


with servers(mail_at=time.time()), ThreadPoolExecutor(8) as pool:
    for n in range(50):
        put_class(f"c{n}", 16000 + 100 * n)

    with timed(f"saving {WAGONS} wagons"):
        saves = [pool.submit(call, n, "PUT", f"/wagons/W{n}", wagon(n)) for n in range(WAGONS)]
        saves[WAGONS * 9 // 10].result()
        with timed("changing a class meanwhile"):
            put_class("c4", 20000)
        for save in saves:
            save.result()

    longest = " or ".join(f"payload_c{n % 50}<0" for n in range(238))
    assert 3950 < len(longest) <= 4000, len(longest)
    with timed("the longest filter, on every wagon"):
        assert call(1, "GET", f"/wagons?filter={quote(longest)}")["items"] == []

    call(0, "POST", "/shippers", {"name": "Ann", "email": "ann@example.com"})
    ann = call(0, "POST", "/shippers/1/token")["token"]

with servers(mail_at=time.time() + 15):
    # It names every class, so that its mail has the most payloads that one can.
    search = "payload_c4 >= 20000 and covered" + "".join(f" and payload_c{n} >= 0" for n in range(50))
    call(0, "POST", "/searches", {"name": "Grain", "filter": search}, ann)
    expected = {f"W{n}": payload(n, 20000) for n in range(WAGONS)
                if payload(n, 20000) >= 20000 and wagon(n)["covered"]}
    assert len(expected) > 1000  # more than one mail's worth

    with timed(f"reading {len(expected)} results"):
        found = {w["number"]: w["payload_c4"] for w in read_pages("/searches/1/wagons", ann)}
    assert found == expected

    deadline = time.monotonic() + 300
    with timed("waiting for the night's mail"):
        while len(mailed_wagons()) < len(expected) and time.monotonic() < deadline:
            time.sleep(0.5)
    time.sleep(2)  # for any repeat
    assert sorted(mailed_wagons()) == sorted(line(int(number[1:])) for number in expected)

    mails = list(read_pages("/searches/1/mails", ann))
    assert all(mail["status"] == "sent" for mail in mails)
    assert sorted(number for mail in mails for number in mail["wagons"]) == sorted(expected)

START = datetime.now(timezone.utc).date() + timedelta(days=2)  # Midnight may pass meanwhile.


def day(n):
    return str(START + timedelta(days=n))


def hire(turn, token, wagons, first, last):
    return send(turn, "POST", "/hires", {"wagons": [f"W{n}" for n in wagons], "from": day(first), "to": day(last)}, token)


def hire_and_move(turn, token):
    """Returns the hire as it should end up, if it was granted."""
    rng = random.Random(turn)
    wagons, first = rng.sample(range(12), 3), rng.randrange(100, 200)
    status, reply = hire(turn, token, wagons, first, first + 1)
    if status != 201:
        assert reply["code"] == "wagons_taken", (status, reply)
        return None
    last = first + rng.randrange(8)
    status, refusal = send(turn + 1, "PUT", f"/hires/{reply['id']}", {"to": day(last)}, token)
    assert status == 204 or (last > first + 1 and refusal["code"] == "wagons_taken"), (status, refusal)
    return reply["id"], sorted(f"W{n}" for n in wagons), day(first), day(last if status == 204 else first + 1)


with servers(mail_at=time.time() - 60), ThreadPoolExecutor(20) as pool:
    for name in ["bo", "cy"]:
        call(0, "POST", "/shippers", {"name": name, "email": f"{name}@example.com"})
    bo, cy = (call(0, "POST", f"/shippers/{id}/token")["token"] for id in [2, 3])

    with timed("20 races of 20 requests"):
        for first in range(0, 80, 4):
            replies = list(pool.map(
                lambda n: hire(n, [ann, bo][n // 2 % 2], [[1, 2, 3], [3, 2, 1]][n // 4 % 2], first, first + 3), range(20)))
            refusals = [(status, reply["code"], reply["wagons"]) for status, reply in replies if status != 201]
            assert refusals == [(409, "wagons_taken", ["W1", "W2", "W3"])] * 19, replies

    with timed("400 hires of a dozen wagons, and moving their ends"):
        granted = sorted(filter(None, pool.map(lambda n: hire_and_move(n, [ann, bo, ADMIN][n % 3]), range(400))))
    shown = [(h["id"], h["wagons"], h["from"], h["to"]) for h in read_pages("/hires", ADMIN) if h["from"] >= day(100)]
    assert shown == granted and len(granted) > 20
    wagon_days = [(number, n) for _, wagons, first, last in shown for number in wagons
                  for n in range(100, 210) if first <= day(n) <= last]
    assert len(set(wagon_days)) == len(wagon_days)

    # Each hundred of the first 2,000 wagons is hired for ten spells of 300 days.
    with timed("200 hires of 100 wagons"):
        for n in range(200):
            first = 300 + n // 20 * 300
            assert hire(n, cy, range(n % 20 * 100, n % 20 * 100 + 100), first, first + 299)[0] == 201
    assert hire(0, cy, [0], 250, 250)[1]["code"] == "too_many_hires"
    assert [len(h["wagons"]) for h in read_pages("/hires", cy)] == [100] * 200

    with timed("reading the free wagons"):
        free = [w["number"] for w in read_pages("/wagons", bo, f"free_from={day(290)}&free_to={day(300)}")]
    assert free == sorted(f"W{n}" for n in range(2000, WAGONS))

    def renumber(turn, number, new_number):
        status, reply = send(turn, "POST", f"/wagons/{number}/renumber", {"number": new_number})
        return reply["code"] if status == 409 else status

    def renumber_or_move(turn):
        rng = random.Random(turn)
        if turn % 3 == 0:
            assert send(turn, "PUT", f"/hires/{held}", {"to": day(3400 + turn % 7)}, bo)[0] == 204
        else:
            assert renumber(turn, rng.choice(numbers), rng.choice(numbers)) in [204, 404, "number_in_use"]

    def by_tare():
        """These wagons' tares all differ."""
        wanted = quote("number in (" + ", ".join(f"'{number}'" for number in numbers) + ")")
        return sorted(read_pages("/wagons", bo, f"filter={wanted}"), key=lambda w: w["tare_kg"])

    with timed("20 races for one number"):
        for n in range(100, 140, 2):
            replies = list(pool.map(lambda at: renumber(at, f"W{at}", f"N{n}"), [n, n + 1]))
            assert set(replies) == {204, "number_in_use"}, replies
            winner, loser = [n, n + 1] if replies[0] == 204 else [n + 1, n]
            assert call(0, "GET", f"/wagons/N{n}")["tare_kg"] == wagon(winner)["tare_kg"]
            assert call(0, "GET", f"/wagons/W{loser}")["tare_kg"] == wagon(loser)["tare_kg"]
            assert send(0, "GET", f"/wagons/W{winner}")[0] == 404

    numbers = [f"W{n}" for n in range(20, 26)] + [f"X{n}" for n in range(6)]
    held = hire(0, bo, range(20, 24), 3400, 3400)[1]["id"]
    before = by_tare()
    with timed("400 renumberings of six wagons, and moving the end of a hire that has four"):
        list(pool.map(renumber_or_move, range(600)))
    after = by_tare()
    assert after != before and [w | {"number": ""} for w in after] == [w | {"number": ""} for w in before]
    assert call(0, "GET", f"/hires/{held}", token=bo)["wagons"] == sorted(w["number"] for w in after[:4])
