#!/usr/bin/env python3
"""Runs two copies of the built server on one database, with as many classes as they allow.

Both load the fleet while a class changes, answer the longest filter, and share a night's mail.
WAGONS sets the size of the fleet.
"""
import http.client
import json
import os
import re
import subprocess
import time
from concurrent.futures import ThreadPoolExecutor
from contextlib import ExitStack, contextmanager
from urllib.parse import quote

WAGONS = int(os.environ.get("WAGONS", 2500))
ADMIN = "the-admin-token-for-this-script"
PORTS = [int(os.environ["PORT"]), int(os.environ["PORT"]) + 1]


def call(turn, method, path, body=None, token=ADMIN):
    connection = http.client.HTTPConnection("127.0.0.1", PORTS[turn % 2], timeout=600)
    headers = {"authorization": f"Bearer {token}", "content-type": "application/json"}
    connection.request(method, path, body and json.dumps(body), headers)
    reply = connection.getresponse()
    text = reply.read()
    connection.close()
    assert reply.status < 300, (method, path[:80], reply.status, text)
    return json.loads(text) if text else None


@contextmanager
def servers(mail_at):
    with ExitStack() as stack:
        for port in PORTS:
            settings = {
                "PORT": str(port),
                "ADMIN_TOKEN": ADMIN,
                "SMTP": "log",
                "MAIL_FROM": "wagons@example.com",
                "MAIL_AT": time.strftime("%H:%M:%S", time.gmtime(mail_at)),
            }
            log = stack.enter_context(open(f"{port}.log", "a"))
            server = stack.enter_context(subprocess.Popen(
                [os.environ["PROGRAM"]], env=os.environ | settings, stdout=subprocess.PIPE, stderr=log))
            stack.callback(server.terminate)
            assert server.stdout.readline().startswith(b"ready")
        yield


@contextmanager
def timed(what):
    began = time.monotonic()
    yield
    print(f"{what}: {time.monotonic() - began:.2f} s", flush=True)


def wagon(n):
    return {"tare_kg": 15000 + n * 37 % 30000, "axles": 2 + n % 3 * 2, "length_mm": 8000 + n % 12001,
            "covered": n % 5 > 0, "depot": "Leeds"}


def payload(n, kg_per_axle):
    w = wagon(n)
    return max(min(kg_per_axle * w["axles"], 6400 * w["length_mm"] // 1000) - w["tare_kg"], 0)


def put_class(name, kg_per_axle):
    call(0, "PUT", f"/line-classes/{name}", {"kg_per_axle": kg_per_axle, "kg_per_meter": 6400})


def read_pages(path, token):
    after = ""
    while after is not None:
        page = call(1, "GET", f"{path}?after={after}", token=token)
        yield from page["items"]
        after = page.get("next")


def mailed_wagons():
    logs = "".join(open(f"{port}.log").read() for port in PORTS)
    return re.findall(r'"(W\d+: .*)"', logs)  # The log quotes each line.


def line(n):
    payloads = {"c4": payload(n, 20000)} | {f"c{c}": payload(n, 16000 + 100 * c) for c in range(50) if c != 4}
    return f"W{n}: Leeds, covered" + "".join(
        f", {kg} kg on {name}" if kg else f", unusable on {name}" for name, kg in payloads.items())


with servers(mail_at=time.time()), ThreadPoolExecutor(8) as pool:
    for n in range(50):
        put_class(f"c{n}", 16000 + 100 * n)

    with timed(f"saving {WAGONS} wagons"):
        saves = [pool.submit(call, n, "PUT", f"/wagons/W{n}", wagon(n)) for n in range(WAGONS)]
        saves[WAGONS * 9 // 10].result()
        with timed("changing a class meanwhile"):
            put_class("c4", 20000)
        for save in saves:
            save.result()

    longest = " or ".join(f"payload_c{n % 50}<0" for n in range(238))
    assert 3950 < len(longest) <= 4000, len(longest)
    with timed("the longest filter, on every wagon"):
        assert call(1, "GET", f"/wagons?filter={quote(longest)}")["items"] == []

    call(0, "POST", "/shippers", {"name": "Ann", "email": "ann@example.com"})
    ann = call(0, "POST", "/shippers/1/token")["token"]

with servers(mail_at=time.time() + 15):
    # It names every class, so that its mail has the most payloads that one can.
    search = "payload_c4 >= 20000 and covered" + "".join(f" and payload_c{n} >= 0" for n in range(50))
    call(0, "POST", "/searches", {"name": "Grain", "filter": search}, ann)
    expected = {f"W{n}": payload(n, 20000) for n in range(WAGONS)
                if payload(n, 20000) >= 20000 and wagon(n)["covered"]}
    assert len(expected) > 1000  # more than one mail's worth

    with timed(f"reading {len(expected)} results"):
        found = {w["number"]: w["payload_c4"] for w in read_pages("/searches/1/wagons", ann)}
    assert found == expected

    deadline = time.monotonic() + 300
    with timed("waiting for the night's mail"):
        while len(mailed_wagons()) < len(expected) and time.monotonic() < deadline:
            time.sleep(0.5)
    time.sleep(2)  # for any repeat
    assert sorted(mailed_wagons()) == sorted(line(int(number[1:])) for number in expected)

    mails = list(read_pages("/searches/1/mails", ann))
    assert all(mail["status"] == "sent" for mail in mails)
    assert sorted(number for mail in mails for number in mail["wagons"]) == sorted(expected)
