#!/usr/bin/env python3
"""Has two copies of the built server mail through a relay that uses real TLS and pipelining.

Ann has as many searches as she may, and the relay refuses each with a long and odd reply.
"""
import json
import os
import socketserver
import ssl
import subprocess
import threading
import time
import urllib.request
from contextlib import ExitStack
from datetime import datetime

ADMIN = "the-admin-token-for-this-script"
PORTS = [int(os.environ["PORT"]), int(os.environ["PORT"]) + 1]
REFUSAL = b"550-5.1.1 no\0such\xffuser\r\n" + ("550-" + "é" * 300 + "\r\n").encode() * 3 + b"550 bye"
REASON = ("550 5.1.1 no such\ufffduser " + "é" * 300 + " " + "é" * 300)[:500]

subprocess.run(
    "openssl req -x509 -newkey ec -pkeyopt ec_paramgen_curve:P-256 -nodes -keyout key.pem -out cert.pem"
    " -subj /CN=localhost -addext subjectAltName=IP:127.0.0.1 -addext basicConstraints=CA:false".split(),
    check=True, capture_output=True)
tls = ssl.SSLContext(ssl.PROTOCOL_TLS_SERVER)
tls.load_cert_chain("cert.pem", "key.pem")


class Relay(socketserver.BaseRequestHandler):
    def handle(self):
        connection, lines = self.request, self.request.makefile("rb")
        connection.sendall(b"220 ready\r\n")
        while command := lines.readline():
            answer = b"250 ok"
            if command.startswith(b"EHLO"):
                answer = b"250-relay\r\n250-STARTTLS\r\n250 PIPELINING"
            elif command.startswith(b"STARTTLS"):
                connection.sendall(b"220 go on\r\n")
                connection = tls.wrap_socket(connection, server_side=True)
                lines = connection.makefile("rb")
                continue
            elif command.startswith(b"RCPT"):
                if is_refused := b"ann@" in command:
                    answer = REFUSAL
            elif command.startswith(b"DATA") and is_refused:
                answer = b"554 5.5.1 no valid recipients"
            elif command.startswith(b"DATA"):
                connection.sendall(b"354 go on\r\n")
                while lines.readline() not in (b".\r\n", b""):
                    pass
            elif command.startswith(b"QUIT"):
                return
            connection.sendall(answer + b"\r\n")


def call(port, method, path, body=None, token=ADMIN):
    headers = {"authorization": f"Bearer {token}", "content-type": "application/json"}
    data = body and json.dumps(body).encode()
    request = urllib.request.Request(f"http://127.0.0.1:{port}{path}", data, headers, method=method)
    with urllib.request.build_opener(urllib.request.ProxyHandler({})).open(request) as reply:
        return json.loads(reply.read() or "null")


def add_shipper(name, searches):
    id = call(PORTS[0], "POST", "/shippers", {"name": name, "email": f"{name}@example.com"})["id"]
    token = call(PORTS[0], "POST", f"/shippers/{id}/token")["token"]
    for _ in range(searches):
        call(PORTS[0], "POST", "/searches", {"name": "Grain", "filter": "covered"}, token)
    return token


def failures(port, token):
    first = call(port, "GET", "/searches?limit=100", token=token)
    rest = call(port, "GET", f"/searches?limit=100&after={first['next']}", token=token)
    return [search.get("mail_failure") for search in first["items"] + rest["items"]]


with ExitStack() as stack:
    relay = stack.enter_context(socketserver.ThreadingTCPServer(("127.0.0.1", 0), Relay))
    threading.Thread(target=relay.serve_forever, daemon=True).start()
    mail_at = time.time() + 30
    for port in PORTS:
        settings = {
            "PORT": str(port),
            "ADMIN_TOKEN": ADMIN,
            "SMTP": f"127.0.0.1:{relay.server_address[1]}",
            "SSL_CERT_FILE": os.path.abspath("cert.pem"),
            "MAIL_FROM": "wagons@example.com",
            "MAIL_AT": time.strftime("%H:%M:%S", time.gmtime(mail_at)),
        }
        log = stack.enter_context(open(f"{port}.log", "a"))
        server = stack.enter_context(subprocess.Popen(
            [os.environ["PROGRAM"]], env=os.environ | settings, stdout=subprocess.PIPE, stderr=log))
        stack.callback(server.terminate)
        assert server.stdout.readline().startswith(b"ready")

    wagon = {"tare_kg": 22000, "axles": 4, "length_mm": 14040, "covered": True, "depot": "Leeds"}
    call(PORTS[0], "PUT", "/wagons/W1", wagon)
    bo, ann = add_shipper("bo", 1), add_shipper("ann", 200)
    assert time.time() < mail_at - 1, "the searches were saved too late for tonight's mail"

    while not all(shown := failures(PORTS[0], ann)):
        assert time.time() < mail_at + 120, open(f"{PORTS[0]}.log").read()[-2000:]
        time.sleep(0.5)
    print(f"200 refusals: {time.time() - mail_at:.1f} s")

    assert len(shown) == 200 and failures(PORTS[1], ann) == shown
    for failure in shown:
        assert failure == {"outcome": "refused", "reason": REASON, "at": failure["at"], "since": failure["at"]}

    latest = max(shown, key=lambda failure: datetime.fromisoformat(failure["at"]))
    for port in PORTS:
        assert [entry.get("mail_failure") for entry in call(port, "GET", "/shippers")["items"]] == [None, latest]
    assert call(PORTS[1], "GET", "/searches/1/mails", token=bo)["items"][0]["status"] == "sent"
