#!/usr/bin/env python3
"""Has two copies of the built server mail through a relay that uses real TLS and pipelining.

Ann has as many searches as she may, and the relay refuses each with a long and odd reply.
"""
import os
import socketserver
import ssl
import subprocess
import threading
import time
from datetime import datetime

from rig import running

REFUSAL = b"550-5.1.1 no\0such\xffuser\r\n" + ("550-" + "é" * 300 + "\r\n").encode() * 3 + b"550 bye"
REASON = ("550 5.1.1 no such\ufffduser " + "é" * 300 + " " + "é" * 300)[:500]


def make_tls():
    """Writes the certificate to cert.pem."""
    subprocess.run(
        "openssl req -x509 -newkey ec -pkeyopt ec_paramgen_curve:P-256 -nodes -keyout key.pem -out cert.pem"
        " -subj /CN=localhost -addext subjectAltName=IP:127.0.0.1 -addext basicConstraints=CA:false".split(),
        check=True, capture_output=True)
    tls = ssl.SSLContext(ssl.PROTOCOL_TLS_SERVER)
    tls.load_cert_chain("cert.pem", "key.pem")
    return tls


class Relay(socketserver.BaseRequestHandler):
    def handle(self):
        connection, lines = self.request, self.request.makefile("rb")
        connection.sendall(b"220 ready\r\n")
        while command := lines.readline():
            answer = b"250 ok"
            if command.startswith(b"EHLO"):
                answer = b"250-relay\r\n250-STARTTLS\r\n250 PIPELINING"
            elif command.startswith(b"STARTTLS"):
                connection.sendall(b"220 go on\r\n")
                connection = self.server.tls.wrap_socket(connection, server_side=True)
                lines = connection.makefile("rb")
                continue
            elif command.startswith(b"RCPT"):
                if is_refused := b"ann@" in command:
                    answer = REFUSAL
            elif command.startswith(b"DATA") and is_refused:
                answer = b"554 5.5.1 no valid recipients"
            elif command.startswith(b"DATA"):
                connection.sendall(b"354 go on\r\n")
                while lines.readline() not in (b".\r\n", b""):
                    pass
            elif command.startswith(b"QUIT"):
                return
            connection.sendall(answer + b"\r\n")


def failures(server, token):
    return [search.get("mail_failure") for search in server.all_items("/searches", token, "limit=100")]


def check_refusals(first, second, mail_at):
    wagon = {"tare_kg": 22000, "axles": 4, "length_mm": 14040, "covered": True, "depot": "Leeds"}
    first.call("PUT", "/wagons/W1", wagon)
    bo, ann = first.add_shipper("bo"), first.add_shipper("ann")
    for token in [bo] + [ann] * 200:
        first.add_search(token, "covered")
    assert time.time() < mail_at - 1, "the searches were saved too late for tonight's mail"

    while not all(shown := failures(first, ann)):
        assert time.time() < mail_at + 120, first.log()[-2000:]
        time.sleep(0.5)
    print(f"200 refusals: {time.time() - mail_at:.1f} s")

    assert len(shown) == 200 and failures(second, ann) == shown
    for failure in shown:
        assert failure == {"outcome": "refused", "reason": REASON, "at": failure["at"], "since": failure["at"]}

    latest = max(shown, key=lambda failure: datetime.fromisoformat(failure["at"]))
    for server in [first, second]:
        assert [entry.get("mail_failure") for entry in server.call("GET", "/shippers")["items"]] == [None, latest]
    assert second.call("GET", "/searches/1/mails", token=bo)["items"][0]["status"] == "sent"


def main():
    with socketserver.ThreadingTCPServer(("127.0.0.1", 0), Relay) as relay:
        relay.tls = make_tls()
        threading.Thread(target=relay.serve_forever, daemon=True).start()
        mail_at = time.time() + 30
        address = f"127.0.0.1:{relay.server_address[1]}"
        with running(2, mail_at, SMTP=address, SSL_CERT_FILE=os.path.abspath("cert.pem")) as (first, second):
            check_refusals(first, second, mail_at)


main()
