"""Starts copies of the built server on one database, and calls them. Every script uses this."""
import http.client
import json
import os
import subprocess
import time
from contextlib import ExitStack, contextmanager

ADMIN = "the-admin-token-for-this-script"


class Server:
    def __init__(self, port):
        self.port = port
        self.log_path = f"{port}.log"

    def send(self, method, path, body=None, token=ADMIN):
        """Returns the reply's status and its JSON."""
        connection = http.client.HTTPConnection("127.0.0.1", self.port, timeout=600)
        headers = {"authorization": f"Bearer {token}", "content-type": "application/json"}
        connection.request(method, path, body and json.dumps(body), headers)
        reply = connection.getresponse()
        text = reply.read()
        connection.close()
        return reply.status, json.loads(text or "null")

    def call(self, method, path, body=None, token=ADMIN):
        """Returns the JSON of a reply that has to be a success."""
        status, reply = self.send(method, path, body, token)
        assert status < 300, (method, path[:80], status, reply)
        return reply

    def all_items(self, path, token, query=""):
        items, after = [], ""
        while after is not None:
            page = self.call("GET", f"{path}?after={after}&{query}", token=token)
            items += page["items"]
            after = page.get("next")
        return items

    def add_shipper(self, name):
        """Returns their token."""
        id = self.call("POST", "/shippers", {"name": name, "email": f"{name}@example.com"})["id"]
        return self.call("POST", f"/shippers/{id}/token")["token"]

    def add_search(self, token, filter, **days):
        return self.call("POST", "/searches", {"name": "Grain", "filter": filter} | days, token)["id"]

    def put_class(self, name, kg_per_axle, kg_per_meter):
        self.call("PUT", f"/line-classes/{name}", {"kg_per_axle": kg_per_axle, "kg_per_meter": kg_per_meter})

    def log(self):
        with open(self.log_path) as log:
            return log.read()


@contextmanager
def running(count, mail_at=None, **settings):
    """Yields that many servers. Unless it's told otherwise, their night is half a day off, and mail goes to their logs."""
    defaults = {
        "ADMIN_TOKEN": ADMIN,
        "SMTP": "log",
        "MAIL_FROM": "wagons@example.com",
        "MAIL_AT": time.strftime("%H:%M:%S", time.gmtime(mail_at or time.time() + 12 * 3600)),
    }
    servers = [Server(int(os.environ["PORT"]) + n) for n in range(count)]
    with ExitStack() as stack:
        for server in servers:
            environment = os.environ | defaults | settings | {"PORT": str(server.port)}
            log = stack.enter_context(open(server.log_path, "w"))
            process = stack.enter_context(
                subprocess.Popen([os.environ["PROGRAM"]], env=environment, stdout=subprocess.PIPE, stderr=log))
            stack.callback(process.terminate)
            assert process.stdout.readline().startswith(b"ready")
        yield servers
