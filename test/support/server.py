"""Starts the built server, and calls it. Its path is in PROGRAM, and its port in PORT."""
import http.client
import json
import os
import subprocess
import tarfile
import time
from contextlib import contextmanager
from dataclasses import dataclass
from pathlib import Path

FIRST_LEAD = {"name": "lea", "password": "a long password"}


def connect():
    return http.client.HTTPConnection("127.0.0.1", int(os.environ["PORT"]), timeout=120)


@dataclass(frozen=True)
class Client:
    """Someone who has logged in, or a stranger if there's no token."""

    token: str = ""

    def headers(self):
        return {"authorization": f"Bearer {self.token}"} if self.token else {}

    def call(self, method, path, body=None, status=200, connection=None):
        """Checks the reply's status, and returns its JSON or its bytes. A dict is sent as JSON."""
        connection = connection or connect()
        headers = self.headers()
        if isinstance(body, dict):
            body, headers["content-type"] = json.dumps(body), "application/json"
        connection.request(method, path, body, headers)
        reply = connection.getresponse()
        text = reply.read()
        assert reply.status == status, (method, path, reply.status, text[:300])
        return json.loads(text) if "json" in reply.getheader("content-type", "") else text

    def versions(self, realm):
        return [release["version"] for release in self.call("GET", f"/realms/{realm}/releases")["releases"]]

    def count_pages(self, path, field):
        """Counts the items in `field` on all the pages. `path` has to have a query already."""
        count, cursor = 0, ""
        while cursor is not None:
            page = self.call("GET", f"{path}&limit=10000&from={cursor}")
            count, cursor = count + len(page[field]), page.get("next")
        return count

    def count_changes(self, realm, since):
        return self.count_pages(f"/realms/{realm}/changes?since={since}", "changes")


def log_in(login):
    return Client(Client().call("POST", "/login", login)["token"])


class Server:
    """Runs on the data in the current folder, for as long as a `with` block. `lead` is logged in."""

    def __enter__(self):
        self.start()
        try:
            self.lead = log_in(FIRST_LEAD)
        except BaseException:
            self.kill()
            raise
        return self

    def __exit__(self, *_):
        self.kill()

    def start(self):
        settings = dict(os.environ, LEAD_NAME=FIRST_LEAD["name"], LEAD_PASSWORD=FIRST_LEAD["password"])
        with open("log", "a") as log:
            self.process = subprocess.Popen([os.environ["PROGRAM"]], env=settings, stdout=subprocess.PIPE, stderr=log)
        assert self.process.stdout.readline(), "the server didn't start"

    def kill(self):
        self.process.kill()
        self.process.wait()

    def restart(self):
        self.kill()
        with timed("restart"):
            self.start()


def unpack_saved(name):
    """Puts the data from an archive in test/saved in the current folder."""
    with tarfile.open(Path(__file__).parent.parent / "saved" / f"{name}.tar.gz") as saved:
        saved.extractall()


@contextmanager
def timed(what):
    began = time.time()
    yield
    print(f"{what}: {time.time() - began:.1f} s", flush=True)
