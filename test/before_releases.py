#!/usr/bin/env python3
"""Opens data that the server saved at commit 5aff428, before realms kept releases.

It has the packs and the realm of `set_up_fair` in src/helpers.tests. Beside it, replies.json has what
that server said of north."""
import json
import tarfile
from pathlib import Path

from largest import LOGIN, call, headers, start

ANN = {"name": "ann", "password": "another long password"}


def log_in(login):
    headers["authorization"] = "Bearer " + call("POST", "/login", login)["token"]


def answers_as_it_did(version):
    for route, reply in json.loads(replies.replace(old["version"], version)).items():
        assert call("GET", f"/realms/north{route}") == reply, route


def starts_with_its_active_release():
    answers_as_it_did(old["version"])
    only = {"version": old["version"], "packs": ["base", "fair"], "files": 3}
    assert call("PUT", "/realms/north/stack", {"packs": ["base", "fair"]})["version"] == old["version"]
    assert call("GET", "/realms/north/releases") == {"releases": [only]}


def edit_and_go_back():
    log_in(ANN)
    call("PUT", "/packs/fair/files/town/inn", b"bunting")
    log_in(LOGIN)
    call("PUT", "/realms/north/stack", {"packs": ["base", "fair"]})
    assert call("GET", "/realms/north/files/camp/inn") == b"bunting"
    restored = call("PUT", "/realms/north/stack", {"release": old["version"]})["version"]
    call("DELETE", f"/realms/north/releases/{old['version']}", status=204)
    return restored


with tarfile.open(Path(__file__).parent / "saved" / "before_releases.tar.gz") as saved:
    saved.extractall()
replies = Path("replies.json").read_text()
old = json.loads(replies)[""]
server = start()
try:
    log_in(LOGIN)
    starts_with_its_active_release()
    restored = edit_and_go_back()
    answers_as_it_did(restored)
    server.kill()
    server.wait()
    server = start()
    answers_as_it_did(restored)
    assert call("GET", "/realms/north/files/camp/inn") == b"flags"
finally:
    server.kill()
