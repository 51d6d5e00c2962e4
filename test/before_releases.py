#!/usr/bin/env python3
"""Opens data that the server saved at commit 5aff428, before realms kept releases.

It has the packs and the realm of `set_up_fair` in src/helpers.tests. Beside it, replies.json has what
that server said of north."""
import json
from pathlib import Path

from support.server import Server, log_in, unpack_saved

ANN = {"name": "ann", "password": "another long password"}


def answers_as_it_did(lead, version):
    for route, reply in json.loads(replies.replace(old["version"], version)).items():
        assert lead.call("GET", f"/realms/north{route}") == reply, route


def starts_with_its_active_release(lead):
    answers_as_it_did(lead, old["version"])
    only = {"version": old["version"], "packs": ["base", "fair"], "files": 3}
    assert lead.call("PUT", "/realms/north/stack", {"packs": ["base", "fair"]})["version"] == old["version"]
    assert lead.call("GET", "/realms/north/releases") == {"releases": [only]}


def edit_and_restore(lead):
    log_in(ANN).call("PUT", "/packs/fair/files/town/inn", b"bunting")
    lead.call("PUT", "/realms/north/stack", {"packs": ["base", "fair"]})
    assert lead.call("GET", "/realms/north/files/camp/inn") == b"bunting"
    restored = lead.call("PUT", "/realms/north/stack", {"release": old["version"]})["version"]
    lead.call("DELETE", f"/realms/north/releases/{old['version']}", status=204)
    return restored


unpack_saved("before_releases")
replies = Path("replies.json").read_text()
old = json.loads(replies)[""]
with Server() as server:
    lead = server.lead
    starts_with_its_active_release(lead)
    restored = edit_and_restore(lead)
    answers_as_it_did(lead, restored)
    server.restart()
    answers_as_it_did(lead, restored)
    assert lead.call("GET", "/realms/north/files/camp/inn") == b"flags"
