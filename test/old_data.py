#!/usr/bin/env python3
"""Opens data that the server saved at commit bdc1892, when it still took any name.

In it, north serves lea's pack "base", and each file holds its own path. Lea and then max made a key
for north, and max was dismissed."""
import tarfile
from pathlib import Path

from largest import LOGIN, call, headers, start

VERSION = "066487fe356a6040d4065feee9914817"
UPLOADS = ["town/inn", "town/well", "sky", "nul.png", "Town/inn"]
SOURCES = {**{path: path for path in UPLOADS}, "roof": "sky", "attic": "sky"}


def serves_what_it_did():
    listed = call("GET", f"/realms/north/tree?recursive=true&version={VERSION}")
    assert {file["path"]: file["source"] for file in listed["files"]} == SOURCES
    for path, source in SOURCES.items():
        assert call("GET", f"/realms/north/files/{path}?version={VERSION}") == source.encode()


def keys_name_their_creators():
    keys = call("GET", "/realms/north/keys")["keys"]
    creators = [(key["creator_name"], key["creator_dismissed"]) for key in keys]
    assert creators == [("lea", False), ("max", True)]


def clash_has_to_go_before_an_activation():
    refusal = call("PUT", "/realms/north/stack", {"packs": ["base"]}, 422)
    assert (refusal["error"], refusal["paths"]) == ("case_clash", ["Town", "town"])
    serves_what_it_did()
    call("DELETE", "/packs/base/entries/Town/inn", status=204)
    call("PUT", "/realms/north/stack", {"packs": ["base"]})


def clashing_release_is_kept_but_not_restored():
    kept = call("GET", "/realms/north/releases")
    refusal = call("PUT", "/realms/north/stack", {"release": VERSION}, 422)
    assert (refusal["error"], refusal["paths"]) == ("case_clash", ["Town", "town"])
    assert call("POST", "/realms/north/preview", {"release": VERSION}, 422) == refusal
    assert call("GET", "/realms/north/releases") == kept
    serves_what_it_did()


def device_name_stays_until_deleted():
    assert call("PUT", "/packs/base/files/nul.png", b"new", 400)["error"] == "bad_path"
    assert call("GET", "/realms/north/files/nul.png") == b"nul.png"
    assert call("GET", "/realms/north/origin/nul.png")["file"]["pack"] == "base"
    assert call("GET", "/packs/base/files/nul.png") == b"nul.png"
    call("DELETE", "/packs/base/entries/nul.png", status=204)


with tarfile.open(Path(__file__).parent / "saved" / "unsafe_names.tar.gz") as saved:
    saved.extractall()
server = start()
try:
    headers["authorization"] = "Bearer " + call("POST", "/login", LOGIN)["token"]
    serves_what_it_did()
    keys_name_their_creators()
    clashing_release_is_kept_but_not_restored()
    clash_has_to_go_before_an_activation()
    clashing_release_is_kept_but_not_restored()
    device_name_stays_until_deleted()
finally:
    server.kill()
