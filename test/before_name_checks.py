#!/usr/bin/env python3
"""Opens data that the server saved at commit bdc1892, when it still took any name.

In it, north serves lea's pack "base", and each file holds its own path. Lea and then max made a key
for north, and max was dismissed."""
from support.server import Server, unpack_saved

VERSION = "066487fe356a6040d4065feee9914817"
UPLOADS = ["town/inn", "town/well", "sky", "nul.png", "Town/inn"]
SOURCES = {**{path: path for path in UPLOADS}, "roof": "sky", "attic": "sky"}


def serves_what_it_did(lead):
    listed = lead.call("GET", f"/realms/north/tree?recursive=true&version={VERSION}")
    assert {file["path"]: file["source"] for file in listed["files"]} == SOURCES
    for path, source in SOURCES.items():
        assert lead.call("GET", f"/realms/north/files/{path}?version={VERSION}") == source.encode()


def keys_name_their_creators(lead):
    keys = lead.call("GET", "/realms/north/keys")["keys"]
    creators = [(key["creator_name"], key["creator_dismissed"]) for key in keys]
    assert creators == [("lea", False), ("max", True)]


def clash_has_to_go_before_an_activation(lead):
    refusal = lead.call("PUT", "/realms/north/stack", {"packs": ["base"]}, 422)
    assert (refusal["error"], refusal["paths"]) == ("case_clash", ["Town", "town"])
    serves_what_it_did(lead)
    lead.call("DELETE", "/packs/base/entries/Town/inn", status=204)
    lead.call("PUT", "/realms/north/stack", {"packs": ["base"]})


def clashing_release_is_kept_but_not_restored(lead):
    kept = lead.call("GET", "/realms/north/releases")
    refusal = lead.call("PUT", "/realms/north/stack", {"release": VERSION}, 422)
    assert (refusal["error"], refusal["paths"]) == ("case_clash", ["Town", "town"])
    assert lead.call("POST", "/realms/north/preview", {"release": VERSION}, 422) == refusal
    assert lead.call("GET", "/realms/north/releases") == kept
    serves_what_it_did(lead)


def device_name_stays_until_deleted(lead):
    assert lead.call("PUT", "/packs/base/files/nul.png", b"new", 400)["error"] == "bad_path"
    assert lead.call("GET", "/realms/north/files/nul.png") == b"nul.png"
    assert lead.call("GET", "/realms/north/origin/nul.png")["file"]["pack"] == "base"
    assert lead.call("GET", "/packs/base/files/nul.png") == b"nul.png"
    lead.call("DELETE", "/packs/base/entries/nul.png", status=204)


unpack_saved("before_name_checks")
with Server() as server:
    lead = server.lead
    serves_what_it_did(lead)
    keys_name_their_creators(lead)
    clashing_release_is_kept_but_not_restored(lead)
    clash_has_to_go_before_an_activation(lead)
    clashing_release_is_kept_but_not_restored(lead)
    device_name_stays_until_deleted(lead)
