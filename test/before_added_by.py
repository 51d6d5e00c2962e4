#!/usr/bin/env python3
"""Opens data that the server saved at commit 46518a2, before it noted who added a member.

It has the members, the pack and the realm of `set_up_studio` in src/helpers.tests."""
from support.server import Server, unpack_saved

V0, V1 = "06648e175011e8d7191811f06caa8a0f", "06648e175019b83c1ea6079b0d0034f7"


def activating_it_again_changes_nothing(lead):
    for path, contents in [("a", b"one"), ("b", b"two"), ("c", b"three")]:
        assert lead.call("GET", f"/realms/north/files/{path}") == contents
    assert lead.call("PUT", "/realms/north/stack", {"packs": ["base"]})["version"] == V1
    assert lead.versions("north") == [V1, V0]


def only_new_members_have_added_by(lead):
    ann = {"name": "ann", "role": "artist", "dismissed": False}
    lea = {"name": "lea", "role": "lead", "dismissed": False}
    assert lead.call("GET", "/members") == {"members": [ann, lea]}
    lead.call("POST", "/members", {"name": "bob", "password": "a third long password", "role": "artist"}, 201)
    bob = {"name": "bob", "role": "artist", "dismissed": False, "added_by": "lea"}
    assert lead.call("GET", "/members") == {"members": [ann, bob, lea]}


unpack_saved("before_added_by")
with Server() as server:
    lead = server.lead
    activating_it_again_changes_nothing(lead)
    only_new_members_have_added_by(lead)
