#!/usr/bin/env python3
"""Runs the built server with the largest tree, pack and file that its limits allow."""
import hashlib
import json
import os
import sys
import time
from concurrent.futures import ThreadPoolExecutor

from support.largest_tree import MAX_ENTRIES, MAX_PATHS, activate_largest_tree, file_path, read_largest_tree
from support.server import Server, connect, timed

MAX_FILE_MIB, MAX_HOPS = 1024, 40


def share_of_combining_that_a_marker_waits(lead):
    """The stack is found too large only at its last path, and then there's nothing to save."""
    began, longest_wait = time.time(), 0
    with ThreadPoolExecutor(1) as pool:
        activation = pool.submit(lead.call, "PUT", "/realms/north/stack", {"packs": ["base"]}, 422)
        while not activation.done():
            sent = time.time()
            lead.call("PUT", "/packs/draft/markers/sea", {"kind": "remove"})
            longest_wait = max(longest_wait, time.time() - sent)
    assert activation.result()["error"] == "stack_too_large" and longest_wait > 0
    return longest_wait / (time.time() - began)


def write_while_combining(lead):
    lead.call("POST", "/packs", {"name": "draft"}, 201)
    lead.call("PUT", "/packs/draft/markers/sea", {"kind": "remove"}, 201)
    # A marker that's held up waits nearly all of that time, in every try. A busy disk may spoil a few.
    assert any(share_of_combining_that_a_marker_waits(lead) < 0.5 for _ in range(5))


def preview_longest_chains(lead):
    """A full page of the longest paths, each behind the most aliases, both before and after."""
    packs = ["a" * 64, "b" * 64]
    links = [f"{n:03}".ljust(252, "x") for n in range(100 + MAX_HOPS)]
    for pack in packs:
        lead.call("POST", "/packs", {"name": pack}, 201)
        for n in range(100):
            lead.call("PUT", f"/packs/{pack}/files/{links[-1]}/{n:02}", b"x", 201)
        for n, link in enumerate(links[:-1]):
            alias = {"kind": "alias", "target": links[max(n + 1, 100)]}
            lead.call("PUT", f"/packs/{pack}/markers/{link}", alias, 201)

    lead.call("POST", "/realms", {"name": "east"}, 201)
    lead.call("PUT", "/realms/east/stack", {"packs": packs[:1]})
    with timed("preview the longest chains"):
        changes = lead.call("POST", "/realms/east/preview", {"packs": packs[1:], "limit": 10_000})["changes"]
    assert len(changes) == 10_000
    assert all(len(change[side]["aliases"]) == MAX_HOPS for change in changes for side in ["before", "after"])


def use_fullest_packs(lead):
    """Two full packs of aliases, whose paths share no folder."""

    def fill(worker):
        connection, pack = connect(), ["even", "odd"][worker % 2]
        for n in range(worker, 2 * MAX_ENTRIES - 2, 16):
            path = f"/packs/{pack}/markers/{n:030}/{file_path(0)}"
            lead.call("PUT", path, {"kind": "alias", "target": "sky"}, 201, connection)

    for pack in ["even", "odd"]:
        lead.call("POST", "/packs", {"name": pack}, 201)
        lead.call("PUT", f"/packs/{pack}/files/sky", b"blue", 201)
    with timed("fill two packs"), ThreadPoolExecutor(16) as pool:
        list(pool.map(fill, range(16)))
    assert lead.call("PUT", "/packs/odd/markers/more", {"kind": "remove"}, 409)["error"] == "pack_full"

    lead.call("POST", "/realms", {"name": "south"}, 201)
    with timed("activate them"):
        assert lead.call("PUT", "/realms/south/stack", {"packs": ["even", "odd"]})["files"] == MAX_PATHS - 1
    lead.call("PUT", "/realms/south/stack", {"packs": []})
    lead.call("DELETE", "/packs/odd", status=204)


def send_largest_file(lead):
    chunk, connection = os.urandom(1 << 20), connect()
    sized = {**lead.headers(), "content-length": MAX_FILE_MIB << 20, "if-none-match": "*"}
    with timed("upload and download"):
        connection.request("PUT", "/packs/base/files/terrain", [chunk] * MAX_FILE_MIB, sized)
        saved = json.load(connection.getresponse())
        connection.request("GET", "/packs/base/files/terrain", headers=lead.headers())
        reply, digest = connection.getresponse(), hashlib.sha256()
        for _ in range(MAX_FILE_MIB):
            assert reply.read(len(chunk)) == chunk
            digest.update(chunk)
    assert digest.hexdigest() == saved["sha256"]


with Server() as server:
    lead = server.lead
    activate_largest_tree(lead)
    write_while_combining(lead)
    server.restart()
    read_largest_tree(lead)
    preview_longest_chains(lead)
    send_largest_file(lead)
    if "--full-packs" in sys.argv:  # slow/full_packs.sh passes this.
        use_fullest_packs(lead)
