#!/usr/bin/env python3
"""Activates the largest stacks while others use the server. Run it in an empty folder, with the
built server's path in PROGRAM and a free port in PORT."""
import sys
import time
from concurrent.futures import ProcessPoolExecutor, ThreadPoolExecutor
from pathlib import Path

sys.path.append(str(Path(__file__).parent.parent / "test"))
from support.largest_tree import MAX_ENTRIES, add_largest_tree, file_path, folder
from support.server import Server, connect, timed
from support.traffic import DOWNLOAD, HAND_OVER, LIST, MARK, RESTACK, UPLOAD, forks, meanwhile, set_up_south


def activate(lead, packs, status=200):
    lead.call("PUT", "/realms/north/stack", {"packs": packs}, status)


def requests_outlast_activations(lead):
    """The store rewrites its log after a few of these, and has other writers help with that."""
    add_largest_tree(lead, "summer", 0)
    add_largest_tree(lead, "winter", 500)
    for write in [UPLOAD, MARK, HAND_OVER, RESTACK]:
        with timed(write[1]), meanwhile(lead, [write] * 4 + [DOWNLOAD, LIST]):
            for pack in ["summer", "winter"] * 5:
                activate(lead, [pack])


def add_full_pack(lead, number):
    """Its paths share no folder, which makes a stack the slowest to combine."""
    pack, target = f"{number:064}", f"{folder(0)}/{file_path(0)}"
    alias = {"kind": "alias", "target": target}

    def fill(worker):
        connection = connect()
        for n in range(worker, MAX_ENTRIES - 1, 16):
            path = f"{number}{n:029}/{file_path(0)}"
            lead.call("PUT", f"/packs/{pack}/markers/{path}", alias, 201, connection)

    lead.call("POST", "/packs", {"name": pack}, 201)
    lead.call("PUT", f"/packs/{pack}/files/{target}", b"blue", 201)
    with ThreadPoolExecutor(16) as pool:
        list(pool.map(fill, range(16)))
    return pack


def activations_outlast_requests(lead, packs):
    """The store drops a change that keeps other writers waiting for 10 s."""
    with meanwhile(lead, [UPLOAD, MARK] * 4 + [DOWNLOAD, LIST] * 3):
        for stack in [packs[:2], packs[2:]] * 2:
            with timed("activate two"):
                activate(lead, stack)


def nobody_waits_for_combining(lead, packs):
    """A preview shows how long that takes on this machine. Neither stack has a file to change."""
    lead.call("POST", "/packs", {"name": "cut"}, 201)
    lead.call("PUT", f"/packs/cut/markers/{folder(0)}", {"kind": "remove"}, 201)
    activate(lead, packs[:2])
    for stack, status in [(packs[:2], 200), ([packs[0], "cut"], 422)]:
        began = time.time()
        lead.call("POST", "/realms/north/preview", {"packs": stack}, status)
        with meanwhile(lead, [MARK], patience=(time.time() - began) * 2 / 3):
            activate(lead, stack, status)


with Server() as server:
    lead = server.lead
    lead.call("POST", "/realms", {"name": "north"}, 201)
    set_up_south(lead)
    requests_outlast_activations(lead)
    with timed("fill four packs"), ProcessPoolExecutor(4, forks) as fillers:
        full_packs = list(fillers.map(add_full_pack, [lead] * 4, range(4)))
    nobody_waits_for_combining(lead, full_packs)
    activations_outlast_requests(lead, full_packs)
