#!/usr/bin/env python3
"""Keeps ten of the largest trees, which share no row, while others use the server. Run it in an empty
folder, with the built server's path in PROGRAM and a free port in PORT."""
import re
import sys
import time
from pathlib import Path

sys.path.append(str(Path(__file__).parent.parent / "test"))
from support.largest_tree import MAX_PATHS, add_largest_tree, file_path, folder
from support.server import Server, timed
from support.traffic import DOWNLOAD, MARK, RESTACK, meanwhile, set_up_south

REALM = "r" * 64
PACKS = [f"{n:064}" for n in range(2)]


def print_size(server):
    memory = re.findall(r"Vm(?:HWM|RSS):\s*(\d+)", Path(f"/proc/{server.process.pid}/status").read_text())
    peak, now = [int(kb) / 1e6 for kb in memory]
    disk = sum(file.stat().st_size for file in Path("data").glob("state.*")) / 1e9
    print(f"memory: {now:.1f} GB, and {peak:.1f} at most. Disk: {disk:.1f} GB", flush=True)


def fill_history(lead):
    for n in range(14):
        with timed("activate"):
            assert lead.call("PUT", f"/realms/{REALM}/stack", {"packs": [PACKS[n % 2]]})["files"] == MAX_PATHS


def read_history(lead):
    kept = lead.versions(REALM)
    assert len(kept) == 10
    for age, version in enumerate(kept):
        path = f"{folder(499)}/{file_path(7)}"
        lead.call("GET", f"/realms/{REALM}/files/{path}?version={version}", status=200 if age % 2 else 404)
    with timed("find no changes"):
        assert lead.count_changes(REALM, kept[8]) == 0
    with timed("page through the most changes"):
        assert lead.count_changes(REALM, kept[9]) == 2 * MAX_PATHS


def restore_and_drop(lead):
    kept = lead.versions(REALM)
    with timed("preview a restore"):
        preview = lead.call("POST", f"/realms/{REALM}/preview", {"release": kept[9], "limit": 10_000})
    assert preview["totals"]["added"] == preview["totals"]["removed"] == MAX_PATHS
    with timed("restore"):
        lead.call("PUT", f"/realms/{REALM}/stack", {"release": kept[9], "preview": preview["preview"]})
    assert lead.count_changes(REALM, kept[1]) == 0
    with timed("drop a release"):
        lead.call("DELETE", f"/realms/{REALM}/releases/{kept[4]}", status=204)


def count_stored_files():
    return sum(not file.name.startswith("-") for file in Path("data/blobs").iterdir())


def delete_realm(lead):
    lead.call("DELETE", f"/packs/{PACKS[1]}", status=204)
    before = count_stored_files()
    with timed("delete the realm"):
        lead.call("DELETE", f"/realms/{REALM}", status=204)
    deadline = time.time() + 120
    while count_stored_files() != before - 400:
        assert time.time() < deadline
        time.sleep(0.1)


with Server() as server:
    lead = server.lead
    lead.call("POST", "/realms", {"name": REALM}, 201)
    set_up_south(lead)
    for n, pack in enumerate(PACKS):
        add_largest_tree(lead, pack, 500 * n)
    with meanwhile(lead, [MARK, RESTACK, DOWNLOAD]):
        fill_history(lead)
    print_size(server)

    server.restart()
    with meanwhile(lead, [MARK, RESTACK, DOWNLOAD]):
        read_history(lead)
        restore_and_drop(lead)
        print_size(server)
        delete_realm(lead)
