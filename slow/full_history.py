#!/usr/bin/env python3
"""Keeps ten of the largest trees, which share no row, while others use the server. Run it in an empty
folder, with the built server's path in PROGRAM and a free port in PORT."""
import re
import time
from pathlib import Path

from busy import DOWNLOAD, MARK, RESTACK, add_largest_tree, meanwhile, set_up_south
from largest import LOGIN, MAX_PATHS, call, file_path, folder, headers, start, timed
from largest_history import count_changes, versions

REALM = "r" * 64
PACKS = [f"{n:064}" for n in range(2)]


def print_size():
    memory = re.findall(r"Vm(?:HWM|RSS):\s*(\d+)", Path(f"/proc/{server.pid}/status").read_text())
    peak, now = [int(kb) / 1e6 for kb in memory]
    disk = sum(file.stat().st_size for file in Path("data").glob("state.*")) / 1e9
    print(f"memory: {now:.1f} GB, and {peak:.1f} at most. Disk: {disk:.1f} GB", flush=True)


def fill_history():
    for n in range(14):
        with timed("activate"):
            assert call("PUT", f"/realms/{REALM}/stack", {"packs": [PACKS[n % 2]]})["files"] == MAX_PATHS


def read_history():
    kept = versions(REALM)
    assert len(kept) == 10
    for age, version in enumerate(kept):
        path = f"{folder(499)}/{file_path(7)}"
        call("GET", f"/realms/{REALM}/files/{path}?version={version}", status=200 if age % 2 else 404)
    with timed("find no changes"):
        assert count_changes(REALM, kept[8]) == 0
    with timed("page through the most changes"):
        assert count_changes(REALM, kept[9]) == 2 * MAX_PATHS


def go_back_and_drop():
    kept = versions(REALM)
    with timed("preview a restore"):
        preview = call("POST", f"/realms/{REALM}/preview", {"release": kept[9], "limit": 10_000})
    assert preview["totals"]["added"] == preview["totals"]["removed"] == MAX_PATHS
    with timed("restore"):
        call("PUT", f"/realms/{REALM}/stack", {"release": kept[9], "preview": preview["preview"]})
    assert count_changes(REALM, kept[1]) == 0
    with timed("drop a release"):
        call("DELETE", f"/realms/{REALM}/releases/{kept[4]}", status=204)


def count_stored_files():
    return sum(not file.name.startswith("-") for file in Path("data/blobs").iterdir())


def delete_realm():
    call("DELETE", f"/packs/{PACKS[1]}", status=204)
    before = count_stored_files()
    with timed("delete the realm"):
        call("DELETE", f"/realms/{REALM}", status=204)
    deadline = time.time() + 120
    while count_stored_files() != before - 400:
        assert time.time() < deadline
        time.sleep(0.1)


server = start()
try:
    headers["authorization"] = "Bearer " + call("POST", "/login", LOGIN)["token"]
    call("POST", "/realms", {"name": REALM}, 201)
    set_up_south()
    for n, pack in enumerate(PACKS):
        add_largest_tree(pack, 500 * n)
    with meanwhile([MARK, RESTACK, DOWNLOAD]):
        fill_history()
    print_size()

    server.kill()
    server.wait()
    with timed("restart"):
        server = start()
    with meanwhile([MARK, RESTACK, DOWNLOAD]):
        read_history()
        go_back_and_drop()
        print_size()
        delete_realm()
finally:
    server.kill()
