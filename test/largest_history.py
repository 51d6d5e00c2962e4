#!/usr/bin/env python3
"""Runs the built server with ten releases of the largest tree."""
from largest import LOGIN, MAX_PATHS, call, file_path, folder, headers, start, timed
from largest import activate_largest_tree, read_largest_tree


def versions(realm):
    return [release["version"] for release in call("GET", f"/realms/{realm}/releases")["releases"]]


def count_changes(realm, since, version=""):
    count, cursor = 0, ""
    while cursor is not None:
        page = call("GET", f"/realms/{realm}/changes?since={since}&version={version}&limit=10000&from={cursor}")
        count, cursor = count + len(page["changes"]), page.get("next")
    return count


def fill_history_and_go_back():
    """Each release edits one more file, which is in 500 folders. slow/full_history.py edits them all."""
    with timed("catch up from nothing"):
        assert count_changes("north", versions("north")[-1]) == MAX_PATHS
    call("DELETE", "/packs/base/entries/one-more", status=204)
    with timed("nine small releases"):
        for n in range(9):
            call("PUT", f"/packs/base/files/{folder(0)}/{file_path(n)}", b"new")
            call("PUT", "/realms/north/stack", {"packs": ["base"]})

    kept = versions("north")
    assert len(kept) == 10 and count_changes("north", kept[-1]) == 9 * 500
    with timed("change nothing"):
        assert call("PUT", "/realms/north/stack", {"packs": ["base"]})["version"] == kept[0]
    assert versions("north") == kept
    with timed("preview and restore the oldest"):
        preview = call("POST", "/realms/north/preview", {"release": kept[-1], "limit": 10_000})
        restored = call("PUT", "/realms/north/stack", {"release": kept[-1], "preview": preview["preview"]})
    assert len(preview["changes"]) == 9 * 500 and restored["files"] == MAX_PATHS
    assert versions("north") == [restored["version"]] + kept[:-1]


if __name__ == "__main__":
    server = start()
    try:
        headers["authorization"] = "Bearer " + call("POST", "/login", LOGIN)["token"]
        call("POST", "/realms", {"name": "north"}, 201)
        activate_largest_tree()
        fill_history_and_go_back()
        server.kill()
        server.wait()
        with timed("restart"):
            server = start()
        read_largest_tree()
    finally:
        server.kill()
