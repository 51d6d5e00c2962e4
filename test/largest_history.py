#!/usr/bin/env python3
"""Runs the built server with ten releases of the largest tree."""
from support.largest_tree import MAX_PATHS, activate_largest_tree, file_path, folder, read_largest_tree
from support.server import Server, timed


def fill_history_and_restore(lead):
    """Each release edits one more file, which is in 500 folders. slow/full_history.py edits them all."""
    with timed("catch up from nothing"):
        assert lead.count_changes("north", lead.versions("north")[-1]) == MAX_PATHS
    lead.call("DELETE", "/packs/base/entries/one-more", status=204)
    with timed("nine small releases"):
        for n in range(9):
            lead.call("PUT", f"/packs/base/files/{folder(0)}/{file_path(n)}", b"new")
            lead.call("PUT", "/realms/north/stack", {"packs": ["base"]})

    kept = lead.versions("north")
    assert len(kept) == 10 and lead.count_changes("north", kept[-1]) == 9 * 500
    with timed("change nothing"):
        assert lead.call("PUT", "/realms/north/stack", {"packs": ["base"]})["version"] == kept[0]
    assert lead.versions("north") == kept
    with timed("preview and restore the oldest"):
        preview = lead.call("POST", "/realms/north/preview", {"release": kept[-1], "limit": 10_000})
        restored = lead.call("PUT", "/realms/north/stack", {"release": kept[-1], "preview": preview["preview"]})
    assert len(preview["changes"]) == 9 * 500 and restored["files"] == MAX_PATHS
    assert lead.versions("north") == [restored["version"]] + kept[:-1]


with Server() as server:
    lead = server.lead
    activate_largest_tree(lead)
    fill_history_and_restore(lead)
    server.restart()
    read_largest_tree(lead)
