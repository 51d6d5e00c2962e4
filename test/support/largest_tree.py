"""The largest tree that a realm may serve, with the longest paths."""
from support.server import connect, timed

MAX_PATHS, MAX_ENTRIES = 200_000, 100_000


def folder(n):
    return f"{n:03}".ljust(30, "x")


def file_path(n):
    """With its folder, this is as long and as deep as a path can be."""
    return "/".join([f"{n:03}".ljust(14, "y")] * 15)


def add_largest_tree(lead, pack, first_folder=0):
    """Makes a pack with a folder of 400 files, each holding its number, and 499 aliases of that."""
    lead.call("POST", "/packs", {"name": pack}, 201)
    for n in range(400):
        lead.call("PUT", f"/packs/{pack}/files/{folder(first_folder)}/{file_path(n)}", b"%d" % n, 201)
    for n in range(first_folder + 1, first_folder + 500):
        alias = {"kind": "alias", "target": folder(first_folder)}
        lead.call("PUT", f"/packs/{pack}/markers/{folder(n)}", alias, 201)


def activate_largest_tree(lead):
    """Makes the realm north serve it, and leaves one file too many in its pack "base"."""
    lead.call("POST", "/realms", {"name": "north"}, 201)
    add_largest_tree(lead, "base")
    with timed("preview"):
        preview = lead.call("POST", "/realms/north/preview", {"packs": ["base"], "limit": 10_000})
    assert preview["totals"]["added"] == MAX_PATHS
    later = lead.call("POST", "/realms/north/preview", {"packs": ["base"], "limit": 10_000, "from": preview["next"]})
    assert later["changes"][0]["path"] == f"{folder(25)}/{file_path(0)}"
    with timed("activate"):
        lead.call("PUT", "/realms/north/stack", {"packs": ["base"], "preview": later["preview"]})

    lead.call("PUT", "/packs/base/files/one-more", b"", 201)
    assert lead.call("PUT", "/realms/north/stack", {"packs": ["base"]}, 422)["error"] == "stack_too_large"


def status_and_waiting_pack(lead, path):
    connection = connect()
    connection.request("GET", f"/realms/north/files/{path}", headers=lead.headers())
    reply = connection.getresponse()
    return reply.status, reply.getheader("x-waiting-in")


def read_largest_tree(lead):
    """Reads what `activate_largest_tree` made, and then deletes its realm."""
    with timed("list"):
        assert len(lead.call("GET", "/realms/north/tree")["folders"]) == 500
        assert lead.count_pages("/realms/north/tree?recursive=true", "files") == MAX_PATHS
    assert lead.call("GET", f"/realms/north/files/{folder(499)}/{file_path(7)}") == b"7"
    lead.call("PUT", f"/packs/base/files/{folder(0)}/{file_path(7)}", b"newer")
    assert status_and_waiting_pack(lead, f"{folder(0)}/{file_path(7)}") == (200, "base")
    lead.call("PUT", "/packs/base/files/moon", b"full", 201)
    assert status_and_waiting_pack(lead, "moon") == (404, "base")
    with timed("delete the realm"):
        lead.call("DELETE", "/realms/north", status=204)
