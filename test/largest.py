#!/usr/bin/env python3
"""Runs the built server with the largest tree, pack and file that its limits allow."""
import hashlib
import http.client
import json
import os
import subprocess
import sys
import time
from concurrent.futures import ThreadPoolExecutor
from contextlib import contextmanager

MAX_PATHS, MAX_ENTRIES, MAX_FILE_MIB, MAX_HOPS = 200_000, 100_000, 1024, 40
LOGIN = {"name": "lea", "password": "a long password"}
headers = {}


def start():
    settings = dict(os.environ, LEAD_NAME=LOGIN["name"], LEAD_PASSWORD=LOGIN["password"])
    server = subprocess.Popen(
        [os.environ["PROGRAM"]], env=settings, stdout=subprocess.PIPE, stderr=open("log", "a")
    )
    assert server.stdout.readline(), "the server didn't start"
    return server


def connect():
    return http.client.HTTPConnection("127.0.0.1", int(os.environ["PORT"]), timeout=120)


def call(method, path, body=None, status=200, connection=None):
    connection = connection or connect()
    sent = dict(headers)
    if isinstance(body, dict):
        body, sent["content-type"] = json.dumps(body), "application/json"
    connection.request(method, path, body, sent)
    reply = connection.getresponse()
    text = reply.read()
    assert reply.status == status, (method, path, reply.status, text[:300])
    return json.loads(text) if "json" in reply.getheader("content-type", "") else text


@contextmanager
def timed(what):
    began = time.time()
    yield
    print(f"{what}: {time.time() - began:.1f} s", flush=True)


def folder(n):
    return f"{n:03}".ljust(30, "x")


def file_path(n):
    """With its folder, this is as long and as deep as a path can be."""
    return "/".join([f"{n:03}".ljust(14, "y")] * 15)


def activate_largest_tree():
    call("POST", "/packs", {"name": "base"}, 201)
    for n in range(400):
        call("PUT", f"/packs/base/files/{folder(0)}/{file_path(n)}", b"%d" % n, 201)
    for n in range(1, 500):
        call("PUT", f"/packs/base/markers/{folder(n)}", {"kind": "alias", "target": folder(0)}, 201)

    with timed("preview"):
        preview = call("POST", "/realms/north/preview", {"packs": ["base"], "limit": 10_000})
    assert preview["totals"]["added"] == MAX_PATHS
    later = call("POST", "/realms/north/preview", {"packs": ["base"], "limit": 10_000, "from": preview["next"]})
    assert later["changes"][0]["path"] == f"{folder(25)}/{file_path(0)}"
    with timed("activate"):
        call("PUT", "/realms/north/stack", {"packs": ["base"], "preview": later["preview"]})

    call("PUT", "/packs/base/files/one-more", b"", 201)
    assert call("PUT", "/realms/north/stack", {"packs": ["base"]}, 422)["error"] == "stack_too_large"


def share_of_combining_that_a_marker_waits():
    """The stack is found too large only at its last path, and then there's nothing to save."""
    began, longest_wait = time.time(), 0
    with ThreadPoolExecutor(1) as pool:
        activation = pool.submit(call, "PUT", "/realms/north/stack", {"packs": ["base"]}, 422)
        while not activation.done():
            sent = time.time()
            call("PUT", "/packs/draft/markers/sea", {"kind": "remove"})
            longest_wait = max(longest_wait, time.time() - sent)
    assert activation.result()["error"] == "stack_too_large" and longest_wait > 0
    return longest_wait / (time.time() - began)


def write_while_combining():
    call("POST", "/packs", {"name": "draft"}, 201)
    call("PUT", "/packs/draft/markers/sea", {"kind": "remove"}, 201)
    # A marker that's held up waits nearly all of that time, in every try. A busy disk may spoil a few.
    assert any(share_of_combining_that_a_marker_waits() < 0.5 for _ in range(5))


def status_and_waiting_pack(path):
    connection = connect()
    connection.request("GET", f"/realms/north/files/{path}", headers=headers)
    reply = connection.getresponse()
    return reply.status, reply.getheader("x-waiting-in")


def read_largest_tree():
    with timed("list"):
        assert len(call("GET", "/realms/north/tree")["folders"]) == 500
        count, cursor = 0, ""
        while cursor is not None:
            page = call("GET", f"/realms/north/tree?recursive=true&limit=10000&from={cursor}")
            count, cursor = count + len(page["files"]), page.get("next")
    assert count == MAX_PATHS
    assert call("GET", f"/realms/north/files/{folder(499)}/{file_path(7)}") == b"7"
    call("PUT", f"/packs/base/files/{folder(0)}/{file_path(7)}", b"newer")
    assert status_and_waiting_pack(f"{folder(0)}/{file_path(7)}") == (200, "base")
    call("PUT", "/packs/base/files/moon", b"full", 201)
    assert status_and_waiting_pack("moon") == (404, "base")
    with timed("delete the realm"):
        call("DELETE", "/realms/north", status=204)


def preview_longest_chains():
    """A full page of the longest paths, each behind the most aliases, both before and after."""
    packs = ["a" * 64, "b" * 64]
    links = [f"{n:03}".ljust(252, "x") for n in range(100 + MAX_HOPS)]
    for pack in packs:
        call("POST", "/packs", {"name": pack}, 201)
        for n in range(100):
            call("PUT", f"/packs/{pack}/files/{links[-1]}/{n:02}", b"x", 201)
        for n, link in enumerate(links[:-1]):
            alias = {"kind": "alias", "target": links[max(n + 1, 100)]}
            call("PUT", f"/packs/{pack}/markers/{link}", alias, 201)

    call("POST", "/realms", {"name": "east"}, 201)
    call("PUT", "/realms/east/stack", {"packs": packs[:1]})
    with timed("preview the longest chains"):
        changes = call("POST", "/realms/east/preview", {"packs": packs[1:], "limit": 10_000})["changes"]
    assert len(changes) == 10_000
    assert all(len(change[side]["aliases"]) == MAX_HOPS for change in changes for side in ["before", "after"])


def use_fullest_packs():
    """Two full packs of aliases, whose paths share no folder."""

    def fill(worker):
        connection, pack = connect(), ["even", "odd"][worker % 2]
        for n in range(worker, 2 * MAX_ENTRIES - 2, 16):
            path = f"/packs/{pack}/markers/{n:030}/{file_path(0)}"
            call("PUT", path, {"kind": "alias", "target": "sky"}, 201, connection)

    for pack in ["even", "odd"]:
        call("POST", "/packs", {"name": pack}, 201)
        call("PUT", f"/packs/{pack}/files/sky", b"blue", 201)
    with timed("fill two packs"), ThreadPoolExecutor(16) as pool:
        list(pool.map(fill, range(16)))
    assert call("PUT", "/packs/odd/markers/more", {"kind": "remove"}, 409)["error"] == "pack_full"

    call("POST", "/realms", {"name": "south"}, 201)
    with timed("activate them"):
        assert call("PUT", "/realms/south/stack", {"packs": ["even", "odd"]})["files"] == MAX_PATHS - 1
    call("PUT", "/realms/south/stack", {"packs": []})
    call("DELETE", "/packs/odd", status=204)


def send_largest_file():
    chunk, connection = os.urandom(1 << 20), connect()
    sized = {**headers, "content-length": MAX_FILE_MIB << 20, "if-none-match": "*"}
    with timed("upload and download"):
        connection.request("PUT", "/packs/base/files/terrain", [chunk] * MAX_FILE_MIB, sized)
        saved = json.load(connection.getresponse())
        connection.request("GET", "/packs/base/files/terrain", headers=headers)
        reply, digest = connection.getresponse(), hashlib.sha256()
        for _ in range(MAX_FILE_MIB):
            assert reply.read(len(chunk)) == chunk
            digest.update(chunk)
    assert digest.hexdigest() == saved["sha256"]


if __name__ == "__main__":
    server = start()
    try:
        headers["authorization"] = "Bearer " + call("POST", "/login", LOGIN)["token"]
        call("POST", "/realms", {"name": "north"}, 201)
        activate_largest_tree()
        write_while_combining()
        server.kill()
        server.wait()
        with timed("restart"):
            server = start()
        read_largest_tree()
        preview_longest_chains()
        send_largest_file()
        if "--full-packs" in sys.argv:  # slow/full_packs.sh passes this.
            use_fullest_packs()
    finally:
        server.kill()
