#!/usr/bin/env python3
"""Activates the largest stacks while others use the server. Run it in an empty folder, with the
built server's path in PROGRAM and a free port in PORT."""
import itertools
import multiprocessing
import sys
import time
from concurrent.futures import ProcessPoolExecutor, ThreadPoolExecutor
from contextlib import contextmanager
from pathlib import Path

sys.path.append(str(Path(__file__).parent.parent / "test"))
from largest import LOGIN, MAX_ENTRIES, call, connect, file_path, folder, headers, start, timed

UPLOAD = ("PUT", "/packs/draft/files/sky", b"blue")
MARK = ("PUT", "/packs/draft/markers/sea", {"kind": "remove"})
HAND_OVER = ("PUT", "/packs/draft/owner", {"owner": "lea"})
# Its bodies take turns, since activating the active stack again would save nothing.
RESTACK = ("PUT", "/realms/south/stack", {"packs": ["draft"]}, {"packs": ["draft", "bare"]})
DOWNLOAD = ("GET", "/realms/south/files/sky")
LIST = ("GET", "/realms/south/tree")

forks = multiprocessing.get_context("fork")
is_over = forks.Event()


def repeat(request, patience):
    method, path, *bodies = request
    connection, deadline, turns = connect(), time.time() + 600, itertools.cycle(bodies or [None])
    while not is_over.is_set() and time.time() < deadline:
        began = time.time()
        call(method, path, next(turns), connection=connection)
        waited = time.time() - began
        assert waited < patience, f"{path} waited {waited:.1f} s, and may wait {patience:.1f}"


@contextmanager
def meanwhile(requests, patience=30):
    """Sends each request over and over, from a process of its own. All have to succeed."""
    is_over.clear()
    with ProcessPoolExecutor(len(requests), forks) as pool:
        running = [pool.submit(repeat, request, patience) for request in requests]
        try:
            yield
        finally:
            is_over.set()
        for sender in running:
            sender.result()


def activate(packs, status=200):
    call("PUT", "/realms/north/stack", {"packs": packs}, status)


def set_up_south():
    call("POST", "/realms", {"name": "south"}, 201)
    for pack in ["draft", "bare"]:
        call("POST", "/packs", {"name": pack}, 201)
    call(*UPLOAD, 201)
    call(*MARK, 201)
    call("PUT", "/realms/south/stack", {"packs": ["draft"]})


def add_largest_tree(pack, first_folder):
    call("POST", "/packs", {"name": pack}, 201)
    for n in range(400):
        call("PUT", f"/packs/{pack}/files/{folder(first_folder)}/{file_path(n)}", b"x", 201)
    for n in range(first_folder + 1, first_folder + 500):
        alias = {"kind": "alias", "target": folder(first_folder)}
        call("PUT", f"/packs/{pack}/markers/{folder(n)}", alias, 201)


def requests_outlast_activations():
    """The store rewrites its log after a few of these, and has other writers help with that."""
    add_largest_tree("summer", 0)
    add_largest_tree("winter", 500)
    for write in [UPLOAD, MARK, HAND_OVER, RESTACK]:
        with timed(write[1]), meanwhile([write] * 4 + [DOWNLOAD, LIST]):
            for pack in ["summer", "winter"] * 5:
                activate([pack])


def add_full_pack(number):
    """Its paths share no folder, which makes a stack the slowest to combine."""
    pack, target = f"{number:064}", f"{folder(0)}/{file_path(0)}"
    alias = {"kind": "alias", "target": target}

    def fill(worker):
        connection = connect()
        for n in range(worker, MAX_ENTRIES - 1, 16):
            path = f"{number}{n:029}/{file_path(0)}"
            call("PUT", f"/packs/{pack}/markers/{path}", alias, 201, connection)

    call("POST", "/packs", {"name": pack}, 201)
    call("PUT", f"/packs/{pack}/files/{target}", b"blue", 201)
    with ThreadPoolExecutor(16) as pool:
        list(pool.map(fill, range(16)))
    return pack


def activations_outlast_requests(packs):
    """The store drops a change that keeps other writers waiting for 10 s."""
    with meanwhile([UPLOAD, MARK] * 4 + [DOWNLOAD, LIST] * 3):
        for stack in [packs[:2], packs[2:]] * 2:
            with timed("activate two"):
                activate(stack)


def nobody_waits_for_combining(packs):
    """A preview shows how long that takes on this machine. Neither stack has a file to change."""
    call("POST", "/packs", {"name": "cut"}, 201)
    call("PUT", f"/packs/cut/markers/{folder(0)}", {"kind": "remove"}, 201)
    activate(packs[:2])
    for stack, status in [(packs[:2], 200), ([packs[0], "cut"], 422)]:
        began = time.time()
        call("POST", "/realms/north/preview", {"packs": stack}, status)
        with meanwhile([MARK], patience=(time.time() - began) * 2 / 3):
            activate(stack, status)


if __name__ == "__main__":
    server = start()
    try:
        headers["authorization"] = "Bearer " + call("POST", "/login", LOGIN)["token"]
        call("POST", "/realms", {"name": "north"}, 201)
        set_up_south()
        requests_outlast_activations()
        with timed("fill four packs"), ProcessPoolExecutor(4, forks) as fillers:
            full_packs = list(fillers.map(add_full_pack, range(4)))
        nobody_waits_for_combining(full_packs)
        activations_outlast_requests(full_packs)
    finally:
        server.kill()
