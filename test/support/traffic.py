"""Small requests that keep a server busy, on the pack "draft" and the realm "south"."""
import itertools
import multiprocessing
import time
from concurrent.futures import ProcessPoolExecutor
from contextlib import contextmanager

from support.server import connect

UPLOAD = ("PUT", "/packs/draft/files/sky", b"blue")
MARK = ("PUT", "/packs/draft/markers/sea", {"kind": "remove"})
HAND_OVER = ("PUT", "/packs/draft/owner", {"owner": "lea"})
# Its bodies take turns, since activating the active stack again would save nothing.
RESTACK = ("PUT", "/realms/south/stack", {"packs": ["draft"]}, {"packs": ["draft", "bare"]})
DOWNLOAD = ("GET", "/realms/south/files/sky")
LIST = ("GET", "/realms/south/tree")

forks = multiprocessing.get_context("fork")
is_over = forks.Event()


def set_up_south(lead):
    lead.call("POST", "/realms", {"name": "south"}, 201)
    for pack in ["draft", "bare"]:
        lead.call("POST", "/packs", {"name": pack}, 201)
    lead.call(*UPLOAD, 201)
    lead.call(*MARK, 201)
    lead.call("PUT", "/realms/south/stack", {"packs": ["draft"]})


def repeat(lead, request, patience):
    method, path, *bodies = request
    connection, deadline, turns = connect(), time.time() + 600, itertools.cycle(bodies or [None])
    while not is_over.is_set() and time.time() < deadline:
        began = time.time()
        lead.call(method, path, next(turns), connection=connection)
        waited = time.time() - began
        assert waited < patience, f"{path} waited {waited:.1f} s, and may wait {patience:.1f}"


@contextmanager
def meanwhile(lead, requests, patience=30):
    """Sends each request over and over, from a process of its own. All have to succeed."""
    is_over.clear()
    with ProcessPoolExecutor(len(requests), forks) as pool:
        running = [pool.submit(repeat, lead, request, patience) for request in requests]
        try:
            yield
        finally:
            is_over.set()
        for sender in running:
            sender.result()
