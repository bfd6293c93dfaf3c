#!/usr/bin/env python3
"""Fills the built server to its quotas, and times each route at its worst. It does that twice, and
the second time half of the uploads are drafts.

Usage: slow/full_size.py PROGRAM
"""
import os, random, sys, time
from urllib.parse import quote

sys.path.append(os.path.join(os.path.dirname(__file__), "..", "test"))
from forum import *

LARGEST_FILE = 100_000_000
CHAIN = 25_000  # uploads in each of the two long outings


def long_name(i):
    """A Robin's name of 120 characters, which no other has, and in which many listed names begin."""
    return " ".join([f"Robin {i}", *random.Random(i).sample(KINDS, 20)])[:120]


def check_publishing(reader):
    """Publishes the most drafts at once, for a member whose other uploads are all unnamed drafts."""
    cy = join("cy")
    unnamed = fill(UPLOADS_EACH - 500, lambda i: upload(cy, 3 * i, 10, 10, species=None, is_draft=True))
    walk = fill(500, lambda i: upload(cy, 3 * i, 20, 20, is_draft=True))
    upload(cy, 0, status=403, is_draft=True)

    def publish(ids, status):
        call(cy, "POST", "/drafts/publication", {"uploads": ids}, status)

    timed("refuse to publish 500 drafts", lambda: publish(walk[1:] + unnamed[-1:], 409))
    timed("publish 500 drafts", lambda: publish(walk, 204))
    shown, cursor = [], ""
    while len(shown) < len(walk):
        page = call(reader, "GET", f"/uploads?limit=100&cursor={quote(cursor)}")
        shown, cursor = shown + [entry["id"] for entry in page["uploads"]], page["next"]
    assert shown == sorted(walk, reverse=True)
    timed("a member with 9,500 drafts leaves", lambda: call(cy, "DELETE", "/me", {"password": PASSWORD}, 204))


def check_swapping():
    """Swaps files for a member who has reached every quota. It takes 10 GB of disk."""
    di = join("di")
    ids = fill(UPLOADS_EACH, lambda i: upload(di, 3 * i, 30, 30))
    fill(MAX_REPORTS - UPLOADS_EACH, lambda i: call(di, "PATCH", f"/uploads/{ids[0]}", {"species": "Wren"}, 204))
    call(di, "PATCH", f"/uploads/{ids[0]}", {"species": "Wren"}, 403)
    upload(di, 0, status=403)

    def swap(i, size, status=204):
        call(di, "PUT", f"/uploads/{ids[i]}/file", bytes(size), status)

    def size_of(i):
        return call(di, "GET", f"/uploads/{ids[i]}")["file"]["size"]

    # These leave the member with exactly 10 GB.
    rest = LARGEST_FILE - (UPLOADS_EACH - 100) * len(b"photo")
    timed("swap in 99 of the largest file", lambda: [swap(i, LARGEST_FILE) for i in range(99)])
    swap(99, rest)
    swap(99, rest + 1, 403)
    assert size_of(99) == rest
    timed("swap the largest file at the quota", lambda: swap(0, LARGEST_FILE))

    # A smaller file makes room at once, even while the old one is being downloaded.
    connection = connect()
    connection.request("GET", f"/uploads/{ids[0]}/file", headers={"authorization": f"Bearer {di}"})
    download = connection.getresponse()
    timed("swap it for the smallest", lambda: swap(0, 1))
    swap(100, LARGEST_FILE)
    assert size_of(0) == 1 and download.read() == bytes(LARGEST_FILE)
    connection.close()


def check(server, has_drafts):
    boss = admin()
    members, bo = [join(f"member{i}") for i in range(10)], join("bo")

    def is_draft(i):
        return has_drafts and i % 4 in (1, 2)

    # Half of the uploads make two long outings, with a gap between them. The rest are scattered.
    def linked(i):
        hour = 2 * (i + (i >= CHAIN))
        return upload(members[i // UPLOADS_EACH], hour, species=long_name(i), is_draft=is_draft(i))

    def scattered(i):
        north, east = 50 + i % 89 / 11, -5 + i % 97 / 17
        member, name = members[5 + i // UPLOADS_EACH], long_name(2 * CHAIN + i)
        return upload(member, -10 - i, north, east, name, is_draft=is_draft(i))

    chain = timed("50,000 uploads in two outings", lambda: fill(2 * CHAIN, linked))
    timed("50,000 scattered uploads", lambda: fill(5 * UPLOADS_EACH, scattered))
    upload(members[0], 0, status=403)

    for name in ["Osprey"] + MANY_LISTED:
        list_species(boss, name)
    timed("reidentify", lambda: call(boss, "PATCH", f"/uploads/{chain[0]}", {"species": "Osprey"}, 204))
    assert precision(bo, chain[CHAIN - 1]) == "square" and precision(bo, chain[-1]) == "exact"
    timed("join the two outings", lambda: upload(bo, 2 * CHAIN))
    assert timed("show an upload in that outing", lambda: precision(bo, chain[-1])) == "square"

    near = "near_latitude=54&near_longitude=-2"
    far = "near_latitude=0&near_longitude=178"  # From here, no row of squares can be skipped.
    world = "south=-90&west=-180&north=90&east=180"

    def search():
        for query in ["limit=200", "south=0&west=0&north=1&east=1", near, far, f"{near}&{world}&species=Dodo"]:
            timed(f"search {query}", lambda: call(bo, "GET", f"/uploads?{query}"))
            if has_drafts:
                for who, token in [("a member", members[0]), ("a moderator", boss)]:
                    timed(f"  the same of drafts, as {who}", lambda: call(token, "GET", f"/drafts?{query}"))

    search()
    timed("list every upload's species", lambda: list_species(boss, "Robin"))
    search()

    call(boss, "DELETE", "/sensitive-species/Robin", status=204)
    call(boss, "PATCH", f"/uploads/{chain[0]}", {"species": "Robin"}, 204)
    timed("reassess that outing", lambda: call(boss, "POST", f"/uploads/{chain[0]}/outing/reassessment"))
    assert precision(bo, chain[-1]) == "exact"

    def leave():
        call(members[0], "DELETE", "/me", {"password": PASSWORD}, 204)
        for _ in range(600):
            time.sleep(0.1)
            if call(bo, "GET", f"/uploads?uploader={uploader}")["uploads"] == []:
                return
        raise AssertionError("a member's uploads outlasted them")

    uploader = call(bo, "GET", f"/uploads/{chain[0]}")["uploader"]
    timed("a member with 10,000 uploads leaves", leave)
    if has_drafts:
        assert call(boss, "GET", f"/drafts?uploader={uploader}")["uploads"] == []
        check_publishing(bo)
        check_swapping()
    with open(f"/proc/{server.process.pid}/status") as status:
        print(next(line for line in status if line.startswith("VmHWM")), end="")


for has_drafts in [False, True]:
    print("With half as drafts:" if has_drafts else "With no drafts:")
    with Server() as server:
        check(server, has_drafts)
