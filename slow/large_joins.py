#!/usr/bin/env python3
"""Joins outings of 100,000 uploads in all, in each way that an upload can, while others write.

Usage: slow/large_joins.py PROGRAM
"""
import os, shutil, sys

sys.path.append(os.path.join(os.path.dirname(__file__), "..", "test"))
from forum import *

TOTAL = 100_000

# An outing begins two hours from the joining upload, in a square that many rows and columns from
# it, and runs back or on in time. Eight is the most that one upload can join.
SHAPES = {
    "two": [(0, 0, -1), (0, 0, 1)],
    "eight": [(row, column, way) for row in (-1, 1) for column in (-1, 1) for way in (-1, 1)],
}

JOINERS = {
    "an upload": {"species": "Osprey"},
    "a draft": {"species": "Osprey", "is_draft": True},
    "an unnamed draft": {"species": None, "is_draft": True},
}


def check(server, shape, saved):
    boss, ann, bo, members = admin(), join("ann"), join("bo"), [join(f"member{i}") for i in range(10)]
    list_species(boss, "Osprey")

    def robin(i):
        row, column, way = shape[i % len(shape)]
        hour = 2 * way * (1 + i // len(shape))
        return upload(members[i // UPLOADS_EACH], hour, 54.15 + row / 10, -2.55 + column / 10)

    ends = fill(TOTAL, robin)[-len(shape) :]
    server.kill()
    shutil.copytree(server.folder.name, saved, dirs_exist_ok=True)
    for label, joiner in JOINERS.items():
        server.start()
        assert {precision(ann, id) for id in ends} == {"exact"}

        def write(i):
            return upload(ann, 3 * i, 10, 10) if i != 50 else timed(label, lambda: upload(bo, 0, **joiner))

        joining = fill(200, write)[50]
        if joiner["species"] is None:
            call(bo, "PATCH", f"/uploads/{joining}", {"species": "Osprey"}, 204)
        for id in ends:
            assert precision(ann, id) == "square"
            call(ann, "GET", f"/uploads/{id}/file", status=403)

        server.kill()
        shutil.rmtree(server.folder.name)
        shutil.copytree(saved, server.folder.name)


for name, shape in SHAPES.items():
    print(f"Joining {name} outings:")
    with Server() as server, tempfile.TemporaryDirectory() as saved:
        check(server, shape, saved)
