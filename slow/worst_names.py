#!/usr/bin/env python3
"""For each kind of name that's slow to match, one member makes every report that they can beside a
Robin. Another has to be shown it, list it and download it, each in under a second.

Usage: slow/worst_names.py PROGRAM
"""
import os, random, sys

sys.path.append(os.path.join(os.path.dirname(__file__), "..", "test"))
from forum import *

IN_MAY = 24 * 129
SYLLABLES = [chr(code) for code in range(0xAC00, 0xD7A4)]
BOLD_LETTERS = [chr(code) for code in range(0x1D400, 0x1D434)]

# These begin alike, as many birds' names do, and have many lengths.
KOREAN = ["흰" + "".join(random.Random(i).choices(SYLLABLES, k=2 + i % 7)) for i in range(40)]

# A name is drawn from the pieces of one kind.
KINDS_OF_NAME = {
    "any syllables": SYLLABLES,
    "letters that have to be folded": BOLD_LETTERS + list("æœþßﬃǆ"),
    "the openings of listed names": [name[:3] for name in MANY_LISTED],
    "the opening of many Korean ones": ["흰"],
    "nearly the whole of listed names": [name[:-1] for name in KOREAN],
    "listed names, out of season": ["매", "닭", "Kea"],
}


def check(pieces):
    boss, ann, bo, cy = admin(), join("ann"), join("bo"), join("cy")
    for name in MANY_LISTED + KOREAN + ["매", "닭", "Kea"]:
        list_species(boss, name, "01-01", "01-31")
    robin = upload(ann, IN_MAY)

    # Making a bird sensitive isn't counted, so each report that is counted can be followed by another.
    list_species(boss, "Q1Z")
    drafts = [upload(cy, IN_MAY, is_draft=True) for _ in range(16)]

    def report(i):
        for n in range(i, MAX_REPORTS - len(drafts), len(drafts)):
            drawn = "".join(random.Random(n).choices(pieces, k=114))
            for name in [f"{n:06}{drawn}", f"{n:06}Q1Z{drawn}"]:
                call(cy, "PATCH", f"/uploads/{drafts[i]}", {"species": name[:120]}, 204)

    def look(status):
        promptly("show", lambda: precision(bo, robin))
        promptly("list", lambda: call(bo, "GET", "/uploads"))
        assert promptly("download", lambda: send(bo, "GET", f"/uploads/{robin}/file"))[0] == status

    fill(len(drafts), report)
    look(403)
    call(boss, "DELETE", "/sensitive-species/Q1Z", status=204)
    look(200)


for kind, pieces in KINDS_OF_NAME.items():
    print(f"With {kind}:")
    with Server():
        check(pieces)
