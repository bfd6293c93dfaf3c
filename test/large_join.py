#!/usr/bin/env python3
"""A Hen Harrier joins two outings of 50,000 Robins, which are four hours apart."""
from forum import *

EACH = 50_000
FIRST_HOUR = -87_672  # 2000-01-01, so the gap is at 2011-05-29T16:00:00Z.

with Server() as server:
    ann, bo, members = join("ann"), join("bo"), [join(f"member{i}") for i in range(10)]
    list_species(admin(), "Hen Harrier", "04-01", "07-31")
    robins = fill(2 * EACH, lambda i: upload(members[i // UPLOADS_EACH], FIRST_HOUR + 2 * (i + (i >= EACH))))
    ends = [robins[0], robins[-1]]
    assert [precision(ann, id) for id in ends] == ["exact", "exact"]

    timed("join them", lambda: upload(bo, FIRST_HOUR + 2 * EACH, species="Hen Harrier"))
    assert [precision(ann, id) for id in ends] == ["square", "square"]
    server.kill()
    server.start()
    assert [precision(ann, id) for id in ends] == ["square", "square"]
