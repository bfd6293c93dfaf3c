#!/usr/bin/env python3
"""Two members each make all the reports that their quota counts beside a Robin, with the longest names."""
from forum import *

IN_MAY = 24 * 129


def flood(member, north, letter):
    draft = upload(member, IN_MAY, north, is_draft=True)

    def rename(i):
        return send(member, "PATCH", f"/uploads/{draft}", {"species": f"{i:06}{letter * 114}"})[0]

    return set(fill(MAX_REPORTS - 1, rename))


with Server():
    boss, ann, bo = admin(), join("ann"), join("bo")
    list_species(boss, "Hen Harrier", "04-01", "07-31")
    robins = [upload(ann, IN_MAY, north) for north in [50.1234, 48.1234]]
    assert flood(join("cy"), 50.1234, "닭") == {204}
    refusals = flood(join("di"), 48.1234, "ﷺ")

    for _ in range(3):
        for id in robins:
            assert promptly("download", lambda: send(bo, "GET", f"/uploads/{id}/file")) == (200, b"photo")
            assert promptly("show", lambda: precision(bo, id)) == "exact"
        listed = promptly("list", lambda: call(bo, "GET", "/uploads"))["uploads"]
        assert [entry["id"] for entry in listed] == robins[::-1]
    assert refusals == {400}

    list_species(boss, "Robin", "05-01", "05-31")
    for id in robins:
        refusal = promptly("refuse", lambda: call(bo, "GET", f"/uploads/{id}/file", status=403))
        assert refusal["error"] == "unconfirmed"
    call(boss, "DELETE", "/sensitive-species/Robin", status=204)
    assert [precision(bo, id) for id in robins] == ["exact", "exact"]
