#!/usr/bin/env python3
"""Runs a volume of 2,000 full leaves through the built server, and then restarts it."""
import random
import re

from built_server import PASSWORD, Client, wait_for, with_server

LEAF_COUNT = 2000
LONGEST_PAGE = 20_000
LINE = "إن المتقدمين من أهل النظر قد أمعنوا البحث عن كيفية إحساس البصر\n"


def text_of(leaf, side):
    return (f"[{side} {leaf}]\n" + LINE * 400)[:LONGEST_PAGE]


def is_turned(leaf):
    return leaf % 5 != 0


def invite_scholar():
    curator.call("people/invite", name="Sara", email="sara@example.com", role="scholar")
    code = wait_for(lambda: re.search(r"/reset#([\w.-]+)", open("server.log").read()))[1]
    scholar.call("reset/set_password", code=code, password=PASSWORD)
    scholar.call("account/sign_in", email="sara@example.com", password=PASSWORD)
    return next(person["id"] for person in curator.call("people/list") if person["name"] == "Sara")


def fill_grant_and_shuffle():
    curator.call("account/sign_in", email="admin@example.com", password=PASSWORD)
    details = {"shelfmark": "MS 1", "title": "Optics", "description": ""}
    volume = curator.call("volumes/add", details=details, leaf_count=LEAF_COUNT)
    for leaf in range(1, LEAF_COUNT + 1):
        sides = {side: text_of(leaf, side) for side in ("front", "back")}
        change = {"was": {"front": "", "back": ""}, "now": sides}
        curator.call("leaves/transcribe", id=volume, leaf=leaf, change=change)

    granted = {"first": {"number": 3, "side": "back"}, "last": {"number": 1900, "side": "front"}}
    curator.call("granting/give", id=volume, serial=1, scholar_id=invite_scholar(), range=granted)
    slots = [{"turned" if is_turned(leaf) else "bound": leaf} for leaf in order]
    proposal = {"serial": 1, "leaf_count": LEAF_COUNT, "slots": slots}
    curator.call("binding/rearrange", id=volume, proposal=proposal, reason="Shuffled")
    assert [leaf["id"] for leaf in curator.call("leaves/outline", id=volume)["leaves"]] == order
    fronts = {leaf: f"[{'back' if is_turned(leaf) else 'front'} {leaf}]" for leaf in order}
    assert words_in(curator.call("binding/history", id=volume)) == fronts
    return volume


def words_in(reply):
    return {leaf: it["words"] for leaf, it in reply["openings"]}


def place(folio):
    return 2 * (folio["number"] - 1) + (folio["side"] == "back")


def check_reading(volume):
    sides = {False: ("front", "back"), True: ("back", "front")}
    pages = [(leaf, side) for leaf in order for side in sides[is_turned(leaf)]]
    granted = [page for page in pages if 3 < page[0] < 1900 or page in [(3, "back"), (1900, "front")]]
    desk = scholar.call("reading/open_volume", id=volume)
    ranges = desk["ranges"]
    shown = [page for it in ranges for page in pages[place(it["first"]) : place(it["last"]) + 1]]
    assert shown == granted
    # Going backward leaves each leaf with the first of its granted sides.
    assert words_in(desk) == {leaf: f"[{side} {leaf}]" for leaf, side in reversed(granted)}

    hits = scholar.call("reading/search", id=volume, words="احساس البصر")
    assert [(hit["page"]["leaf"], hit["page"]["side"]) for hit in hits] == granted
    assert scholar.call("reading/search", id=volume, words="[front 3] إن") == []
    opened = scholar.call("reading/open_page", id=volume, wanted={"leaf": 3, "side": "back"})
    assert opened["text"] == text_of(3, "back")


curator, scholar = Client(), Client()
order = random.Random(1).sample(range(1, LEAF_COUNT + 1), LEAF_COUNT)
volume_id = with_server(fill_grant_and_shuffle)
with_server(lambda: check_reading(volume_id))
