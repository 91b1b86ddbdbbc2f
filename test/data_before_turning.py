#!/usr/bin/env python3
"""Opens data that was saved before leaves could be turned, turns one, and restarts.

The last such build wrote before_turning.tar.gz. It has two volumes whose pages read A1, A2, B1 and
so on to J2, and Sara was granted 3v-9r of each. MS 2 then got a stray after leaf 5.
"""
import pathlib
import subprocess

from built_server import PASSWORD, Client, with_server

HER_TEXTS = "C2 D1 D2 E1 E2 F1 F2 G1 G2 H1 H2 I1".split()


def label(ranges):
    def folio(it):
        return f"{it['number']}{'r' if it['side'] == 'front' else 'v'}"

    return ", ".join(f"{folio(it['first'])}-{folio(it['last'])}" for it in ranges)


def check_volume(shelfmark, ranges, turned_in_each_numbering):
    volume = ids[shelfmark]
    desk = scholar.call("reading/open_volume", id=volume)
    assert label(desk["ranges"]) == ranges
    assert [(label([it["granted_as"]]), it["serial"]) for it in desk["grants"]] == [("3v-9r", 1)]
    numberings = desk["past_numberings"] + [desk["numbering"]]
    assert [it["turned"] for it in numberings] == turned_in_each_numbering

    # These are what her old links name.
    pages = [{"leaf": leaf, "side": side} for leaf in range(1, 12) for side in ("front", "back")]
    opened = [scholar.call("reading/open_page", id=volume, wanted=page) for page in pages]
    assert [it and it["text"] for it in opened] == [None] * 5 + HER_TEXTS + [None] * 5
    assert scholar.call("reading/search", id=volume, words="C1") == []


def check_and_turn():
    curator.call("account/sign_in", email="admin@example.com", password=PASSWORD)
    scholar.call("account/sign_in", email="sara@example.com", password=PASSWORD)
    ids.update((it["details"]["shelfmark"], it["id"]) for it in curator.call("volumes/list"))
    check_volume("MS 1", "3v-9r", [[]])
    check_volume("MS 2", "3v-5v, 7r-10r", [[], []])

    slots = [{"turned" if leaf == 3 else "bound": leaf} for leaf in range(1, 11)]
    proposal = {"serial": 1, "leaf_count": 10, "slots": slots}
    curator.call("binding/rearrange", id=ids["MS 1"], proposal=proposal, reason="Back to front")
    check_turned()


def check_turned():
    check_volume("MS 1", "3r-3r, 4r-9r", [[], [3]])
    check_volume("MS 2", "3v-5v, 7r-10r", [[], []])
    third = curator.call("leaves/outline", id=ids["MS 1"])["leaves"][2]
    assert (third["front"]["words"], third["back"]["words"]) == ("C2", "C1")


curator, scholar, ids = Client(), Client(), {}
subprocess.run(["tar", "-xzf", pathlib.Path(__file__).with_name("before_turning.tar.gz")], check=True)
with_server(check_and_turn)
with_server(check_turned)
