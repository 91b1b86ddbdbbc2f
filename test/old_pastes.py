#!/usr/bin/env python3
"""Opens data that was saved while unseen characters still counted, and restarts.

The last such build wrote before_unseen.tar.gz. Optics has three leaves: 1r is "On light", 2r is
just a right-to-left mark, and leaf 3 is blank.
"""
import pathlib
import subprocess

from built_server import PASSWORD, Client, with_server


def volume(title):
    return next(it for it in curator.call("volumes/list") if it["details"]["title"] == title)


def check_blank_leaf():
    curator.call("account/sign_in", email="admin@example.com", password=PASSWORD)
    optics = volume("Optics")
    assert optics["transcribed_count"] == 1
    assert curator.call("leaves/open", id=optics["id"], leaf=2)["sides"]["front"] == "\u200f"
    second = curator.call("leaves/outline", id=optics["id"])["leaves"][1]
    assert second["front"]["words"] == "" and not second["is_in_use"]
    proposal = {"serial": 1, "leaf_count": 3, "slots": [{"bound": 1}, {"bound": 3}]}
    curator.call("binding/rearrange", id=optics["id"], proposal=proposal, reason="It was blank")


def check_again():
    assert (volume("Optics")["transcribed_count"], volume("Optics")["leaf_count"]) == (1, 2)


curator = Client()
subprocess.run(["tar", "-xzf", pathlib.Path(__file__).with_name("before_unseen.tar.gz")], check=True)
with_server(check_blank_leaf)
with_server(check_again)
