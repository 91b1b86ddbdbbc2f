#!/usr/bin/env python3
"""Opens data that was saved while unseen characters still counted, mends it, and restarts.

The last such build wrote before_unseen.tar.gz. Optics has three leaves: 1r is "On light", 2r is
just a right-to-left mark, and leaf 3 is blank. Its shelfmark is "MS 1", and so is Algebra's, with a
no-break space. Herbal and Psalter are "MS 2", the second with a right-to-left mark.
"""
import pathlib
import subprocess

from built_server import PASSWORD, Client, Refused, with_server


def volume(title):
    return next(it for it in curator.call("volumes/list") if it["details"]["title"] == title)


def check_blank_leaf():
    curator.call("account/sign_in", email="admin@example.com", password=PASSWORD)
    optics = volume("Optics")
    assert optics["transcribed_count"] == 1
    assert curator.call("leaves/open", id=optics["id"], leaf=2)["sides"]["front"] == "\u200f"
    second = curator.call("leaves/outline", id=optics["id"])["leaves"][1]
    assert second["front"]["words"] == "" and not second["is_in_use"]
    proposal = {"serial": 1, "leaf_count": 3, "slots": [{"bound": 1}, {"bound": 3}]}
    curator.call("binding/rearrange", id=optics["id"], proposal=proposal, reason="It was blank")


def describe(title, **changes):
    was = volume(title)
    change = {"was": was["details"], "now": was["details"] | changes}
    curator.call("volumes/describe", id=was["id"], change=change)


def is_refused(title, shelfmark):
    try:
        describe(title, shelfmark=shelfmark)
    except Refused as refusal:
        assert "already has that shelfmark" in str(refusal), refusal
        return True
    return False


def check_pairs():
    for title in ("Optics", "Algebra"):
        describe(title, description="The rest can be edited while the pair stands.")
        curator.call("leaves/append", id=volume(title)["id"])
        assert is_refused(title, "MS  1") and is_refused(title, "MS  2")

    # The older of one pair, and the newer of the other.
    describe("Optics", shelfmark="MS 3")
    describe("Psalter", shelfmark="MS 4")
    assert is_refused("Optics", "MS 1") and not is_refused("Algebra", "MS 1")


def check_again():
    shelfmarks = [volume(it)["details"]["shelfmark"] for it in ("Algebra", "Herbal", "Optics", "Psalter")]
    assert shelfmarks == ["MS 1", "MS 2", "MS 3", "MS 4"]
    assert (volume("Optics")["transcribed_count"], volume("Optics")["leaf_count"]) == (1, 3)


curator = Client()
subprocess.run(["tar", "-xzf", pathlib.Path(__file__).with_name("before_unseen.tar.gz")], check=True)
with_server(check_blank_leaf)
with_server(check_pairs)
with_server(check_again)
