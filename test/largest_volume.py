#!/usr/bin/env python3
"""Runs a volume of 2,000 full leaves through the built server, and then restarts it."""
import http.client
import json
import os
import random
import re
import subprocess
import time
import uuid

LEAF_COUNT = 2000
LONGEST_PAGE = 20_000
PORT = int(os.environ["PORT"])
PASSWORD = "a-long-test-password"
LINE = "إن المتقدمين من أهل النظر قد أمعنوا البحث عن كيفية إحساس البصر\n"


class Client:
    cookie = ""

    def call(self, name, /, **arguments):
        connection = http.client.HTTPConnection("127.0.0.1", PORT, timeout=60)
        headers = {
            "Content-Type": "application/json",
            "Origin": f"http://127.0.0.1:{PORT}",
            "Idempotency-Key": str(uuid.uuid4()),
            "Cookie": self.cookie,
        }
        began = time.monotonic()
        connection.request("POST", f"/_calls/{name}", json.dumps(arguments), headers)
        reply = connection.getresponse()
        body = reply.read()
        assert reply.status < 300, (name, reply.status, body[:300])
        if name != "leaves/transcribe":
            print(f"{name}: {time.monotonic() - began:.3f} s, {len(body)} bytes")
        self.cookie = (reply.getheader("Set-Cookie") or self.cookie).split(";")[0]
        return json.loads(body or "null")


def wait_for(find):
    for _ in range(600):
        if found := find():
            return found
        time.sleep(0.1)
    raise TimeoutError(open("server.log").read()[-2000:])


def is_up():
    try:
        connection = http.client.HTTPConnection("127.0.0.1", PORT, timeout=5)
        connection.request("GET", "/healthz")
        return connection.getresponse().status == 200
    except OSError:
        return False


def with_server(work):
    settings = dict(os.environ, ADMIN_EMAIL="admin@example.com", ADMIN_PASSWORD=PASSWORD, SMTP="log")
    with open("server.log", "a") as log:
        server = subprocess.Popen([os.environ["PROGRAM"]], env=settings, stdout=log, stderr=log)
    try:
        wait_for(is_up)
        return work()
    finally:
        server.kill()
        server.wait()


def text_of(leaf, side):
    return (f"[{side} {leaf}]\n" + LINE * 400)[:LONGEST_PAGE]


def invite_scholar():
    curator.call("people/invite", name="Sara", email="sara@example.com", role="scholar")
    code = wait_for(lambda: re.search(r"/reset#([\w.-]+)", open("server.log").read()))[1]
    scholar.call("reset/set_password", code=code, password=PASSWORD)
    scholar.call("account/sign_in", email="sara@example.com", password=PASSWORD)
    return next(person["id"] for person in curator.call("people/list") if person["name"] == "Sara")


def fill_grant_and_shuffle():
    curator.call("account/sign_in", email="admin@example.com", password=PASSWORD)
    details = {"shelfmark": "MS 1", "title": "Optics", "description": ""}
    volume = curator.call("volumes/add", details=details, leaf_count=LEAF_COUNT)
    for leaf in range(1, LEAF_COUNT + 1):
        sides = {side: text_of(leaf, side) for side in ("front", "back")}
        change = {"was": {"front": "", "back": ""}, "now": sides}
        curator.call("leaves/transcribe", id=volume, leaf=leaf, change=change)

    granted = {"first": {"number": 3, "side": "back"}, "last": {"number": 1900, "side": "front"}}
    curator.call("granting/give", id=volume, serial=1, scholar_id=invite_scholar(), range=granted)
    proposal = {"serial": 1, "leaf_count": LEAF_COUNT, "slots": [{"bound": leaf} for leaf in order]}
    curator.call("binding/rearrange", id=volume, proposal=proposal, reason="Shuffled")
    assert [leaf["id"] for leaf in curator.call("leaves/outline", id=volume)["leaves"]] == order
    return volume


def place(folio):
    return 2 * (folio["number"] - 1) + (folio["side"] == "back")


def check_reading(volume):
    pages = [(leaf, side) for leaf in order for side in ("front", "back")]
    granted = [page for page in pages if 3 < page[0] < 1900 or page in [(3, "back"), (1900, "front")]]
    ranges = scholar.call("reading/open_volume", id=volume)["ranges"]
    shown = [page for it in ranges for page in pages[place(it["first"]) : place(it["last"]) + 1]]
    assert shown == granted

    hits = scholar.call("reading/search", id=volume, words="احساس البصر")
    assert [(hit["page"]["leaf"], hit["page"]["side"]) for hit in hits] == granted
    assert scholar.call("reading/search", id=volume, words="[front 3]") == []
    opened = scholar.call("reading/open_page", id=volume, wanted={"leaf": 3, "side": "back"})
    assert opened["text"] == text_of(3, "back")


curator, scholar = Client(), Client()
order = random.Random(1).sample(range(1, LEAF_COUNT + 1), LEAF_COUNT)
volume_id = with_server(fill_grant_and_shuffle)
with_server(lambda: check_reading(volume_id))
