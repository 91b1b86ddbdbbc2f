"""Starts the built server and calls it, for the scripts in this folder."""
import http.client
import json
import os
import subprocess
import time
import uuid

PORT = int(os.environ["PORT"])
PASSWORD = "a-long-test-password"


class Refused(Exception):
    """The server turned a call down, with a status of 400 to 499."""


class Client:
    cookie = ""

    def call(self, name, /, **arguments):
        connection = http.client.HTTPConnection("127.0.0.1", PORT, timeout=60)
        headers = {
            "Content-Type": "application/json",
            "Origin": f"http://127.0.0.1:{PORT}",
            "Idempotency-Key": str(uuid.uuid4()),
            "Cookie": self.cookie,
        }
        began = time.monotonic()
        connection.request("POST", f"/_calls/{name}", json.dumps(arguments), headers)
        reply = connection.getresponse()
        body = reply.read()
        if 400 <= reply.status < 500:
            raise Refused(f"{name}: {reply.status} {body.decode()}")
        assert reply.status < 300, (name, reply.status, body[:300])
        if name != "leaves/transcribe":
            print(f"{name}: {time.monotonic() - began:.3f} s, {len(body)} bytes")
        self.cookie = (reply.getheader("Set-Cookie") or self.cookie).split(";")[0]
        return json.loads(body or "null")


def wait_for(find):
    for _ in range(600):
        if found := find():
            return found
        time.sleep(0.1)
    raise TimeoutError(open("server.log").read()[-2000:])


def is_up():
    try:
        connection = http.client.HTTPConnection("127.0.0.1", PORT, timeout=5)
        connection.request("GET", "/healthz")
        return connection.getresponse().status == 200
    except OSError:
        return False


def with_server(work):
    settings = dict(os.environ, ADMIN_EMAIL="admin@example.com", ADMIN_PASSWORD=PASSWORD, SMTP="log")
    with open("server.log", "a") as log:
        server = subprocess.Popen([os.environ["PROGRAM"]], env=settings, stdout=log, stderr=log)
    try:
        wait_for(is_up)
        return work()
    finally:
        server.kill()
        server.wait()
