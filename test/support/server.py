"""Starts the built server, and calls it as the page would."""
import contextlib
import http.cookiejar
import json
import os
import re
import subprocess
import time
import urllib.error
import urllib.request
import uuid

URL = os.environ["URL"].rstrip("/")
PASSWORD = "a-long-enough-password"
LOG = "server.log"


class Refusal(Exception):
    """The server answered a call with an error."""


class Person:
    """Keeps one person's cookies, which outlast a restart of the server."""

    def __init__(self):
        self.cookies = http.cookiejar.CookieJar()
        self.opener = urllib.request.build_opener(
            urllib.request.ProxyHandler({}), urllib.request.HTTPCookieProcessor(self.cookies)
        )

    def call(self, route, **arguments):
        headers = {"Content-Type": "application/json", "Origin": URL, "Idempotency-Key": str(uuid.uuid4())}
        request = urllib.request.Request(f"{URL}/_calls/{route}", json.dumps(arguments).encode(), headers)
        try:
            with self.opener.open(request) as reply:
                return json.loads(reply.read() or "null")
        except urllib.error.HTTPError as error:
            raise Refusal(f"{route}: {error.code} {error.read().decode()}") from None

    def sign_in(self, name):
        self.call("account/sign_in", email=address_of(name), password=PASSWORD)
        return self


def address_of(name):
    return f"{name.lower()}@example.com"


def eventually(find, complaint):
    for _ in range(300):
        try:
            return find()
        except (OSError, IndexError):
            time.sleep(0.1)
    raise SystemExit(complaint)


@contextlib.contextmanager
def running():
    """Meg is the manager, and mail is printed to the log. The server is killed at the end."""
    settings = {"ADMIN_EMAIL": address_of("Meg"), "ADMIN_PASSWORD": PASSWORD, "SMTP": "log"}
    with open(LOG, "w") as log:
        server = subprocess.Popen([os.environ["PROGRAM"]], env=os.environ | settings, stdout=log, stderr=log)
    try:
        eventually(lambda: Person().opener.open(f"{URL}/healthz").close(), "the server didn't start")
        yield
    finally:
        server.kill()
        server.wait()


def joined(manager, name):
    """A caterer who has accepted the manager's invitation, and signed in."""

    def codes():
        with open(LOG) as log:
            return re.findall(r"/reset#([\w-]+)", log.read())

    earlier = len(codes())
    manager.call("people/invite", name=name, email=address_of(name), role="caterer")
    code = eventually(lambda: codes()[earlier], "the server sent no invitation")
    Person().call("reset/set_password", code=code, password=PASSWORD)
    return Person().sign_in(name)
