#!/usr/bin/env python3
"""Prints a handover to a PDF, and reads the file's text. A scene can't, as it has no paper."""
import http.cookiejar
import json
import os
import re
import subprocess
import sys
import time
import urllib.request
import uuid
from datetime import date, timedelta

sys.dont_write_bytecode = True
from support import chromium

URL = os.environ["URL"].rstrip("/")
PASSWORD = "a-long-enough-password"


class Person:
    def __init__(self):
        self.cookies = http.cookiejar.CookieJar()
        self.opener = urllib.request.build_opener(
            urllib.request.ProxyHandler({}), urllib.request.HTTPCookieProcessor(self.cookies)
        )

    def call(self, route, **arguments):
        headers = {"Content-Type": "application/json", "Origin": URL, "Idempotency-Key": str(uuid.uuid4())}
        request = urllib.request.Request(f"{URL}/_calls/{route}", json.dumps(arguments).encode(), headers)
        with self.opener.open(request) as reply:
            return json.loads(reply.read() or "null")

    def book(self, client, days_ahead, **sets):
        day = date.fromisoformat(self.call("storeroom/calendar")["today"]) + timedelta(days_ahead)
        items = [{"set_id": set_id, "quantity": quantity} for set_id, quantity in sets.items()]
        terms = {"pickup": str(day), "due": str(day + timedelta(1)), "items": items}
        return self.call("orders/book", order={"terms": terms, "client": client})


def eventually(find):
    for _ in range(300):
        try:
            return find()
        except (OSError, IndexError):
            time.sleep(0.1)
    raise SystemExit("the server didn't start, or sent no invitation")


def signed_in(name):
    person = Person()
    eventually(lambda: person.call("account/sign_in", email=f"{name}@example.com", password=PASSWORD))
    return person


def invited(manager, name):
    def codes():
        with open("server.log") as log:
            return re.findall(r"/reset#([\w-]+)", log.read())

    earlier = len(codes())
    manager.call("people/invite", name=name, email=f"{name.lower()}@example.com", role="caterer")
    Person().call("reset/set_password", code=eventually(lambda: codes()[earlier]), password=PASSWORD)
    return signed_in(name.lower())


def printed_from(tab, address, button):
    tab.send("Page.navigate", url=URL + address)
    tab.click_until(button, "dialog[open] td")
    return tab.print()


def check(tab):
    meg = signed_in("meg")
    meg.call("sample/load")
    ann, bo = invited(meg, "Ann"), invited(meg, "Bo")
    wedding = ann.book("Okafor wedding", 0, chafer=14, plates=2)
    bo.book("Rotary lunch", 0, coffee=2)
    bo.book("Mayor's gala", 2, punch=1)
    party = meg.call("booking_page/show", id=bo.book("Harbor Bank party", 0, juice=1))
    meg.call("loans/hand_over", seen={"snapshot": party["snapshot"], "packing": party["packing"]})
    for cookie in meg.cookies:
        tab.send("Network.setCookie", name=cookie.name, value=cookie.value, url=URL, secure=cookie.secure)

    def check_it_is_anns_alone(pdf):
        expected = """
            Hand over: Okafor wedding
            Ann · 14 × Chafing dish, 2 × Plates for 25
            Part Booked Will get
            Frame 14 14   Water pan 14 14   Lid 14 14   Burner 28 28   Plate 50 50   Crate 2 2
        """
        assert chromium.pages_of(pdf) == ["".join(expected.split())], chromium.pages_of(pdf)
        assert chromium.title_of(pdf) == "Hand over: Okafor wedding", chromium.title_of(pdf)

    at_the_desk = ("/desk", "[aria-label='Hand over Okafor wedding']")
    check_it_is_anns_alone(printed_from(tab, *at_the_desk))
    for number in range(18):
        bo.book(f"Supper {number}", number % 6, glasses=1)
    check_it_is_anns_alone(printed_from(tab, *at_the_desk))
    check_it_is_anns_alone(printed_from(tab, f"/bookings/{wedding}", "main > header button.primary"))

    # The largest booking runs on over the pages, with none of its 800 parts lost and no page blank.
    def add_set(number):
        parts = [meg.call("stock/add", name=f"Piece {number}.{i}.", wash_days=1, owned=1) for i in range(20)]
        contents = [{"part_id": part_id, "count": 1} for part_id in parts]
        return meg.call("catalog/add", details={"name": f"Set {number}", "category": "Large", "contents": contents})

    ann.book("Banquet", 0, **{add_set(number): 1 for number in range(40)})
    pages = chromium.pages_of(printed_from(tab, "/desk", "[aria-label='Hand over Banquet']"))
    listed = re.findall(r"Piece(\d+)\.(\d+)\.11", "".join(pages))
    assert listed == [(str(number), str(i)) for number in range(40) for i in range(20)]
    assert all("Piece" in page and "Supper" not in page for page in pages)


if not chromium.PROGRAM:
    with open(os.environ["SKIP_FILE"], "w") as reason:
        reason.write("it needs Chromium")
    sys.exit()

settings = {"ADMIN_EMAIL": "meg@example.com", "ADMIN_PASSWORD": PASSWORD, "SMTP": "log"}
with open("server.log", "w") as log:
    server = subprocess.Popen([os.environ["PROGRAM"]], env=os.environ | settings, stdout=log, stderr=log)
try:
    tab = chromium.Tab()
    try:
        check(tab)
    finally:
        tab.close()
finally:
    server.kill()
    server.wait()
