#!/usr/bin/env python3
"""Prints a handover to a PDF, and reads the file's text. A scene can't, as it has no paper."""
import os
import re
import sys
from datetime import date, timedelta

sys.dont_write_bytecode = True
from support import chromium, server


def book(caterer, client, days_ahead, **sets):
    day = date.fromisoformat(caterer.call("storeroom/calendar")["today"]) + timedelta(days_ahead)
    items = [{"set_id": set_id, "quantity": quantity} for set_id, quantity in sets.items()]
    terms = {"pickup": str(day), "due": str(day + timedelta(1)), "items": items}
    return caterer.call("orders/book", order={"terms": terms, "client": client})


def printed_from(tab, address, button):
    tab.send("Page.navigate", url=server.URL + address)
    tab.click_until(button, "dialog[open] td")
    return tab.print()


def check(tab):
    meg = server.Person().sign_in("Meg")
    meg.call("sample/load")
    ann, bo = server.joined(meg, "Ann"), server.joined(meg, "Bo")
    wedding = book(ann, "Okafor wedding", 0, chafer=14, plates=2)
    book(bo, "Rotary lunch", 0, coffee=2)
    book(bo, "Mayor's gala", 2, punch=1)
    party = meg.call("booking_page/show", id=book(bo, "Harbor Bank party", 0, juice=1))
    meg.call("loans/hand_over", seen={"snapshot": party["snapshot"], "packing": party["packing"]})
    for cookie in meg.cookies:
        tab.send("Network.setCookie", name=cookie.name, value=cookie.value, url=server.URL, secure=cookie.secure)

    def check_it_is_anns_alone(pdf):
        expected = """
            Hand over: Okafor wedding
            Ann · 14 × Chafing dish, 2 × Plates for 25
            Part Booked Will get
            Frame 14 14   Water pan 14 14   Lid 14 14   Burner 28 28   Plate 50 50   Crate 2 2
        """
        assert chromium.pages_of(pdf) == ["".join(expected.split())], chromium.pages_of(pdf)
        assert chromium.title_of(pdf) == "Hand over: Okafor wedding", chromium.title_of(pdf)

    at_the_desk = ("/desk", "[aria-label='Hand over Okafor wedding']")
    check_it_is_anns_alone(printed_from(tab, *at_the_desk))
    for number in range(18):
        book(bo, f"Supper {number}", number % 6, glasses=1)
    check_it_is_anns_alone(printed_from(tab, *at_the_desk))
    check_it_is_anns_alone(printed_from(tab, f"/bookings/{wedding}", "main > header button.primary"))

    # The largest booking runs on over the pages, with none of its 800 parts lost and no page blank.
    def add_set(number):
        parts = [meg.call("stock/add", name=f"Piece {number}.{i}.", wash_days=1, owned=1) for i in range(20)]
        contents = [{"part_id": part_id, "count": 1} for part_id in parts]
        return meg.call("catalog/add", details={"name": f"Set {number}", "category": "Large", "contents": contents})

    book(ann, "Banquet", 0, **{add_set(number): 1 for number in range(40)})
    pages = chromium.pages_of(printed_from(tab, "/desk", "[aria-label='Hand over Banquet']"))
    listed = re.findall(r"Piece(\d+)\.(\d+)\.11", "".join(pages))
    assert listed == [(str(number), str(i)) for number in range(40) for i in range(20)]
    assert all("Piece" in page and "Supper" not in page for page in pages)


if not chromium.PROGRAM:
    with open(os.environ["SKIP_FILE"], "w") as reason:
        reason.write("it needs Chromium")
    sys.exit()

with server.running():
    tab = chromium.Tab()
    try:
        check(tab)
    finally:
        tab.close()
