#!/usr/bin/env python3
"""Fills the built server with two years of bookings, makes the largest one allowed,
restarts it, refuses its twin, undoes cancellations, runs it short, and counts the largest back in parts."""
import datetime
import sys
import time

sys.dont_write_bytecode = True
from support import server

meg = server.Person()
call = meg.call


def timed(route, **arguments):
    began = time.monotonic()
    result = call(route, **arguments)
    print(f"{route}: {(time.monotonic() - began) * 1000:.0f} ms")
    return result


def order(set_ids, days_ahead, length):
    pickup = datetime.date.today() + datetime.timedelta(days_ahead)
    items = [{"set_id": set_id, "quantity": 1} for set_id in set_ids]
    terms = {"pickup": str(pickup), "due": str(pickup + datetime.timedelta(length)), "items": items}
    return {"terms": terms, "client": f"Client {days_ahead}"}


def add_largest_set(number):
    parts = [call("stock/add", name=f"Part {number}.{i}", wash_days=14, owned=999) for i in range(20)]
    contents = [{"part_id": part_id, "count": 999} for part_id in parts]
    return call("catalog/add", details={"name": f"Set {number}", "category": "Large", "contents": contents})


def fill():
    meg.sign_in("Meg")
    call("sample/load")
    usual = ["chafer", "coffee", "plates", "guest_linen"]
    for number in range(999):
        call("orders/book", order=order(usual, 2 + number % 700, 1))
    timed("orders/book", order=order(usual, 2, 1))
    timed("grid/show")
    timed("bookings/current")
    timed("orders/book", order=order([add_largest_set(number) for number in range(40)], 2, 30))


def check():
    bookings = timed("bookings/current")
    assert len(bookings) == 1001 and not any(booking["short"] for booking in bookings)
    large = [row for row in timed("grid/show")["rows"] if row["category"] == "Large"]
    assert [row["cells"][5]["sets"] for row in large] == [0] * 40


def refuse_the_largest():
    """None of its 800 parts is free, so they all tie."""
    page = call("booking_page/show", id=call("bookings/current")[-1]["id"])
    assert len(timed("quotes/quote", typed=page["order"]["terms"])["problems"]) == 800
    try:
        call("orders/book", order=page["order"])
    except server.Refusal as refusal:
        assert "Part 0.0 runs out" in str(refusal), refusal
    else:
        raise SystemExit("it was booked twice")


def undo_cancellations():
    """A usual booking and the largest are canceled, and come back as they were."""
    before = call("bookings/current")
    for booking in before[-2:]:
        call("orders/cancel", seen=call("booking_page/show", id=booking["id"])["snapshot"])
        page = timed("booking_page/show", id=booking["id"])
        assert page["offers_undoing"]
        timed("orders/undo_cancellation", seen=page["snapshot"])
    assert call("bookings/current") == before
    check()


def run_short():
    """One lid is left for all of the bookings, and each of the largest order's sets lacks a piece."""
    call("stock/correct", id="lid", step="lost", count=17)
    for part in call("stock/list"):
        if part["name"].endswith(".0"):
            call("stock/correct", id=part["id"], step="lost", count=1)
    short = [booking for booking in timed("bookings/current") if booking["short"]]
    largest = timed("booking_page/show", id=short[-1]["id"])["row"]
    assert [item["whole"] for item in largest["short_sets"]] == [0] * 40
    assert [item["count"] for item in largest["short"]] == [1] * 40

    chosen = short[-2]["id"]
    outcome = timed("shortages/if_served_first", id=chosen)
    assert outcome["own"]["sets"] == [{"set": "Chafing dish", "before": 0, "after": 1}]
    timed("shortages/serve_first", seen=outcome)
    assert not call("booking_page/show", id=chosen)["row"]["short"]


def today():
    return call("storeroom/calendar")["today"]


def lend_the_largest():
    """It's booked again for today, and a third of each of its 800 parts comes back."""
    for part in call("stock/list"):
        if part["name"].endswith(".0"):
            call("stock/correct", id=part["id"], step="bought", count=1)
    page = call("booking_page/show", id=call("bookings/current")[-1]["id"])
    call("orders/cancel", seen=page["snapshot"])
    page["order"]["terms"]["pickup"] = today()
    page["order"]["terms"]["due"] = str(datetime.date.fromisoformat(today()) + datetime.timedelta(29))
    page = call("booking_page/show", id=call("orders/book", order=page["order"]))
    timed("loans/hand_over", seen={"snapshot": page["snapshot"], "packing": page["packing"]})
    count(page["row"]["id"], back=333, broken=3, to_come=600)


def count(booking_id, **tally):
    page = timed("booking_page/show", id=booking_id)
    tallies = [{"part_id": out["part_id"], **tally} for out in page["outstanding"]["pieces"]]
    timed("loans/count_return", seen=page["outstanding"], count={"tallies": tallies, "day": page["row"]["due"]})


def count_the_rest():
    largest = timed("bookings/current")[-1]
    assert [out["count"] for out in largest["to_come"]] == [600] * 800
    count(largest["id"], back=590, broken=1, to_come=0)
    page = call("booking_page/show", id=largest["id"])
    assert page["row"]["status"] == "returned"

    find = {"part_id": page["packing"][0]["part_id"], "count": 6, "broken": 2}
    timed("finds/record", seen={"id": largest["id"], "packing": page["packing"]}, find=find)
    totals = timed("losses/totals")["rows"]
    assert sorted((row["broken"], row["missing"]) for row in totals) == [(4, 76)] * 799 + [(6, 70)]
    behind = timed("losses/breakdown", caterer_id=totals[0]["caterer_id"], part_id=find["part_id"])
    assert [row["id"] for row in behind["rows"]] == [largest["id"]]


for stage in (fill, check, refuse_the_largest, undo_cancellations, run_short, lend_the_largest, count_the_rest):
    with server.running():
        stage()
