#!/usr/bin/env python3
"""Runs the built server through a storm that's larger than any airport's, with crews at once."""
import json
import os
import random
import subprocess
import time
import urllib.error
import urllib.parse
import urllib.request
from concurrent.futures import ThreadPoolExecutor
from datetime import datetime, timedelta, timezone
from decimal import Decimal

TRUCKS, DEPARTURES, BAYS, CREWS = 100, 2000, 6, 32
TOKEN = "the admin's token for this script"
NOW = datetime.now(timezone.utc)


def call(method, path, body=None):
    request = urllib.request.Request(
        os.environ["URL"] + path,
        method=method,
        data=None if body is None else json.dumps(body, default=float).encode(),
        headers={"authorization": f"Bearer {TOKEN}", "content-type": "application/json"},
    )
    try:
        with urllib.request.urlopen(request, timeout=60) as reply:
            return json.loads(reply.read() or "null", parse_float=Decimal)
    except urllib.error.HTTPError as refusal:
        raise AssertionError(f"{method} {path}: {refusal.code} {refusal.read()}") from None


def wait_until_up():
    for _ in range(600):
        try:
            return urllib.request.urlopen(os.environ["URL"] + "/healthz").close()
        except OSError:
            time.sleep(0.1)
    raise AssertionError("the server didn't start")


def at_once(work, items):
    with ThreadPoolExecutor(CREWS) as crews:
        return list(crews.map(work, items))


def after(minutes):
    return (NOW + timedelta(minutes=minutes)).isoformat()


def set_weather():
    """It cools by a degree an hour, and each five degrees need a stronger mixture."""
    bands = [
        {"from_celsius": -4 - 5 * n, "below_celsius": 1 - 5 * n,
         "min_percent": 30 + 7 * n, "max_percent": 40 + 7 * n}
        for n in range(5)
    ]
    periods = [
        {"starts_at": after(60 * hour), "ends_at": after(60 * hour + 60),
         "celsius": -hour, "weather": "moderate_snow"}
        for hour in range(25)
    ]
    call("PUT", "/temperature-table", {"bands": bands})
    call("PUT", "/forecast", {"periods": periods})


def add_truck(number):
    truck = call("POST", "/trucks", {"name": f"T{number}", "capacity_liters": 8000})["id"]
    call("POST", f"/trucks/{truck}/loads", {"concentrate_liters": 20 * number, "water_liters": 2000})
    call("POST", f"/trucks/{truck}/drains", {"liters": 33.333})
    call("POST", f"/trucks/{truck}/readings", {"percent": 25 + number % 20})


def add_departure(number):
    draw = random.Random(number)
    size = draw.choice(["regional", "narrow_body", "narrow_body", "wide_body"])
    departs_at = after(draw.randrange(60, 1400))
    call("POST", "/departures", {"flight": f"XY{number}", "size": size, "departs_at": departs_at})


def check_plan(plan):
    assert (plan["covered"], plan["uncovered"]) == (DEPARTURES, 0), plan["uncovered"]
    for departure in plan["departures"]:
        band = (datetime.fromisoformat(departure["departs_at"]) - NOW) // timedelta(hours=5)
        assert sum(spray["liters"] for spray in departure["sprays"]) == departure["liters"]
        for spray in departure["sprays"]:
            assert 30 + 7 * band <= spray["percent"] <= 40 + 7 * band, departure

    spans = [[datetime.fromisoformat(visit[end]) for end in ("starts_at", "ends_at")]
             for visit in plan["visits"]]
    for moment, _ in spans:
        assert sum(starts <= moment < ends for starts, ends in spans) <= BAYS


def spray_what_is_ready(plan):
    """Each truck's crew records its own sprays, up to its first top-up."""
    by_truck = {}
    for departure in plan["departures"]:
        for spray in departure["sprays"]:
            if not spray["needs_top_up"]:
                body = {"departure_id": departure["id"], "liters": spray["liters"]}
                by_truck.setdefault(spray["truck_id"], []).append(body)

    def work(truck):
        return [call("POST", f"/trucks/{truck}/sprays", body) for body in by_truck[truck]]

    return [entry for entries in at_once(work, by_truck) for entry in entries]


def table(min_percent):
    band = {"from_celsius": -50, "below_celsius": 5, "min_percent": min_percent, "max_percent": 100}
    call("PUT", "/temperature-table", {"bands": [band]})


def change_table_while_crews_spray(departures):
    """Whichever is saved first, no flight is left sprayed with a mixture that's now ruled out."""
    def spray(departure):
        call("POST", f"/trucks/{fleet[departure % len(fleet)]}/sprays",
             {"departure_id": departure, "liters": 0.001})

    table(0)
    fleet = [truck["id"] for truck in call("GET", "/trucks")["items"] if truck["tank"]["liters"] >= 1]
    with ThreadPoolExecutor(CREWS) as crews:
        sprays = [crews.submit(spray, departure) for departure in departures]
        sprays[len(sprays) // 2].result()
        started = time.monotonic()
        table(99)
        print(f"changed the table in {time.monotonic() - started:.2f} s")
        for each in sprays:
            each.result()
    assert call("GET", "/departures?status=sprayed")["items"] == []


def list_orders():
    orders, after = [], ""
    while after is not None:
        page = call("GET", f"/orders?after={urllib.parse.quote(after)}")
        orders, after = orders + page["items"], page.get("next")
    return orders


def dispatch(_):
    return call("POST", "/dispatch", {"minutes": 60})["orders"]


def carry_out(order):
    body = {"departure_id": order["departure_id"], "liters": order["liters"]}
    return call("POST", f"/trucks/{order['truck_id']}/sprays", body)


def check_sprayed_as_ordered(orders):
    for flight in {order["departure_id"] for order in orders}:
        shown = call("GET", f"/departures/{flight}")
        liters = sum(order["liters"] for order in orders if order["departure_id"] == flight)
        assert (shown["status"], shown["sprayed_liters"]) == ("sprayed", liters), shown


def dispatch_while_crews_spray():
    """No flight is ordered twice, and each gets just what was ordered for it."""
    table(0)
    call("PATCH", "/airport", {"refill_bays": 0, "window_minutes": 1440})
    for n, truck in enumerate(call("GET", "/trucks")["items"]):
        call("POST", f"/trucks/{truck['id']}/readings", {"percent": 50, "liters": 3000 + 10 * n})

    started = time.monotonic()
    *others, orders = sorted(at_once(dispatch, range(8)), key=len)
    print(f"made {len(orders)} orders in {time.monotonic() - started:.2f} s")
    assert len(orders) > TRUCKS and not any(others)
    assert list_orders() == orders

    work = [(carry_out, order) for order in orders] + [(dispatch, None)] * 8
    random.Random(0).shuffle(work)
    at_once(lambda task: task[0](task[1]), work)

    status = {order["id"]: order["status"] for order in list_orders()}
    assert all(status.pop(order["id"]) == "done" for order in orders)
    assert set(status.values()) <= {"open"}
    check_sprayed_as_ordered(orders)


def spray_shares_at_once():
    """Trucks get a little at a time, so every flight is shared. Just one share finishes each."""
    for flight in {order["departure_id"] for order in list_orders() if order["status"] == "open"}:
        call("DELETE", f"/departures/{flight}/orders")

    call("PATCH", "/airport", {"spray_minutes": 5})
    rates = call("GET", "/consumption")["items"]
    share = min(rate["liters_per_flight"] for rate in rates if rate["weather"] == "moderate_snow") / 2
    fleet, orders = call("GET", "/trucks")["items"], []
    for turn in range(1, 6):
        for truck in fleet:
            call("POST", f"/trucks/{truck['id']}/readings", {"percent": 50, "liters": turn * share})
        orders += dispatch(None)
    flights = {order["departure_id"] for order in orders}
    assert len(orders) >= 2 * len(flights) > TRUCKS, (len(orders), len(flights))

    started = time.monotonic()
    entries = at_once(carry_out, orders)
    print(f"recorded {len(orders)} shares in {time.monotonic() - started:.2f} s")
    assert sum(not entry["is_partial"] for entry in entries) == len(flights)
    check_sprayed_as_ordered(orders)


def shrink_tanks_while_crews_load():
    """Each truck gets its smaller tank or its load, and never both. Only the loads are booked."""
    def is_accepted(request):
        try:
            call(*request)
            return True
        except AssertionError as refusal:
            assert ": 409 " in str(refusal) and "over_capacity" in str(refusal), refusal
            return False

    fleet, books = call("GET", "/trucks")["items"], call("GET", "/books")["concentrate_liters"]
    requests = []
    for truck in fleet:
        path, smaller = f"/trucks/{truck['id']}", int(truck["tank"]["liters"]) + 1
        requests.append(("PATCH", path, {"capacity_liters": smaller}))
        requests.append(("POST", f"{path}/loads", {"concentrate_liters": 2}))

    accepted = at_once(is_accepted, requests)
    shrunk, loaded = accepted[::2], accepted[1::2]
    for n, now in enumerate(call("GET", "/trucks")["items"]):
        liters = fleet[n]["tank"]["liters"]
        assert shrunk[n] != loaded[n], now
        expected = (int(liters) + 1, liters) if shrunk[n] else (8000, liters + 2)
        assert (now["capacity_liters"], now["tank"]["liters"]) == expected, now

    for total in ("loaded", "remaining"):
        books[total] += 2 * sum(loaded)
    assert call("GET", "/books")["concentrate_liters"] == books


def run_storm():
    set_weather()
    call("PATCH", "/airport", {"refill_bays": BAYS})
    at_once(add_truck, range(TRUCKS))
    at_once(add_departure, range(DEPARTURES))

    started = time.monotonic()
    plan = call("GET", "/plan")
    print(f"planned {len(plan['visits'])} visits in {time.monotonic() - started:.2f} s")
    check_plan(plan)

    entries = spray_what_is_ready(plan)
    assert entries and not any(entry["is_out_of_range"] for entry in entries)
    books = call("GET", "/books")["concentrate_liters"]
    assert books["sprayed"] == sum(entry["concentrate_liters"] for entry in entries)
    assert books.pop("loaded") == sum(books.values()) == 20 * sum(range(TRUCKS))

    change_table_while_crews_spray([departure["id"] for departure in plan["departures"][::2]])
    dispatch_while_crews_spray()
    spray_shares_at_once()
    shrink_tanks_while_crews_load()


with subprocess.Popen([os.environ["PROGRAM"]], env={**os.environ, "ADMIN_TOKEN": TOKEN}) as server:
    try:
        wait_until_up()
        run_storm()
    finally:
        server.terminate()
