#!/usr/bin/env python3
"""Closes a crowded market on the built server: 100 traders, each with as many orders as they may
have, of nearly the most tons and at nearly the highest prices. All stand for 30 days, the fee
is the highest, and one depot is paused. Then it checks the books and what was carried, and has the
manager withdraw as full a market by changing every trader's role."""
import http.client
import json
import os
import random
import re
import subprocess
import time
from decimal import Decimal

FARMERS, MILLS, ORDERS_EACH = 60, 40, 20
FEE = 100
PASSWORD = "a-long-password"


def post(cookie, route, **arguments):
    """Returns an export's result, and the cookie that it set. It waits out a limit on sign-ins."""
    headers = {"content-type": "application/json", "origin": os.environ["URL"], "cookie": cookie}
    for _ in range(60):
        connection = http.client.HTTPConnection("127.0.0.1", int(os.environ["PORT"]), timeout=60)
        connection.request("POST", f"/_calls/{route}", json.dumps(arguments), headers)
        reply = connection.getresponse()
        body = reply.read()
        connection.close()
        if reply.status != 429:
            break
        time.sleep(1)
    assert reply.status < 300, (route, reply.status, body)
    new_cookie = reply.getheader("set-cookie", "").split(";")[0]
    return json.loads(body or "null", parse_float=Decimal), new_cookie


def call(cookie, route, **arguments):
    return post(cookie, route, **arguments)[0]


def sign_in(email):
    return post("", "account/sign_in", email=email, password=PASSWORD)[1]


def wait_for_log(pattern, count):
    for _ in range(1200):
        with open("server.log") as log:
            found = re.findall(pattern, log.read())
        if len(found) >= count:
            return found
        time.sleep(0.1)
    raise TimeoutError(pattern)


def invite_traders(manager):
    roles = ["farmer"] * FARMERS + ["mill"] * MILLS
    for i, role in enumerate(roles):
        call(manager, "people/invite", name=f"Trader {i}", email=f"t{i}@example.com", role=role)
    for code in wait_for_log(r"/reset#([\w.-]+)", len(roles)):
        call("", "reset/set_password", code=code, password=PASSWORD)
    return [(sign_in(f"t{i}@example.com"), role) for i, role in enumerate(roles)]


def add_depots(manager):
    return [
        call(manager, "depots/add", details={"name": f"Depot {cost}", "hauling": cost})
        for cost in (998, 999, 1000)
    ]


def place_orders(traders, depots, market):
    draw = random.Random(1)
    last_day = call(traders[0][0], "orders/calendar")["latest"]
    for cookie, role in traders:
        lapsed = [it["id"] for it in call(cookie, "trades/latest") if it["fate"] == "depot_paused"]
        for _ in range(ORDERS_EACH - len(call(cookie, "orders/mine")["orders"])):
            terms = {"tons": 100_000 - draw.randrange(9), "limit": 10_000 - draw.randrange(6)}
            terms["last_day"] = last_day
            if role == "farmer":
                terms.update(depot_id=draw.choice(depots), limit=terms["limit"] - 1000 - FEE)
            stands_for = lapsed.pop() if lapsed else None
            call(cookie, "orders/place", market=market, terms=terms, stands_for=stands_for)


def pause(manager, depot):
    [was] = [it["details"] for it in call(manager, "depots/list") if it["id"] == depot]
    was["hauling"] = float(was["hauling"])
    change = {"was": was, "now": {**was, "is_taking_offers": False}}
    call(manager, "depots/update", id=depot, change=change)


def check_shares(side, price, tons):
    """Orders that beat the price are filled, and those tied at it share the rest by size."""

    def gain(order):
        limit = order["terms"]["limit"]
        return price - order["hauling"] - FEE - limit if order["side"] == "offer" else limit - price

    assert all(it["filled"] == it["terms"]["tons"] for it in side if gain(it) > 0)
    assert all(it["filled"] == 0 for it in side if gain(it) < 0)
    tied = [it for it in side if gain(it) == 0]
    left = tons - sum(it["terms"]["tons"] for it in side if gain(it) > 0)
    whole = sum(it["terms"]["tons"] for it in tied)
    assert all(abs(it["filled"] * whole - left * it["terms"]["tons"]) < whole for it in tied)


def check_books(manager, traders):
    orders = [
        {**order, "email": f"t{i}@example.com"}
        for i, (cookie, _) in enumerate(traders)
        for order in call(cookie, "trades/latest")
    ]
    assert len(orders) == len(traders) * ORDERS_EACH
    offers, bids = ([it for it in orders if it["side"] == side] for side in ("offer", "bid"))

    def volume(price):
        selling = [it for it in offers if it["terms"]["limit"] + it["hauling"] + FEE <= price]
        buying = [it for it in bids if it["terms"]["limit"] >= price]
        return min(sum(it["terms"]["tons"] for it in side) for side in (selling, buying))

    day = call(manager, "prices/latest")
    assert day["tons"] == volume(day["price"]) == max(map(volume, range(9_990, 10_001)))
    assert day["tons"] == sum(it["filled"] for it in offers) == sum(it["filled"] for it in bids)
    assert sum(0 < it["filled"] < it["terms"]["tons"] for it in orders) > 1, "nobody had to share"
    for side in (offers, bids):
        check_shares(side, day["price"], day["tons"])

    lines = call(manager, "settlement/lines", market=1)
    told = sorted((it["email"], it["filled"], it["amount"]) for it in orders if it["filled"] > 0)
    assert told == sorted((it["email"], it["tons"], it["amount"]) for it in lines)
    for side in ("offer", "bid"):
        total = sum(it["amount"] + it["hauling"] + it["fee"] for it in lines if it["side"] == side)
        assert total == day["price"] * day["tons"]
    assert sum(it["fee"] for it in lines) == FEE * day["tons"]


def check_carried(manager, traders, paused):
    """Each unfilled ton is in the next market, or else in its farmer's one notice."""
    carried = stopped = 0
    for cookie, _ in traders:
        rests = [
            (it["id"], {**it["terms"], "tons": it["terms"]["tons"] - it["filled"]}, it["filled"])
            for it in call(cookie, "trades/latest")
            if it["filled"] < it["terms"]["tons"]
        ]
        standing = call(cookie, "orders/mine")["orders"]
        assert [(it["id"], it["terms"], it["traded"]) for it in standing] == [
            rest for rest in rests if rest[1].get("depot_id") != paused
        ]
        due = [terms["tons"] for _, terms, _ in rests if terms.get("depot_id") == paused]
        notices = call(cookie, "notices/mine")
        assert [[it["tons"] for it in notice["orders"]] for notice in notices] == [due] * bool(due)
        for notice in notices:
            call(cookie, "notices/dismiss", id=notice["id"])
        carried, stopped = carried + len(standing), stopped + len(due)

    desk = call(manager, "closing/desk")
    assert desk["offers"] + desk["bids"] == carried > 0 and stopped > 0


def check_notices(manager, traders):
    def sizes(orders):
        return sorted((it["tons"], it["limit"], it["last_day"]) for it in orders)

    had = [call(cookie, "orders/mine")["orders"] for cookie, _ in traders]
    for person in call(manager, "people/list"):
        if person["role"] != "manager":
            seen = {"role": person["role"], "is_disabled": False}
            other = "mill" if person["role"] == "farmer" else "farmer"
            call(manager, "people/set_role", id=person["id"], seen=seen, role=other)

    desk = call(manager, "closing/desk")
    assert desk["offers"] == desk["bids"] == 0
    for (cookie, _), orders in zip(traders, had):
        [notice] = call(cookie, "notices/mine")
        assert len(orders) == ORDERS_EACH
        assert sizes(notice["orders"]) == sizes(it["terms"] for it in orders)
        call(cookie, "notices/dismiss", id=notice["id"])
        assert call(cookie, "notices/mine") == []


def main():
    settings = {"ADMIN_EMAIL": "manager@example.com", "ADMIN_PASSWORD": PASSWORD, "SMTP": "log"}
    with open("server.log", "w") as log:
        server = subprocess.Popen(
            [os.environ["PROGRAM"]], env={**os.environ, **settings}, stdout=log, stderr=log
        )
    try:
        wait_for_log(f":{os.environ['PORT']}", 1)
        manager = sign_in("manager@example.com")
        traders = invite_traders(manager)
        depots = add_depots(manager)
        place_orders(traders, depots, 1)
        pause(manager, depots[0])
        call(manager, "fees/update", change={"was": 0, "now": FEE})
        today = call(manager, "closing/desk")["today"]
        started = time.monotonic()
        call(manager, "closing/close", market=1, date=today)
        print(f"The close took {time.monotonic() - started:.2f} s.")
        call(manager, "fees/update", change={"was": FEE, "now": 1})  # too late for market 1
        check_books(manager, traders)
        check_carried(manager, traders, depots[0])
        place_orders(traders, depots[1:], 2)
        check_notices(manager, traders)
    finally:
        server.terminate()
        server.wait()


main()
