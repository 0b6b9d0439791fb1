#!/usr/bin/env python3
"""Runs a year's worth of containers through the built server, with real threads racing on it."""
import datetime
import http.client
import json
import os
import subprocess
import tempfile
import threading
import time
import uuid
from concurrent.futures import ThreadPoolExecutor

LOGIN = {"email": "manager@example.com", "password": "a-long-password"}
this_thread = threading.local()
session = {}


class Refused(Exception):
    pass


def call(export, **arguments):
    if not hasattr(this_thread, "connection"):
        this_thread.connection = http.client.HTTPConnection("127.0.0.1", os.environ["PORT"], timeout=30)
    headers = {"Content-Type": "application/json", "Idempotency-Key": str(uuid.uuid4()), **session}
    this_thread.connection.request("POST", f"/_calls/{export}", json.dumps(arguments), headers)
    reply = this_thread.connection.getresponse()
    body = reply.read()
    if reply.status >= 300:
        raise Refused(f"{export}: {reply.status} {body.decode()}")
    if cookies := reply.headers.get_all("Set-Cookie"):
        session["Cookie"] = "; ".join(cookie.split(";")[0] for cookie in cookies)
    return json.loads(body or "null")


def sign_in_once_started():
    for _ in range(200):
        try:
            return call("account/sign_in", **LOGIN)
        except ConnectionError:
            del this_thread.connection
            time.sleep(0.1)
    raise TimeoutError("The server didn't start.")


def day_before(days):
    today = datetime.date.fromisoformat(call("kitchen/calendar")["today"])
    return str(today - datetime.timedelta(days))


def deliver(food_id, kilograms, days_ago=0):
    details = {"food_id": food_id, "weight": kilograms, "delivered_on": day_before(days_ago)}
    return call("deliveries/record", details=details, place="")["number"]


def portion_and_use(food_id):
    portions = call("splitting/split", number=deliver(food_id, 4), portions=[100] * 40, place="")
    for number in portions[2:]:
        call("stock/use_some", number=number, grams=100)
    call("stock/throw_out", number=portions[1], grams=100, loss="spilled")


def check_a_year(food_id, cooks):
    list(cooks.map(portion_and_use, [food_id] * 400))
    assert [it["grams_left"] for it in call("board/for_today")["use_first"]] == [100] * 400
    report = call("waste/report", days=7)
    assert (report["grams_used"], report["grams_lost"]) == (400 * 3800, 400 * 100)


def check_a_wrong_food(food_id, other_id):
    first = deliver(food_id, 2)
    for _ in range(25):
        call("splitting/split", number=first, portions=[1] * 40, place="")
    was = call("corrections/details", number=first)
    call("corrections/correct", number=first, change={"was": was, "now": {**was, "food_id": other_id}})
    wrong = [it for it in call("board/for_today")["use_first"] if it["is_mislabeled"]]
    assert [(it["labeled_food"], it["name"]) for it in wrong] == [("Flour", "Almond flour")] * 1001


def check_a_race(food_id, cooks):
    number = deliver(food_id, 1)

    def draw(_):
        try:
            call("stock/use_some", number=number, grams=7)
            return True
        except Refused as refusal:
            assert "has only 6 g left" in str(refusal), refusal
            return False

    assert sum(cooks.map(draw, range(300))) == 142


def check_a_bin_topped_up_daily(food_id):
    first = newest = deliver(food_id, 1)
    for _ in range(365):
        parts = [{"number": number, "grams": 500} for number in (newest, deliver(food_id, 0.5))]
        call("stock/use_some", number=newest, grams=500)
        newest = call("mixing/mix", details={"ingredients": parts, "name": "Flour"})

    was = call("corrections/details", number=first)
    change = {"was": was, "now": {**was, "printed_date": "2020-01-01"}}
    call("corrections/correct", number=first, change=change)
    [spoiled] = call("board/for_today")["discard"]
    assert (spoiled["number"], spoiled["cause"]["number"]) == (newest, first)
    assert len(call("lineage/made_from", number=first)) == 365
    call("stock/throw_out", number=newest, grams=1000, loss="past_date")
    assert call("waste/report", days=366)["by_ingredient"] == [{"name": "Flour", "grams": 1000}]


def process(number, which, grams, chosen_day):
    asked = {"number": number, "process": which, "chosen_day": chosen_day}
    day, _cause = call("freezer/outlook", **asked)["good_through"]
    return call("freezer/carry_out", seen={**asked, "last_day": day}, grams=grams, place="")


def check_a_full_freezer(food_id, cooks, chosen_day):
    """Freezes a tonne that came in 500 deliveries, and has cooks race to thaw it."""
    numbers = cooks.map(lambda _: deliver(food_id, 2, days_ago=2), range(500))
    parts = [{"number": number, "grams": 2000} for number in numbers]
    stock = call("mixing/mix", details={"ingredients": parts, "name": "Stock"})
    frozen = process(stock, "freeze", 1_000_000, chosen_day)

    def thaw(_):
        try:
            return process(frozen, "thaw", 30_000, chosen_day)
        except Refused as refusal:
            assert "has only 10 kg left" in str(refusal), refusal

    thawed = sorted(filter(None, cooks.map(thaw, range(60))))
    assert len(thawed) == 33 and len(call("lineage/limits", number=thawed[0])) == 500
    assert call("history/entries", number=thawed[0])[0]["event"]["came_from"].get("earlier_day") == chosen_day

    last = parts[-1]["number"]
    was = call("corrections/details", number=last)
    call("corrections/correct", number=last, change={"was": was, "now": {**was, "delivered_on": "2020-01-01"}})
    spoiled = [(it["number"], it["cause"]["number"]) for it in call("board/for_today")["discard"]]
    assert spoiled == [(number, last) for number in [frozen, *thawed]]
    call("corrections/correct", number=last, change={"was": {**was, "delivered_on": "2020-01-01"}, "now": was})


def main():
    with tempfile.TemporaryDirectory() as folder, ThreadPoolExecutor(8) as cooks:
        settings = {"DATA": folder, "ADMIN_EMAIL": LOGIN["email"], "ADMIN_PASSWORD": LOGIN["password"]}
        server = subprocess.Popen(
            [os.environ["PROGRAM"]], env={**os.environ, **settings}, stderr=subprocess.DEVNULL
        )
        try:
            sign_in_once_started()
            flour = call("foods/add", details={"name": "Flour", "keeps_days": 400})
            check_a_year(flour, cooks)
            check_a_wrong_food(flour, call("foods/add", details={"name": "Almond flour", "keeps_days": 400}))
            check_a_race(flour, cooks)
            check_a_bin_topped_up_daily(flour)
            bones = {"name": "Bones", "keeps_days": 3, "days_frozen": 3650, "days_thawed": 2}
            bones_id = call("foods/add", details=bones)
            for chosen_day in (None, day_before(1)):
                check_a_full_freezer(bones_id, cooks, chosen_day)
        finally:
            server.kill()
            server.wait()


main()
