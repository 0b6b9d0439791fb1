#!/usr/bin/env python3
"""Runs a year's worth of containers through the built server, with real threads racing on it."""
from built_server import Refused, call, day_before, deliver, new_kitchen


def portion_and_use(food_id):
    portions = call("splitting/split", number=deliver(food_id, 4), portions=[100] * 40, place="")
    for number in portions[2:]:
        call("stock/use_some", number=number, grams=100)
    call("stock/throw_out", number=portions[1], grams=100, loss="spilled")


def check_a_year(food_id, cooks):
    list(cooks.map(portion_and_use, [food_id] * 400))
    assert [it["grams_left"] for it in call("board/for_today")["use_first"]] == [100] * 400
    report = call("waste/report", days=7)
    assert (report["grams_used"], report["grams_lost"]) == (400 * 3800, 400 * 100)


def check_a_wrong_food(food_id, other_id):
    first = deliver(food_id, 2)
    for _ in range(25):
        call("splitting/split", number=first, portions=[1] * 40, place="")
    was = call("corrections/details", number=first)
    call("corrections/correct", number=first, change={"was": was, "now": {**was, "food_id": other_id}})
    wrong = [it for it in call("board/for_today")["use_first"] if it["is_mislabeled"]]
    assert [(it["labeled_food"], it["name"]) for it in wrong] == [("Flour", "Almond flour")] * 1001


def check_a_race(food_id, cooks):
    number = deliver(food_id, 1)

    def draw(_):
        try:
            call("stock/use_some", number=number, grams=7)
            return True
        except Refused as refusal:
            assert "has only 6 g left" in str(refusal), refusal
            return False

    assert sum(cooks.map(draw, range(300))) == 142


def check_a_bin_topped_up_daily(food_id):
    first = newest = deliver(food_id, 1)
    for _ in range(365):
        parts = [{"number": number, "grams": 500} for number in (newest, deliver(food_id, 0.5))]
        call("stock/use_some", number=newest, grams=500)
        newest = call("mixing/mix", details={"ingredients": parts, "name": "Flour"})

    was = call("corrections/details", number=first)
    change = {"was": was, "now": {**was, "printed_date": "2020-01-01"}}
    call("corrections/correct", number=first, change=change)
    [spoiled] = call("board/for_today")["discard"]
    assert (spoiled["number"], spoiled["cause"]["number"]) == (newest, first)
    made = call("lineage/made_from", number=first)
    assert ([it["number"] for it in made["holding"]], made["empty"]["total"]) == ([newest], 364)
    call("stock/throw_out", number=newest, grams=1000, loss="past_date")
    assert call("waste/report", days=366)["by_ingredient"] == [{"name": "Flour", "grams": 1000}]


def process(number, which, grams, chosen_day):
    asked = {"number": number, "process": which, "chosen_day": chosen_day}
    day, _cause = call("freezer/outlook", **asked)["good_through"]
    return call("freezer/carry_out", seen={**asked, "last_day": day}, grams=grams, place="")


def check_a_full_freezer(food_id, cooks, chosen_day):
    """Freezes a tonne that came in 500 deliveries, and has cooks race to thaw it."""
    numbers = cooks.map(lambda _: deliver(food_id, 2, days_ago=2), range(500))
    parts = [{"number": number, "grams": 2000} for number in numbers]
    stock = call("mixing/mix", details={"ingredients": parts, "name": "Stock"})
    frozen = process(stock, "freeze", 1_000_000, chosen_day)

    def thaw(_):
        try:
            return process(frozen, "thaw", 30_000, chosen_day)
        except Refused as refusal:
            assert "has only 10 kg left" in str(refusal), refusal

    thawed = sorted(filter(None, cooks.map(thaw, range(60))))
    assert len(thawed) == 33 and len(call("lineage/limits", number=thawed[0])) == 500
    assert call("history/entries", number=thawed[0])[0]["event"]["came_from"].get("earlier_day") == chosen_day

    last = parts[-1]["number"]
    was = call("corrections/details", number=last)
    call("corrections/correct", number=last, change={"was": was, "now": {**was, "delivered_on": "2020-01-01"}})
    spoiled = [(it["number"], it["cause"]["number"]) for it in call("board/for_today")["discard"]]
    assert spoiled == [(number, last) for number in [frozen, *thawed]]
    call("corrections/correct", number=last, change={"was": {**was, "delivered_on": "2020-01-01"}, "now": was})


def main():
    with new_kitchen() as cooks:
        flour = call("foods/add", details={"name": "Flour", "keeps_days": 400})
        check_a_year(flour, cooks)
        check_a_wrong_food(flour, call("foods/add", details={"name": "Almond flour", "keeps_days": 400}))
        check_a_race(flour, cooks)
        check_a_bin_topped_up_daily(flour)
        bones = {"name": "Bones", "keeps_days": 3, "days_frozen": 3650, "days_thawed": 2}
        bones_id = call("foods/add", details=bones)
        for chosen_day in (None, day_before(1)):
            check_a_full_freezer(bones_id, cooks, chosen_day)


main()
