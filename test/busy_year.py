#!/usr/bin/env python3
"""Runs a year's worth of containers through the built server, with real threads racing on it."""
from built_server import Refused, call, new_kitchen
from entries import add_food, correct, day_before, deliver, mix, process, split, throw_out, use


def portion_and_use(food_id):
    portions = split(deliver(food_id, 4), 40, 100)
    for number in portions[2:]:
        use(number, 100)
    throw_out(portions[1], 100, "spilled")


def check_a_year(food_id, cooks):
    list(cooks.map(portion_and_use, [food_id] * 400))
    assert [it["grams_left"] for it in call("board/for_today")["use_first"]] == [100] * 400
    report = call("waste/report", days=7)
    assert (report["grams_used"], report["grams_lost"]) == (400 * 3800, 400 * 100)


def check_a_wrong_food(food_id, other_id):
    first = deliver(food_id, 2)
    for _ in range(25):
        split(first, 40, 1)
    correct(first, food_id=other_id)
    wrong = [it for it in call("board/for_today")["use_first"] if it["is_mislabeled"]]
    assert [(it["labeled_food"], it["name"]) for it in wrong] == [("Flour", "Almond flour")] * 1001


def check_a_race(food_id, cooks):
    number = deliver(food_id, 1)

    def draw(_):
        try:
            use(number, 7)
            return True
        except Refused as refusal:
            assert "has only 6 g left" in str(refusal), refusal
            return False

    assert sum(cooks.map(draw, range(300))) == 142


def check_a_bin_topped_up_daily(food_id):
    first = newest = deliver(food_id, 1)
    for _ in range(365):
        delivery = deliver(food_id, 0.5)
        use(newest, 500)
        newest = mix("Flour", (newest, 500), (delivery, 500))

    correct(first, printed_date="2020-01-01")
    [spoiled] = call("board/for_today")["discard"]
    assert (spoiled["number"], spoiled["cause"]["number"]) == (newest, first)
    made = call("lineage/made_from", number=first)
    assert ([it["number"] for it in made["holding"]], made["empty"]["total"]) == ([newest], 364)
    throw_out(newest, 1000, "past_date")
    assert call("waste/report", days=366)["by_ingredient"] == [{"name": "Flour", "grams": 1000}]


def check_a_full_freezer(food_id, cooks, chosen_day):
    """Freezes a tonne that came in 500 deliveries, and has cooks race to thaw it."""
    numbers = list(cooks.map(lambda _: deliver(food_id, 2, days_ago=2), range(500)))
    stock = mix("Stock", *[(number, 2000) for number in numbers])
    frozen = process(stock, "freeze", 1_000_000, chosen_day)

    def thaw(_):
        try:
            return process(frozen, "thaw", 30_000, chosen_day)
        except Refused as refusal:
            assert "has only 10 kg left" in str(refusal), refusal

    thawed = sorted(filter(None, cooks.map(thaw, range(60))))
    assert len(thawed) == 33 and len(call("lineage/limits", number=thawed[0])) == 500
    assert call("history/entries", number=thawed[0])[0]["event"]["came_from"].get("earlier_day") == chosen_day

    last = numbers[-1]
    was = correct(last, delivered_on="2020-01-01")
    spoiled = [(it["number"], it["cause"]["number"]) for it in call("board/for_today")["discard"]]
    assert spoiled == [(number, last) for number in [frozen, *thawed]]
    correct(last, delivered_on=was["delivered_on"])


def main():
    with new_kitchen() as cooks:
        flour = add_food("Flour", 400)
        check_a_year(flour, cooks)
        check_a_wrong_food(flour, add_food("Almond flour", 400))
        check_a_race(flour, cooks)
        check_a_bin_topped_up_daily(flour)
        bones = add_food("Bones", 3, days_frozen=3650, days_thawed=2)
        for chosen_day in (None, day_before(1)):
            check_a_full_freezer(bones, cooks, chosen_day)


main()
