#!/usr/bin/env python3
"""Opens and corrects a delivery that has gone into 25,200 containers."""
import json
import time

from built_server import call, deliver, new_kitchen

# The queries that a container's screen waits for.
SCREEN = [
    "stock/one", "history/entries", "lineage/limits", "lineage/made_from", "corrections/details",
    "mistakes/may_take_back",
]


def list_foods():
    listed = [("Salt", 700), ("Flour", 400), ("Yeast", 400)]
    return {name: call("foods/add", details={"name": name, "keeps_days": days}) for name, days in listed}


def mix(name, *parts):
    ingredients = [{"number": number, "grams": grams} for number, grams in parts]
    return call("mixing/mix", details={"ingredients": ingredients, "name": name})


def split(number, count, grams):
    return call("splitting/split", number=number, portions=[grams] * count, place="")


def use_up(cooks, numbers, grams):
    list(cooks.map(lambda number: call("stock/use_some", number=number, grams=grams), numbers))


def salt_many_batches(foods, cooks):
    salt, portions = deliver(foods["Salt"], 25), []
    for _ in range(1200):
        portions += split(mix("Dough", (deliver(foods["Flour"], 1.99), 1990), (salt, 10)), 20, 100)
    use_up(cooks, portions[:-1], 100)
    return salt


def check_is_quick(number):
    """The browser's time goes by how much it's sent, so that's limited as well."""
    was = call("corrections/details", number=number)
    for corrected in (None, {**was, "supplier": "Recalled"}):
        began = time.monotonic()
        if corrected:
            call("corrections/correct", number=number, change={"was": was, "now": corrected})
        size = sum(len(json.dumps(call(query, number=number))) for query in SCREEN)
        seconds = time.monotonic() - began
        assert seconds < 2 and size < 500_000, f"#{number} took {seconds:.1f} s and {size:,} bytes"


def check_made_from(number, holding, empty, first_empty):
    made = call("lineage/made_from", number=number)
    assert [it["number"] for it in made["holding"]] == holding
    rows = made["empty"]["rows"]
    assert (made["empty"]["total"], len(rows), rows[0]["number"]) == (empty, 25, first_empty)
    last_page = call("lineage/made_from", number=number, page=-(-empty // 25))
    assert len(last_page["empty"]["rows"]) == empty % 25


def main():
    with new_kitchen() as cooks:
        salt = salt_many_batches(list_foods(), cooks)
        check_is_quick(salt)
        check_made_from(salt, holding=[26_401], empty=25_199, first_empty=26_400)


if __name__ == "__main__":
    main()
