#!/usr/bin/env python3
"""Opens and corrects deliveries that have gone into tens of thousands of containers."""
import json
import time

from built_server import call, deliver, new_kitchen

# The queries that a container's screen waits for.
SCREEN = [
    "stock/one", "history/entries", "lineage/limits", "lineage/made_from", "corrections/details",
    "mistakes/may_take_back",
]


def mix(name, *parts):
    ingredients = [{"number": number, "grams": grams} for number, grams in parts]
    return call("mixing/mix", details={"ingredients": ingredients, "name": name})


def split(number, count, grams):
    return call("splitting/split", number=number, portions=[grams] * count, place="")


def use_up(cooks, numbers, grams):
    list(cooks.map(lambda number: call("stock/use_some", number=number, grams=grams), numbers))


def salt_many_batches(foods, cooks):
    salt, portions = deliver(foods["Salt"], 25), []
    for _ in range(1200):
        portions += split(mix("Dough", (deliver(foods["Flour"], 1.99), 1990), (salt, 10)), 20, 100)
    use_up(cooks, portions[:-1], 100)
    return salt


def top_up_a_bin_for_a_year(foods, cooks):
    yeast, portions = deliver(foods["Yeast"], 20), []
    first = flour = deliver(foods["Flour"], 25)
    for _ in range(365):
        for _ in range(2):
            portions += split(mix("Dough", (flour, 9980), (yeast, 20)), 40, 250)
        flour = mix("Flour", (flour, 5040), (deliver(foods["Flour"], 19.96), 19960))
    use_up(cooks, portions, 250)
    return first


def check_is_quick(number):
    """The browser's time goes by how much it's sent, so that's limited as well."""
    was = call("corrections/details", number=number)
    for corrected in (None, {**was, "supplier": "Recalled"}):
        began = time.monotonic()
        if corrected:
            call("corrections/correct", number=number, change={"was": was, "now": corrected})
        size = sum(len(json.dumps(call(query, number=number))) for query in SCREEN)
        seconds = time.monotonic() - began
        assert seconds < 2 and size < 500_000, f"#{number} took {seconds:.1f} s and {size:,} bytes"


def main():
    with new_kitchen() as cooks:
        listed = {"Salt": 700, "Flour": 400, "Yeast": 400}
        foods = {name: call("foods/add", details={"name": name, "keeps_days": listed[name]}) for name in listed}
        salt = salt_many_batches(foods, cooks)
        flour = top_up_a_bin_for_a_year(foods, cooks)
        check_is_quick(flour)
        check_is_quick(salt)


if __name__ == "__main__":
    main()
