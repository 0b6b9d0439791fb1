#!/usr/bin/env python3
"""Opens and corrects the first flour in a bin that was topped up for a year.

    stet build && PROGRAM=tmp/main PORT=8090 slow/topped_up_bin.py
"""
import pathlib
import sys

sys.path.insert(0, str(pathlib.Path(__file__).parent.parent / "test"))
from built_server import deliver, new_kitchen
from recall import check_is_quick, check_made_from, list_foods, mix, split, use_up


def top_up_a_bin_for_a_year(foods, cooks):
    yeast, portions = deliver(foods["Yeast"], 20), []
    first = flour = deliver(foods["Flour"], 25)
    for _ in range(365):
        for _ in range(2):
            portions += split(mix("Dough", (flour, 9980), (yeast, 20)), 40, 250)
        flour = mix("Flour", (flour, 5040), (deliver(foods["Flour"], 19.96), 19960))
    use_up(cooks, portions, 250)
    return first


def main():
    with new_kitchen() as cooks:
        flour = top_up_a_bin_for_a_year(list_foods(), cooks)
        check_is_quick(flour)
        check_made_from(flour, holding=[30_662], empty=30_294, first_empty=30_660)


main()
