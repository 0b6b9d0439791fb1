#!/usr/bin/env python3
"""Opens and corrects the first flour in a bin that was topped up for a year.

    stet build && PROGRAM=tmp/main PORT=8090 slow/topped_up_bin.py
"""
import pathlib
import sys

sys.path.insert(0, str(pathlib.Path(__file__).parent.parent / "test"))
from built_server import new_kitchen
from entries import add_food, deliver, mix, split, use_from_each
from recall_checks import check_is_quick, check_made_from


def top_up_a_bin_for_a_year(cooks):
    flour_id, yeast_id = add_food("Flour", 400), add_food("Yeast", 400)
    yeast, portions = deliver(yeast_id, 20), []
    first = flour = deliver(flour_id, 25)
    for _ in range(365):
        for _ in range(2):
            portions += split(mix("Dough", (flour, 9980), (yeast, 20)), 40, 250)
        flour = mix("Flour", (flour, 5040), (deliver(flour_id, 19.96), 19960))
    use_from_each(cooks, portions, 250)
    return first


def main():
    with new_kitchen() as cooks:
        flour = top_up_a_bin_for_a_year(cooks)
        check_is_quick(flour)
        check_made_from(flour, holding=[30_662], empty=30_294, first_empty=30_660)


main()
