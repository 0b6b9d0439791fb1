#!/usr/bin/env python3
"""Opens and corrects a delivery that has gone into 25,200 containers."""
from built_server import new_kitchen
from entries import add_food, deliver, mix, split, use_from_each
from recall_checks import check_is_quick, check_made_from


def salt_many_batches(cooks):
    salt_id, flour_id = add_food("Salt", 700), add_food("Flour", 400)
    salt, portions = deliver(salt_id, 25), []
    for _ in range(1200):
        portions += split(mix("Dough", (deliver(flour_id, 1.99), 1990), (salt, 10)), 20, 100)
    use_from_each(cooks, portions[:-1], 100)
    return salt


def main():
    with new_kitchen() as cooks:
        salt = salt_many_batches(cooks)
        check_is_quick(salt)
        check_made_from(salt, holding=[26_401], empty=25_199, first_empty=26_400)


main()
