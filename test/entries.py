"""The entries that the scripts make in the kitchen. Each that fills a container returns its number."""
import datetime

from built_server import call


def day_before(days):
    today = datetime.date.fromisoformat(call("kitchen/calendar")["today"])
    return str(today - datetime.timedelta(days))


def add_food(name, keeps_days, **freezer_days):
    return call("foods/add", details={"name": name, "keeps_days": keeps_days, **freezer_days})


def deliver(food_id, kilograms, days_ago=0):
    details = {"food_id": food_id, "weight": kilograms, "delivered_on": day_before(days_ago)}
    return call("deliveries/record", details=details, place="")["number"]


def correct(number, **changes):
    """Returns the delivery's details as they were."""
    was = call("corrections/details", number=number)
    call("corrections/correct", number=number, change={"was": was, "now": {**was, **changes}})
    return was


def mix(name, *parts):
    """Each part is a container's number and a weight."""
    ingredients = [{"number": number, "grams": grams} for number, grams in parts]
    return call("mixing/mix", details={"ingredients": ingredients, "name": name})


def split(number, count, grams):
    return call("splitting/split", number=number, portions=[grams] * count, place="")


def process(number, which, grams, chosen_day):
    """Freezes or thaws, and confirms the date that the server showed."""
    asked = {"number": number, "process": which, "chosen_day": chosen_day}
    day, _cause = call("freezer/outlook", **asked)["good_through"]
    return call("freezer/carry_out", seen={**asked, "last_day": day}, grams=grams, place="")


def use(number, grams):
    call("stock/use_some", number=number, grams=grams)


def use_from_each(cooks, numbers, grams):
    list(cooks.map(lambda number: use(number, grams), numbers))


def throw_out(number, grams, loss):
    call("stock/throw_out", number=number, grams=grams, loss=loss)
