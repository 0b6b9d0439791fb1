"""What recall.py and slow/topped_up_bin.py ask of a delivery that has gone into many containers."""
import json
import time

from built_server import call
from entries import correct

# The queries that a container's screen waits for.
SCREEN = [
    "stock/one", "history/entries", "lineage/limits", "lineage/made_from", "corrections/details",
    "mistakes/may_take_back",
]


def check_is_quick(number):
    """The browser's time goes by how much it's sent, so that's limited as well."""
    for is_corrected in (False, True):
        began = time.monotonic()
        if is_corrected:
            correct(number, supplier="Recalled")
        size = sum(len(json.dumps(call(query, number=number))) for query in SCREEN)
        seconds = time.monotonic() - began
        assert seconds < 2 and size < 500_000, f"#{number} took {seconds:.1f} s and {size:,} bytes"


def check_made_from(number, holding, empty, first_empty):
    made = call("lineage/made_from", number=number)
    assert [it["number"] for it in made["holding"]] == holding
    rows = made["empty"]["rows"]
    assert (made["empty"]["total"], len(rows), rows[0]["number"]) == (empty, 25, first_empty)
    last_page = call("lineage/made_from", number=number, page=-(-empty // 25))
    assert len(last_page["empty"]["rows"]) == empty % 25
