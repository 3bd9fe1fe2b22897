#!/usr/bin/env python3
"""An occasion with the most needs and alternatives, and 100 households with the most offers each."""
import collections
import contextlib
import random
import sys
import time
from concurrent.futures import ThreadPoolExecutor

sys.dont_write_bytecode = True
from serving import add_account, announce, call, in_days, send, server

HOUSEHOLDS, OFFERS, NEEDS, ASKS_AT_ONCE = 100, 200, 100, 2000
WORTH, FAIR_SHARE = 10_000, 500_000_000  # A household offers about twice this share.
dice = random.Random(1)


@contextlib.contextmanager
def timed(what):
    began = time.monotonic()
    yield
    print(f"{what}: {time.monotonic() - began:.2f} s", flush=True)


# All are of one kind, so that every need competes with every other.
def piece():
    return {"kind": "ngatu", "size": dice.randint(1, 1000)}


def offer_all(household, offers):
    for offer in offers:
        call(household, "POST", "/offers", offer)


with server():
    elder = add_account("Mele", "elder")
    call(elder, "POST", "/kinds", {"name": "ngatu", "unit": "langanga", "worth": WORTH})
    wedding = announce(elder, "Wedding")
    for _ in range(NEEDS):
        need = {
            "wanted": piece(),
            "quantity": 1000,
            "needed_by": in_days(dice.randint(5, 200)),
            "alternatives": [{**piece(), "pieces": dice.randint(1, 4)} for _ in range(4)],
        }
        call(elder, "POST", f"{wedding}/needs", need)
    assert send(elder, "POST", f"{wedding}/needs", need)[1]["code"] == "too_many"

    households = [add_account(f"Household {n}", "household") for n in range(HOUSEHOLDS)]
    offers = [[{**piece(), "travel_days": dice.randint(0, 100)} for _ in range(OFFERS)] for _ in households]
    with timed("offering"), ThreadPoolExecutor(4) as pool:
        list(pool.map(offer_all, households, offers))
    household = households[0]
    assert send(household, "POST", "/offers", offers[0][0])[1]["code"] == "too_many"

    with timed("proposing"):
        without_share = call(elder, "GET", f"{wedding}/proposal")
    call(elder, "PATCH", wedding, {"fair_share": FAIR_SHARE})
    with timed("proposing with a share"):
        proposal = call(elder, "GET", f"{wedding}/proposal")
    asks = proposal["asks"]
    assert [ask["choice_id"] for ask in asks] == [ask["choice_id"] for ask in without_share["asks"]]
    assert proposal["still_lacking"] == without_share["still_lacking"]
    assert len({ask["offer_id"] for ask in asks}) == len(asks) > 15_000

    loads = collections.Counter()
    for ask in asks:
        loads[ask["household"]["id"]] += ask["size"] * WORTH
        assert ask["over_share"] == max(loads[ask["household"]["id"]] - FAIR_SHARE, 0)

    for start in range(0, len(asks), ASKS_AT_ONCE):
        with timed("asking"):
            call(elder, "POST", f"{wedding}/asks", {"asks": asks[start:start + ASKS_AT_ONCE]})

    with timed("listing"):
        needs = call(household, "GET", f"{wedding}/needs")["items"]
        call(elder, "GET", f"{wedding}/asks")
        call(elder, "GET", "/households")
        call(household, "GET", "/standing")
    with timed("changing the worth"):
        call(elder, "PATCH", "/kinds/1", {"worth": WORTH - 1})
    left = {need["id"]: need["left_to_ask"] for need in needs if need["left_to_ask"]}
    assert left == {gap["need_id"]: gap["quantity"] for gap in proposal["still_lacking"]}

    with timed("proposing again"):
        call(elder, "GET", f"{wedding}/proposal")
    with timed("promising"):
        for asked in call(household, "GET", "/asks?limit=5")["items"]:
            call(household, "POST", f"/asks/{asked['id']}/promise")
    standing = call(household, "GET", "/standing")
    with timed("changing 100 offers that are promised or asked for"):
        for asked in call(household, "GET", "/asks?limit=100")["items"]:
            timing = {"ready_on": asked["needed_by"], "travel_days": 0}
            call(household, "PATCH", f"/offers/{asked['offer_id']}", timing)
    changed = call(household, "GET", "/asks?limit=100")["items"]
    assert len(changed) == 100 and all(asked["arrives_on"] == asked["needed_by"] for asked in changed)
    assert call(household, "GET", "/standing") == standing
    with timed("receiving five that are promised and five that aren't"):
        for asked in call(household, "GET", "/asks?limit=10")["items"]:
            call(elder, "POST", f"{wedding}/asks/{asked['id']}/receive")
    held_on = call(elder, "GET", wedding)["held_on"]
    with timed("giving ten needs the occasion's day"):
        for need in needs[:10]:
            call(elder, "PATCH", f"{wedding}/needs/{need['id']}", {"needed_by": held_on})
    with timed("moving"):
        call(elder, "PATCH", wedding, {"held_on": in_days(300)})
    with timed("canceling"):
        call(elder, "POST", f"{wedding}/cancel")
