#!/usr/bin/env python3
"""The most linked groups that can each use up a search, all with a begun set that has to yield."""
import collections
import sys
import time

sys.dont_write_bytecode = True
from serving import add_account, announce, call, server

GROUPS, OFFERS = 50, 60

with server():
    elder = add_account("Mele", "elder")
    wedding = announce(elder, "Wedding")
    for group in range(GROUPS):
        kind, household = f"kind {group}", add_account(f"Household {group}", "household")
        call(elder, "POST", "/kinds", {"name": kind, "unit": "feet"})

        def piece(size, **others):
            return {"kind": kind, "size": size, **others}

        def offer(size):
            return call(household, "POST", "/offers", piece(size, travel_days=0))["id"]

        # These two needs can share their pieces in millions of mixes, and one is always short.
        smaller = [piece(9), piece(8), piece(7), piece(5, pieces=2)]
        call(elder, "POST", f"{wedding}/needs", {"wanted": piece(10), "quantity": 100, "alternatives": smaller})
        call(elder, "POST", f"{wedding}/needs", {"wanted": piece(50), "alternatives": smaller[::-1]})

        pair = call(elder, "GET", f"{wedding}/needs")["items"][-1]["alternatives"][0]["id"]
        call(elder, "POST", f"{wedding}/asks", {"asks": [{"offer_id": offer(5), "choice_id": pair}]})
        for _ in range(OFFERS):
            offer(10)

    began = time.monotonic()
    proposal = call(elder, "GET", f"{wedding}/proposal")
    print(f"proposing: {time.monotonic() - began:.2f} s")
    needs = call(elder, "GET", f"{wedding}/needs")["items"]
    pieces = collections.Counter(ask["choice_id"] for ask in proposal["asks"])
    assert pieces == {need["wanted"]["id"]: OFFERS for need in needs[::2]}, pieces
