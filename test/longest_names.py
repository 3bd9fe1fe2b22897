#!/usr/bin/env python3
"""A proposal of the most asks can be sent back as it came, however long its names are."""
import sys

sys.dont_write_bytecode = True
from serving import add_account, announce, call, server

HOUSEHOLDS, OFFERS = 10, 200
NAME = "\x01" * 100  # No character takes more room in JSON.

with server():
    elder = add_account("Mele", "elder")
    call(elder, "POST", "/kinds", {"name": NAME, "unit": "feet", "worth": 10_000})
    piece = {"kind": NAME, "size": 100_000}
    for _ in range(HOUSEHOLDS):
        household = add_account(NAME, "household")
        for _ in range(OFFERS):
            call(household, "POST", "/offers", {**piece, "travel_days": 0})

    # The second proposal is the longer, since it says when each household was last asked.
    for name in ["Funeral", "Wedding"]:
        occasion = announce(elder, name)
        call(elder, "PATCH", occasion, {"fair_share": 1})
        for _ in range(HOUSEHOLDS):
            call(elder, "POST", f"{occasion}/needs", {"wanted": piece, "quantity": OFFERS})
        proposal = call(elder, "GET", f"{occasion}/proposal")
        assert call(elder, "POST", f"{occasion}/asks", proposal) == {"asked": HOUSEHOLDS * OFFERS}
        call(elder, "POST", f"{occasion}/cancel")
