#!/usr/bin/env python3
"""Two households are proposed in turn, however busy the server is with asks for another occasion."""
import collections
import sys
import threading
from concurrent.futures import ThreadPoolExecutor

sys.dont_write_bytecode = True
from serving import add_account, announce, call, server

CALLERS, YAMS = 40, 150
KIE, UFI = {"kind": "kie", "size": 20}, {"kind": "ufi", "size": 5}

with server():
    mele, sione = add_account("Mele", "elder"), add_account("Sione", "elder")
    ana, sela = add_account("Ana", "household"), add_account("Sela", "household")
    call(mele, "POST", "/kinds", {"name": "kie", "unit": "feet"})
    call(mele, "POST", "/kinds", {"name": "ufi", "unit": "kg"})
    for household, piece, count in [(ana, KIE, 10), (sela, KIE, 10), (sela, UFI, YAMS)]:
        for _ in range(count):
            call(household, "POST", "/offers", {**piece, "travel_days": 7})

    wedding, feast = announce(mele, "Wedding"), announce(sione, "Feast")
    call(mele, "POST", f"{wedding}/needs", {"wanted": KIE, "quantity": 10})
    call(sione, "POST", f"{feast}/needs", {"wanted": UFI, "quantity": YAMS})
    yams = call(sione, "GET", f"{feast}/proposal")["asks"]
    all_asked = threading.Event()

    def keep_proposing():
        while not all_asked.is_set():
            asks = call(mele, "GET", f"{wedding}/proposal")["asks"]
            pieces = collections.Counter(ask["household"]["name"] for ask in asks)
            assert pieces == {"Ana": 5, "Sela": 5}, pieces

    with ThreadPoolExecutor(CALLERS) as pool:
        callers = [pool.submit(keep_proposing) for _ in range(CALLERS)]
        try:
            for yam in yams:
                call(sione, "POST", f"{feast}/asks", {"asks": [yam]})
        finally:
            all_asked.set()
        for caller in callers:
            caller.result()
