#!/usr/bin/env python3
"""Elders race for the same mats through two copies of the server, and the outcome outlasts both."""
import sys
from concurrent.futures import ThreadPoolExecutor

sys.dont_write_bytecode = True
from serving import PORT, add_account, announce, call, send, server

MATS = 40

with server(), server(PORT + 1):
    elder, household = add_account("Mele", "elder"), add_account("Fifita", "household")
    call(elder, "POST", "/kinds", {"name": "kie", "unit": "feet"})
    for _ in range(MATS):
        call(household, "POST", "/offers", {"kind": "kie", "size": 20, "travel_days": 7})

    occasions = [announce(elder, name) for name in ["Wedding", "Funeral", "Birthday", "Jubilee"]]
    for path in occasions:
        call(elder, "POST", f"{path}/needs", {"wanted": {"kind": "kie", "size": 20}, "quantity": MATS})
    proposals = [call(elder, "GET", f"{path}/proposal")["asks"] for path in occasions]

    for mat in range(MATS):
        def ask(at):
            body = {"asks": [proposals[at][mat]]}
            return send(elder, "POST", f"{occasions[at]}/asks", body, PORT + at % 2)[0]

        with ThreadPoolExecutor(len(occasions)) as pool:
            statuses = sorted(pool.map(ask, range(len(occasions))))
        assert statuses == [201, 409, 409, 409], statuses

    def promise(asked):
        return send(household, "POST", f"/asks/{asked['id']}/promise", port=PORT + asked["id"] % 2)[0]

    with ThreadPoolExecutor(MATS) as pool:
        statuses = list(pool.map(promise, call(household, "GET", "/asks")["items"]))
    assert statuses == [200] * MATS, statuses

with server():
    lacking = [call(household, "GET", f"{path}/needs")["items"][0]["lacking"] for path in occasions]
    assert sum(lacking) == 3 * MATS, lacking
