#!/usr/bin/env python3
# Two owners disable each other at once, through two copies of the built server, and the one who's
# left takes on another. That soon shuts out the first owner, so it needs a database to itself.
from concurrent.futures import ThreadPoolExecutor

from relay import PASSWORD, Relay

with Relay(copies=2) as relay:
    left = relay.log_in()
    relay.new_key(left["token"], relay.call(left["token"], "/stations", {"name": "North"})["id"])
    for turn in range(8):
        relay.call(left["token"], "/accounts", {"name": f"owner{turn}", "password": PASSWORD, "role": "owner"})
        pair = [left, relay.log_in(f"owner{turn}")]
        with ThreadPoolExecutor(2) as pool:
            statuses = list(pool.map(
                lambda by, whom: relay.send(by["token"], f"/accounts/{whom['id']}/disable", {"keys": "keep"})[0],
                pair, reversed(pair)))
        assert sorted(statuses) == [204, 401], statuses
        left = pair[statuses.index(204)]
        accounts = relay.call(left["token"], "/accounts")["items"]
        assert [account["id"] for account in accounts if not account["is_disabled"]] == [left["id"]]
