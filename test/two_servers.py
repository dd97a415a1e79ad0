#!/usr/bin/env python3
# Runs two copies of the built server on one database, over real sockets. It's given the program's
# path in PROGRAM, a free port in PORT, and an empty database in DATABASE_URL.
import http.client
import json
import os
import random
import socket
import subprocess
import time
from concurrent.futures import ThreadPoolExecutor
from datetime import datetime

PORTS = [int(os.environ["PORT"]), int(os.environ["PORT"]) + 1]
PASSWORD = "a password for the script"
servers = []


def start(port):
    """Starts a server, and waits until it's listening."""
    settings = {"PORT": str(port), "OWNER_NAME": "owner", "OWNER_PASSWORD": PASSWORD}
    server = subprocess.Popen([os.environ["PROGRAM"]], env={**os.environ, **settings})
    servers.append(server)
    while server.poll() is None:
        try:
            socket.create_connection(("127.0.0.1", port)).close()
            return
        except ConnectionRefusedError:
            time.sleep(0.05)
    raise AssertionError("the server didn't start")


def send(token, path, body=None):
    """Sends a request to either server, and returns the reply's status and text."""
    headers = {"Content-Type": "application/json"}
    if token:
        headers["Authorization"] = f"Bearer {token}"
    connection = http.client.HTTPConnection("127.0.0.1", random.choice(PORTS), timeout=60)
    if body is None:
        connection.request("GET", path, headers=headers)
    else:
        connection.request("POST", path, json.dumps(body), headers)
    response = connection.getresponse()
    text = response.read()
    connection.close()
    return response.status, text


def call(token, path, body=None):
    """Like `send`, but returns the reply's JSON, and it has to be a success."""
    status, text = send(token, path, body)
    assert status in (200, 201), (path, status, text)
    return json.loads(text)


def add_channel(name, window_size):
    settings = {"station_id": station, "name": name, "window_size": window_size, "ack_timeout_ms": 1000}
    return call(owner, "/channels", settings)["id"]


def post(channel, body):
    return call(owner, f"/channels/{channel}/messages", {"body": body})["number"]


def fetch(channel, received):
    return call(key, f"/link/channels/{channel}/fetch", {"received": received})


def acknowledge(channel, through):
    call(key, f"/link/channels/{channel}/ack", {"through": through})


def resize(channel, size):
    """Returns the size that the window has now."""
    reply = call(owner, f"/channels/{channel}/resize", {"window_size": size})
    assert reply["shrinking_to"] == (size if reply["window_size"] > size else None), reply
    assert reply["window_size"] >= size, reply
    return reply["window_size"]


def fetch_until_sent(channel, received):
    give_up_at = time.monotonic() + 60
    while time.monotonic() < give_up_at:
        reply = fetch(channel, received)
        if reply["messages"] or reply["copies"]:
            return reply
        time.sleep(0.02)
    raise AssertionError(f"nothing was sent after {received}")


def watch(channel, count):
    """Looks at a channel's window as it slides, until the last message has been sent."""
    give_up_at = time.monotonic() + 120
    while time.monotonic() < give_up_at:
        shown = call(owner, f"/channels/{channel}")
        numbers = [flight["number"] for flight in shown["window"]]
        assert numbers == list(range(shown["acknowledged"] + 1, shown["sent"] + 1)), shown
        assert len(numbers) <= shown["window_size"], shown
        if shown["sent"] == count:
            return
    raise AssertionError("the last message was never sent")


def check_lossy_link():
    """Eight senders post at once, while some of a link's replies and acknowledgements are lost."""
    channel, count, acted_on = add_channel("lossy", 16), 200, []
    with ThreadPoolExecutor(1) as operator, ThreadPoolExecutor(8) as pool:
        watched = operator.submit(watch, channel, count)
        posts = {f"set {i}": pool.submit(post, channel, f"set {i}") for i in range(count)}
        turn = 0
        while len(acted_on) < count:
            turn += 1
            reply = fetch_until_sent(channel, len(acted_on))
            assert len(reply["messages"]) + len(reply["copies"]) <= 16
            if turn % 7 == 3:
                continue
            acted_on += [(message["number"], message["body"]) for message in reply["messages"]]
            if turn % 5 != 1:
                acknowledge(channel, len(acted_on))

    watched.result()
    assert [number for number, _ in acted_on] == list(range(1, count + 1))
    assert acted_on == sorted((number.result(), body) for body, number in posts.items())


def check_times_of_posting():
    """However eight senders overtake each other, a later number never has an earlier time."""
    channel = add_channel("timed", 256)
    with ThreadPoolExecutor(8) as pool:
        list(pool.map(lambda i: post(channel, f"set {i}"), range(256)))
    messages = fetch(channel, 0)["messages"]
    times = [datetime.fromisoformat(message["posted_at"]) for message in messages]
    assert len(times) == 256 and times == sorted(times)


def check_busy_deadlines():
    """With 24 channels falling due together, each is overdue and sent again straight away."""
    def lose_replies(channel):
        post(channel, "STOP")
        for _ in range(3):
            assert [m["body"] for m in fetch(channel, 0)["messages"]] == ["STOP"]
            [flight] = call(owner, f"/channels/{channel}")["window"]
            time.sleep(max(datetime.fromisoformat(flight["deadline"]).timestamp() + 0.05 - time.time(), 0))
            assert call(owner, f"/channels/{channel}")["window"][0]["is_overdue"]

    channels = [add_channel(f"busy {i}", 16) for i in range(24)]
    with ThreadPoolExecutor(len(channels)) as pool:
        list(pool.map(lose_replies, channels))


def check_largest_window():
    """The largest window is sent, and sent again after a kill, with bodies that JSON makes longest."""
    channel, body = add_channel("largest", 256), "\x01" * 4096
    for _ in range(257):
        post(channel, body)
    window = [(number, body) for number in range(1, 257)]
    assert [(m["number"], m["body"]) for m in fetch(channel, 0)["messages"]] == window
    assert len(call(owner, f"/channels/{channel}")["window"]) == 256
    assert len(call(owner, f"/channels/{channel}/messages")["items"]) == 100

    stop_servers()
    start_servers()
    reply = fetch_until_sent(channel, 100)
    assert [(m["number"], m["body"]) for m in reply["copies"]] == window[:100]
    assert [(m["number"], m["body"]) for m in reply["messages"]] == window[100:]
    acknowledge(channel, 256)
    assert [m["number"] for m in fetch(channel, 256)["messages"]] == [257]


def check_resize_races():
    """Two admins keep resizing a window while a link works through its backlog."""
    channel, count, acted_on = add_channel("resized", 16), 200, []
    for number in range(1, count + 1):
        post(channel, f"set {number}")

    with ThreadPoolExecutor(3) as pool:
        def keep_resizing():
            while not watched.done():
                resize(channel, random.randint(1, 8))

        watched = pool.submit(watch, channel, count)
        admins = [pool.submit(keep_resizing) for _ in range(2)]
        while len(acted_on) < count:
            reply = fetch_until_sent(channel, len(acted_on))
            acted_on += [(message["number"], message["body"]) for message in reply["messages"]]
            acknowledge(channel, len(acted_on))

    for task in [watched, *admins]:
        task.result()
    assert acted_on == [(number, f"set {number}") for number in range(1, count + 1)]


def check_call_back_races():
    """A first fetch races with a withdrawal or an expiry, while an operator keeps looking."""
    def race(i):
        channel, expires = add_channel(f"race {i}", 16), i % 2 == 0
        path = f"/channels/{channel}"
        call(owner, f"{path}/messages", {"body": "open", "expires_in_ms": 1000 if expires else 60000})
        posted_at = call(owner, f"{path}/messages/1")["posted_at"]
        moment = datetime.fromisoformat(posted_at).timestamp() + 1

        def at(offset, action):
            time.sleep(max(moment + offset - time.time(), 0))
            return action()

        def keep_looking():
            states = []
            while not fetched.done():
                states.append(call(owner, f"{path}/messages/1")["state"])
            return states

        with ThreadPoolExecutor(2) as pool:
            fetched = pool.submit(at, random.uniform(-0.01, 0.005), lambda: fetch(channel, 0))
            looked = pool.submit(at, -0.02, keep_looking)
            counts = {} if expires else at(0, lambda: call(owner, f"{path}/withdraw", {"from": 1, "through": 1}))

        [message] = fetched.result()["messages"]
        if "cancelled" in looked.result() or counts.get("cancelled"):
            assert message["body"] is None, (message, looked.result(), counts)
        state = call(owner, f"{path}/messages/1")["state"]
        assert (message["body"], state) in [("open", "in_flight"), (None, "cancelled")], (message, state)

    with ThreadPoolExecutor(16) as pool:
        list(pool.map(race, range(96)))


def check_largest_withdrawal():
    """100,000 messages are withdrawn at once, of which every tenth has expired by then."""
    channel, count = add_channel("backlog", 256), 100_000
    path = f"/channels/{channel}"
    post(channel, "delivered")
    post(channel, "in flight")
    fetch(channel, 0)
    acknowledge(channel, 1)

    # Posting these one at a time would take minutes.
    subprocess.run(["psql", os.environ["DATABASE_URL"], "--quiet", "--no-psqlrc", "--command", f"""
        insert into message (channel_id, number, body, posted_by, expires_at)
        select channel_id, n, 'set ' || n, posted_by, case when n % 10 = 0 then now() end
        from message, generate_series(3, {count}) n where channel_id = {channel} and number = 1;
        update channel set posted = {count} where id = {channel};
        analyze message"""], check=True)
    post(channel, "STOP")

    for _ in range(2):
        counts = call(owner, f"{path}/withdraw", {"from": 1, "through": count})
        assert counts == {"cancelled": count - 2, "in_flight": 1, "delivered": 1}, counts
    last = [call(owner, f"{path}/messages/{number}") for number in range(count - 1, count + 2)]
    assert [message["stale"] for message in last] == ["withdrawn", "expired", None]
    messages = fetch(channel, 2)["messages"]
    assert [(m["number"], m["body"]) for m in messages] == [(number, None) for number in range(3, 258)]

    # The fullest window, with that backlog behind it, shrinks only as it's acknowledged.
    assert resize(channel, 256) == 256 and resize(channel, 1) == 256
    assert [m["number"] for m in fetch_until_sent(channel, 257)["copies"]] == list(range(2, 258))
    acknowledge(channel, 256)
    assert call(owner, path)["window_size"] == 1 and fetch(channel, 257)["messages"] == []


def check_owner_races():
    """Two owners disable each other at once, and the one who's left takes on another."""
    def log_in(name):
        return call(None, "/login", {"name": name, "password": PASSWORD})

    left = log_in("owner")
    for turn in range(8):
        call(left["token"], "/accounts", {"name": f"owner{turn}", "password": PASSWORD, "role": "owner"})
        pair = [left, log_in(f"owner{turn}")]
        with ThreadPoolExecutor(2) as pool:
            statuses = list(pool.map(
                lambda by, whom: send(by["token"], f"/accounts/{whom['id']}/disable", {"keys": "keep"})[0],
                pair, reversed(pair)))
        assert sorted(statuses) == [204, 401], statuses
        left = pair[statuses.index(204)]
        accounts = call(left["token"], "/accounts")["items"]
        assert [account["id"] for account in accounts if not account["is_disabled"]] == [left["id"]]


def start_servers():
    for port in PORTS:
        start(port)


def stop_servers():
    while servers:
        server = servers.pop()
        server.kill()
        server.wait()


try:
    start_servers()
    owner = call(None, "/login", {"name": "owner", "password": PASSWORD})["token"]
    station = call(owner, "/stations", {"name": "North"})["id"]
    key = call(owner, f"/stations/{station}/key", {"password": PASSWORD})["key"]
    check_lossy_link()
    check_times_of_posting()
    check_busy_deadlines()
    check_largest_window()
    check_resize_races()
    check_call_back_races()
    check_largest_withdrawal()
    check_owner_races()
finally:
    stop_servers()
