#!/usr/bin/env python3
# Runs two copies of the built server on one database, over real sockets. Each check adds channels of
# its own, so they can run in any order.
import random
import subprocess
import time
from concurrent.futures import ThreadPoolExecutor
from datetime import datetime

from relay import DATABASE_URL, Relay


class Plant:
    """A relay with one station. `owner` is the owner's token, and `key` is the station's."""

    def __init__(self, relay):
        self.relay, self.owner = relay, relay.log_in()["token"]
        self.station = relay.call(self.owner, "/stations", {"name": "North"})["id"]
        self.key = relay.new_key(self.owner, self.station)


class Channel:
    """A new channel of the plant's station, with a timeout of a second."""

    def __init__(self, plant, name, window_size):
        settings = {"station_id": plant.station, "name": name, "window_size": window_size, "ack_timeout_ms": 1000}
        self.plant, self.id = plant, plant.relay.call(plant.owner, "/channels", settings)["id"]

    def as_owner(self, path="", body=None):
        return self.plant.relay.call(self.plant.owner, f"/channels/{self.id}{path}", body)

    def as_link(self, path, body):
        return self.plant.relay.call(self.plant.key, f"/link/channels/{self.id}{path}", body)

    def show(self):
        return self.as_owner()

    def look(self, number):
        return self.as_owner(f"/messages/{number}")

    def post(self, body, **fields):
        return self.as_owner("/messages", {"body": body, **fields})["number"]

    def withdraw(self, first, last):
        return self.as_owner("/withdraw", {"from": first, "through": last})

    def resize(self, size):
        """Returns the size that the window has now."""
        reply = self.as_owner("/resize", {"window_size": size})
        assert reply["shrinking_to"] == (size if reply["window_size"] > size else None), reply
        assert reply["window_size"] >= size, reply
        return reply["window_size"]

    def fetch(self, received):
        return self.as_link("/fetch", {"received": received})

    def acknowledge(self, through):
        self.as_link("/ack", {"through": through})


def fetch_until_sent(channel, received):
    give_up_at = time.monotonic() + 60
    while time.monotonic() < give_up_at:
        reply = channel.fetch(received)
        if reply["messages"] or reply["copies"]:
            return reply
        time.sleep(0.02)
    raise AssertionError(f"nothing was sent after {received}")


def watch(channel, count):
    """Looks at a channel's window as it slides, until the last message has been sent."""
    give_up_at = time.monotonic() + 120
    while time.monotonic() < give_up_at:
        shown = channel.show()
        numbers = [flight["number"] for flight in shown["window"]]
        assert numbers == list(range(shown["acknowledged"] + 1, shown["sent"] + 1)), shown
        assert len(numbers) <= shown["window_size"], shown
        if shown["sent"] == count:
            return
    raise AssertionError("the last message was never sent")


def check_lossy_link(plant):
    """Eight senders post at once, while some of a link's replies and acknowledgements are lost."""
    channel, count, acted_on = Channel(plant, "lossy", 16), 200, []
    with ThreadPoolExecutor(1) as operator, ThreadPoolExecutor(8) as pool:
        watched = operator.submit(watch, channel, count)
        posts = {f"set {i}": pool.submit(channel.post, f"set {i}") for i in range(count)}
        turn = 0
        while len(acted_on) < count:
            turn += 1
            reply = fetch_until_sent(channel, len(acted_on))
            assert len(reply["messages"]) + len(reply["copies"]) <= 16
            if turn % 7 == 3:
                continue
            acted_on += [(message["number"], message["body"]) for message in reply["messages"]]
            if turn % 5 != 1:
                channel.acknowledge(len(acted_on))

    watched.result()
    assert [number for number, _ in acted_on] == list(range(1, count + 1))
    assert acted_on == sorted((number.result(), body) for body, number in posts.items())


def check_times_of_posting(plant):
    """However eight senders overtake each other, a later number never has an earlier time."""
    channel = Channel(plant, "timed", 256)
    with ThreadPoolExecutor(8) as pool:
        list(pool.map(lambda i: channel.post(f"set {i}"), range(256)))
    messages = channel.fetch(0)["messages"]
    times = [datetime.fromisoformat(message["posted_at"]) for message in messages]
    assert len(times) == 256 and times == sorted(times)


def check_busy_deadlines(plant):
    """With 24 channels falling due together, each is overdue and sent again straight away."""
    def lose_replies(channel):
        channel.post("STOP")
        for _ in range(3):
            assert [m["body"] for m in channel.fetch(0)["messages"]] == ["STOP"]
            [flight] = channel.show()["window"]
            time.sleep(max(datetime.fromisoformat(flight["deadline"]).timestamp() + 0.05 - time.time(), 0))
            assert channel.show()["window"][0]["is_overdue"]

    channels = [Channel(plant, f"busy {i}", 16) for i in range(24)]
    with ThreadPoolExecutor(len(channels)) as pool:
        list(pool.map(lose_replies, channels))


def check_largest_window(plant):
    """The largest window is sent, and sent again after a kill, with bodies that JSON makes longest."""
    channel, body = Channel(plant, "largest", 256), "\x01" * 4096
    for _ in range(257):
        channel.post(body)
    window = [(number, body) for number in range(1, 257)]
    assert [(m["number"], m["body"]) for m in channel.fetch(0)["messages"]] == window
    assert len(channel.show()["window"]) == 256
    assert len(channel.as_owner("/messages")["items"]) == 100

    plant.relay.kill()
    plant.relay.start()
    reply = fetch_until_sent(channel, 100)
    assert [(m["number"], m["body"]) for m in reply["copies"]] == window[:100]
    assert [(m["number"], m["body"]) for m in reply["messages"]] == window[100:]
    channel.acknowledge(256)
    assert [m["number"] for m in channel.fetch(256)["messages"]] == [257]


def check_resize_races(plant):
    """Two admins keep resizing a window while a link works through its backlog."""
    channel, count, acted_on = Channel(plant, "resized", 16), 200, []
    for number in range(1, count + 1):
        channel.post(f"set {number}")

    with ThreadPoolExecutor(3) as pool:
        def keep_resizing():
            while not watched.done():
                channel.resize(random.randint(1, 8))

        watched = pool.submit(watch, channel, count)
        admins = [pool.submit(keep_resizing) for _ in range(2)]
        while len(acted_on) < count:
            reply = fetch_until_sent(channel, len(acted_on))
            acted_on += [(message["number"], message["body"]) for message in reply["messages"]]
            channel.acknowledge(len(acted_on))

    for task in [watched, *admins]:
        task.result()
    assert acted_on == [(number, f"set {number}") for number in range(1, count + 1)]


def check_call_back_races(plant):
    """A first fetch races with a withdrawal or an expiry, while an operator keeps looking."""
    def race(i):
        channel, expires = Channel(plant, f"race {i}", 16), i % 2 == 0
        channel.post("open", expires_in_ms=1000 if expires else 60000)
        posted_at = channel.look(1)["posted_at"]
        moment = datetime.fromisoformat(posted_at).timestamp() + 1

        def at(offset, action):
            time.sleep(max(moment + offset - time.time(), 0))
            return action()

        def keep_looking():
            states = []
            while not fetched.done():
                states.append(channel.look(1)["state"])
            return states

        with ThreadPoolExecutor(2) as pool:
            fetched = pool.submit(at, random.uniform(-0.01, 0.005), lambda: channel.fetch(0))
            looked = pool.submit(at, -0.02, keep_looking)
            counts = {} if expires else at(0, lambda: channel.withdraw(1, 1))

        [message] = fetched.result()["messages"]
        if "cancelled" in looked.result() or counts.get("cancelled"):
            assert message["body"] is None, (message, looked.result(), counts)
        state = channel.look(1)["state"]
        assert (message["body"], state) in [("open", "in_flight"), (None, "cancelled")], (message, state)

    with ThreadPoolExecutor(16) as pool:
        list(pool.map(race, range(96)))


def check_largest_withdrawal(plant):
    """100,000 messages are withdrawn at once, of which every tenth has expired by then."""
    channel, count = Channel(plant, "backlog", 256), 100_000
    channel.post("delivered")
    channel.post("in flight")
    channel.fetch(0)
    channel.acknowledge(1)

    # Posting these one at a time would take minutes.
    subprocess.run(["psql", DATABASE_URL, "--quiet", "--no-psqlrc", "--command", f"""
        insert into message (channel_id, number, body, posted_by, expires_at)
        select channel_id, n, 'set ' || n, posted_by, case when n % 10 = 0 then now() end
        from message, generate_series(3, {count}) n where channel_id = {channel.id} and number = 1;
        update channel set posted = {count} where id = {channel.id};
        analyze message"""], check=True)
    channel.post("STOP")

    for _ in range(2):
        counts = channel.withdraw(1, count)
        assert counts == {"cancelled": count - 2, "in_flight": 1, "delivered": 1}, counts
    last = [channel.look(number) for number in range(count - 1, count + 2)]
    assert [message["stale"] for message in last] == ["withdrawn", "expired", None]
    messages = channel.fetch(2)["messages"]
    assert [(m["number"], m["body"]) for m in messages] == [(number, None) for number in range(3, 258)]

    # The fullest window, with that backlog behind it, shrinks only as it's acknowledged.
    assert channel.resize(256) == 256 and channel.resize(1) == 256
    assert [m["number"] for m in fetch_until_sent(channel, 257)["copies"]] == list(range(2, 258))
    channel.acknowledge(256)
    assert channel.show()["window_size"] == 1 and channel.fetch(257)["messages"] == []


def main():
    with Relay(copies=2) as relay:
        plant = Plant(relay)
        check_lossy_link(plant)
        check_times_of_posting(plant)
        check_busy_deadlines(plant)
        check_largest_window(plant)
        check_resize_races(plant)
        check_call_back_races(plant)
        check_largest_withdrawal(plant)


main()
