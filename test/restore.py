#!/usr/bin/env python3
# Backs up and restores the built server's database, and then follows docs/RESTORE.md, by running
# its own commands.
import os
import subprocess
import time
from itertools import product

from relay import DATABASE_URL, Relay, commands_in

relay = Relay()


class Channel:
    """A channel, and a link that keeps README.md's rules for it. `got` has each body, or None for a blank."""

    def __init__(self, owner, station, name, **settings):
        self.id = relay.call(owner, "/channels", {"station_id": station, "name": name, **settings})["id"]
        self.path, self.got, self.serial = f"/channels/{self.id}", [], 0

    def post(self, owner, *bodies):
        for body in bodies:
            relay.call(owner, f"{self.path}/messages", {"body": body})

    def fetch(self, key):
        self.serial += 1
        return relay.send(key, f"/link{self.path}/fetch", {"received": len(self.got), "serial": self.serial})

    def poll(self, key):
        status, reply = self.fetch(key)
        assert status == 200, reply
        for message in reply["messages"]:
            assert message["number"] == len(self.got) + 1, reply
            self.got.append(message["body"])
        relay.call(key, f"/link{self.path}/ack", {"through": len(self.got)})

    def states(self, owner):
        return [message["state"] for message in relay.call(owner, f"{self.path}/messages")["items"]]


def back_up():
    subprocess.run(["pg_dump", "--format=custom", "--file=backup", DATABASE_URL], check=True)


def restore():
    subprocess.run(["pg_restore", "--clean", "--dbname", DATABASE_URL, "backup"], check=True)
    subprocess.run(["sh", "-c", commands_in("docs/RESTORE.md", r"^ +psql [^\n]*")], check=True)


def catch_up(owner, key, channel, window_size):
    script = commands_in("README.md", r"^ +api\(\)[^\n]*\n +field\(\)[^\n]*")
    script += commands_in("docs/RESTORE.md", r"^ +catch_up\(\) \($.*?^ +\)$")
    script += f"catch_up {channel.id} {len(channel.got)} {window_size}"
    settings = {**os.environ, "OWNER": owner, "KEY": key}
    subprocess.run(["sh", "-c", script], env=settings, check=True, stdout=subprocess.DEVNULL)


def check_station_that_is_ahead():
    """After the backup, the station gets "OPEN" and one more, and its key is replaced."""
    with relay:
        owner = relay.log_in()["token"]
        station = relay.call(owner, "/stations", {"name": "North"})["id"]
        old_key, pumps = relay.new_key(owner, station), Channel(owner, station, "pumps")
        pumps.post(owner, "a", "b", "c", "d", "e")
        pumps.poll(old_key)
        pumps.post(owner, "OPEN")
        back_up()
        pumps.post(owner, "CLOSE")
        pumps.poll(old_key)
        lost_key = relay.new_key(owner, station)

    restore()
    with relay:
        status, reply = pumps.fetch(old_key)
        assert len(pumps.got) == 7 and (status, reply["code"]) == (409, "beyond_sent"), reply
        assert relay.send(owner, "/channels")[0] == 401 and pumps.fetch(lost_key)[0] == 401

        owner = relay.log_in()["token"]
        key = relay.new_key(owner, station)
        catch_up(owner, key, pumps, 16)
        assert pumps.fetch(old_key)[0] == 401

        pumps.post(owner, "STOP")
        for _ in range(2):
            pumps.poll(key)
            assert pumps.got[5:] == ["OPEN", "CLOSE", "STOP"], pumps.got
        assert pumps.states(owner)[5:] == ["delivered", "cancelled", "delivered"]


def check_every_position():
    """Wherever a station has got to, it next gets the STOP, and no body from before that.

    At the backup, each channel has 1 acknowledged, 2 and 3 in flight, and 4 to 6 waiting."""
    cases = list(product(range(1, 9), (1, 2), (False, True)))
    with relay:
        owner = relay.log_in()["token"]
        station = relay.call(owner, "/stations", {"name": "South"})["id"]
        key, channels = relay.new_key(owner, station), []
        for case in cases:
            channel = Channel(owner, station, str(case), window_size=2, ack_timeout_ms=1000)
            channel.post(owner, "set 1")
            channel.poll(key)
            channel.post(owner, *(f"set {number}" for number in range(2, 7)))
            channel.fetch(key)
            relay.call(owner, f"{channel.path}/resize", {"window_size": case[1]})
            channels.append(channel)

        back_up()
        time.sleep(1)
        for channel, (received, _, _) in zip(channels, cases):
            channel.post(owner, "set 7", "set 8")
            relay.call(owner, f"{channel.path}/resize", {"window_size": 1})
            while len(channel.got) < received:
                channel.poll(key)

    restore()
    with relay:
        owner = relay.log_in()["token"]
        key = relay.new_key(owner, station)
        for channel, (received, _, is_posted_to) in zip(channels, cases):
            if is_posted_to:
                channel.post(owner, "too soon")
                relay.call(owner, f"{channel.path}/withdraw", {"from": 7, "through": 7})
            for _ in range(2 if is_posted_to else 1):  # It's safe to repeat.
                catch_up(owner, key, channel, 8)

            channel.post(owner, "STOP")
            channel.poll(key)
            blanks = max(6 + is_posted_to - received, 0)
            assert channel.got == [f"set {n}" for n in range(1, received + 1)] + [None] * blanks + ["STOP"], channel.got
            kept = min(received, 6)
            lost = len(channel.got) - 1 - kept
            assert channel.states(owner) == ["delivered"] * kept + ["cancelled"] * lost + ["delivered"]


check_station_that_is_ahead()
check_every_position()
