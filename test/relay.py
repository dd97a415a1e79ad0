"""What the scripts here share: starting the built server, and calling it.

A script is given the program's path in PROGRAM, a free port in PORT, and an empty database in
DATABASE_URL. This file has no #! line, so it isn't run as one.
"""
import http.client
import json
import os
import random
import re
import socket
import subprocess
import time
from pathlib import Path

PORT = int(os.environ["PORT"])
DATABASE_URL = os.environ["DATABASE_URL"]
PASSWORD = "a password for the script"


class Relay:
    """Copies of the server on one database, which run for as long as a `with` block does."""

    def __init__(self, copies=1):
        self.ports, self.servers = [PORT + at for at in range(copies)], []

    def __enter__(self):
        try:
            self.start()
        except BaseException:
            self.kill()
            raise
        return self

    def __exit__(self, *_):
        self.kill()

    def start(self):
        """Starts each copy, and waits until it's listening."""
        for port in self.ports:
            settings = {"PORT": str(port), "OWNER_NAME": "owner", "OWNER_PASSWORD": PASSWORD}
            server = subprocess.Popen([os.environ["PROGRAM"]], env={**os.environ, **settings})
            self.servers.append(server)
            while not is_listening(port):
                assert server.poll() is None, "the server didn't start"
                time.sleep(0.05)

    def kill(self):
        while self.servers:
            server = self.servers.pop()
            server.kill()
            server.wait()

    def send(self, token, path, body=None):
        """Sends any copy a POST, or a GET if there's no body. Returns the reply's status and JSON."""
        headers = {"Content-Type": "application/json"}
        if token:
            headers["Authorization"] = f"Bearer {token}"
        method, sent = ("GET", None) if body is None else ("POST", json.dumps(body))
        connection = http.client.HTTPConnection("127.0.0.1", random.choice(self.ports), timeout=60)
        connection.request(method, path, sent, headers)
        response = connection.getresponse()
        text = response.read()
        connection.close()
        return response.status, json.loads(text) if text else None

    def call(self, token, path, body=None):
        """Like `send`, but it has to succeed, and returns just the JSON."""
        status, reply = self.send(token, path, body)
        assert status in (200, 201), (path, status, reply)
        return reply

    def log_in(self, name="owner"):
        """Returns the account, with its `id` and a session's `token`."""
        return self.call(None, "/login", {"name": name, "password": PASSWORD})

    def new_key(self, admin, station):
        return self.call(admin, f"/stations/{station}/key", {"password": PASSWORD})["key"]


def is_listening(port):
    try:
        socket.create_connection(("127.0.0.1", port)).close()
        return True
    except ConnectionRefusedError:
        return False


def commands_in(page, pattern):
    """Returns the commands in one of the project's pages that match, as they'd be for this script's server."""
    text = (Path(__file__).resolve().parent.parent / page).read_text()
    found = re.search(pattern, text, re.MULTILINE | re.DOTALL)
    assert found, f"{page} has no command that matches {pattern}"
    return found.group(0).replace(":8080", f":{PORT}").replace("choose a long one", PASSWORD) + "\n"
