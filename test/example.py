#!/usr/bin/env python3
# Runs README.md's example on the built server, and checks what README.md says of its replies.
import subprocess

from relay import Relay, commands_in

script = commands_in("README.md", r"^ +api\(\).*?^ +api \$OWNER /channels/1$")
with Relay():
    replies = subprocess.run(["sh", "-ec", script], check=True, stdout=subprocess.PIPE, text=True).stdout

assert '"messages":[{"number":1,"body":"setpoint 42"' in replies, replies
assert '"acknowledged":1,"in_flight":0,"waiting":0,"behind":0' in replies, replies
