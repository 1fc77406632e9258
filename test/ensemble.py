"""The built server and its players, which the scripts share. The server prints its mail, which is
where the codes to join come from.
"""
import json
import os
import re
import subprocess
import time
import urllib.error
import urllib.request
import uuid

SEATS = ["first_violin", "second_violin", "viola", "cello"]
URL = os.environ["URL"]
PASSWORD = "a-long-password"
slowest = {}


def wait_for(attempt):
    for _ in range(300):
        try:
            if found := attempt():
                return found
        except OSError:
            pass
        time.sleep(0.1)
    raise SystemExit("the server didn't answer in time")


def start():
    log = open("server.log", "a")
    settings = dict(SMTP="log", ADMIN_EMAIL="admin@example.com", ADMIN_PASSWORD=PASSWORD)
    return subprocess.Popen([os.environ["PROGRAM"]], stdout=log, stderr=log, env={**os.environ, **settings})


def wait_until_up():
    wait_for(lambda: urllib.request.urlopen(f"{URL}/healthz"))


class Player:
    def __init__(self, name):
        self.cookie = ""
        email, printed = f"{name}@example.com", os.path.getsize("server.log")

        def mailed(pattern):
            return wait_for(lambda: re.search(pattern, open("server.log").read()[printed:]))[1]

        try:
            self.call("account/join", name=name, email=email, password=PASSWORD)
        except SystemExit as refusal:
            if "You need an invitation" not in str(refusal):
                raise
            # share/joining.stet admits people only by invitation.
            self.call("account/sign_in", email="admin@example.com", password=PASSWORD)
            self.call("people/invite", name=name, email=email, role="member")
            self.cookie = ""
            self.call("reset/set_password", code=mailed(r"/reset#([\w-]+)"), password=PASSWORD)
            self.call("account/sign_in", email=email, password=PASSWORD)
        else:
            code = mailed(r"\b(\w{4}-\w{4}-\w{4})\b")
            self.call("account/join", name=name, email=email, password=PASSWORD, code=code)

    def call(self, route, **arguments):
        headers = {"content-type": "application/json", "cookie": self.cookie, "origin": URL,
                   "idempotency-key": str(uuid.uuid4())}
        request = urllib.request.Request(f"{URL}/_calls/{route}", json.dumps(arguments).encode(), headers)
        began = time.monotonic()
        try:
            reply = urllib.request.urlopen(request, timeout=60)
        except urllib.error.HTTPError as refusal:
            raise SystemExit(f"{route}: {refusal.code} {refusal.read()[:300]}")
        self.cookie = reply.headers.get("set-cookie", self.cookie).split(";")[0]
        result = json.load(reply)
        slowest[route] = max(slowest.get(route, 0), time.monotonic() - began)
        return result


def gather():
    players = [Player(name) for name in ["ann", "bo", "cy", "di"]]
    leader = players[0]
    quartet = leader.call("quartets/start", name="Meridian", seat=SEATS[0])
    for player, code in list(zip(players, leader.call("quartets/roster", id=quartet)["invitations"]))[1:]:
        player.call("seating/take_seat", quartet_id=quartet, code=code)
    return players, quartet
