#!/usr/bin/env python3
"""Runs the built server with 2,000 plants, and an artist who has 300 claims and 100 visits.

It checks what her plan does at that size, and that no call behind her screens takes long.
"""
import contextlib
import json
import os
import re
import subprocess
import time
import urllib.error
import urllib.request

URL, PASSWORD = os.environ["URL"], "a-long-password"
STAGES = ["bud", "flower", "fruit"]
THIS_WEEK = (int(time.time()) // 86_400 - 4) // 7
MOST_SECONDS = 2  # These calls take under a twentieth of that, but the machine may be busy.


class Client:
    def __init__(self, name=None):
        self.opener = urllib.request.build_opener(urllib.request.HTTPCookieProcessor())
        if name:
            self.call("account/sign_in", email=f"{name}@example.com", password=PASSWORD)

    def call(self, path, status=200, **arguments):
        headers = {"content-type": "application/json", "origin": URL}
        request = urllib.request.Request(f"{URL}/_calls/{path}", json.dumps(arguments).encode(), headers)
        try:
            reply = self.opener.open(request, timeout=60)
        except urllib.error.HTTPError as refusal:
            reply = refusal
        self.body = reply.read()
        assert reply.status == status, (path, reply.status, self.body[:500])

    def timed(self, path, status=200, **arguments):
        start = time.monotonic()
        self.call(path, status, **arguments)
        seconds = time.monotonic() - start
        print(f"{path}: {seconds * 1000:.0f} ms, {len(self.body):,} bytes")
        assert seconds < MOST_SECONDS
        return json.loads(self.body or "null")


def wait_for(look):
    for _ in range(300):
        with contextlib.suppress(OSError):
            if found := look():
                return found
        time.sleep(0.1)
    raise TimeoutError(open("server.log").read()[-2000:])


@contextlib.contextmanager
def server(program):
    settings = {"ADMIN_EMAIL": "admin@example.com", "ADMIN_PASSWORD": PASSWORD, "SMTP": "log"}
    with open("server.log", "w") as log:
        process = subprocess.Popen([program], env=os.environ | settings, stdout=log, stderr=log)
    try:
        wait_for(lambda: urllib.request.urlopen(f"{URL}/healthz"))
        yield
    finally:
        process.terminate()
        process.wait()


def span(first, last):
    return {"first": THIS_WEEK + first, "last": THIS_WEEK + last}


# Ann's 100 plants fill weeks 1 to 100 at her pace of 3. The others' stages last a year.
def season(number):
    if number < 100:
        return dict.fromkeys(STAGES, span(number + 1, number + 1))
    return {stage: span(number % 50 + i, number % 50 + i + 51) for i, stage in enumerate(STAGES)}


def plant_garden():
    admin, ids = Client("admin"), []
    admin.call("people/invite", name="Ann", email="ann@example.com", role="illustrator")
    code = wait_for(lambda: re.search(r"/reset#([\w.~-]+)", open("server.log").read()))[1]
    Client().call("reset/set_password", code=code, password=PASSWORD)
    for number in range(2_000):
        details = {"name": f"Plant {number}", "location": "Hedge"}
        admin.call("plants/offer", offered={"details": details, "season": season(number)})
        ids.append(json.loads(admin.body))

    ann = Client("ann")
    for number in range(100):
        ann.call("visits/add", span=span(number + 1, number + 1))
        ann.call("claims/make", plant_id=ids[number], stages=STAGES, seen=season(number))
    return ids


def count(cards, status):
    return sum(stage["status"] == status for card in cards for stage in card["stages"])


def planned_weeks(cards):
    """Gives each planned stage's plant and week, which is counted from this one."""
    held = [(card["id"], stage.get("held") or {}) for card in cards for stage in card["stages"]]
    return sorted((id, it["planned_in"] - THIS_WEEK) for id, it in held if it.get("planned_in"))


def check_weeks(ids):
    wanted = [(ids[number], number + 1) for number in range(100) for _ in STAGES]
    for reader in Client("admin"), Client("ann"):
        assert planned_weeks(reader.timed("garden/plants")) == wanted
        newest = reader.timed("journal/entries", plant_id=ids[99])["entries"][0]
        assert newest["planned"] == [{"stage": stage, "week": THIS_WEEK + 100} for stage in STAGES]


def check_plan(ids):
    admin, ann = Client("admin"), Client("ann")
    assert count(ann.timed("garden/plants"), "claimed") == 300
    assert len(ann.timed("plans/mine")["tasks"]) == 300
    ann.timed("garden/one", id=ids[0])
    ann.timed("claims/make", 400, plant_id=ids[100], stages=["bud"], seen=season(100))
    assert b"no room" in ann.body

    # The first plant moves onto the last one's week, whose stages all lose it.
    admin.timed("revisions/holders", id=ids[0])
    admin.timed("revisions/revise", id=ids[0], dates={"was": season(0), "now": season(99)})
    assert count(admin.timed("garden/plants"), "overbooked") == 3
    urgent = [it["plant_id"] for it in ann.timed("notices/mine") if it["is_urgent"]]
    assert urgent == [ids[99]] * 3

    ann.timed("plans/set_pace", pace={"was": 3, "now": 1})
    assert count(ann.timed("garden/plants"), "overbooked") == 201
    ann.timed("claims/make", plant_id=ids[100], stages=["bud"], seen=season(100))


def check_release():
    admin, ann = Client("admin"), Client("ann")
    for visit in ann.timed("visits/mine"):
        ann.call("visits/remove", seen=visit)
    held = [stage["held"] for card in admin.timed("garden/plants") for stage in card["stages"] if stage.get("held")]
    admin.timed("claims/release", seen=held[-1]["holding"])
    assert count(admin.timed("garden/plants"), "at_risk") == len(held) - 1 == 300


if __name__ == "__main__":
    with server(os.environ["PROGRAM"]):
        plant_ids = plant_garden()
        check_weeks(plant_ids)
        check_plan(plant_ids)
        check_release()
