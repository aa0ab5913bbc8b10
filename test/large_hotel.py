#!/usr/bin/env python3
"""Runs the built server through a turnover, with several staff calling at once.

Yesterday the whole hotel was one suite. Today it's a party in every two rooms.
Tomorrow it's one suite again, and its doors are claimed as the desk tries to give rooms away.
Next, guests in one room take all of the others.
Then guests who have every room lock all the doors, give up half of the rooms, and check out.
After that, the desk's callers all try to sell the same night.
Set ROOMS to try another size.
"""
import http.client
import json
import os
import secrets
import subprocess
import threading
import time
from concurrent.futures import ThreadPoolExecutor
from datetime import datetime, timedelta, timezone
from urllib.parse import urlencode

ROOMS = [f"{number:05}" for number in range(int(os.environ.get("ROOMS", 1000)))]
TOKEN = secrets.token_hex(16)
NOON = datetime(2027, 3, 1, 12, tzinfo=timezone.utc)
caller = threading.local()


def send(method, path, body=None):
    if not hasattr(caller, "connection"):
        connection = http.client.HTTPConnection("127.0.0.1", int(os.environ["PORT"]), timeout=60)
        connection.connect()
        caller.connection = connection
    headers = {"Authorization": f"Bearer {TOKEN}", "Content-Type": "application/json"}
    caller.connection.request(method, path, None if body is None else json.dumps(body), headers)
    reply = caller.connection.getresponse()
    text = reply.read()
    return reply.status, json.loads(text) if text else None


def call(method, path, body=None, status=200):
    reply = send(method, path, body)
    assert reply[0] == status, (method, path, reply)
    return reply[1]


def together(work, items):
    with ThreadPoolExecutor(8) as staff:
        return list(staff.map(work, items))


def add_open_door(rooms):
    door = {"to": rooms[1], "this_side": "open", "other_side": "open"}
    call("POST", f"/rooms/{rooms[0]}/doors", door, 204)


def night(day, early_by=0):
    """Returns the times of a stay from noon on that day, less some seconds, until the morning."""
    noon = NOON + timedelta(days=day)
    arrives_at = noon - timedelta(seconds=early_by)
    departs_at = noon + timedelta(hours=12)
    return {"arrives_at": arrives_at.isoformat(), "departs_at": departs_at.isoformat()}


def enter(rooms, day):
    # The far end of the hotel arrives first.
    party = {"name": "Okafor", "rooms": rooms, **night(day, early_by=int(rooms[0]))}
    return call("POST", "/parties", party, 201)["id"]


def offers(size, day):
    return call("GET", "/vacancies?" + urlencode({"size": size, **night(day)}))["vacancies"]


def due_out():
    return call("GET", "/departures?until=2027-04-01T00:00:00Z")["departures"]


def check_in(party):
    call("POST", f"/parties/{party}/check-in", status=204)


def do_job(job):
    if job["action"] == "clean":
        call("PUT", f"/rooms/{job['room']}/cleaning", {"is_clean": True}, 204)
    else:
        position = {"lock": "locked", "open": "open"}[job["action"]]
        call("PUT", f"/rooms/{job['room']}/doors/{job['door_to']}", {"position": position}, 204)


def turn_over():
    together(lambda room: call("PUT", f"/rooms/{room}", {}, 204), ROOMS)
    together(add_open_door, zip(ROOMS, ROOMS[1:]))
    assert call("GET", "/spaces")["spaces"] == [ROOMS]

    assert offers(len(ROOMS), day=-1) == [{"rooms": ROOMS, "among": ROOMS}]
    family = enter(ROOMS, day=-1)
    assert len(call("GET", f"/suites/{family}")["holdups"]) == len(ROOMS)
    together(do_job, call("GET", "/jobs")["jobs"])
    check_in(family)

    pairs = [ROOMS[index : index + 2] for index in range(0, len(ROOMS), 2)]
    parties = together(lambda rooms: enter(rooms, day=0), pairs)
    assert call("GET", "/jobs")["jobs"] == []
    assert offers(1, day=0) == []
    assert [due["next"]["rooms"] for due in due_out()[::2]] == pairs[::-1]
    call("POST", f"/parties/{family}/check-out", status=204)

    jobs = call("GET", "/jobs")["jobs"]
    assert len(jobs) == len(ROOMS) + 2 * (len(pairs) - 1)
    assert list(dict.fromkeys(job["purpose"]["party"] for job in jobs)) == parties[::-1]
    together(do_job, jobs)
    assert call("GET", "/spaces")["spaces"] == pairs
    assert {suite["status"] for suite in call("GET", "/suites")["items"]} == {"released"}
    together(check_in, parties)
    together(lambda party: call("POST", f"/parties/{party}/check-out", status=204), parties)


def claim(job):
    call("POST", f"/rooms/{job['room']}/doors/{job['door_to']}/claim", status=204)


def refuse_walk_in(room):
    party = {"name": "Silva", "rooms": [room], **night(0)}
    assert call("POST", "/parties", party, 409)["code"] == "door_claimed"


def claim_and_open(job):
    claim(job)
    refuse_walk_in(ROOMS[-1])
    do_job(job)


def join_again():
    family = enter(ROOMS, day=1)
    jobs = call("GET", "/jobs")["jobs"]
    together(do_job, [job for job in jobs if job["action"] == "clean"])

    # Each claim reads the whole suite, so only some are made.
    openings = [job for job in jobs if job["action"] == "open"]
    together(claim_and_open, openings[:64])
    together(do_job, openings[64:])
    assert call("GET", "/spaces")["spaces"] == [ROOMS]
    check_in(family)

    # This is the largest list of departures, since each room's `next` has every room.
    following = enter(ROOMS, day=2)
    assert [due["next"]["rooms"] for due in due_out()] == [ROOMS] * len(ROOMS)
    longer = {"name": "Okafor", "rooms": ROOMS, **night(2)}
    assert call("PUT", f"/parties/{family}", longer, 409)["code"] == "room_booked"
    call("DELETE", f"/parties/{following}", status=204)
    call("PUT", f"/parties/{family}", longer, 204)
    call("POST", f"/parties/{family}/check-out", status=204)


def take_every_room():
    guests = enter(ROOMS[:1], day=2)
    together(do_job, call("GET", "/jobs")["jobs"])
    check_in(guests)

    # The door to the last room is still open.
    most = {"name": "Okafor", "rooms": ROOMS[:-1], **night(2)}
    assert call("PUT", f"/parties/{guests}", most, 409)["code"] == "not_released"
    call("PUT", f"/parties/{guests}", {**most, "rooms": ROOMS}, 204)
    assert [due["room"] for due in due_out()] == ROOMS
    assert call("GET", "/jobs")["jobs"] == [] and offers(1, day=2) == []

    call("POST", f"/parties/{guests}/check-out", status=204)
    assert [job["room"] for job in call("GET", "/jobs")["jobs"]] == ROOMS


def leave_every_room():
    guests = enter(ROOMS, day=2)
    together(do_job, call("GET", "/jobs")["jobs"])
    check_in(guests)
    locks = [{"action": "lock", "room": room, "door_to": to} for room, to in zip(ROOMS, ROOMS[1:])]
    together(do_job, locks)

    kept, left = ROOMS[: len(ROOMS) // 2], ROOMS[len(ROOMS) // 2 :]
    fewer = {"name": "Okafor", "rooms": kept, **night(2)}
    refusal = call("PUT", f"/parties/{guests}", {**fewer, "gives_up": left[:-1]}, 409)
    assert refusal["code"] == "room_in_use" and left[-1] in refusal["error"]
    call("PUT", f"/parties/{guests}", {**fewer, "gives_up": ROOMS}, 204)
    assert call("GET", "/spaces")["spaces"] == [[room] for room in kept[:-1]] + [kept[-1:] + left]

    call("POST", f"/parties/{guests}/check-out", status=204)
    assert call("GET", "/spaces")["spaces"] == [ROOMS]


def try_to_sell(rooms):
    status, reply = send("POST", "/parties", {"name": "Silva", "rooms": rooms, **night(3)})
    assert status == 201 or (status, reply["code"]) == (409, "room_booked"), reply
    return rooms if status == 201 else []


def sell_one_night():
    # Each pair shares a room with the next, and is asked for twice.
    pairs = [list(pair) for pair in zip(ROOMS, ROOMS[1:]) for _ in range(2)][:400]
    sold = [room for rooms in together(try_to_sell, pairs) for room in rooms]
    assert all(first in sold or second in sold for first, second in pairs)
    free = [room for offer in offers(1, day=3) for room in offer["among"]]
    assert sorted(sold + free) == ROOMS


def wait_until_up():
    for _ in range(300):
        try:
            return call("GET", "/rooms")
        except ConnectionRefusedError:
            time.sleep(0.1)
    raise TimeoutError("the server didn't start")


with subprocess.Popen([os.environ["PROGRAM"]], env={**os.environ, "ADMIN_TOKEN": TOKEN}) as server:
    try:
        wait_until_up()
        turn_over()
        join_again()
        take_every_room()
        leave_every_room()
        sell_one_night()
    finally:
        server.terminate()
