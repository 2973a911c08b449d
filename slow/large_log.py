#!/usr/bin/env python3
"""Runs the built server with a log of a million events, and asks for one day's trips and for all.

Twenty ferries keep the same timetable for most of a year, so every start is a tie among them. One
more ferry reports while the longest span is being sent.

It takes over a minute, so the gate leaves it out. Run it in an empty folder, with the built
program's path in PROGRAM and a free port in PORT.
"""
import functools
import json
import os
import socket
import subprocess
import sys
import time
from concurrent.futures import ThreadPoolExecutor

FERRIES = [f"ferry{number}" for number in range(20)]
TRIPS_EACH = 25_000
ADDRESS = ("127.0.0.1", int(os.environ["PORT"]))
START, STEP, DAY = 1_700_000_000, 300, 86_400
SOUTH, SEA, NORTH = "4730.000", "4733.000", "4736.000"
ROUND_TRIP = [SOUTH, SOUTH, SEA, SEA, NORTH, NORTH, SEA, SEA]
HARBOR = {
    "terminals": [{"name": name, "latitude": latitude, "longitude": -122.3, "radius_meters": 100}
                  for name, latitude in [("South", 47.5), ("North", 47.6)]],
    "confirmation": {"fixes": 2, "seconds": 0, "max_gap_seconds": STEP},
}


def token(name):
    return f"{name}-0123456789abcdef"


@functools.cache
def stamp(fix):
    return time.strftime("%Y-%m-%dT%H:%M:%S.000Z", time.gmtime(START + fix * STEP))


def sentence(fix):
    body = time.strftime(f"GPRMC,%H%M%S,A,{ROUND_TRIP[fix % 8]},N,12218.000,W,,,%d%m%y,,",
                         time.gmtime(START + fix * STEP))
    return f"${body}*{functools.reduce(int.__xor__, body.encode()):02X}\n"


def call(text):
    """Returns the reply as a file, which is read as it comes."""
    with socket.create_connection(ADDRESS, timeout=120) as connection:
        connection.sendall(text.encode())
        connection.shutdown(socket.SHUT_WR)
        return connection.makefile()


def sail(name, sentences):
    assert call(f"FERRY {token(name)}\n{sentences}").read() == ""


def expect_trips(reply, legs):
    """Checks each ferry's trip on each of these legs, and returns the numbers of their events."""
    numbers = []
    for leg in legs:
        trips = [json.loads(reply.readline()) for _ in FERRIES]
        assert sorted(trip.pop("ferry") for trip in trips) == sorted(FERRIES)
        departures = [trip["departure"].pop("number") for trip in trips]
        assert departures == sorted(departures)
        numbers += departures + [trip["arrival"].pop("number") for trip in trips]

        here, there = ("North", "South") if leg % 2 else ("South", "North")
        expected = {
            "departure": {"terminal": here, "time": stamp(4 * leg + 2), "after": stamp(4 * leg + 1)},
            "arrival": {"terminal": there, "time": stamp(4 * leg + 4), "after": stamp(4 * leg + 3)},
            "seconds": 2 * STEP, "silent_seconds": 0, "stay_seconds": 2 * STEP if leg else None,
        }
        assert all(trip == expected for trip in trips), (trips, expected)
    assert reply.read() == "END\n"
    return numbers


def timed(what, job):
    began = time.monotonic()
    job()
    seconds = time.monotonic() - began
    print(f"{what}: {seconds:.2f} s", file=sys.stderr)
    return seconds


def fill_log(pool):
    voyage = "".join(map(sentence, range(4 * TRIPS_EACH + 2)))
    list(pool.map(lambda name: sail(name, voyage), FERRIES))


def list_one_day():
    legs = range(12_000, 12_000 + DAY // (4 * STEP))
    span = f"{stamp(4 * legs.start)} {stamp(4 * legs.stop)}"
    expect_trips(call(f"TRIPS {token('desk')} {span}\n"), legs)


def list_everything(pool):
    reply = call(f"TRIPS {token('desk')} 0000-01-01T00:00:00Z 9999-12-31T23:59:59Z\n")
    reply.buffer.peek(1)  # The list has begun, so it leaves out the late ferry.
    listing = pool.submit(expect_trips, reply, range(TRIPS_EACH))

    events = 2 * TRIPS_EACH * len(FERRIES)
    sail("late", "".join(map(sentence, range(4_002))))
    assert len(call(f"LOG {token('desk')} {events}\n").readlines()) == 2_001
    assert not listing.done(), "the late ferry had to wait for the list"
    assert sorted(listing.result()) == list(range(1, events + 1))


def main():
    with open("harbor.json", "w") as file:
        json.dump(HARBOR, file)
    tokens = ",".join(f"{name}:{token(name)}" for name in FERRIES + ["late"])
    server = subprocess.Popen(
        [os.environ["PROGRAM"], "--listen", "%s:%d" % ADDRESS, "--harbor", "harbor.json"],
        env=dict(os.environ, OFFICE_TOKENS=f"desk:{token('desk')}", FERRY_TOKENS=tokens),
        stdout=subprocess.PIPE, stderr=open("server.log", "a"))
    try:
        assert server.stdout.readline().startswith(b"listening"), open("server.log").read()
        pool = ThreadPoolExecutor(len(FERRIES))
        timed("a million events", lambda: fill_log(pool))
        assert timed("one day's trips", list_one_day) < 3
        timed("all trips", lambda: list_everything(pool))
    finally:
        server.kill()
        server.wait()


main()
