#!/usr/bin/env python3
"""Runs the built server with a log of a million events, and asks for one day's trips and for all.

Twenty ferries keep the same timetable for most of a year, so every start is a tie among them. One
more ferry reports while the longest span is being sent.

It can take over a minute, so the gate leaves it out. Run it in an empty folder, with the built
program's path in PROGRAM and a free port in PORT.
"""
import datetime
import functools
import json
import pathlib
import sys
import time
from concurrent.futures import ThreadPoolExecutor

sys.path.insert(0, str(pathlib.Path(__file__).resolve().parent.parent / "test"))
from rig import (FAR, PIER, SEA, call, clock_time, log_request, read_list, sail, sentence, server,
                 stamp, trips_request)

FERRIES = [f"ferry{number}" for number in range(20)]
TRIPS_EACH = 25_000
START, STEP, DAY = clock_time("00:00:00"), 300, 86_400
ROUND_TRIP = [PIER, PIER, SEA, SEA, FAR, FAR, SEA, SEA]


def time_of(fix):
    return START + datetime.timedelta(seconds=fix * STEP)


@functools.cache
def stamp_of(fix):
    return stamp(time_of(fix))


def timetable(fix_count):
    return "".join(sentence(ROUND_TRIP[fix % 8], time_of(fix)) for fix in range(fix_count))


def expect_trips(reply, legs):
    """Checks each ferry's trip on each of these legs, and returns the numbers of their events."""
    numbers = []
    for leg in legs:
        trips = [json.loads(reply.readline()) for _ in FERRIES]
        assert sorted(trip.pop("ferry") for trip in trips) == sorted(FERRIES)
        departures = [trip["departure"].pop("number") for trip in trips]
        assert departures == sorted(departures)
        numbers += departures + [trip["arrival"].pop("number") for trip in trips]

        here, there = ("Far", "Pier") if leg % 2 else ("Pier", "Far")
        left, came = 4 * leg + 2, 4 * leg + 4
        expected = {
            "departure": {"terminal": here, "time": stamp_of(left), "after": stamp_of(left - 1)},
            "arrival": {"terminal": there, "time": stamp_of(came), "after": stamp_of(came - 1)},
            "seconds": 2 * STEP, "silent_seconds": 0, "stay_seconds": 2 * STEP if leg else None,
        }
        assert all(trip == expected for trip in trips), (trips, expected)
    assert reply.read() == "END\n"
    return numbers


def timed(what, job):
    began = time.monotonic()
    job()
    seconds = time.monotonic() - began
    print(f"{what}: {seconds:.2f} s", file=sys.stderr)
    return seconds


def fill_log(pool):
    voyage = timetable(4 * TRIPS_EACH + 2)
    list(pool.map(lambda name: sail(name, voyage), FERRIES))


def list_one_day():
    legs = range(12_000, 12_000 + DAY // (4 * STEP))
    span = f"{stamp_of(4 * legs.start)} {stamp_of(4 * legs.stop)}"
    expect_trips(call(trips_request(span)), legs)


def list_everything(pool):
    reply = call(trips_request())
    reply.buffer.peek(1)  # The list has begun, so it leaves out the late ferry.
    listing = pool.submit(expect_trips, reply, range(TRIPS_EACH))

    events = 2 * TRIPS_EACH * len(FERRIES)
    sail("late", timetable(4_002))
    assert len(read_list(log_request(after=events))) == 2_000
    assert not listing.done(), "the late ferry had to wait for the list"
    assert sorted(listing.result()) == list(range(1, events + 1))


def main():
    with server(FERRIES + ["late"], fixes=2, seconds=0, max_gap_seconds=STEP):
        pool = ThreadPoolExecutor(len(FERRIES))
        timed("a million events", lambda: fill_log(pool))
        assert timed("one day's trips", list_one_day) < 3
        timed("all trips", lambda: list_everything(pool))


main()
