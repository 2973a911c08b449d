#!/usr/bin/env python3
"""Runs the built server on a data folder from the release before trips, whose types are saved/0002.

data_before_trips.tar.gz is what that release saved, less its reserved space. The year is 2024, so
that the fixes aren't ahead of the clock wherever this runs.

    Tacoma:   on 1 January, the voyage of `play_redraws` in src/main.tests, which logs eight events
    leaving:  on 3 January, Pier from 08:00:00 to 08:00:54, and sea to 08:00:59
    doubtful: on 3 January, Pier from 08:00:00 to 08:00:59, and at 09:00:00, which is in doubt
"""
import contextlib
import datetime
import functools
import json
import os
import pathlib
import socket
import subprocess
import tarfile

ADDRESS = ("127.0.0.1", int(os.environ["PORT"]))
PIER, SEA, FAR_MARGIN, FAR = "4736.540", "4748.000", "4759.880", "4800.000"


def token(name):
    return f"{name}-0123456789abcdef"


@contextlib.contextmanager
def server():
    terminals = [{"name": name, "latitude": latitude, "longitude": -122.3, "radius_meters": 200}
                 for name, latitude in [("Pier", 47.609), ("Far", 48)]]
    pathlib.Path("harbor.json").write_text(json.dumps({"terminals": terminals}))
    ferries = ",".join(f"{name}:{token(name)}" for name in ["Tacoma", "leaving", "doubtful"])
    process = subprocess.Popen(
        [os.environ["PROGRAM"], "--listen", "%s:%d" % ADDRESS, "--harbor", "harbor.json"],
        env=dict(os.environ, OFFICE_TOKENS=f"desk:{token('desk')}", FERRY_TOKENS=ferries),
        stdout=subprocess.PIPE, stderr=open("server.log", "a"))
    try:
        assert process.stdout.readline().startswith(b"listening"), open("server.log").read()
        yield
    finally:
        process.kill()
        process.wait()


def call(text):
    with socket.create_connection(ADDRESS, timeout=120) as connection:
        connection.sendall(text.encode())
        connection.shutdown(socket.SHUT_WR)
        return connection.makefile().read()


def sail(name, day, *stays):
    """Sends a fix for each second of each stay, including both ends."""
    text = f"FERRY {token(name)}\n"
    for latitude, *clocks in stays:
        at, last = (datetime.datetime.fromisoformat(f"2024-01-0{day}T{it}") for it in clocks)
        while at <= last:
            body = f"GPRMC,{at:%H%M%S},A,{latitude},N,12218.000,W,,,{at:%d%m%y},,"
            text += f"${body}*{functools.reduce(int.__xor__, body.encode()):02X}\n"
            at += datetime.timedelta(seconds=1)
    assert call(text) == ""


def expect_trips(day, *trips):
    """A trip is its ferry, its two ends and its three durations."""
    def stamp(clock):
        return clock and f"2024-01-0{day}T{clock}.000Z"

    def end(number, terminal, time, after=None):
        return {"number": number, "terminal": terminal, "time": stamp(time), "after": stamp(after)}

    expected = ""
    for ferry, departure, arrival, seconds, silent, stay in trips:
        trip = {"ferry": ferry, "departure": departure and end(*departure), "arrival": end(*arrival),
                "seconds": seconds, "silent_seconds": silent, "stay_seconds": stay}
        expected += json.dumps(trip, separators=(",", ":")) + "\n"
    reply = call(f"TRIPS {token('desk')} 2024-01-0{day}T00:00:00Z 2024-01-0{day + 1}T00:00:00Z\n")
    assert reply == expected + "END\n", reply


def expect_old_trips():
    expect_trips(
        1,
        ("Tacoma", (1, "Pier", "08:02:00"), (2, "Pier", "08:03:00"), 60, None, None),
        ("Tacoma", (3, "Pier", "08:07:01"), (4, "Pier", "08:08:00"), 59, None, 241),
        ("Tacoma", (5, "Pier", "09:00:00"), (6, "Pier", "09:01:00"), 60, None, 3120),
        ("Tacoma", None, (7, "Pier", "09:03:00"), None, None, None),
        ("Tacoma", None, (8, "Pier", "10:01:00"), None, None, None))


def main():
    with tarfile.open(pathlib.Path(__file__).with_name("data_before_trips.tar.gz")) as archive:
        archive.extractall()

    with server():
        expect_old_trips()
        sail("Tacoma", 2, (SEA, "08:01:00", "08:29:29"), (FAR_MARGIN, "08:29:30", "08:29:59"),
             (FAR, "08:30:00", "08:39:59"))

        # A run that was under way keeps its time, and has no `after`.
        sail("leaving", 3, (SEA, "08:01:00", "08:01:59"), (FAR, "08:02:00", "08:02:59"))

        # A fix that was in doubt counts after the upgrade, so it can be an `after`.
        sail("doubtful", 3, (SEA, "09:00:01", "09:00:59"), (FAR, "09:05:00", "09:05:59"))

    with server():
        expect_old_trips()
        expect_trips(
            2, ("Tacoma", (9, "Pier", "08:01:00"), (10, "Far", "08:30:00", "08:29:59"),
                1740, None, 79200))
        expect_trips(
            3,
            ("leaving", (11, "Pier", "08:00:55"), (12, "Far", "08:02:00", "08:01:59"),
             65, None, None),
            ("doubtful", (13, "Pier", "09:00:01", "09:00:00"), (14, "Far", "09:05:00", "09:00:59"),
             299, 241, None))


main()
