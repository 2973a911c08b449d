#!/usr/bin/env python3
"""Runs the built server on a data folder from the release whose types are saved/0001.

That release kept no circles, run lengths or doubtful fixes. old_data.tar.gz is what it saved, less
its reserved space, after a fix each second from 08:00:00 to 08:00:59 on 1 January 2024. Pier was
centered on HOME, with a radius of 200 meters.

    berthed: 20 fixes at NORTH, and 40 at HOME, which logged an arrival
    leaving: 52 at HOME, and 8 at NORTH
    wild:    57 at HOME, and 3 at NORTH
"""
import contextlib
import functools
import json
import os
import pathlib
import socket
import subprocess
import tarfile

ADDRESS = ("127.0.0.1", int(os.environ["PORT"]))
HOME, NORTH = "4736.000", "4736.540"


def token(name):
    return f"{name}-0123456789abcdef"


@contextlib.contextmanager
def server(pier_latitude):
    pier = {"name": "Pier", "latitude": pier_latitude, "longitude": -122.3, "radius_meters": 200}
    pathlib.Path("harbor.json").write_text(json.dumps({"terminals": [pier]}))
    ferries = ",".join(f"{name}:{token(name)}" for name in ["berthed", "leaving", "wild"])
    process = subprocess.Popen(
        [os.environ["PROGRAM"], "--listen", "%s:%d" % ADDRESS, "--harbor", "harbor.json"],
        env=dict(os.environ, OFFICE_TOKENS=f"desk:{token('desk')}", FERRY_TOKENS=ferries),
        stdout=subprocess.PIPE, stderr=open("server.log", "a"))
    try:
        assert process.stdout.readline().startswith(b"listening"), open("server.log").read()
        yield
    finally:
        process.kill()
        process.wait()


def call(text):
    with socket.create_connection(ADDRESS, timeout=120) as connection:
        connection.sendall(text.encode())
        connection.shutdown(socket.SHUT_WR)
        return connection.makefile().read()


def sail(name, latitude, first, last):
    """Sends a fix for each of these seconds after 08:00:00, including both ends."""
    bodies = [f"GPRMC,08{second // 60:02}{second % 60:02},A,{latitude},N,12218.000,W,,,010124,,"
              for second in range(first, last + 1)]
    lines = [f"${body}*{functools.reduce(int.__xor__, body.encode()):02X}\n" for body in bodies]
    assert call(f"FERRY {token(name)}\n" + "".join(lines)) == ""


def expect_log(expected):
    *lines, last = call(f"LOG {token('desk')}\n").splitlines()
    log = [f"{it['ferry']} {it['event']} {it['time'][11:19]}" for it in map(json.loads, lines)]
    assert (log, last) == (expected, "END"), (log, last)


def main():
    with tarfile.open(pathlib.Path(__file__).with_name("old_data.tar.gz")) as archive:
        archive.extractall()

    log = ["berthed arrival 08:00:20"]
    with server(pier_latitude=47.6):
        expect_log(log)

        # A ferry's side is still known, and its old fixes are still old.
        sail("berthed", NORTH, 0, 70)
        log.append("berthed departure 08:01:00")
        expect_log(log)

        # A run carries on from the length that it had.
        sail("leaving", NORTH, 60, 61)
        expect_log(log)
        sail("leaving", NORTH, 62, 62)
        log.append("leaving departure 08:00:52")
        expect_log(log)

        # The upgrade is an outage like any other.
        sail("wild", NORTH, 80, 81)
        sail("wild", HOME, 82, 119)
        expect_log(log)

        # Each of these events is a trip, whose last fix on the other side was before the upgrade.
        day = "2024-01-01T00:00:00Z 2024-01-02T00:00:00Z"
        *lines, last = call(f"TRIPS {token('desk')} {day}\n").splitlines()
        ends = [trip["departure"] or trip["arrival"] for trip in map(json.loads, lines)]
        assert [(end["number"], end["after"]) for end in ends] == [(1, None), (3, None), (2, None)]
        assert last == "END"

    # From its first new fix on, a ferry's terminals start afresh when they're redrawn.
    with server(pier_latitude=47.609):
        sail("wild", HOME, 120, 179)
        sail("berthed", NORTH, 71, 119)
        expect_log(log)


main()
