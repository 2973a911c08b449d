#!/usr/bin/env python3
"""Lays up ferries in the built server, on data folders of earlier releases.

data_before_layups.tar.gz is what that release saved, less its reserved space. Its types are
saved/0003. The year is 2024, so that the fixes aren't ahead of the clock wherever this runs.

    Tacoma and Yakima: on 2 January, sea from 09:19:00, and Pier from 09:20:00 to 09:20:59
    leaving:           on 2 January, Pier from 08:00:00 to 08:00:54, and sea to 08:00:59

data_with_layups.tar.gz is from the release whose layups ended no trip, with the types of saved/0004.

    all three: left Pier on 2 January, and were laid up at sea (events 1 to 3)
    Tacoma:    reached Far on 5 January, was laid up there, and left an hour later (events 4 and 5)
"""
import contextlib
import datetime
import functools
import json
import os
import pathlib
import shutil
import socket
import subprocess
import tarfile

ADDRESS = ("127.0.0.1", int(os.environ["PORT"]))
PIER, SEA, FAR = "4736.540", "4748.000", "4800.000"
OFFICE = "desk-0123456789abcdef"
TOKENS = {name: f"{name}-0123456789abcdef" for name in ["Tacoma", "Yakima", "leaving"]}


@contextlib.contextmanager
def server():
    """Runs the server, and kills it at the end."""
    terminals = [{"name": name, "latitude": latitude, "longitude": -122.3, "radius_meters": 200}
                 for name, latitude in [("Pier", 47.609), ("Far", 48)]]
    pathlib.Path("harbor.json").write_text(json.dumps({"terminals": terminals}))
    ferries = ",".join(f"{name}:{token}" for name, token in TOKENS.items())
    process = subprocess.Popen(
        [os.environ["PROGRAM"], "--listen", "%s:%d" % ADDRESS, "--harbor", "harbor.json"],
        env=dict(os.environ, OFFICE_TOKENS=f"desk:{OFFICE}", FERRY_TOKENS=ferries),
        stdout=subprocess.PIPE, stderr=open("server.log", "a"))
    try:
        assert process.stdout.readline().startswith(b"listening"), open("server.log").read()
        yield process
    finally:
        process.kill()
        process.wait()


def call(text):
    with socket.create_connection(ADDRESS, timeout=120) as connection:
        connection.sendall(text.encode())
        connection.shutdown(socket.SHUT_WR)
        return connection.makefile().read()


def stream(name, start, *stays):
    """A first line, and a fix for each second of each stay. `start` is a day and a time."""
    lines, at = [f"FERRY {TOKENS[name]}\n"], datetime.datetime.fromisoformat(f"2024-01-{start}")
    for latitude, seconds in stays:
        for _ in range(seconds):
            body = f"GPRMC,{at:%H%M%S},A,{latitude},N,12218.000,W,,,{at:%d%m%y},,"
            lines.append(f"${body}*{functools.reduce(int.__xor__, body.encode()):02X}\n")
            at += datetime.timedelta(seconds=1)
    return "".join(lines)


def sail(name, start, *stays):
    assert call(stream(name, start, *stays)) == ""


def lay_up(name):
    assert call(f"LAYUP {OFFICE} {name}\n") == "OK\n"


def expect_log(after, *expected):
    *lines, last = call(f"LOG {OFFICE} {after}\n").splitlines()
    events = [(it["ferry"], it["event"], it["terminal"], it["time"][8:19])
              for it in map(json.loads, lines)]
    assert (events, last) == (list(expected), "END"), events


def lay_up_known_ferries():
    with server():
        lay_up("Tacoma")
        lay_up("leaving")

    with server():
        sail("Tacoma", "02T09:19:00", (SEA, 60), (PIER, 60))  # This is a resend.
        sail("leaving", "02T08:01:00", (SEA, 60))
        for name in ["Tacoma", "Yakima"]:
            sail(name, "04T07:00:00", (FAR, 60), (SEA, 60))
        expect_log(
            0,
            ("Tacoma", "arrival", "Pier", "02T09:20:00"),
            ("Yakima", "arrival", "Pier", "02T09:20:00"),
            ("Tacoma", "departure", "Far", "04T07:01:00"),
            ("Yakima", "departure", "Pier", "04T07:00:00"),
            ("Yakima", "arrival", "Far", "04T07:00:00"),
            ("Yakima", "departure", "Far", "04T07:01:00"))


def list_trips_across_old_layups():
    """Only a layup that's made from now on ends a trip or a stay."""
    with server():
        lay_up("leaving")
        for name in ["Yakima", "leaving"]:
            sail(name, "05T08:00:00", (SEA, 60), (FAR, 60))
        *lines, _ = call(f"TRIPS {OFFICE} 2024-01-01T00:00:00Z 2024-02-01T00:00:00Z\n").splitlines()

    trips = [(it["departure"] and it["departure"]["number"],
              it["arrival"] and it["arrival"]["number"], it["seconds"], it["stay_seconds"])
             for it in map(json.loads, lines)]
    assert trips == [(1, 4, 259_200, None), (2, 6, 259_200, None), (3, None, None, None),
                     (None, 7, None, None), (5, None, None, 3_600)], trips


def restore(name):
    with tarfile.open(pathlib.Path(__file__).with_name(name)) as archive:
        archive.extractall()


def main():
    restore("data_with_layups.tar.gz")
    list_trips_across_old_layups()
    shutil.rmtree("data")

    restore("data_before_layups.tar.gz")
    lay_up_known_ferries()


main()
