#!/usr/bin/env python3
"""Runs the built server on a data folder from each earlier release.

Each archive in old_folders/ is what a release saved, less its reserved space. Its number is that of
the release's types in saved/. Each test says what its release had been sent, in January 2024.
"""
import json
import pathlib
import tarfile

from rig import (FAR, FAR_MARGIN, PIER, SEA, ask, clock_time, expect_log, fixes, lay_up, read_list,
                 remove_data, sail, server, stamp, terminal, trips_request)


def restore(release):
    remove_data()
    path = pathlib.Path(__file__).with_name("old_folders") / f"{release}.tar.gz"
    with tarfile.open(path) as archive:
        archive.extractall()


def expect_trips(day, *trips):
    """A trip is its ferry, its two ends and its three durations."""
    def end(number, place, clock, after=None):
        return {"number": number, "terminal": place, "time": stamp(clock_time(clock, day)),
                "after": after and stamp(clock_time(after, day))}

    expected = ""
    for ferry, departure, arrival, seconds, silent, stay in trips:
        trip = {"ferry": ferry, "departure": departure and end(*departure),
                "arrival": arrival and end(*arrival),
                "seconds": seconds, "silent_seconds": silent, "stay_seconds": stay}
        expected += json.dumps(trip, separators=(",", ":")) + "\n"
    span = " ".join(stamp(clock_time("00:00:00", it)) for it in (day, day + 1))
    reply = ask(trips_request(span))
    assert reply == expected + "END\n", reply


def test_0001_before_circles():
    """That release kept no circles, run lengths or doubtful fixes.

    Pier was at 47.6° N, 1,000 meters from where it is now. Each ferry sent a fix each second from
    08:00:00 to 08:00:59 on 1 January:

        berthed: 20 away, and 40 at the berth, which logged an arrival
        leaving: 52 at the berth, and 8 away
        wild:    57 at the berth, and 3 away
    """
    restore("0001_before_circles")
    ferries, berth, away = ["berthed", "leaving", "wild"], "4736.000", PIER
    log = [("berthed", "arrival", "Pier", "08:00:20")]
    with server(ferries, [terminal("Pier", 47.6)]):
        expect_log(*log)

        # A ferry's side is still known, and its old fixes are still old.
        sail("berthed", fixes(away, "08:00:00", "08:01:10"))
        log.append(("berthed", "departure", "Pier", "08:01:00"))
        expect_log(*log)

        # A run carries on from the length that it had.
        sail("leaving", fixes(away, "08:01:00", "08:01:01"))
        expect_log(*log)
        sail("leaving", fixes(away, "08:01:02", "08:01:02"))
        log.append(("leaving", "departure", "Pier", "08:00:52"))
        expect_log(*log)

        # The upgrade is an outage like any other.
        sail("wild", fixes(away, "08:01:20", "08:01:21"))
        sail("wild", fixes(berth, "08:01:22", "08:01:59"))
        expect_log(*log)

        # Each of these events is a trip, whose last fix on the other side was before the upgrade.
        expect_trips(
            1,
            ("berthed", None, (1, "Pier", "08:00:20"), None, None, None),
            ("leaving", (3, "Pier", "08:00:52"), None, None, None, None),
            ("berthed", (2, "Pier", "08:01:00"), None, None, None, 40))

    # From its first new fix on, a ferry's terminals start afresh when they're redrawn.
    with server(ferries, [terminal("Pier", 47.609)]):
        sail("wild", fixes(berth, "08:02:00", "08:02:59"))
        sail("berthed", fixes(away, "08:01:11", "08:01:59"))
        expect_log(*log)


def test_0002_before_trips():
    """That release kept no `after` or silence.

        Tacoma:   on 1 January, the eight events of `old_trips`, which left it at Pier
        leaving:  on 3 January, Pier from 08:00:00 to 08:00:54, and sea to 08:00:59
        doubtful: on 3 January, Pier from 08:00:00 to 08:00:59, and at 09:00:00, which is in doubt
    """
    restore("0002_before_trips")
    ferries = ["Tacoma", "leaving", "doubtful"]
    old_trips = [
        ("Tacoma", (1, "Pier", "08:02:00"), (2, "Pier", "08:03:00"), 60, None, None),
        ("Tacoma", (3, "Pier", "08:07:01"), (4, "Pier", "08:08:00"), 59, None, 241),
        ("Tacoma", (5, "Pier", "09:00:00"), (6, "Pier", "09:01:00"), 60, None, 3120),
        ("Tacoma", None, (7, "Pier", "09:03:00"), None, None, None),
        ("Tacoma", None, (8, "Pier", "10:01:00"), None, None, None)]

    with server(ferries):
        expect_trips(1, *old_trips)
        sail("Tacoma", fixes(SEA, "08:01:00", "08:29:29", day=2)
             + fixes(FAR_MARGIN, "08:29:30", "08:29:59", day=2)
             + fixes(FAR, "08:30:00", "08:39:59", day=2))

        # A run that was under way keeps its time, and has no `after`.
        sail("leaving", fixes(SEA, "08:01:00", "08:01:59", day=3)
             + fixes(FAR, "08:02:00", "08:02:59", day=3))

        # A fix that was in doubt counts after the upgrade, so it can be an `after`.
        sail("doubtful", fixes(SEA, "09:00:01", "09:00:59", day=3)
             + fixes(FAR, "09:05:00", "09:05:59", day=3))

    with server(ferries):
        expect_trips(1, *old_trips)
        expect_trips(
            2, ("Tacoma", (9, "Pier", "08:01:00"), (10, "Far", "08:30:00", "08:29:59"),
                1740, None, 79200))
        expect_trips(
            3,
            ("leaving", (11, "Pier", "08:00:55"), (12, "Far", "08:02:00", "08:01:59"),
             65, None, None),
            ("doubtful", (13, "Pier", "09:00:01", "09:00:00"), (14, "Far", "09:05:00", "09:00:59"),
             299, 241, None))


def test_0003_before_layups():
    """The ferries that it knew can be laid up.

        Tacoma and Yakima: on 2 January, sea from 09:19:00, and Pier from 09:20:00 to 09:20:59
        leaving:           on 2 January, Pier from 08:00:00 to 08:00:54, and sea to 08:00:59
    """
    restore("0003_before_layups")
    ferries = ["Tacoma", "Yakima", "leaving"]
    with server(ferries):
        lay_up("Tacoma")
        lay_up("leaving")

    with server(ferries):
        # This is a resend.
        sail("Tacoma", fixes(SEA, "09:19:00", "09:19:59", day=2)
             + fixes(PIER, "09:20:00", "09:20:59", day=2))

        sail("leaving", fixes(SEA, "08:01:00", "08:01:59", day=2))
        for name in ["Tacoma", "Yakima"]:
            sail(name, fixes(FAR, "07:00:00", "07:00:59", day=4)
                 + fixes(SEA, "07:01:00", "07:01:59", day=4))
        expect_log(
            ("Tacoma", "arrival", "Pier", "09:20:00", 2),
            ("Yakima", "arrival", "Pier", "09:20:00", 2),
            ("Tacoma", "departure", "Far", "07:01:00", 4),
            ("Yakima", "departure", "Pier", "07:00:00", 4),
            ("Yakima", "arrival", "Far", "07:00:00", 4),
            ("Yakima", "departure", "Far", "07:01:00", 4))


def test_0004_before_layups_ended_trips():
    """Only a layup that's made from now on ends a trip or a stay.

        all three: left Pier on 2 January, and were laid up at sea (events 1 to 3)
        Tacoma:    reached Far on 5 January, was laid up, and left an hour later (events 4 and 5)
    """
    restore("0004_before_layups_ended_trips")
    with server(["Tacoma", "Yakima", "leaving"]):
        lay_up("leaving")
        for name in ["Yakima", "leaving"]:
            sail(name, fixes(SEA, "08:00:00", "08:00:59", day=5)
                 + fixes(FAR, "08:01:00", "08:01:59", day=5))
        listed = read_list(trips_request())

    trips = [(it["departure"] and it["departure"]["number"],
              it["arrival"] and it["arrival"]["number"], it["seconds"], it["stay_seconds"])
             for it in listed]
    assert trips == [(1, 4, 259_200, None), (2, 6, 259_200, None), (3, None, None, None),
                     (None, 7, None, None), (5, None, None, 3_600)], trips


def main():
    test_0001_before_circles()
    test_0002_before_trips()
    test_0003_before_layups()
    test_0004_before_layups_ended_trips()


main()
