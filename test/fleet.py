#!/usr/bin/env python3
"""Runs the built server with a whole fleet on real sockets, and checks its log against a timetable.

Each ferry sends a backlog with noisy positions and bad data mixed in, in pieces of any size. It
drops its connection now and then, and the server is killed partway through. One more ferry sends
its whole voyage on several connections, without waiting for the server to read any of them.
"""
import datetime
import os
import random
import signal
import sys
import time
from concurrent.futures import ThreadPoolExecutor

from rig import (clock_time, connect, deliver, ferry_request, log_request, read_list, sail, server,
                 stamp, terminal, with_checksum)

FERRIES = int(os.environ.get("FERRIES", 20))
LEGS = int(os.environ.get("LEGS", 60))
START = clock_time("22:13:20")
METERS_PER_DEGREE = 111_195
CENTERS = [("Pier", 5_000), ("Far", 6_000)]  # In meters north of 47°.
MIDWAY = 5_500
RADIUS, STAY, PASSAGE = 100, 60, 60


def moment(second):
    return START + datetime.timedelta(seconds=second)


def precise_sentence(second, meters, status="A"):
    at, minutes = moment(second), meters / METERS_PER_DEGREE * 60
    return with_checksum(f"GNRMC,{at:%H%M%S}.00,{status},47{minutes:08.5f},N,12218.00000,W,"
                         f"0.0,,{at:%d%m%y},,,A") + "\r\n"


def voyage(seed):
    """Returns a ferry's stream, and the events that it should give."""
    rng, lines, events = random.Random(seed), [], []
    for leg in range(LEGS):
        (name, center), (_, other_center) = CENTERS[leg % 2], CENTERS[1 - leg % 2]
        begin = leg * (STAY + PASSAGE)
        if leg > 0:
            events.append((stamp(moment(begin)), "arrival", name))
        events.append((stamp(moment(begin + STAY)), "departure", name))
        for offset in range(STAY + PASSAGE):
            if offset >= STAY or offset % 17 == 16 and 20 < offset < STAY - 1:
                meters = MIDWAY  # At sea, or a wild fix at the berth.
            else:
                meters = center + RADIUS + (-5 if offset == 0 else rng.uniform(-30, 20))
            if rng.random() < 0.05:
                lines.append(precise_sentence(begin + offset, other_center, "V"))
                lines.append(precise_sentence(begin + offset, center).replace(",N,", ",S,"))
            lines.append(precise_sentence(begin + offset, meters))
    return "".join(lines), events


def in_pieces(text):
    at = 0
    while at < len(text):
        size = random.choice([1, 30, 500, 20_000])
        yield text[at:at + size]
        at += size


def sail_with_drops(name, text):
    """Streams over several connections, each cut off anywhere and overlapping the one before."""
    at = 0
    for cut in sorted(random.sample(range(len(text)), 3)) + [len(text)]:
        sail(name, *in_pieces(text[max(at - 1_000, 0):cut]))
        at = cut


def sail_in_haste(process, name, text):
    """Sends many short connections to a stalled server, then a long backlog, then two lines."""
    def send_and_close(part):
        with connect() as connection:
            deliver(connection, ferry_request(name, "".join(part)))

    lines = text.splitlines(keepends=True)
    process.send_signal(signal.SIGSTOP)
    for at in range(0, 1_200, 40):
        send_and_close(lines[at:at + 40])
    process.send_signal(signal.SIGCONT)
    sail(name)  # This one's turn comes after theirs.

    send_and_close(lines[1_200:-2])
    sail(name, *in_pieces("".join(lines[-2:])))


def main():
    random.seed(1)
    terminals = [terminal(name, 47 + center / METERS_PER_DEGREE, RADIUS)
                 for name, center in CENTERS]
    voyages = {f"ferry{number}": voyage(number) for number in range(FERRIES)}
    voyages["hasty"] = voyage(FERRIES)

    def sail_all(share):
        with ThreadPoolExecutor(FERRIES) as pool:
            jobs = [pool.submit(sail_with_drops, name, text[:int(len(text) * share)])
                    for name, (text, _) in voyages.items() if name != "hasty"]
            for job in jobs:
                job.result()

    began = time.monotonic()
    with server(voyages, terminals):
        sail_all(0.5)
        seen = read_list(log_request())

    with server(voyages, terminals) as process:
        assert seen and read_list(log_request()) == seen, "the kill changed the log"
        sail_all(1)
        sail_in_haste(process, "hasty", voyages["hasty"][0])
        log = read_list(log_request())
        process.terminate()
        assert process.wait(10) == 0

    assert [event["number"] for event in log] == list(range(1, len(log) + 1))
    logged = {name: [] for name in voyages}
    for event in log:
        logged[event["ferry"]].append((event["time"], event["event"], event["terminal"]))
    for name, (_, expected) in voyages.items():
        assert logged[name] == expected, (name, logged[name], expected)
    print(f"{len(log)} events in {time.monotonic() - began:.1f} s", file=sys.stderr)


main()
