#!/usr/bin/env python3
"""Runs the built server with a whole fleet on real sockets, and checks its log against a timetable.

Each ferry sends a backlog with noisy positions and bad data mixed in, in pieces of any size. It
drops its connection now and then, and the server is killed partway through. One more ferry sends its
whole voyage on several connections, without waiting for the server to read any of them.
"""
import fcntl
import functools
import json
import os
import random
import signal
import socket
import subprocess
import sys
import termios
import time
from concurrent.futures import ThreadPoolExecutor

FERRIES = int(os.environ.get("FERRIES", 20))
LEGS = int(os.environ.get("LEGS", 60))
ADDRESS = ("127.0.0.1", int(os.environ["PORT"]))
START = 1_700_000_000
METERS_PER_DEGREE = 111_195
TERMINALS = [("South", 0), ("North", 1_000)]  # In meters north of 47°.
RADIUS, STAY, PASSAGE = 100, 60, 60


def token(name):
    return f"{name}-0123456789abcdef"


def sentence(second, meters, status="A"):
    at = time.gmtime(START + second)
    minutes = (meters + 5_000) / METERS_PER_DEGREE * 60
    body = (f"GNRMC,{time.strftime('%H%M%S', at)}.00,{status},47{minutes:08.5f},N,12218.00000,W,"
            f"0.0,,{time.strftime('%d%m%y', at)},,,A")
    return f"${body}*{functools.reduce(int.__xor__, body.encode()):02X}\r\n"


def voyage(seed):
    """Returns a ferry's stream, and the events that it should give."""
    rng, lines, events = random.Random(seed), [], []
    stamp = lambda second: time.strftime("%Y-%m-%dT%H:%M:%S.000Z", time.gmtime(START + second))
    for leg in range(LEGS):
        name, center = TERMINALS[leg % 2]
        begin = leg * (STAY + PASSAGE)
        if leg > 0:
            events.append((stamp(begin), "arrival", name))
        events.append((stamp(begin + STAY), "departure", name))
        for offset in range(STAY + PASSAGE):
            if offset >= STAY or offset % 17 == 16 and 20 < offset < STAY - 1:
                meters = 500  # At sea, or a wild fix at the berth.
            else:
                meters = center + RADIUS + (-5 if offset == 0 else rng.uniform(-30, 20))
            if rng.random() < 0.05:
                lines.append(sentence(begin + offset, 1_000 - center, "V"))
                lines.append(sentence(begin + offset, center).replace(",N,", ",S,"))
            lines.append(sentence(begin + offset, meters))
    return "".join(lines).encode(), events


def start_server(names):
    env = dict(os.environ, OFFICE_TOKENS=f"desk:{token('desk')}",
               FERRY_TOKENS=",".join(f"{name}:{token(name)}" for name in names))
    server = subprocess.Popen(
        [os.environ["PROGRAM"], "--listen", "%s:%d" % ADDRESS, "--harbor", "harbor.json"],
        env=env, stdout=subprocess.PIPE, stderr=open("server.log", "a"))
    assert server.stdout.readline().startswith(b"listening"), open("server.log").read()
    return server


def call(greeting, data=b""):
    """Sends the data in pieces of any size, and returns all that the server says."""
    with socket.create_connection(ADDRESS, timeout=120) as connection:
        connection.sendall(f"{greeting}\n".encode())
        at = 0
        while at < len(data):
            size = random.choice([1, 30, 500, 20_000])
            connection.sendall(data[at:at + size])
            at += size
        connection.shutdown(socket.SHUT_WR)
        return connection.makefile("rb").read()


def sail(name, data):
    """Streams over several connections, each cut off anywhere and overlapping the one before."""
    at = 0
    for cut in sorted(random.sample(range(len(data)), 3)) + [len(data)]:
        assert call(f"FERRY {token(name)}", data[max(at - 1_000, 0):cut]) == b""
        at = cut


def leave(name, lines):
    """Returns once the lines have reached the server's machine, whether or not they've been read."""
    with socket.create_connection(ADDRESS, timeout=120) as connection:
        connection.sendall(f"FERRY {token(name)}\n".encode() + b"".join(lines))
        while fcntl.ioctl(connection, termios.TIOCOUTQ, bytes(4)) != bytes(4):
            time.sleep(0.001)


def sail_in_haste(server, name, data):
    """Sends many short connections to a stalled server, then a long backlog, then two more lines."""
    lines = data.splitlines(keepends=True)
    server.send_signal(signal.SIGSTOP)
    for at in range(0, 1_200, 40):
        leave(name, lines[at:at + 40])
    server.send_signal(signal.SIGCONT)
    assert call(f"FERRY {token(name)}") == b""  # This one's turn comes after theirs.

    leave(name, lines[1_200:-2])
    assert call(f"FERRY {token(name)}", b"".join(lines[-2:])) == b""


def read_log():
    *lines, last = call(f"LOG {token('desk')}").splitlines()
    assert last == b"END", last
    return [json.loads(line) for line in lines]


def main():
    random.seed(1)
    with open("harbor.json", "w") as file:
        json.dump({"terminals": [
            {"name": name, "latitude": 47 + (center + 5_000) / METERS_PER_DEGREE,
             "longitude": -122.3, "radius_meters": RADIUS} for name, center in TERMINALS]}, file)
    voyages = {f"ferry{number}": voyage(number) for number in range(FERRIES)}
    voyages["hasty"] = voyage(FERRIES)

    def sail_all(share):
        with ThreadPoolExecutor(FERRIES) as pool:
            jobs = [pool.submit(sail, name, data[:int(len(data) * share)])
                    for name, (data, _) in voyages.items() if name != "hasty"]
            for job in jobs:
                job.result()

    began = time.monotonic()
    server = start_server(voyages)
    try:
        sail_all(0.5)
        seen = read_log()
        server.kill()
        server.wait()

        server = start_server(voyages)
        assert seen and read_log() == seen, "the kill changed the log"
        sail_all(1)
        sail_in_haste(server, "hasty", voyages["hasty"][0])
        log = read_log()
        server.terminate()
        assert server.wait(10) == 0
    finally:
        server.kill()

    assert [event["number"] for event in log] == list(range(1, len(log) + 1))
    logged = {name: [] for name in voyages}
    for event in log:
        logged[event["ferry"]].append((event["time"], event["event"], event["terminal"]))
    for name, (_, expected) in voyages.items():
        assert logged[name] == expected, (name, logged[name], expected)
    print(f"{len(log)} events in {time.monotonic() - began:.1f} s", file=sys.stderr)


main()
