"""What the scripts here and in slow/ share: running the built server, and calling it.

A script runs in an empty folder, with the built program's path in PROGRAM and a free port in PORT.
The usual harbor is that of src/helpers.tests.
"""
import contextlib
import datetime
import fcntl
import functools
import json
import os
import pathlib
import shutil
import socket
import subprocess
import termios
import time

ADDRESS = ("127.0.0.1", int(os.environ["PORT"]))

# Latitudes as a sentence gives them. Everything is on one meridian.
PIER, SEA, FAR_MARGIN, FAR = "4736.540", "4748.000", "4759.880", "4800.000"

ALL_TIME = "0000-01-01T00:00:00Z 9999-12-31T23:59:59Z"


# The server

def token(name):
    return f"{name}-0123456789abcdef"


OFFICE_TOKEN = token("desk")


def terminal(name, latitude, radius=200):
    return {"name": name, "latitude": latitude, "longitude": -122.3, "radius_meters": radius}


TERMINALS = [terminal("Pier", 47.609), terminal("Far", 48)]


@contextlib.contextmanager
def server(ferries, terminals=TERMINALS, **confirmation):
    """Runs the server on the data folder as it is, and kills it at the end."""
    harbor = {"terminals": terminals, "confirmation": confirmation}
    pathlib.Path("harbor.json").write_text(json.dumps(harbor))
    env = dict(os.environ, OFFICE_TOKENS=f"desk:{OFFICE_TOKEN}",
               FERRY_TOKENS=",".join(f"{name}:{token(name)}" for name in ferries))
    with open("server.log", "a") as log:
        process = subprocess.Popen(
            [os.environ["PROGRAM"], "--listen", "%s:%d" % ADDRESS, "--harbor", "harbor.json"],
            env=env, stdout=subprocess.PIPE, stderr=log)
    try:
        assert process.stdout.readline().startswith(b"listening"), open("server.log").read()
        yield process
    finally:
        process.kill()
        process.wait()


def remove_data():
    if os.path.exists("data"):
        shutil.rmtree("data")


# What callers send

def with_checksum(body):
    return f"${body}*{functools.reduce(int.__xor__, body.encode()):02X}"


def sentence(latitude, at):
    return with_checksum(f"GPRMC,{at:%H%M%S},A,{latitude},N,12218.000,W,,,{at:%d%m%y},,") + "\n"


def clock_time(clock, day=1):
    """A time in January 2024, so that it isn't ahead of the server's clock wherever this runs."""
    return datetime.datetime.fromisoformat(f"2024-01-{day:02}T{clock}")


def stamp(at):
    """The time as the server writes it."""
    return f"{at:%Y-%m-%dT%H:%M:%S}.000Z"


def fixes(latitude, first, last, day=1):
    """A sentence for each second between those times, including both ends."""
    start, second = clock_time(first, day), datetime.timedelta(seconds=1)
    count = (clock_time(last, day) - start) // second + 1
    return "".join(sentence(latitude, start + n * second) for n in range(count))


def ferry_request(name, sentences=""):
    return f"FERRY {token(name)}\n{sentences}"


def layup_request(name):
    return f"LAYUP {OFFICE_TOKEN} {name}\n"


def log_request(after=0):
    return f"LOG {OFFICE_TOKEN} {after}\n"


def trips_request(span=ALL_TIME):
    return f"TRIPS {OFFICE_TOKEN} {span}\n"


# Calling

def connect(source="127.0.0.1"):
    return socket.create_connection(ADDRESS, timeout=120, source_address=(source, 0))


def deliver(connection, text):
    """Returns once the text has reached the server's machine, whether or not it's been read."""
    connection.sendall(text.encode())
    while fcntl.ioctl(connection, termios.TIOCOUTQ, bytes(4)) != bytes(4):
        time.sleep(0.001)


def hang_up(connection):
    """Stops sending, and returns the reply as a file, which is read as it comes."""
    connection.shutdown(socket.SHUT_WR)
    return connection.makefile(newline="")


def call(*pieces):
    """Sends the pieces one by one on a new connection, and hangs up."""
    with connect() as connection:
        for piece in pieces:
            connection.sendall(piece.encode())
        return hang_up(connection)


def ask(*pieces):
    return call(*pieces).read()


def sail(name, *pieces):
    """Sends a ferry's sentences on a new connection, and returns once they've been saved."""
    assert ask(ferry_request(name), *pieces) == ""


def lay_up(name):
    assert ask(layup_request(name)) == "OK\n"


# What the office reads

def read_list(request):
    *lines, last = ask(request).splitlines()
    assert last == "END", last
    return [json.loads(line) for line in lines]


def expect_log(*expected):
    """An event is its ferry, its direction, its terminal, its time of day, and any day but 1."""
    def event(number, ferry, direction, place, clock, day=1):
        return {"number": number, "time": stamp(clock_time(clock, day)), "ferry": ferry,
                "event": direction, "terminal": place}

    log = read_list(log_request())
    assert log == [event(number, *it) for number, it in enumerate(expected, 1)], log
