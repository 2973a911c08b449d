#!/usr/bin/env python3
"""Asks the built server for a log that it can't read from the disk, and then again once it can.

Only a long log's oldest events have to be read back, so ten terminals share one circle, and each
crossing logs ten events. strace makes the reads fail.
"""
import contextlib
import datetime
import os
import pathlib
import shutil
import subprocess
import sys

from rig import (PIER, SEA, ask, clock_time, log_request, read_list, sail, sentence, server,
                 terminal, trips_request)

EVENTS = 400_000
TERMINALS = [terminal(f"Pier {number}", 47.609) for number in range(10)]


def skip(reason):
    pathlib.Path(os.environ["SKIP_FILE"]).write_text(reason)
    sys.exit(0)


@contextlib.contextmanager
def failing_reads(process):
    reads = "pread64,preadv,preadv2"
    command = ["strace", "-f", "-p", str(process.pid), "-o", os.devnull,
               "-e", f"trace={reads}", "-e", f"inject={reads}:error=EIO"]
    with subprocess.Popen(command, stderr=subprocess.PIPE, text=True) as tracer:
        try:
            first_line = tracer.stderr.readline()
            if "attached" not in first_line:
                skip(f"strace can't attach to the server: {first_line}")
            yield
        finally:
            tracer.terminate()
            tracer.communicate()


def shuttle(crossings):
    """Each stay, at Pier or at sea, is two fixes."""
    start, second = clock_time("00:00:00"), datetime.timedelta(seconds=1)
    return "".join(sentence([PIER, PIER, SEA, SEA][n % 4], start + n * second)
                   for n in range(2 * (crossings + 1)))


def main():
    if not shutil.which("strace"):
        skip("strace isn't installed")

    with server(["Tacoma"], TERMINALS, fixes=2, seconds=0):
        sail("Tacoma", shuttle(EVENTS // len(TERMINALS)))

    with server(["Tacoma"], TERMINALS, fixes=2, seconds=0) as process:
        with failing_reads(process):
            for request in [log_request(), trips_request()]:
                reply = ask(request)
                assert reply == "ERR can't read the log\n", reply[-500:]

        numbers = [event["number"] for event in read_list(log_request())]
        assert numbers == list(range(1, EVENTS + 1))


main()
