#!/usr/bin/env python3
"""Has layups and connections come behind a backlog in the built server, on real sockets.

These faults depend on the system's buffers and on when the server reads them, so the scenes in
src/scenes/queuing.tests can pass with them still in. Each test starts with an empty log.
"""
import contextlib
import os
import signal

from rig import (FAR, PIER, SEA, ask, connect, deliver, expect_log, ferry_request, fixes, hang_up,
                 layup_request, remove_data, sail, server)


def new_server(ferry="Tacoma"):
    remove_data()
    return server([ferry])


def call_at_once(process, *callers):
    """Has each (address, text) sign in while the server is stalled, and returns their replies."""
    with contextlib.ExitStack() as stack:
        replies = []
        process.send_signal(signal.SIGSTOP)
        for address, text in callers:
            connection = stack.enter_context(connect(address))
            deliver(connection, text)
            replies.append(hang_up(connection))
        process.send_signal(signal.SIGCONT)
        return [reply.read() for reply in replies]


def call_from_another_address(process, text):
    """Returns the reply to a caller that's behind a backlog on two connections."""
    first = fixes(SEA, "02:00:00", "02:09:59")
    second = fixes(SEA, "02:10:00", "02:10:59") + fixes(PIER, "02:11:00", "02:11:59")
    *to_backlog, reply = call_at_once(
        process,
        ("127.0.0.1", ferry_request("Tacoma", first)),
        ("127.0.0.1", ferry_request("Tacoma", second)),
        ("127.0.0.2", text))
    assert to_backlog == ["", ""], to_backlog
    return reply


def call_behind_long_line(fixes_before, zeros, text):
    """Returns the reply to a caller that's behind a backlog with a line of zero bytes in it."""
    backlog = fixes(SEA, "08:00:00", "13:34:19") + fixes(PIER, "13:34:20", "13:35:19")
    lines = backlog.splitlines(keepends=True)
    lines.insert(fixes_before, "\0" * zeros + "\n")
    with connect() as ferry:
        # The system enlarges the buffer of a busy connection, so that it can hold the backlog.
        deliver(ferry, ferry_request("Tacoma", f"{'x' * 1_000}\n" * 50_000))
        deliver(ferry, "".join(lines))
        return ask(text)


def test_longest_layup_behind_a_day_of_fixes():
    name = "W" * 255  # FERRY_TOKENS takes no longer name.
    backlog = fixes(SEA, "00:00:00", "23:58:59") + fixes(PIER, "23:59:00", "23:59:59")
    with new_server(name), connect() as ferry:
        deliver(ferry, ferry_request(name, backlog))
        longest_line = layup_request(name).rstrip().ljust(1_024)
        assert ask(f"{longest_line}\n") == "OK\n"
        assert ask(f"{longest_line} \n") == "ERR bad first line\n"

        sail(name, fixes(FAR, "00:00:00", "00:00:59", day=5))
        expect_log((name, "arrival", "Pier", "23:59:00"))


def test_layup_from_another_address():
    with new_server() as process:
        assert call_from_another_address(process, layup_request("Tacoma")) == "OK\n"
        sail("Tacoma", fixes(FAR, "03:00:00", "03:00:59"))
        expect_log(("Tacoma", "arrival", "Pier", "02:11:00"))


def test_connection_from_another_address():
    with new_server() as process:
        sail("Tacoma", fixes(FAR, "01:00:00", "01:00:59"))
        later = ferry_request("Tacoma", fixes(FAR, "03:00:00", "03:00:59"))
        assert call_from_another_address(process, later) == ""
        expect_log(
            ("Tacoma", "departure", "Far", "02:00:00"),
            ("Tacoma", "arrival", "Pier", "02:11:00"),
            ("Tacoma", "departure", "Pier", "03:00:00"),
            ("Tacoma", "arrival", "Far", "03:00:00"))


def test_layup_while_others_connect():
    """The server has a caller to accept before the backlog comes, on a connection that's idle."""
    backlog = fixes(SEA, "00:00:00", "00:00:59") + fixes(PIER, "00:01:00", "00:01:59")
    with new_server() as process, connect() as ferry:
        deliver(ferry, ferry_request("Tacoma"))
        expect_log()  # By now the ferry has signed in.

        process.send_signal(signal.SIGSTOP)
        os.waitpid(process.pid, os.WUNTRACED)
        with connect():
            deliver(ferry, backlog)
            assert call_at_once(process, ("127.0.0.2", layup_request("Tacoma"))) == ["OK\n"]

        sail("Tacoma", fixes(FAR, "01:00:00", "01:00:59"))
        expect_log(("Tacoma", "arrival", "Pier", "00:01:00"))


def test_layup_behind_long_line(fixes_before, zeros):
    with new_server():
        sail("Tacoma", fixes(FAR, "07:00:00", "07:00:59"))
        assert call_behind_long_line(fixes_before, zeros, layup_request("Tacoma")) == "OK\n"
        sail("Tacoma", fixes(FAR, "14:00:00", "14:00:59"))
        expect_log(
            ("Tacoma", "departure", "Far", "08:00:00"),
            ("Tacoma", "arrival", "Pier", "13:34:20"))


def test_connection_behind_long_line(fixes_before, zeros):
    with new_server():
        sail("Tacoma", fixes(FAR, "07:00:00", "07:00:59"))
        later = ferry_request("Tacoma", fixes(FAR, "14:00:00", "14:00:59"))
        assert call_behind_long_line(fixes_before, zeros, later) == ""
        expect_log(
            ("Tacoma", "departure", "Far", "08:00:00"),
            ("Tacoma", "arrival", "Pier", "13:34:20"),
            ("Tacoma", "departure", "Pier", "14:00:00"),
            ("Tacoma", "arrival", "Far", "14:00:00"))


def main():
    test_longest_layup_behind_a_day_of_fixes()
    test_layup_from_another_address()
    test_connection_from_another_address()
    test_layup_while_others_connect()
    for fixes_before, zeros in [(20_000, 200_000), (20_000, 1_025), (0, 1_000_000),
                                (20_000, 40_000_000)]:
        test_layup_behind_long_line(fixes_before, zeros)
        test_connection_behind_long_line(fixes_before, zeros)


main()
