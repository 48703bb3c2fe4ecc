#!/usr/bin/env python3
"""Runs the built program on real links. A pseudo-terminal plays the serial line."""
import contextlib
import itertools
import os
import pty
import select
import signal
import socket
import struct
import subprocess
import time
from pathlib import Path

PATIENCE_SECONDS = 30
store_numbers = itertools.count()


@contextlib.contextmanager
def running(*arguments, stdin=subprocess.DEVNULL):
    command = [os.environ["PROGRAM"], *arguments]
    run = subprocess.Popen(command, stdin=stdin, stdout=subprocess.PIPE, stderr=subprocess.PIPE)
    try:
        yield run
    finally:
        run.kill()


def outcome(run):
    output, errors = run.communicate(timeout=PATIENCE_SECONDS)
    return run.returncode, output, errors


def patrol(*arguments):
    with running(*arguments) as run:
        exit_code, output, errors = outcome(run)
    assert exit_code == 0, (arguments, exit_code, errors)
    return output


def new_store():
    store = f"gate-{next(store_numbers)}"
    patrol(store, "init", "gate")
    return store


def wait_until_read(near_end):
    deadline = time.monotonic() + PATIENCE_SECONDS
    while select.select([near_end], [], [], 0)[0]:
        assert time.monotonic() < deadline, "the program isn't reading"
        time.sleep(0.01)


class Link:
    """The program reads `near_end`, and is given `operand` for it."""

    operand = "-"

    def carry(self, data):
        os.write(self.far_end, data)
        assert not data or select.select([self.near_end], [], [], PATIENCE_SECONDS)[0]

    def drop(self):
        os.close(self.far_end)

    def read_by(self, store, command, *options):
        stdin = self.near_end if self.operand == "-" else subprocess.DEVNULL
        return running(store, command, self.operand, *options, stdin=stdin)


class Pipe(Link):
    def __init__(self):
        self.near_end, self.far_end = os.pipe()


class SerialLine(Link):
    def __init__(self, modes=""):
        self.far_end, self.near_end = pty.openpty()
        subprocess.run(["stty", "raw", "-echo", *modes.split()], stdin=self.near_end, check=True)


class SerialLineByPath(SerialLine):
    @property
    def operand(self):
        return os.ttyname(self.near_end)


class SerialLineByLink(SerialLine):
    def __init__(self, modes=""):
        super().__init__(modes)
        self.operand = f"radio-{self.near_end}"
        os.symlink(os.ttyname(self.near_end), self.operand)


class Connection(Link):
    """Dropping it resets it."""

    def __init__(self):
        with socket.create_server(("127.0.0.1", 0)) as listener:
            far = socket.create_connection(listener.getsockname())
            far.setsockopt(socket.SOL_SOCKET, socket.SO_LINGER, struct.pack("ii", 1, 0))
            self.far_end, self.near_end = far.detach(), listener.accept()[0].detach()


Path("census.txt").write_text("".join(f"{number}\n" for number in range(1, 101)))
patrol("camp", "init", "camp")
LABEL = patrol("camp", "add", "census.txt").strip() + b" census.txt from camp"
patrol(new_store(), "summary", "-o", "summary")
SUMMARY = Path("summary").read_bytes()
TRANSFER = patrol("camp", "send", "summary", "-a", "900", "--fragment-size", "100", "-o", "-")
assert len(TRANSFER) == 412

# How much of the transfer arrives, and how much of the census that leaves. 280 is between envelopes.
BREAKS = [(280, 200), (350, 200), (412, 292)]


def check_kept(run, store, kept, expected_exit_code):
    exit_code, output, errors = outcome(run)
    state = b"complete" if kept == 292 else b"partial"
    assert exit_code == expected_exit_code, (exit_code, errors)
    assert output == b"%s: %d/292 bytes, %s\n" % (LABEL, kept, state), output
    assert (b"cut short" in errors) if exit_code != 0 else errors == b"", errors
    assert b" %d/292 " % kept in patrol(store, "status")


def a_link_that_drops(link, arrived, kept):
    store = new_store()
    link.carry(TRANSFER[:arrived])
    with link.read_by(store, "receive") as run:
        wait_until_read(link.near_end)
        link.drop()
        check_kept(run, store, kept, 3)


def a_receive_that_is_stopped(link, arrived, kept, stop):
    store = new_store()
    link.carry(TRANSFER[:arrived])
    with link.read_by(store, "receive") as run:
        wait_until_read(link.near_end)
        run.send_signal(stop)
        check_kept(run, store, kept, -stop)


def a_serial_line_by_its_path_ends_after_its_silence():
    store, line = new_store(), SerialLineByPath("min 0 time 10")
    line.carry(TRANSFER)
    with line.read_by(store, "receive") as run:
        check_kept(run, store, 292, 0)


def a_silent_line_ends_as_a_file_does(line, data, command, *options):
    Path("given").write_bytes(data)
    stores = ["camp" if command == "send" else new_store() for _ in range(2)]
    line.carry(data)
    with running(stores[0], command, "given", *options) as from_file:
        with line.read_by(stores[1], command, *options) as from_line:
            assert outcome(from_line) == outcome(from_file)
    assert patrol(stores[0], "status") == patrol(stores[1], "status")


def a_pause_that_the_line_allows_is_waited_out(kind):
    timed, untimed = kind("min 0 time 30"), kind("min 1 time 1")
    for line in (timed, untimed):
        store = new_store()
        line.carry(TRANSFER[:350])
        with line.read_by(store, "receive") as run:
            wait_until_read(line.near_end)
            time.sleep(0.5)
            os.write(line.far_end, TRANSFER[350:])
            if line is untimed:
                wait_until_read(line.near_end)
                line.drop()
            check_kept(run, store, 292, 3 if line is untimed else 0)


def a_whole_contact_with_the_times_that_readme_gives():
    store = new_store()
    sender, receiver = SerialLineByPath("min 0 time 10"), SerialLineByPath("min 0 time 30")
    across = {sender.far_end: receiver.far_end, receiver.far_end: sender.far_end}
    options = ["-a", "900", "--fragment-size", "100", "-o", sender.operand]
    patrol(store, "summary", "-o", receiver.operand)
    with sender.read_by("camp", "send", *options) as sending:
        with receiver.read_by(store, "receive") as receiving:
            deadline = time.monotonic() + PATIENCE_SECONDS
            while receiving.poll() is None:
                assert time.monotonic() < deadline, "the contact doesn't end"
                for end in select.select(list(across), [], [], 0.01)[0]:
                    os.write(across[end], os.read(end, 1000))
            assert outcome(sending)[0] == 0
            check_kept(receiving, store, 292, 0)


a_whole_contact_with_the_times_that_readme_gives()
a_serial_line_by_its_path_ends_after_its_silence()
for kind in (SerialLine, SerialLineByPath, SerialLineByLink):
    a_pause_that_the_line_allows_is_waited_out(kind)
    for modes in ("min 0 time 0", "min 0 time 2"):
        for data in (TRANSFER, TRANSFER[:350], TRANSFER[:280], b""):
            a_silent_line_ends_as_a_file_does(kind(modes), data, "receive")
        for data in (SUMMARY, SUMMARY[:-1], b""):
            a_silent_line_ends_as_a_file_does(kind(modes), data, "send", "-a", "900", "-o", "-")

# A device that isn't a serial line is read like any file.
assert patrol(new_store(), "receive", os.devnull) == b""

for kind in (SerialLine, SerialLineByPath, Connection):
    for arrived, kept in BREAKS:
        a_link_that_drops(kind(), arrived, kept)

# If this script began with a signal ignored, the program would inherit that.
STOPS = (signal.SIGINT, signal.SIGTERM, signal.SIGHUP)
for stop in STOPS:
    signal.signal(stop, signal.SIG_DFL)

for kind in (Pipe, SerialLine, SerialLineByPath, Connection):
    for (arrived, kept), stop in itertools.product(BREAKS, STOPS):
        a_receive_that_is_stopped(kind(), arrived, kept, stop)
