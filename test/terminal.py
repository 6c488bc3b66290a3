#!/usr/bin/env python3
"""Runs the built program, $PROGRAM, on a pseudo-terminal: on a live log, and on a whole day's."""
import csv
import fcntl
import filecmp
import os
import pty
import random
import select
import struct
import subprocess
import termios
import time

HEADER = "time_s,speed_mps,force_n,moving,position\n"


class Monitor:
    def __init__(self, *arguments):
        self.keyboard, terminal = pty.openpty()
        fcntl.ioctl(terminal, termios.TIOCSWINSZ, struct.pack("4H", 24, 80, 0, 0))
        command = [os.environ["PROGRAM"], "watch", *arguments]
        self.process = subprocess.Popen(command, stdin=terminal, stdout=terminal)
        os.close(terminal)

    def __enter__(self):
        return self

    def __exit__(self, *_):
        self.process.kill()
        self.process.wait()

    def wait_for(self, text):
        output, deadline = b"", time.monotonic() + 120
        while text.encode() not in output:
            assert time.monotonic() < deadline, f"it didn't show {text}: {output[-2000:]}"
            if select.select([self.keyboard], [], [], 1)[0]:
                output += os.read(self.keyboard, 65536)

    def finish(self, keys):
        os.write(self.keyboard, keys.encode())
        try:
            while os.read(self.keyboard, 65536):
                pass
        except OSError:
            pass  # On Linux, this is how a read says that the program has closed the terminal.
        assert self.process.wait() == 0


def hold(start, seconds, position, force, rate=20):
    """The lines for two seconds of movement and then a stay. `force` is a function of the time."""
    times = (start + i / rate for i in range(seconds * rate))
    return "".join(
        f"{t:.3f},50,{force(t):.3f},{int(t < start + 2)},{position}\n" for t in times
    )


def steady(force):
    """Alternates 0.1 N either side of `force`, at 20 samples a second."""
    return lambda t: force + (0.1 if round(t * 20) % 2 else -0.1)


def table(path):
    with open(path, newline="") as file:
        return list(csv.DictReader(file))


def live_log():
    with open("live.csv", "w") as log:
        log.write(HEADER)
        log.flush()
        with Monitor("live.csv", "live-results.csv") as monitor:
            monitor.wait_for("Settling")
            log.write(hold(0, 20, "baseline", steady(1500)) + hold(20, 20, "wing", steady(1506)))
            log.flush()
            monitor.wait_for("point 2 is 1506.00")
            monitor.finish("aaq")
        wing = table("live-results.csv")[1]
        assert (wing["gain_n"], wing["correction"]) == ("6.00", "provisional"), wing

        log.write(hold(40, 20, "baseline", steady(1502)))

    with Monitor("live.csv", "live-results.csv") as monitor:
        monitor.wait_for("1502.00")
        monitor.finish("aq")
    _, wing, _ = table("live-results.csv")
    assert (wing["gain_n"], wing["correction"]) == ("5.00", "bracketed"), wing


def whole_day():
    """Twelve hours of 30 s holds, and then twelve in one hold that never settles."""
    noise = random.Random(1)
    with open("day.csv", "w") as log:
        log.write(HEADER)
        for i in range(1440):
            position = "wing" if i % 4 else "baseline"
            log.write(hold(i * 30, 30, position, lambda _: noise.gauss(1500, 0.5)))
        log.write(hold(43200, 43200, "creeping", lambda t: t / 10))

    for keys in ["a" * 1440 + "q", "q"]:
        with Monitor("day.csv", "day-results.csv") as monitor:
            monitor.wait_for("samples for")
            monitor.finish(keys)
        rows = table("day-results.csv")
        assert len(rows) == 1440 and all(row["status"] == "accepted" for row in rows)

    # Nothing about the car changed, so few gains should be claimed.
    verdicts = [row["verdict"] for row in rows if row["position"] == "wing"]
    assert verdicts.count("undecided") > 0.95 * len(verdicts), verdicts.count("undecided")


def whole_day_with_drag():
    """As above, but the wing adds 6 N of force and 1 N of drag, and it's the drag that creeps."""
    noise = random.Random(2)

    def with_drag(lines, drag):
        return "".join(
            f"{line},{drag(float(line.split(',')[0])):.3f}\n" for line in lines.splitlines()
        )

    with open("drag.csv", "w") as log:
        log.write(HEADER.replace("\n", ",drag_n\n"))
        for i in range(1440):
            position, force, drag = ("wing", 1506, 501) if i % 4 else ("baseline", 1500, 500)
            lines = hold(i * 30, 30, position, lambda _: noise.gauss(force, 0.5))
            log.write(with_drag(lines, lambda _: noise.gauss(drag, 0.2)))
        log.write(with_drag(hold(43200, 43200, "creeping", steady(1500)), lambda t: t / 10))

    for keys, exchange, verdict in [("a" * 1440 + "ffq", "3", "gain"), ("q", "9", "loss")]:
        options = ["--drag-target", "0.2", "--exchange", exchange]
        with Monitor("drag.csv", "drag-results.csv", *options) as monitor:
            monitor.wait_for("samples for")
            monitor.finish(keys)
        rows = table("drag-results.csv")
        assert len(rows) == 1440 and all(row["status"] == "accepted" for row in rows)
        wings = [row for row in rows if row["position"] == "wing"]
        verdicts = {(row["verdict"], row["drag_verdict"], row["net_verdict"]) for row in wings}
        assert verdicts == {("gain", "loss", verdict)}, verdicts


def thinned_day():
    """The log from whole_day, giving the model's state only when that changes."""
    with open("day.csv") as whole, open("thin.csv", "w") as thin:
        before = None
        for line in whole:
            numbers, *state = line.rsplit(",", 2)
            thin.write(f"{numbers},,\n" if state == before else line)
            before = state

    for keys in ["a" * 1440 + "q", "q"]:
        with Monitor("thin.csv", "thin-results.csv") as monitor:
            monitor.wait_for("samples for")
            monitor.finish(keys)
        assert filecmp.cmp("thin-results.csv", "day-results.csv", shallow=False)


def uneven_hold():
    """Five minutes in one hold, of which every other five seconds are at 1,000 samples a second."""
    noise = random.Random(3)
    with open("uneven.csv", "w") as log:
        log.write(HEADER)
        for ms in range(300_000):
            is_burst = ms % 10_000 < 5000
            if is_burst or ms % 50 == 0:
                force = noise.gauss(1501 if is_burst else 1499, 10)
                log.write(f"{ms / 1000:.3f},50,{force:.3f},0,wing\n")
        log.write("300,50,1500,1,wing\n")

    for block in ["0.5", "0.5", "2"]:
        options = ["--target", "0.01", "--block", block]
        with Monitor("uneven.csv", "uneven-results.csv", *options) as monitor:
            monitor.wait_for("to grow")
            monitor.finish("q")
        (row,) = table("uneven-results.csv")
        assert abs(float(row["force_n"]) - 1500) < 0.3, row


live_log()
whole_day()
thinned_day()
whole_day_with_drag()
uneven_hold()
