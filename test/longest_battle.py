#!/usr/bin/env python3
"""Fights a whole day on a large terminal with every rider always out, saves it, and loads it.

Then it does the same with the longest orders, at 80 by 24, where they have least room.
"""
import fcntl
import os
import pty
import select
import struct
import subprocess
import termios
import time

ROWS, COLUMNS = 70, 240


def play(arguments, steps, size=(ROWS, COLUMNS)):
    """For each step, waits until the program draws its text, and then types its keys."""
    terminal, its_end = pty.openpty()
    fcntl.ioctl(its_end, termios.TIOCSWINSZ, struct.pack("HHHH", *size, 0, 0))
    program = subprocess.Popen(
        [os.environ["PROGRAM"], *arguments],
        stdin=its_end,
        stdout=its_end,
        stderr=its_end,
        start_new_session=True,
        preexec_fn=lambda: fcntl.ioctl(0, termios.TIOCSCTTY, 0),
    )
    os.close(its_end)
    printed, keys, started = bytearray(), b"", time.monotonic()
    try:
        while time.monotonic() - started < 240:
            if steps and not keys and steps[0][0] in printed:
                keys = steps.pop(0)[1]
            readable, writable, _ = select.select([terminal], [terminal] if keys else [], [], 1)
            if readable:
                try:
                    output = os.read(terminal, 1 << 16)
                except OSError:
                    break
                if not output:
                    break
                printed += output
            elif writable:
                keys = keys[os.write(terminal, keys[:256]) :]
        assert program.wait(10) == 0 and not steps and b"panic" not in printed, printed[-500:]
    finally:
        program.kill()
        os.close(terminal)
    print(f"{arguments}: {time.monotonic() - started:.1f} s")


# A brigade on the general's own hill sends each rider straight back.
opening = b"\rp" + b"3m\x1b[Z\r\r"
five_minutes = b"h\r" * 8 + b"."
nightfall = b"Night fell at 18:00"
play(["--seed", "5"], [(b"take command", opening + five_minutes * 108), (nightfall, b"\rqs")])
assert os.path.getsize("battle-5.save") > 5000

# End goes to the replay's last minute.
play(["battle-5.save"], [(nightfall, b"\r3\x1b[F"), (b"18:00 What you believed", b"q")])

# Each of these has three steps with an hour for each, and a fallback.
five_minutes = b"mt\rnat\rnmt\rfe\r\r" * 8 + b"."
steps = [(b"take command", opening + five_minutes * 108), (nightfall, b"\rqs")]
play(["--seed", "5"], steps, size=(24, 80))
assert os.path.getsize("battle-5-2.save") > 15000
play(["battle-5-2.save"], [(nightfall, b"\r3\x1b[F"), (b"18:00 What you believed", b"q")])
