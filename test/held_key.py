#!/usr/bin/env python3
"""Holds a key down in the built program, PROGRAM, on very large terminals, and reads its clock."""
import fcntl, os, pty, re, select, struct, subprocess, termios, time


def read_until(terminal, deadline):
    output = b""
    while (left := deadline - time.monotonic()) > 0:
        if select.select([terminal], [], [], left)[0]:
            output += os.read(terminal, 1 << 20)
    return output


def wait_for(terminal, pattern):
    output, deadline = b"", time.monotonic() + 20
    while not (found := re.search(pattern, output)):
        assert time.monotonic() < deadline, f"it didn't show {pattern}"
        output += read_until(terminal, time.monotonic() + 0.05)
    return found


def seconds_played(columns, rows):
    """Sends d 30 times a second for 15 seconds, and returns how far the clock moved."""
    terminal, its_end = pty.openpty()
    fcntl.ioctl(its_end, termios.TIOCSWINSZ, struct.pack("HHHH", rows, columns, 0, 0))
    game = subprocess.Popen(
        [os.environ["PROGRAM"], "--seed", "1"],
        stdin=its_end, stdout=its_end, stderr=its_end, env={"TERM": "xterm-256color", "HOME": "."},
    )
    try:
        wait_for(terminal, b"cast off")
        os.write(terminal, b"\r")
        start = time.monotonic()
        for press in range(15 * 30):
            os.write(terminal, b"d")
            read_until(terminal, start + (press + 1) / 30)

        os.write(terminal, b"p")
        wait_for(terminal, b"Paused")
        os.write(terminal, b"\x0c")  # Ctrl-L draws the whole screen again.
        clock = wait_for(terminal, rb"(\d):(\d\d)")
        return 180 - int(clock[1]) * 60 - int(clock[2])
    finally:
        game.kill()
        game.wait()


for size in [(400, 110), (560, 150)]:
    seconds = seconds_played(*size)
    assert 14 <= seconds <= 16, f"at {size}, the clock moved {seconds} seconds in 15"
