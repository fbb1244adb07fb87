"""Runs the built program, $PROGRAM, on a pseudo-terminal."""
import fcntl
import os
import pty
import struct
import subprocess
import termios

ARROWS = {"↑": "\x1b[A", "↓": "\x1b[B", "→": "\x1b[C", "←": "\x1b[D"}


def run(arguments, keys):
    """Types the keys, which end by quitting, and returns all that the program drew."""
    keyboard, terminal = pty.openpty()
    fcntl.ioctl(terminal, termios.TIOCSWINSZ, struct.pack("4H", 24, 80, 0, 0))
    program = subprocess.Popen([os.environ["PROGRAM"], *arguments], stdin=terminal, stdout=terminal)
    os.close(terminal)

    drawn = b""
    while b"quit" not in drawn:
        drawn += os.read(keyboard, 4096)

    os.write(keyboard, "".join(ARROWS.get(key, key) for key in keys).encode())
    try:
        while output := os.read(keyboard, 4096):
            drawn += output
    except OSError:
        pass  # On Linux, this is how a read says that the program has closed the terminal.

    assert program.wait() == 0
    assert b"panic" not in drawn
    return drawn.decode()
