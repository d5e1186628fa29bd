"""Runs the built program, $PROGRAM, on a terminal of its own, for the scripts beside this file."""
import fcntl
import os
import pty
import select
import struct
import subprocess
import termios
import time


class Run:
    def __init__(self, plan, rows=24, columns=80, first_text="at 1,1", **options):
        """Starts the program, and waits for it to draw `first_text`. The options are Popen's."""
        self.keyboard, terminal = pty.openpty()
        fcntl.ioctl(terminal, termios.TIOCSWINSZ, struct.pack("4H", rows, columns, 0, 0))
        self.program = subprocess.Popen(
            [os.environ["PROGRAM"], plan],
            stdin=terminal,
            stdout=terminal,
            # As a shell would, make this the terminal whose closing sends SIGHUP.
            start_new_session=True,
            preexec_fn=lambda: fcntl.ioctl(0, termios.TIOCSCTTY, 0),
            **options,
        )
        os.close(terminal)
        self.wait_for(first_text)

    def press(self, keys):
        os.write(self.keyboard, keys)

    def read(self):
        """Returns what's drawn next, which is empty once the program has closed the terminal."""
        try:
            return os.read(self.keyboard, 65536)
        except OSError:
            return b""  # On Linux, this is how a read says so.

    def wait_for(self, text):
        screen = b""
        while text.encode() not in screen:
            drawn = self.read()
            assert drawn, f"the program ended without showing {text!r}"
            screen += drawn

    def watch(self, seconds):
        """Reads what's drawn, until the time is up or the program has ended."""
        end = time.monotonic() + seconds
        while select.select([self.keyboard], [], [], max(end - time.monotonic(), 0))[0]:
            if not self.read():
                return

    def close_terminal(self):
        os.close(self.keyboard)

    def finish(self, keys):
        """Presses keys that end with q, and expects the run to succeed."""
        self.press(keys)
        while self.read():  # It can't end while the terminal's buffer is full.
            pass

        assert self.program.wait() == 0
