"""Drives the built program, PROGRAM, on a terminal of its own, for the scripts in this folder."""
import fcntl
import os
import pty
import struct
import termios
from pathlib import Path

DOWN = "\x1b[B"


class Picker:
    def __init__(self, *arguments):
        self.child, self.terminal = pty.fork()
        if self.child == 0:
            fcntl.ioctl(0, termios.TIOCSWINSZ, struct.pack("HHHH", 24, 80, 0, 0))
            os.dup2(os.open("list.txt", os.O_WRONLY | os.O_CREAT | os.O_TRUNC, 0o644), 1)
            os.execv(os.environ["PROGRAM"], ["picker", *arguments])

    def wait_for_screen(self, text="Whole body"):
        screen = b""
        while text.encode() not in screen:
            screen += os.read(self.terminal, 65536)

    def press(self, keys):
        os.write(self.terminal, keys.encode())

    def finish(self, keys):
        """Types keys that should end the program, and returns what went to standard output."""
        self.press(keys)
        try:
            while os.read(self.terminal, 65536):
                pass
        except OSError:  # Linux reports the end of a terminal this way.
            pass

        assert os.waitpid(self.child, 0)[1] == 0
        return Path("list.txt").read_text()
