#!/usr/bin/env python3
"""Presses p in the built program, PROGRAM, on shots that are pipes, which can't be read twice."""
import fcntl
import os
import pty
import signal
import struct
import termios
from pathlib import Path

SHOT = b"include Sacrum\n"
TOTAL = b"Total: 1 file, 9 polygons"


class Picker:
    def __init__(self, shot):
        self.child, self.terminal = pty.fork()
        if self.child == 0:
            fcntl.ioctl(0, termios.TIOCSWINSZ, struct.pack("HHHH", 24, 80, 0, 0))
            os.dup2(os.open("list.txt", os.O_WRONLY | os.O_CREAT | os.O_TRUNC, 0o644), 1)
            os.execv(os.environ["PROGRAM"], ["picker", "studio", shot])

    def wait_for(self, text):
        screen = b""
        while text not in screen:
            screen += os.read(self.terminal, 65536)

    def finish(self, keys):
        """Returns what it printed."""
        os.write(self.terminal, keys)
        try:
            while os.read(self.terminal, 65536):
                pass
        except OSError:  # Linux reports the end of a terminal this way.
            pass
        assert os.waitpid(self.child, 0)[1] == 0
        return Path("list.txt").read_bytes()


def check_unnamed_pipe():
    """This is what a shell's <(...) gives."""
    reader, writer = os.pipe()
    os.set_inheritable(reader, True)
    os.write(writer, SHOT)
    os.close(writer)
    picker = Picker(f"/dev/fd/{reader}")
    picker.wait_for(b"Whole body")
    assert TOTAL in picker.finish(b"p")


def check_named_pipe(shot, is_removed):
    os.mkfifo(shot)
    picker = Picker(shot)
    Path(shot).write_bytes(SHOT)
    picker.wait_for(b"Whole body")
    if is_removed:
        os.remove(shot)
    assert TOTAL in picker.finish(b"p")
    assert not os.path.isfile(shot)


def check_file_replaced_by_pipe(shot):
    Path(shot).write_bytes(SHOT)
    picker = Picker(shot)
    picker.wait_for(b"Whole body")
    os.remove(shot)
    os.mkfifo(shot)
    assert picker.finish(b"pq") == b""


def main():
    signal.alarm(50)  # A picker that waits on a pipe would never end.
    os.mkdir("studio")
    Path("studio/structures.csv").write_text("name,paired,region,system,synonyms\nSacrum,no,A,B,\n")
    Path("studio/models.csv").write_text("file,lod,polygons,contains\na.glb,0,9,Sacrum\n")
    check_unnamed_pipe()
    check_named_pipe("kept.shot", is_removed=False)
    check_named_pipe("removed.shot", is_removed=True)
    check_file_replaced_by_pipe("replaced.shot")


main()
