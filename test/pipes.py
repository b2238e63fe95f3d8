#!/usr/bin/env python3
"""Runs the built program, PROGRAM, on shots that are pipes, which can't be read twice."""
import os
import signal
from pathlib import Path

from terminal import Picker

SHOT = b"include Sacrum\n"
TOTAL = "Total: 1 file, 9 polygons"


def open_named_pipe(shot):
    os.mkfifo(shot)
    picker = Picker("studio", shot)
    Path(shot).write_bytes(SHOT)
    picker.wait_for_screen()
    return picker


def check_unnamed_pipe():
    """This is what a shell's <(...) gives."""
    reader, writer = os.pipe()
    os.set_inheritable(reader, True)
    os.write(writer, SHOT)
    os.close(writer)
    picker = Picker("studio", f"/dev/fd/{reader}")
    picker.wait_for_screen()
    assert TOTAL in picker.finish("p")


def check_named_pipe(shot, is_removed):
    picker = open_named_pipe(shot)
    if is_removed:
        os.remove(shot)
    assert TOTAL in picker.finish("p")
    assert not os.path.isfile(shot)


def check_pipe_is_never_saved(shot):
    picker = open_named_pipe(shot)
    assert picker.finish("cwwpqy") == ""
    assert Path(shot).is_fifo()


def check_pipe_replaced_by_looping_link(shot):
    picker = open_named_pipe(shot)
    os.remove(shot)
    os.symlink(shot, shot)
    picker.press("w")
    picker.wait_for_screen("invalid")
    assert picker.finish("q") == ""


def check_file_replaced_by_pipe(shot):
    Path(shot).write_bytes(SHOT)
    picker = Picker("studio", shot)
    picker.wait_for_screen()
    os.remove(shot)
    os.mkfifo(shot)
    assert picker.finish("pq") == ""


def main():
    signal.alarm(50)  # A picker that waits on a pipe would never end.
    os.mkdir("studio")
    Path("studio/structures.csv").write_text("name,paired,region,system,synonyms\nSacrum,no,A,B,\n")
    Path("studio/models.csv").write_text("file,lod,polygons,contains\na.glb,0,9,Sacrum\n")
    check_unnamed_pipe()
    check_named_pipe("kept.shot", is_removed=False)
    check_named_pipe("removed.shot", is_removed=True)
    check_pipe_is_never_saved("unsaved.shot")
    check_pipe_replaced_by_looping_link("loop.shot")
    check_file_replaced_by_pipe("replaced.shot")


main()
