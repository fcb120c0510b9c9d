#!/usr/bin/env python3
"""Runs the built program, $PROGRAM, on a terminal with each kind of input and output redirected."""
import fcntl
import os
import pty
import subprocess
import termios

BAD_INPUT = "input can't be a pipe or a file; give the passage's file as an argument, or paste it"
NO_TERMINAL = "can't use the terminal: there's no terminal to read keys from or to draw on"


def expect_refusal(command, message):
    keyboard, terminal = pty.openpty()
    ended = subprocess.run(
        command.replace("anagrams", '"$PROGRAM"'),
        shell=True,
        stdin=terminal,
        stdout=terminal,
        stderr=subprocess.PIPE,
        text=True,
        timeout=30,
        start_new_session=True,
        preexec_fn=lambda: fcntl.ioctl(0, termios.TIOCSCTTY, 0),
    )
    os.close(terminal)
    os.close(keyboard)
    assert (ended.returncode, ended.stderr) == (1, f"anagrams: {message}\n"), ended


with open("passage.txt", "w") as file:
    file.write("Dormitory\n")

for arguments in ["", "passage.txt"]:
    expect_refusal(f"anagrams {arguments} > out.txt", NO_TERMINAL)
    for redirected in ["echo Dormitory | {}", "true | {}", "{} < passage.txt", "{} < /dev/null"]:
        command = redirected.format(f"anagrams {arguments}")
        expect_refusal(command, BAD_INPUT)
        expect_refusal(f"{command} > out.txt", NO_TERMINAL)
