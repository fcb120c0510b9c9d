#!/usr/bin/env python3
"""Runs the built program, $PROGRAM, on a terminal with each kind of input and output redirected."""
import subprocess

from terminals import TIME_LIMIT, Terminal

BAD_INPUT = "input can't be a pipe or a file; give the passage's file as an argument, or paste it"
NO_TERMINAL = "can't use the terminal: there's no terminal to read keys from or to draw on"


def expect_refusal(command, message):
    terminal = Terminal()
    line = command.replace("anagrams", '"$PROGRAM"')
    shell = terminal.start(line, shell=True, stderr=subprocess.PIPE, text=True)
    try:
        _, errors = shell.communicate(timeout=TIME_LIMIT)
    finally:
        shell.kill()
        terminal.close()
    assert (shell.returncode, errors) == (1, f"anagrams: {message}\n"), (command, errors)


with open("passage.txt", "w") as file:
    file.write("Dormitory\n")

for arguments in ["", "passage.txt"]:
    expect_refusal(f"anagrams {arguments} > out.txt", NO_TERMINAL)
    for redirected in ["echo Dormitory | {}", "true | {}", "{} < passage.txt", "{} < /dev/null"]:
        command = redirected.format(f"anagrams {arguments}")
        expect_refusal(command, BAD_INPUT)
        expect_refusal(f"{command} > out.txt", NO_TERMINAL)
