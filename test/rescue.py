#!/usr/bin/env python3
"""Closes and stalls the real terminals of the built program, $PROGRAM, and reads what it rescues."""
import fcntl
import os
import pty
import select
import signal
import struct
import subprocess
import tempfile
import termios
import time
from itertools import combinations
from pathlib import Path

LONG_PASSAGE = "Zzz " + "dirty room " * 6_000 + "é"


class Window:
    """The program on a terminal of its own, with a passage that ends in é pasted into it."""

    def __init__(self, home, passage, size=(24, 80), original="Dormitory", arguments=()):
        self.keyboard, self.terminal = pty.openpty()
        fcntl.ioctl(self.terminal, termios.TIOCSWINSZ, struct.pack("4H", *size, 0, 0))
        self.program = subprocess.Popen(
            [os.environ["PROGRAM"], *arguments],
            stdin=self.terminal,
            stdout=self.terminal,
            stderr=self.terminal,
            env={"HOME": str(home), "TERM": "xterm"},
            start_new_session=True,
            preexec_fn=lambda: fcntl.ioctl(0, termios.TIOCSCTTY, 0),
        )
        self.read_until("sample")
        os.write(self.keyboard, f"{original}\r".encode())
        self.read_until("redo")
        with open(os.dup(self.keyboard), "w", encoding="utf-8") as keys:
            keys.write(f"\x1b[200~{passage}\x1b[201~")

    def read_until(self, text):
        output = b""
        while text.encode() not in output:
            assert select.select([self.keyboard], [], [], 30)[0], f"no {text} in {output[-2000:]}"
            output += os.read(self.keyboard, 1024)

    def close(self):
        os.close(self.terminal)
        os.close(self.keyboard)


def rescued(home):
    files = home.glob(".local/state/anagrams/rescued-*")
    return {file.name: file.read_text(encoding="utf-8") for file in files}


def close_together(passages):
    home = Path(tempfile.mkdtemp(dir=os.getcwd()))
    windows = [Window(home, passage) for passage in passages]
    for window in windows:
        window.read_until("é")
    for window in windows:
        window.close()
    for window in windows:
        assert window.program.wait(30) == -signal.SIGHUP

    files = rescued(home)
    assert set(files) == {f"rescued-{n + 1}.txt" for n in range(len(passages))}, files.keys()
    assert sorted(files.values()) == [f"{passage}\n" for passage in passages]


def stop_while_stalled(passage, last_read, keys=""):
    """The terminal takes no more output, as when a connection has dropped without a word."""
    home = Path(tempfile.mkdtemp(dir=os.getcwd()))
    window = Window(home, passage, size=(300, 400))
    window.read_until(last_read)
    termios.tcflow(window.terminal, termios.TCOOFF)
    os.write(window.keyboard, keys.encode())
    time.sleep(0.3)
    window.program.terminate()
    while not rescued(home) and window.program.poll() is None:
        time.sleep(0.05)

    window.close()
    assert window.program.wait(30) == -signal.SIGTERM
    assert rescued(home) == {"rescued-1.txt": f"{passage}\n"}, f"lost after {last_read + keys!r}"


def close_while_searching():
    """She has typed far ahead in the picker, and each key starts a search that has to give up."""
    home = Path(tempfile.mkdtemp(dir=os.getcwd()))
    alphabet = "abcdefghijklmnopqrstuvw"  # No words of three letters add up to 23.
    (home / "words.txt").write_text(" ".join(map("".join, combinations(alphabet, 3))))
    window = Window(home, "é", original=f"e{alphabet}", arguments=["--words", home / "words.txt"])
    window.read_until("é")
    os.write(window.keyboard, b"\x06" + b"a\x7f" * 100)
    time.sleep(0.3)
    window.close()
    assert window.program.wait(30) == -signal.SIGHUP
    assert rescued(home) == {"rescued-1.txt": "é\n"}


close_together([LONG_PASSAGE])
close_together([f"dirty {n} é" for n in range(8)])
close_while_searching()

# The terminal stalls between two frames, and then in the middle of one. No suggestion has the text
# that's waited for, so it shows that the paste has been read.
stop_while_stalled("dirty é", last_read="é")
stop_while_stalled(LONG_PASSAGE, last_read="Zzz")

# She tries to wake the frozen screen, by a key that redraws it or one that clears it first.
for keys in ["\x0f", "\x0c"]:
    stop_while_stalled("dirty é", last_read="é", keys=keys)
