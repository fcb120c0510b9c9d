#!/usr/bin/env python3
"""Closes and stalls the real terminals of the built program, $PROGRAM, and reads what it rescues."""
import os
import signal
import tempfile
import termios
import time
from itertools import combinations
from pathlib import Path

from terminals import PROGRAM, Terminal

LONG_PASSAGE = "Zzz " + "dirty room " * 6_000 + "é"


class Window(Terminal):
    """The program on a terminal of its own, with a passage that ends in é pasted into it."""

    def __init__(self, home, passage, size=(24, 80), original="Dormitory", arguments=()):
        super().__init__(size)
        settings = {"HOME": str(home), "TERM": "xterm"}
        self.program = self.start([PROGRAM, *arguments], stderr=self.device, env=settings)
        self.read_until("sample")
        self.press(f"{original}\r")
        self.read_until("redo")
        self.paste(passage)


def rescued(home):
    files = home.glob(".local/state/anagrams/rescued-*")
    return {file.name: file.read_text(encoding="utf-8") for file in files}


def close_together(passages):
    home = Path(tempfile.mkdtemp(dir=os.getcwd()))
    windows = [Window(home, passage) for passage in passages]
    for window in windows:
        window.read_until("é")
    for window in windows:
        window.close()
    for window in windows:
        assert window.program.wait(30) == -signal.SIGHUP

    files = rescued(home)
    assert set(files) == {f"rescued-{n + 1}.txt" for n in range(len(passages))}, files.keys()
    assert sorted(files.values()) == [f"{passage}\n" for passage in passages]


def stop_while_stalled(passage, last_read, keys=""):
    """The terminal takes no more output, as when a connection has dropped without a word."""
    home = Path(tempfile.mkdtemp(dir=os.getcwd()))
    window = Window(home, passage, size=(300, 400))
    window.read_until(last_read, chunk_size=1024)  # This leaves most of a large frame unread.
    termios.tcflow(window.device, termios.TCOOFF)
    window.press(keys)
    time.sleep(0.3)
    window.program.terminate()
    while not rescued(home) and window.program.poll() is None:
        time.sleep(0.05)

    window.close()
    assert window.program.wait(30) == -signal.SIGTERM
    assert rescued(home) == {"rescued-1.txt": f"{passage}\n"}, f"lost after {last_read + keys!r}"


def close_while_searching():
    """She has typed far ahead in the picker, and each key starts a search that has to give up."""
    home = Path(tempfile.mkdtemp(dir=os.getcwd()))
    alphabet = "abcdefghijklmnopqrstuvw"  # No words of three letters add up to 23.
    (home / "words.txt").write_text(" ".join(map("".join, combinations(alphabet, 3))))
    window = Window(home, "é", original=f"e{alphabet}", arguments=["--words", home / "words.txt"])
    window.read_until("é")
    window.press("\x06" + "a\x7f" * 100)
    time.sleep(0.3)
    window.close()
    assert window.program.wait(30) == -signal.SIGHUP
    assert rescued(home) == {"rescued-1.txt": "é\n"}


close_together([LONG_PASSAGE])
close_together([f"dirty {n} é" for n in range(8)])
close_while_searching()

# The terminal stalls between two frames, and then in the middle of one. No suggestion has the text
# that's waited for, so it shows that the paste has been read.
stop_while_stalled("dirty é", last_read="é")
stop_while_stalled(LONG_PASSAGE, last_read="Zzz")

# She tries to wake the frozen screen, by a key that redraws it or one that clears it first.
for keys in ["\x0f", "\x0c"]:
    stop_while_stalled("dirty é", last_read="é", keys=keys)
