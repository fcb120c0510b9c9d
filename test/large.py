#!/usr/bin/env python3
"""Runs the built program, $PROGRAM, on a 400,000-word list and on a 50,000-letter passage."""
import fcntl
import os
import pty
import random
import select
import struct
import subprocess
import termios
import time
from collections import Counter

ENGLISH = "eeeeeeeeeeeetttttttttaaaaaaaaoooooooiiiiiiinnnnnnnsssssshhhhhrrrrrrddddllllcccuuummwwffggyyppbvkjxqz"
LAST_LETTERS = "andthatistheonlyreason"
random.seed(1)


def make_words(count):
    return ["".join(random.choices(ENGLISH, k=random.randint(3, 11))) for _ in range(count)]


def letters(text):
    return Counter(char for char in text.lower() if char.isalpha())


def read_until(keyboard, text, label):
    """Returns the output up to `text`, or to the end if that's None."""
    output, start = b"", time.monotonic()
    while text is None or text.encode() not in output:
        assert select.select([keyboard], [], [], 30)[0], f"no {label} in {output[-2000:]}"
        try:
            chunk = os.read(keyboard, 65536)
        except OSError:  # On Linux, this is how a read says that the program has ended.
            chunk = b""
        if not chunk:
            assert text is None, f"it ended before {label}: {output[-2000:]}"
            break
        output += chunk
    print(f"  {label}: {time.monotonic() - start:.2f} s")
    return output


def take_an_ending(keyboard):
    os.write(keyboard, b"\t\x1b[C\r")
    read_until(keyboard, "A perfect anagram", "ending")


def pick_an_ending(keyboard):
    """Undoes the ending, strikes the picker's first word, and builds another from a later row."""
    os.write(keyboard, b"\x1a\x06")
    read_until(keyboard, "Picker", "picker")
    os.write(keyboard, b"\x18")
    read_until(keyboard, "is struck", "strike")
    os.write(keyboard, b"\x12")
    read_until(keyboard, "is restored", "restore")
    os.write(keyboard, b"\x1b[6~" * 20 + b"\r" * len(LAST_LETTERS))
    read_until(keyboard, "A perfect anagram", "picked ending")


def complete_after_an_article(keyboard):
    os.write(keyboard, b"a o\t")
    read_until(keyboard, "preview", "completion")
    os.write(keyboard, b"\r")


def play(word_count, steps):
    """Pastes all but the last 22 letters of a passage, takes the steps, and returns what they added."""
    print(f"a passage of {word_count} words")
    written = " ".join(make_words(word_count))
    original = f"{written} {LAST_LETTERS}"
    with open("passage.txt", "w") as file:
        file.write(original)

    keyboard, terminal = pty.openpty()
    fcntl.ioctl(terminal, termios.TIOCSWINSZ, struct.pack("4H", 24, 80, 0, 0))
    command = [os.environ["PROGRAM"], "--words", "words.txt", "passage.txt"]
    program = subprocess.Popen(command, stdin=terminal, stdout=terminal)
    os.close(terminal)
    try:
        read_until(keyboard, "Your passage", "start")
        with open(os.dup(keyboard), "w") as keys:
            keys.write(f"\x1b[200~{written} \x1b[201~")
        read_until(keyboard, "Searching", "paste")
        read_until(keyboard, "→", "search")
        for step in steps:
            step(keyboard)
        os.write(keyboard, b"\x11")
        printed = read_until(keyboard, None, "quit").decode()
        assert program.wait() == 0
    finally:
        program.kill()

    return printed[printed.index(written) + len(written):]


def finish(word_count):
    assert letters(play(word_count, [take_an_ending, pick_an_ending])) == letters(LAST_LETTERS)


def use_words(words):
    with open("words.txt", "w") as file:
        file.write("\n".join(sorted(words)))


use_words(make_words(400_000))
finish(100)
finish(7_200)

# Here every word fits, and few pairs make an ending. The search has to get past the pairs.
fitting = ["".join(random.sample(LAST_LETTERS, random.randint(6, 10))) for _ in range(100_000)]
use_words(fitting + [LAST_LETTERS[:12]])
finish(100)

# A file that isn't a word list may have huge entries. Whichever of the searches' quick tests one
# gets past, it mustn't stall them.
alphabets = [ENGLISH, LAST_LETTERS, "a", "z", "αβγρ"]
huge = ["".join(random.choices(alphabet, k=2_000_000)) for alphabet in alphabets]
use_words(huge + make_words(20_000))
finish(100)

# After an article, each word that begins with a vowel has its n's counted.
use_words(huge + make_words(400_000))
assert play(7_200, [complete_after_an_article]).startswith(" an o")
