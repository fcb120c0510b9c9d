#!/usr/bin/env python3
"""Runs the built program, $PROGRAM, on a 400,000-word list and on a 50,000-letter passage."""
import random
import time
from collections import Counter

from terminals import PROGRAM, Terminal

ENGLISH = "eeeeeeeeeeeetttttttttaaaaaaaaoooooooiiiiiiinnnnnnnsssssshhhhhrrrrrrddddllllcccuuummwwffggyyppbvkjxqz"
LAST_LETTERS = "andthatistheonlyreason"
random.seed(1)


def make_words(count):
    return ["".join(random.choices(ENGLISH, k=random.randint(3, 11))) for _ in range(count)]


def letters(text):
    return Counter(char for char in text.lower() if char.isalpha())


def time_until(terminal, text, label):
    """Reads the output as Terminal.read_until does, and prints how long that took."""
    start = time.monotonic()
    output = terminal.read_until(text)
    print(f"  {label}: {time.monotonic() - start:.2f} s")
    return output


def take_an_ending(terminal):
    terminal.press("\t\x1b[C\r")
    time_until(terminal, "A perfect anagram", "ending")


def pick_an_ending(terminal):
    """Undoes the ending, strikes the picker's first word, and builds another from a later row."""
    terminal.press("\x1a\x06")
    time_until(terminal, "Picker", "picker")
    terminal.press("\x18")
    time_until(terminal, "is struck", "strike")
    terminal.press("\x12")
    time_until(terminal, "is restored", "restore")
    terminal.press("\x1b[6~" * 20 + "\r" * len(LAST_LETTERS))
    time_until(terminal, "A perfect anagram", "picked ending")


def complete_after_an_article(terminal):
    terminal.press("a o\t")
    time_until(terminal, "preview", "completion")
    terminal.press("\r")


def play(word_count, steps):
    """Pastes all but the last 22 letters of a passage, takes the steps, and returns what they added."""
    print(f"a passage of {word_count} words")
    written = " ".join(make_words(word_count))
    original = f"{written} {LAST_LETTERS}"
    with open("passage.txt", "w") as file:
        file.write(original)

    terminal = Terminal()
    program = terminal.start([PROGRAM, "--words", "words.txt", "passage.txt"])
    terminal.release_device()
    try:
        time_until(terminal, "Your passage", "start")
        terminal.paste(f"{written} ")
        time_until(terminal, "Searching", "paste")
        time_until(terminal, "→", "search")
        for step in steps:
            step(terminal)
        terminal.press("\x11")
        printed = time_until(terminal, None, "quit").decode()
        assert program.wait() == 0
    finally:
        program.kill()

    return printed[printed.index(written) + len(written):]


def finish(word_count):
    assert letters(play(word_count, [take_an_ending, pick_an_ending])) == letters(LAST_LETTERS)


def use_words(words):
    with open("words.txt", "w") as file:
        file.write("\n".join(sorted(words)))


use_words(make_words(400_000))
finish(100)
finish(7_200)

# Here every word fits, and few pairs make an ending. The search has to get past the pairs.
fitting = ["".join(random.sample(LAST_LETTERS, random.randint(6, 10))) for _ in range(100_000)]
use_words(fitting + [LAST_LETTERS[:12]])
finish(100)

# A file that isn't a word list may have huge entries. Whichever of the searches' quick tests one
# gets past, it mustn't stall them.
alphabets = [ENGLISH, LAST_LETTERS, "a", "z", "αβγρ"]
huge = ["".join(random.choices(alphabet, k=2_000_000)) for alphabet in alphabets]
use_words(huge + make_words(20_000))
finish(100)

# After an article, each word that begins with a vowel has its n's counted.
use_words(huge + make_words(400_000))
assert play(7_200, [complete_after_an_article]).startswith(" an o")
