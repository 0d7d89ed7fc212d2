#!/usr/bin/env python3
"""Plays the built program, $PROGRAM, in two ways.

`play` plays whole duels on 40 streets, with and without `--sign`, for `check_duel` to referee.
`tempt` offers Dr. Quill and the hint a sign that's one letter from each unprintable word.
"""
import itertools
import multiprocessing
import os
import random
import re
import string
import subprocess

from model import UNPRINTABLE, YEARS, is_civil, replay
from referee import changes_in, check_duel, originals_of, windows_of


def random_move(rng):
    era = rng.choice(list(YEARS))
    old, new = rng.sample(rng.choice(["AEIOU", "BDFLMNRST", "AET"]), 2)
    letter = rng.choice("AEONRT")
    context = rng.choice(["", "", f"before {letter}", f"after {letter}", "at start", "at end"])
    return f"{era} {old} to {new} {context}\n"


def random_question(rng):
    return rng.choice(["street\n", "history\n", "hint\n", f"try {random_move(rng)}"])


def random_wager(rng, windows):
    """Draws on few words, so that some are named twice, and often on none, to spare a wager."""
    words = rng.sample(sum(windows[:2], ["FERN"]), rng.choice([0, 1, 1, 2]))
    return f"wager {' '.join(words).lower()}\n"


def random_sign(rng, windows):
    """Most of its words are a letter from a rumor, so that the duel is fought on it."""
    rumors = sum(windows, [])
    edits = itertools.product(rumors, range(3), "AEIOUBDLMRST")
    near_misses = [rumor[:at] + letter + rumor[at + 1 :] for rumor, at, letter in edits]
    usable = [word for word in near_misses if word not in rumors + UNPRINTABLE]
    first = rng.choice(["A", "ALEXANDRIA", *rng.sample(usable, 2)])
    return " ".join([first, *rng.sample(usable, rng.randrange(3))])


def follow_hints(command):
    """Takes every hint, and returns the lines that were typed and all that was printed."""
    lines, printed = [], []
    with subprocess.Popen(command, stdin=subprocess.PIPE, stdout=subprocess.PIPE, text=True) as game:
        for line in game.stdout:
            if line == "Your move?\n":
                _, is_hint, move = printed[-1].partition("The fern whispers: ")
                lines.append(move if is_hint else "hint\n")
                print(lines[-1], end="", file=game.stdin, flush=True)
            printed.append(line)
    assert game.returncode == 0
    return lines, "".join(printed)


def play(seed, has_own_sign):
    """Plays a street at random and then by the hints, and returns the first duel's scores."""
    rng = random.Random(seed)
    rival = ["gentle", "keen"][seed % 2]
    command = [os.environ["PROGRAM"], "--seed", str(seed), "--rival", rival]
    opening = subprocess.check_output(command, input="", text=True)
    originals, windows = originals_of(opening), windows_of(opening)
    assert len(originals) == 6
    if has_own_sign:
        originals.append(random_sign(rng, windows))
        command += ["--sign", originals[-1].title()]

    moves = [random_move(rng) for _ in range(500)]
    turns = [(random_question(rng), move) for move in moves]
    lines = [line for turn in turns for line in ("clues\n", random_wager(rng, windows), *turn)]
    output = subprocess.check_output(command, input="".join(lines), text=True)
    scores = check_duel(lines, output, rival, originals)
    check_duel(*follow_hints(command), rival, originals)
    return scores


def first_round(seed, *options):
    """The change that the first hint names, and Dr. Quill's answer to it."""
    command = [os.environ["PROGRAM"], "--seed", str(seed), *options]
    asked = subprocess.check_output(command, input="hint\n", text=True)
    hint = re.search(r"The fern whispers: (.*)", asked)[1]
    return changes_in(subprocess.check_output(command, input=hint, text=True))


def tempt(word, turn, plain_rounds):
    """Puts up a sign that this turn's usual change would turn into the unprintable word."""
    edits = itertools.product(range(len(word)), string.ascii_uppercase)
    near_misses = [word[:at] + letter + word[at + 1 :] for at, letter in edits]
    seed, sign = next(
        (seed, sign)
        for (seed, changes), sign in itertools.product(enumerate(plain_rounds), near_misses)
        if sign not in UNPRINTABLE
        and replay(sign, changes[:turn]) == sign
        and replay(sign, changes[: turn + 1]) == word
    )
    hint, hers = first_round(seed, "--sign", sign)
    assert is_civil(hint, [sign], []) and is_civil(hers, [sign], [hint]), (seed, sign)


if __name__ == "__main__":
    with multiprocessing.Pool(4) as pool:
        for has_own_sign in [False, True]:
            results = pool.starmap(play, [(seed, has_own_sign) for seed in range(40)])

            # The computer's search should nearly always beat random play.
            assert sum(hers > mine for mine, hers in results) >= 36, results

        plain_rounds = pool.map(first_round, range(100))
        pool.starmap(tempt, [(word, turn, plain_rounds) for word in UNPRINTABLE for turn in (0, 1)])
