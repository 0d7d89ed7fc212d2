#!/usr/bin/env python3
"""Plays whole duels against the built program, and referees them from what it prints.

The referee works out every street and score for itself, with regular expressions.
"""
import os
import random
import re
import subprocess

CHANGE = re.compile(
    r"(You|Dr\. Quill) visited the \w+ era, in (\d+)\..*\n"
    r"Suddenly every (\w) (.*?) ?becomes (\w)\."
)


def random_move(rng):
    era = rng.choice(["roman", "norman", "tudor", "victorian"])
    old, new = rng.sample(rng.choice(["AEIOU", "BDFLMNRST", "AET"]), 2)
    letter = rng.choice("AEONRT")
    context = rng.choice(["", "", f"before {letter}", f"after {letter}", "at start", "at end"])
    return f"{era} {old} to {new} {context}\n"


def pattern(letter, context):
    if context.startswith("before"):
        return f"{letter}(?={context[-1]})"
    if context.startswith("after"):
        return f"(?<={context[-1]}){letter}"
    return {
        "": letter,
        "that starts a word": rf"\b{letter}",
        "that ends a word": rf"{letter}\b",
    }[context]


def replay(sign, changes):
    for _, _, old, context, new in sorted(changes, key=lambda change: int(change[1])):
        sign = re.sub(pattern(old, context), new, sign)
    return sign


def referee(output):
    """Checks one duel, and returns the two scores."""
    changes = CHANGE.findall(output)
    assert [change[0] for change in changes] == ["You", "Dr. Quill"] * 6

    signs = re.findall(r"\| +([A-Z][A-Z ]+[A-Z]) +\|", output)
    streets = [[replay(sign, changes[:turns]) for sign in signs[:6]] for turns in range(13)]
    assert len(signs) == 6 * 13 and signs == sum(streets, [])

    hands, scores = [], []
    for hand, score in re.findall(r"wanted (.*): (\d+) point", output):
        earned = {word: int(points) for word, points in re.findall(r"(\w+) \((\d+)\)", hand)}
        for word, points in earned.items():
            was_up = [word in " ".join(street).split() for street in streets]
            assert points == sum(was_up[:-1]) + 3 * was_up[-1]
        assert int(score) == sum(earned.values())
        hands.append(list(earned))
        scores.append(int(score))

    reminders = re.findall(r"^You want (.*)", output, re.M)
    assert [re.findall(r"(\w+) \(", line) for line in reminders] == [hands[0]] * 6

    mine, hers = scores
    assert ("You win" if mine > hers else "Quill wins" if hers > mine else "a draw") in output
    return mine, hers


results = []
for seed in range(40):
    rng = random.Random(seed)
    moves = "".join(random_move(rng) for _ in range(500))
    command = [os.environ["PROGRAM"], "--seed", str(seed), "--rival", ["gentle", "keen"][seed % 2]]
    output = subprocess.run(command, input=moves, text=True, capture_output=True, check=True).stdout
    try:
        results.append(referee(output))
    except AssertionError:
        print(output)
        raise

# The computer's search should nearly always beat random play.
assert sum(hers > mine for mine, hers in results) >= 36, results
