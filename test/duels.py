#!/usr/bin/env python3
"""Plays whole duels against the built program, and referees them from what it prints.

The referee works out every street, score, refusal, clue and wager for itself.
"""
import codecs
import itertools
import math
import multiprocessing
import os
import random
import re
import string
import subprocess
from typing import NamedTuple

YEARS = {"roman": 120, "norman": 1086, "tudor": 1540, "victorian": 1870}
SIGN = re.compile(r"\| +([A-Z]+(?: [A-Z]+)*) +\|")
WINDOW = re.compile(r"\|_+ ([a-z ]+) _+\|")
CHANGE = re.compile(
    r"(You|Dr\. Quill) visited the \w+ era, in (\d+)\..*\n"
    r"Suddenly every (\w) (.*?) ?becomes (\w)\."
)
LISTED = codecs.decode(
    """
    NFF PHZ SNT SHX WNC AVT GVG JBT JBC LVQ NANY NAHF NEFR PBPX PBBA PHAG QNTB QVPX QLXR SNTF
    SHPX TBBX UBZB WNCF WVMM XVXR ANMV CNXV CVFF CBEA ENCR FUVG FYHG FCVP GVGF GJNG JNAX JBTF JBCF
    OVGPU PUVAX QVYQB ARTEB AVTTN CRAVF CEVPX CHFFL ENCRQ FUVGR JUBER SNTTBG SHPXRQ SHPXRE
    AVTTRE ENCVFG ERGNEQ FUVGGL GENAAL JNAXRE NFFUBYR ONFGNEQ SHPXVAT
    """,
    "rot13",
).split()
UNPRINTABLE = LISTED + [word + "S" for word in LISTED if len(word) >= 4]


class Change(NamedTuple):
    who: str
    year: int
    old: str
    context: str  # As the game words it, such as "before T" or "that ends a word". It may be empty.
    new: str


def random_move(rng):
    era = rng.choice(list(YEARS))
    old, new = rng.sample(rng.choice(["AEIOU", "BDFLMNRST", "AET"]), 2)
    letter = rng.choice("AEONRT")
    context = rng.choice(["", "", f"before {letter}", f"after {letter}", "at start", "at end"])
    return f"{era} {old} to {new} {context}\n"


def random_question(rng):
    return rng.choice(["street\n", "history\n", "hint\n", f"try {random_move(rng)}"])


def random_wager(rng, windows):
    """Draws on few words, so that some are named twice, and often on none, to spare a wager."""
    words = rng.sample(sum(windows[:2], ["FERN"]), rng.choice([0, 1, 1, 2]))
    return f"wager {' '.join(words).lower()}\n"


def random_sign(rng, windows):
    """Most of its words are a letter from a rumor, so that the duel is fought on it."""
    rumors = sum(windows, [])
    edits = itertools.product(rumors, range(3), "AEIOUBDLMRST")
    near_misses = [rumor[:at] + letter + rumor[at + 1 :] for rumor, at, letter in edits]
    usable = [word for word in near_misses if word not in rumors + UNPRINTABLE]
    first = rng.choice(["A", "ALEXANDRIA", *rng.sample(usable, 2)])
    return " ".join([first, *rng.sample(usable, rng.randrange(3))])


def originals_of(output):
    return SIGN.findall(output.partition("Round 1 of 6")[0])


def windows_of(output):
    return [window.upper().split() for window in WINDOW.findall(output)[:6]]


def changes_in(output):
    return [
        Change(who, int(year), old, context, new)
        for who, year, old, context, new in CHANGE.findall(output)
    ]


def as_change(move):
    """The change that the player leaves by typing this move."""
    era, old, _, new, *place = move.split()
    context = re.sub(r"at (\w+)", r"that \1s a word", " ".join(place))
    return Change("You", YEARS[era], old, context, new)


def pattern(letter, context):
    if context.startswith("before"):
        return f"{letter}(?={context[-1]})"
    if context.startswith("after"):
        return f"(?<={context[-1]}){letter}"
    return {
        "": letter,
        "that starts a word": rf"\b{letter}",
        "that ends a word": rf"{letter}\b",
    }[context]


def replay(sign, changes):
    for change in sorted(changes, key=lambda change: change.year):
        sign = re.sub(pattern(change.old, change.context), change.new, sign)
    return sign


def room(year, changes):
    return 3 - sum(change.year == year for change in changes)


def watched(changes):
    return [changes[-1].old, changes[-1].new] if changes else []


def objections(change, changes):
    """A phrase from the refusal for each rule that the change breaks."""
    old, new = change.old, change.new
    found = [f"watching {letter} " for letter in (old, new) if letter in watched(changes)]
    if old == new:
        found.append("same letter")
    if (old in "AEIOU") != (new in "AEIOU"):
        found.append("only trade with vowels")
    if room(change.year, changes) == 0:
        found.append("era is full")
    return found


def is_civil(change, originals, changes):
    street = " ".join(originals)
    before, after = replay(street, changes).split(), replay(street, changes + [change]).split()
    return not any(new != old and new in UNPRINTABLE for old, new in zip(before, after))


def differences(shown, word):
    return sum(a != b for a, b in zip(shown, word))


def nearest(word, shown_words):
    shape = "".join("[AEIOU]" if letter in "AEIOU" else "[^AEIOU]" for letter in word)
    sources = [shown for shown in shown_words if re.fullmatch(shape, shown)]
    return min(sources, key=lambda shown: differences(shown, word))


def check_briefing(reply, originals, changes, book):
    street = " ".join(originals)
    streets = [replay(street, changes[:turns]).split() for turns in range(len(changes) + 1)]
    status, wants, *reminder, rooms = reply.split("\n\n")[-1].splitlines()
    assert reminder == ([f"Your wagers: {', '.join(book.mine)}."] if book.mine else [])
    hand = dict(re.findall(r"(\w+) \((.*?)\)", wants))
    points = sum(word in shown for word in hand for shown in streets)
    noun = "point" if points == 1 else "points"
    assert status == f"Round {len(changes) // 2 + 1} of 6. You have {points} {noun}."

    for word, standing in hand.items():
        home = next(sign for sign, window in zip(originals, book.windows) if word in window)
        source = nearest(word, replay(home, changes).split() + streets[-1])
        assert standing == ("it's up!" if source == word else f"from {source}")

    spaces = ", ".join(f"{era.title()} {room(year, changes)}" for era, year in YEARS.items())
    warning = f" Watched: {' and '.join(watched(changes))}." if changes else ""
    assert rooms == f"Room, oldest first: {spaces}.{warning}"


def masked(sign):
    return " ".join("*" * len(word) if word in UNPRINTABLE else word for word in sign.split())


def check_history(reply, originals, changes):
    chapters = reply.strip().split("\n\n")
    assert len(chapters) == len(YEARS)
    for chapter, (era, year) in zip(chapters, YEARS.items()):
        story, signs = chapter.split("The era ends with:")
        assert story.startswith(f"{era.title()} era, {year}\n")
        told = re.findall(r"  (.*): every (\w) (.*?) ?becomes (\w)", story)
        left_here = [change for change in changes if change.year == year]
        assert [Change(who, year, old, context, new) for who, old, context, new in told] == left_here

        so_far = [change for change in changes if change.year <= year]
        expected = [masked(replay(sign, so_far)) for sign in originals]
        assert re.findall(r"[\w*]+(?: [\w*]+)*", signs) == expected


class Bookmaker:
    """Follows one duel's clues and wagers."""

    def __init__(self, output, rival):
        self.street = " ".join(originals_of(output))
        self.windows = windows_of(output)
        self.rumors = sum(self.windows, [])
        hands = re.findall(r"wanted (.*):", output)
        self.my_words, self.her_words = (re.findall(r"[A-Z]+", hand) for hand in hands)
        self.threshold = {"gentle": 60, "keen": 50}[rival]
        self.mine, self.hers = {}, []  # Mine maps each word to the turn of its wager.
        self.distances = []  # How far each rumor is, at the start and after each turn.
        self.watch([])

    def watch(self, changes):
        shown = replay(self.street, changes).split()
        distances = {word: differences(nearest(word, shown), word) for word in self.rumors}
        self.distances.append(distances)

    def progress(self):
        pairs = zip(self.distances, self.distances[1:])
        return [{word: old[word] - new[word] for word in self.rumors} for old, new in pairs]

    def is_closed(self, word):
        return any(distance[word] == 0 for distance in self.distances)

    def take_my_wager(self, word, turn):
        for applies, refusal in [
            (word not in self.rumors, "Name one word from the shop windows."),
            (word in self.my_words, f"{word} is one of your own words."),
            (word in self.mine, f"You have already wagered on {word}."),
            (word in self.rumors and self.is_closed(word), f"Too late: {word} has been on a sign."),
            (len(self.mine) == 3, "You have made all 3 of your wagers."),
            (turn in self.mine.values(), "You have already wagered this round."),
        ]:
            if applies:
                return refusal
        self.mine[word] = turn
        return f"Your wager on {word} is sealed."

    def suspicions(self):
        odds = {-1: 1, 0: 3, 1: 24, 2: 72}
        steps = self.progress()[0::2]
        weights, total = dict.fromkeys(self.rumors, 0), 0
        for shops in itertools.combinations(self.windows, 3):
            for hand in itertools.product(*shops):
                gains = [sum(step[word] for word in hand) for step in steps]
                weight = math.prod(odds[max(-1, min(gain, 2))] for gain in gains)
                total += weight
                for word in hand:
                    weights[word] += weight
        return {word: 100 * weight // total for word, weight in weights.items()}

    def take_her_wager(self, reply):
        percents = self.suspicions()
        for word, said in re.findall(r"(\w+) \((\d+)%", reply):
            assert percents[word] == int(said)
        for word in sorted(self.rumors, key=lambda word: -percents[word]):
            if word not in self.her_words + self.hers and not self.is_closed(word):
                if percents[word] >= self.threshold and len(self.hers) < 3:
                    self.hers.append(word)
                return

    def clues(self):
        lines = []
        for number, step in enumerate(self.progress()[1::2], 1):
            nearer = [word for word in self.rumors if step[word] > 0 and word not in self.my_words]
            marked = [word + " (too late)" * self.is_closed(word) for word in nearer]
            lines.append(f"Round {number}: {', '.join(marked) or 'nothing'}")
        return lines or ["Dr. Quill has left no clues yet."]


def check_reply(line, reply, originals, changes, book):
    """Checks the reply to one typed line, and returns the changes that it added to history."""
    if line.startswith("wager"):
        word = line.removeprefix("wager").strip().upper()
        assert reply == book.take_my_wager(word, len(changes)) + "\n"
        return []
    if line == "clues\n":
        assert reply.splitlines() == book.clues()
        return []
    if line == "street\n":
        assert SIGN.findall(reply) == [replay(sign, changes) for sign in originals]
        check_briefing(reply, originals, changes, book)
        return []
    if line == "history\n":
        check_history(reply, originals, changes)
        return []
    if line == "hint\n":
        hint = as_change(reply.removeprefix("The fern whispers: "))
        assert not objections(hint, changes) and is_civil(hint, originals, changes)
        return []

    mine = as_change(line.removeprefix("try "))
    if reasons := objections(mine, changes):
        assert reply.count("\n") == 1 and any(reason in reply for reason in reasons)
        return []
    if line.startswith("try "):
        assert changes_in(reply) == [mine]
        assert SIGN.findall(reply) == [replay(sign, changes + [mine]) for sign in originals]
        return []

    played, hers = changes_in(reply)
    assert played == mine and not objections(hers, changes + [mine])
    assert is_civil(hers, originals, changes + [mine])
    book.watch(changes + [mine])
    book.take_her_wager(reply)
    book.watch(changes + [mine, hers])
    if len(changes) + 2 < 12:
        check_briefing(reply, originals, changes + [mine, hers], book)
    return [mine, hers]


def check_dialogue(lines, output, book):
    """Checks each reply, and returns just the opening and the rounds that were played."""
    story, *replies = output.split("Your move?\n")
    originals, changes = SIGN.findall(story), []
    check_briefing(story, originals, changes, book)
    for line, reply in zip(lines, replies):
        if added := check_reply(line, reply, originals, changes, book):
            changes += added
            story += reply
    return story


def check_settlement(output, hands, scores, wagers):
    *told, in_all, verdict = output.splitlines()[-4:]
    totals = []
    for who, name in enumerate(["You", "Dr. Quill"]):
        payoffs = [2 if word in hands[1 - who] else -2 for word in wagers[who]]
        listed = ", ".join(f"{word} ({payoff:+})" for word, payoff in zip(wagers[who], payoffs))
        assert told[who] == name + (f" wagered on {listed}." if listed else " made no wagers.")
        totals.append(scores[who] + sum(payoffs))

    mine, hers = totals
    assert in_all == f"In all: you {mine}, Dr. Quill {hers}."
    assert ("You win" if mine > hers else "Quill wins" if hers > mine else "a draw") in verdict


def referee(output, book):
    """Checks one duel, and returns what each traveler's words earned."""
    changes = changes_in(output)
    assert [change.who for change in changes] == ["You", "Dr. Quill"] * 6

    originals = originals_of(output)
    streets = [[replay(sign, changes[:turns]) for sign in originals] for turns in range(13)]
    assert SIGN.findall(output) == sum(streets, [])

    hands, scores = [], []
    for hand, score in re.findall(r"wanted (.*): (\d+) point", output):
        earned = {word: int(points) for word, points in re.findall(r"(\w+) \((\d+)\)", hand)}
        for word, points in earned.items():
            was_up = [word in " ".join(street).split() for street in streets]
            assert points == sum(was_up[:-1]) + 3 * was_up[-1]
        assert int(score) == sum(earned.values())
        hands.append(list(earned))
        scores.append(int(score))

    reminders = re.findall(r"^You want (.*)", output, re.M)
    assert [re.findall(r"(\w+) \(", line) for line in reminders] == [hands[0]] * 6

    check_settlement(output, hands, scores, [book.mine, book.hers])
    return scores


def follow_hints(command):
    """Takes every hint, and returns the lines that were typed and all that was printed."""
    lines, printed = [], []
    with subprocess.Popen(command, stdin=subprocess.PIPE, stdout=subprocess.PIPE, text=True) as game:
        for line in game.stdout:
            if line == "Your move?\n":
                _, is_hint, move = printed[-1].partition("The fern whispers: ")
                lines.append(move if is_hint else "hint\n")
                print(lines[-1], end="", file=game.stdin, flush=True)
            printed.append(line)
    assert game.returncode == 0
    return lines, "".join(printed)


def judge(lines, output, rival, originals):
    book = Bookmaker(output, rival)
    try:
        assert originals_of(output) == originals
        return referee(check_dialogue(lines, output, book), book)
    except AssertionError:
        print(output)
        raise


def play(seed, has_own_sign):
    """Plays a street at random and then by the hints, and returns the first duel's scores."""
    rng = random.Random(seed)
    rival = ["gentle", "keen"][seed % 2]
    command = [os.environ["PROGRAM"], "--seed", str(seed), "--rival", rival]
    opening = subprocess.check_output(command, input="", text=True)
    originals, windows = originals_of(opening), windows_of(opening)
    assert len(originals) == 6
    if has_own_sign:
        originals.append(random_sign(rng, windows))
        command += ["--sign", originals[-1].title()]

    moves = [random_move(rng) for _ in range(500)]
    turns = [(random_question(rng), move) for move in moves]
    lines = [line for turn in turns for line in ("clues\n", random_wager(rng, windows), *turn)]
    output = subprocess.check_output(command, input="".join(lines), text=True)
    scores = judge(lines, output, rival, originals)
    judge(*follow_hints(command), rival, originals)
    return scores


def first_round(seed, *options):
    """The change that the first hint names, and Dr. Quill's answer to it."""
    command = [os.environ["PROGRAM"], "--seed", str(seed), *options]
    asked = subprocess.check_output(command, input="hint\n", text=True)
    hint = re.search(r"The fern whispers: (.*)", asked)[1]
    return changes_in(subprocess.check_output(command, input=hint, text=True))


def tempt(word, turn, plain_rounds):
    """Puts up a sign that this turn's usual change would turn into the unprintable word."""
    edits = itertools.product(range(len(word)), string.ascii_uppercase)
    near_misses = [word[:at] + letter + word[at + 1 :] for at, letter in edits]
    seed, sign = next(
        (seed, sign)
        for (seed, changes), sign in itertools.product(enumerate(plain_rounds), near_misses)
        if sign not in UNPRINTABLE
        and replay(sign, changes[:turn]) == sign
        and replay(sign, changes[: turn + 1]) == word
    )
    hint, hers = first_round(seed, "--sign", sign)
    assert is_civil(hint, [sign], []) and is_civil(hers, [sign], [hint]), (seed, sign)


if __name__ == "__main__":
    with multiprocessing.Pool(4) as pool:
        for has_own_sign in [False, True]:
            results = pool.starmap(play, [(seed, has_own_sign) for seed in range(40)])

            # The computer's search should nearly always beat random play.
            assert sum(hers > mine for mine, hers in results) >= 36, results

        plain_rounds = pool.map(first_round, range(100))
        pool.starmap(tempt, [(word, turn, plain_rounds) for word in UNPRINTABLE for turn in (0, 1)])
