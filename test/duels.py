#!/usr/bin/env python3
"""Plays the built program, $PROGRAM, in two ways.

`play` plays whole duels on 40 streets, with and without `--sign`, for `check_duel` to referee.
`tempt` offers Dr. Quill and the hint a sign that's one letter from each unprintable word.
"""
import codecs
import itertools
import math
import multiprocessing
import os
import random
import re
import string
import subprocess
from typing import NamedTuple

SIGN = re.compile(r"\| +([A-Z]+(?: [A-Z]+)*) +\|")
WINDOW = re.compile(r"\|_+ ([a-z ]+) _+\|")
CHANGE = re.compile(
    r"(You|Dr\. Quill) visited the \w+ era, in (\d+)\..*\n"
    r"Suddenly every (\w) (.*?) ?becomes (\w)\."
)
WANTS = re.compile(r"^You want .*", re.M)
YEARS = {"roman": 120, "norman": 1086, "tudor": 1540, "victorian": 1870}
BASE_WORDS = codecs.decode(
    """
    NFF PHZ SNT SHX WNC AVT GVG JBT JBC LVQ NANY NAHF NEFR PBPX PBBA PHAG QNTB QVPX QLXR SNTF
    SHPX TBBX UBZB WNCF WVMM XVXR ANMV CNXV CVFF CBEA ENCR FUVG FYHG FCVP GVGF GJNG JNAX JBTF JBCF
    OVGPU PUVAX QVYQB ARTEB AVTTN CRAVF CEVPX CHFFL ENCRQ FUVGR JUBER SNTTBG SHPXRQ SHPXRE
    AVTTRE ENCVFG ERGNEQ FUVGGL GENAAL JNAXRE NFFUBYR ONFGNEQ SHPXVAT
    """,
    "rot13",
).split()
UNPRINTABLE = BASE_WORDS + [word + "S" for word in BASE_WORDS if len(word) >= 4]


class Change(NamedTuple):
    who: str
    year: int
    old: str
    context: str  # As the game words it, such as "before T" or "that ends a word". It may be empty.
    new: str


def pattern(letter, context):
    if context.startswith("before"):
        return f"{letter}(?={context[-1]})"
    if context.startswith("after"):
        return f"(?<={context[-1]}){letter}"
    return {
        "": letter,
        "that starts a word": rf"\b{letter}",
        "that ends a word": rf"{letter}\b",
    }[context]


def replay(sign, changes):
    for change in sorted(changes, key=lambda change: change.year):
        sign = re.sub(pattern(change.old, change.context), change.new, sign)
    return sign


def is_civil(change, originals, changes):
    street = " ".join(originals)
    before, after = replay(street, changes).split(), replay(street, changes + [change]).split()
    return not any(new != old and new in UNPRINTABLE for old, new in zip(before, after))


def masked(sign):
    return " ".join("*" * len(word) if word in UNPRINTABLE else word for word in sign.split())


def differences(shown, word):
    return sum(a != b for a, b in zip(shown, word))


def nearest(word, shown_words):
    shape = "".join("[AEIOU]" if letter in "AEIOU" else "[^AEIOU]" for letter in word)
    sources = [shown for shown in shown_words if re.fullmatch(shape, shown)]
    return min(sources, key=lambda shown: differences(shown, word))


class Duel:
    """All that there is to know about one duel, as far as it has been played."""

    def __init__(self, originals, windows, my_words, her_words, rival):
        self.originals = originals
        self.windows = windows
        self.rumors = sum(windows, [])
        self.my_words, self.her_words = my_words, her_words
        self.percent_worth_wagering = {"gentle": 60, "keen": 50}[rival]
        self.changes = []
        self.my_wagers = {}  # Each word, with the round of its wager.
        self.her_wagers = []
        self.distances = [self.distances_today()]  # At the start, and after each turn.

    def add(self, change):
        self.changes.append(change)
        self.distances.append(self.distances_today())

    def round(self):
        return len(self.changes) // 2 + 1

    def is_over(self):
        return len(self.changes) == 12

    def signs(self, *supposed):
        """Today's signs, or as they would be after some further changes."""
        return [replay(sign, [*self.changes, *supposed]) for sign in self.originals]

    def words_today(self):
        return " ".join(self.signs()).split()

    def distances_today(self):
        shown = self.words_today()
        return {word: differences(nearest(word, shown), word) for word in self.rumors}

    def source(self, word):
        """The word of today's signs that `You want` should name."""
        home = next(sign for sign, window in zip(self.signs(), self.windows) if word in window)
        return nearest(word, home.split() + self.words_today())

    def points(self, word):
        *earlier, latest = [distance[word] == 0 for distance in self.distances]
        return sum(earlier) + latest * (3 if self.is_over() else 1)

    def room(self, year):
        return 3 - sum(change.year == year for change in self.changes)

    def watched(self):
        return [self.changes[-1].old, self.changes[-1].new] if self.changes else []

    def objections(self, change):
        """A phrase from the refusal for each rule that the change breaks."""
        old, new = change.old, change.new
        found = [f"watching {letter} " for letter in (old, new) if letter in self.watched()]
        if old == new:
            found.append("same letter")
        if (old in "AEIOU") != (new in "AEIOU"):
            found.append("only trade with vowels")
        if self.room(change.year) == 0:
            found.append("era is full")
        return found

    def may_suggest(self, change):
        """Whether Dr. Quill or a hint may choose this change."""
        return not self.objections(change) and is_civil(change, self.originals, self.changes)

    def progress(self):
        """For each turn, how many letters nearer it brought each rumor."""
        pairs = zip(self.distances, self.distances[1:])
        return [{word: old[word] - new[word] for word in self.rumors} for old, new in pairs]

    def suspicions(self):
        odds = {-1: 1, 0: 3, 1: 24, 2: 72}
        steps = self.progress()[0::2]
        weights, total = dict.fromkeys(self.rumors, 0), 0
        for shops in itertools.combinations(self.windows, 3):
            for hand in itertools.product(*shops):
                gains = [sum(step[word] for word in hand) for step in steps]
                weight = math.prod(odds[max(-1, min(gain, 2))] for gain in gains)
                total += weight
                for word in hand:
                    weights[word] += weight
        return {word: 100 * weight // total for word, weight in weights.items()}

    def clues(self):
        lines = []
        for number, step in enumerate(self.progress()[1::2], 1):
            nearer = [word for word in self.rumors if step[word] > 0 and word not in self.my_words]
            marked = [word + " (too late)" * self.is_closed(word) for word in nearer]
            lines.append(f"Round {number}: {', '.join(marked) or 'nothing'}")
        return lines or ["Dr. Quill has left no clues yet."]

    def is_closed(self, word):
        return any(distance[word] == 0 for distance in self.distances)

    def take_my_wager(self, word):
        for applies, refusal in [
            (word not in self.rumors, "Name one word from the shop windows."),
            (word in self.my_words, f"{word} is one of your own words."),
            (word in self.my_wagers, f"You have already wagered on {word}."),
            (word in self.rumors and self.is_closed(word), f"Too late: {word} has been on a sign."),
            (len(self.my_wagers) == 3, "You have made all 3 of your wagers."),
            (self.round() in self.my_wagers.values(), "You have already wagered this round."),
        ]:
            if applies:
                return refusal
        self.my_wagers[word] = self.round()
        return f"Your wager on {word} is sealed."

    def take_her_wager(self, percents):
        for word in sorted(self.rumors, key=lambda word: -percents[word]):
            if word not in self.her_words + self.her_wagers and not self.is_closed(word):
                if percents[word] >= self.percent_worth_wagering and len(self.her_wagers) < 3:
                    self.her_wagers.append(word)
                return


def originals_of(output):
    return SIGN.findall(output.partition("Round 1 of 6")[0])


def windows_of(output):
    return [window.upper().split() for window in WINDOW.findall(output)[:6]]


def changes_in(output):
    return [
        Change(who, int(year), old, context, new)
        for who, year, old, context, new in CHANGE.findall(output)
    ]


def as_change(move):
    """The change that the player leaves by typing this move."""
    era, old, _, new, *place = move.split()
    context = re.sub(r"at (\w+)", r"that \1s a word", " ".join(place))
    return Change("You", YEARS[era], old, context, new)


def check_duel(lines, output, rival, originals):
    """Checks a whole duel's output, and returns what each traveler's words earned."""
    try:
        # The hands are read from the ending, since her wagers can't be followed without hers.
        hands = [re.findall(r"[A-Z]+", hand) for hand in re.findall(r"wanted (.*):", output)]
        duel = Duel(originals, windows_of(output), *hands, rival)
        opening, *replies = output.split("Your move?\n")
        check_street(opening, duel)
        for line, reply in zip(lines, replies):
            check_reply(line, reply, duel)
        assert duel.is_over()
    except AssertionError:
        print(output)
        raise
    return [sum(duel.points(word) for word in hand) for hand in hands]


def check_reply(line, reply, duel):
    """Checks the reply to one typed line, and brings the duel up to date."""
    if line.startswith("wager"):
        word = line.removeprefix("wager").strip().upper()
        assert reply == duel.take_my_wager(word) + "\n"
    elif line == "clues\n":
        assert reply.splitlines() == duel.clues()
    elif line == "street\n":
        check_street(reply, duel)
    elif line == "history\n":
        check_history(reply, duel)
    elif line == "hint\n":
        assert duel.may_suggest(as_change(reply.removeprefix("The fern whispers: ")))
    else:
        mine = as_change(line.removeprefix("try "))
        if reasons := duel.objections(mine):
            assert reply.count("\n") == 1 and any(reason in reply for reason in reasons)
        elif line.startswith("try "):
            assert changes_in(reply) == [mine]
            assert SIGN.findall(reply) == duel.signs(mine)
        else:
            check_round(mine, reply, duel)


def check_round(mine, reply, duel):
    """Checks the reply to an allowed move: that change, her suspicions, and her change."""
    played, hers = changes_in(reply)
    assert played == mine and hers.who == "Dr. Quill"
    assert SIGN.findall(reply) == duel.signs(mine) + duel.signs(mine, hers)
    duel.add(mine)

    percents = duel.suspicions()
    for word, said in re.findall(r"(\w+) \((\d+)%", reply):
        assert percents[word] == int(said)
    duel.take_her_wager(percents)
    assert duel.may_suggest(hers)
    duel.add(hers)

    if duel.is_over():
        check_ending(reply, duel)
    else:
        check_briefing(reply, duel)


def check_street(reply, duel):
    assert SIGN.findall(reply) == duel.signs()
    check_briefing(reply, duel)


def check_briefing(reply, duel):
    status, wants, *reminder, rooms = reply.split("\n\n")[-1].splitlines()
    points = sum(duel.points(word) for word in duel.my_words)
    noun = "point" if points == 1 else "points"
    assert status == f"Round {duel.round()} of 6. You have {points} {noun}."

    assert WANTS.findall(reply) == [wants]
    standings = re.findall(r"(\w+) \((.*?)\)", wants)
    assert [word for word, _ in standings] == duel.my_words
    for word, standing in standings:
        source = duel.source(word)
        assert standing == ("it's up!" if source == word else f"from {source}")

    assert reminder == ([f"Your wagers: {', '.join(duel.my_wagers)}."] if duel.my_wagers else [])
    spaces = ", ".join(f"{era.title()} {duel.room(year)}" for era, year in YEARS.items())
    warning = f" Watched: {' and '.join(duel.watched())}." if duel.changes else ""
    assert rooms == f"Room, oldest first: {spaces}.{warning}"


def check_history(reply, duel):
    chapters = reply.strip().split("\n\n")
    assert len(chapters) == len(YEARS)
    for chapter, (era, year) in zip(chapters, YEARS.items()):
        story, signs = chapter.split("The era ends with:")
        assert story.startswith(f"{era.title()} era, {year}\n")
        told = re.findall(r"  (.*): every (\w) (.*?) ?becomes (\w)", story)
        left_here = [change for change in duel.changes if change.year == year]
        assert [Change(who, year, *what) for who, *what in told] == left_here

        so_far = [change for change in duel.changes if change.year <= year]
        expected = [masked(replay(sign, so_far)) for sign in duel.originals]
        assert re.findall(r"[\w*]+(?: [\w*]+)*", signs) == expected


def check_ending(reply, duel):
    assert not WANTS.search(reply)
    my_hand, her_hand, my_wagers, her_wagers, in_all, verdict = reply.splitlines()[-6:]
    mine = check_hand(my_hand, "You", duel.my_words, duel)
    hers = check_hand(her_hand, "Dr. Quill", duel.her_words, duel)
    mine += check_wagers(my_wagers, "You", duel.my_wagers, duel.her_words)
    hers += check_wagers(her_wagers, "Dr. Quill", duel.her_wagers, duel.my_words)
    assert in_all == f"In all: you {mine}, Dr. Quill {hers}."
    assert ("You win" if mine > hers else "Quill wins" if hers > mine else "a draw") in verdict


def check_hand(line, name, hand, duel):
    """Checks the line that reveals a hand, and returns what the hand earned."""
    score = sum(duel.points(word) for word in hand)
    earned = ", ".join(f"{word} ({duel.points(word)})" for word in hand)
    assert line.startswith(f"{name} wanted {earned}: {score} point")
    return score


def check_wagers(line, name, wagers, opponents_words):
    """Checks the line that settles a traveler's wagers, and returns what they earned."""
    payoffs = {word: 2 if word in opponents_words else -2 for word in wagers}
    settled = ", ".join(f"{word} ({payoff:+})" for word, payoff in payoffs.items())
    assert line == name + (f" wagered on {settled}." if settled else " made no wagers.")
    return sum(payoffs.values())


def random_move(rng):
    era = rng.choice(list(YEARS))
    old, new = rng.sample(rng.choice(["AEIOU", "BDFLMNRST", "AET"]), 2)
    letter = rng.choice("AEONRT")
    context = rng.choice(["", "", f"before {letter}", f"after {letter}", "at start", "at end"])
    return f"{era} {old} to {new} {context}\n"


def random_question(rng):
    return rng.choice(["street\n", "history\n", "hint\n", f"try {random_move(rng)}"])


def random_wager(rng, windows):
    """Draws on few words, so that some are named twice, and often on none, to spare a wager."""
    words = rng.sample(sum(windows[:2], ["FERN"]), rng.choice([0, 1, 1, 2]))
    return f"wager {' '.join(words).lower()}\n"


def random_sign(rng, windows):
    """Most of its words are a letter from a rumor, so that the duel is fought on it."""
    rumors = sum(windows, [])
    edits = itertools.product(rumors, range(3), "AEIOUBDLMRST")
    near_misses = [rumor[:at] + letter + rumor[at + 1 :] for rumor, at, letter in edits]
    usable = [word for word in near_misses if word not in rumors + UNPRINTABLE]
    first = rng.choice(["A", "ALEXANDRIA", *rng.sample(usable, 2)])
    return " ".join([first, *rng.sample(usable, rng.randrange(3))])


def follow_hints(command):
    """Takes every hint, and returns the lines that were typed and all that was printed."""
    lines, printed = [], []
    with subprocess.Popen(command, stdin=subprocess.PIPE, stdout=subprocess.PIPE, text=True) as game:
        for line in game.stdout:
            if line == "Your move?\n":
                _, is_hint, move = printed[-1].partition("The fern whispers: ")
                lines.append(move if is_hint else "hint\n")
                print(lines[-1], end="", file=game.stdin, flush=True)
            printed.append(line)
    assert game.returncode == 0
    return lines, "".join(printed)


def play(seed, has_own_sign):
    """Plays a street at random and then by the hints, and returns the first duel's scores."""
    rng = random.Random(seed)
    rival = ["gentle", "keen"][seed % 2]
    command = [os.environ["PROGRAM"], "--seed", str(seed), "--rival", rival]
    opening = subprocess.check_output(command, input="", text=True)
    originals, windows = originals_of(opening), windows_of(opening)
    assert len(originals) == 6
    if has_own_sign:
        originals.append(random_sign(rng, windows))
        command += ["--sign", originals[-1].title()]

    moves = [random_move(rng) for _ in range(500)]
    turns = [(random_question(rng), move) for move in moves]
    lines = [line for turn in turns for line in ("clues\n", random_wager(rng, windows), *turn)]
    output = subprocess.check_output(command, input="".join(lines), text=True)
    scores = check_duel(lines, output, rival, originals)
    check_duel(*follow_hints(command), rival, originals)
    return scores


def first_round(seed, *options):
    """The change that the first hint names, and Dr. Quill's answer to it."""
    command = [os.environ["PROGRAM"], "--seed", str(seed), *options]
    asked = subprocess.check_output(command, input="hint\n", text=True)
    hint = re.search(r"The fern whispers: (.*)", asked)[1]
    return changes_in(subprocess.check_output(command, input=hint, text=True))


def tempt(word, turn, plain_rounds):
    """Puts up a sign that this turn's usual change would turn into the unprintable word."""
    edits = itertools.product(range(len(word)), string.ascii_uppercase)
    near_misses = [word[:at] + letter + word[at + 1 :] for at, letter in edits]
    seed, sign = next(
        (seed, sign)
        for (seed, changes), sign in itertools.product(enumerate(plain_rounds), near_misses)
        if sign not in UNPRINTABLE
        and replay(sign, changes[:turn]) == sign
        and replay(sign, changes[: turn + 1]) == word
    )
    hint, hers = first_round(seed, "--sign", sign)
    assert is_civil(hint, [sign], []) and is_civil(hers, [sign], [hint]), (seed, sign)


if __name__ == "__main__":
    with multiprocessing.Pool(4) as pool:
        for has_own_sign in [False, True]:
            results = pool.starmap(play, [(seed, has_own_sign) for seed in range(40)])

            # The computer's search should nearly always beat random play.
            assert sum(hers > mine for mine, hers in results) >= 36, results

        plain_rounds = pool.map(first_round, range(100))
        pool.starmap(tempt, [(word, turn, plain_rounds) for word in UNPRINTABLE for turn in (0, 1)])
