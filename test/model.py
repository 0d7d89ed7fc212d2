"""The referee's own rules of the game, and its own list of unprintable words.

They're written apart from the program's on purpose, so that one slip can't change both.
"""
import codecs
import itertools
import math
import re
from typing import NamedTuple

YEARS = {"roman": 120, "norman": 1086, "tudor": 1540, "victorian": 1870}
BASE_WORDS = codecs.decode(
    """
    NFF PHZ SNT SHX WNC AVT GVG JBT JBC LVQ NANY NAHF NEFR PBPX PBBA PHAG QNTB QVPX QLXR SNTF
    SHPX TBBX UBZB WNCF WVMM XVXR ANMV CNXV CVFF CBEA ENCR FUVG FYHG FCVP GVGF GJNG JNAX JBTF JBCF
    OVGPU PUVAX QVYQB ARTEB AVTTN CRAVF CEVPX CHFFL ENCRQ FUVGR JUBER SNTTBG SHPXRQ SHPXRE
    AVTTRE ENCVFG ERGNEQ FUVGGL GENAAL JNAXRE NFFUBYR ONFGNEQ SHPXVAT
    """,
    "rot13",
).split()
UNPRINTABLE = BASE_WORDS + [word + "S" for word in BASE_WORDS if len(word) >= 4]


class Change(NamedTuple):
    who: str
    year: int
    old: str
    context: str  # As the game words it, such as "before T" or "that ends a word". It may be empty.
    new: str


def pattern(letter, context):
    if context.startswith("before"):
        return f"{letter}(?={context[-1]})"
    if context.startswith("after"):
        return f"(?<={context[-1]}){letter}"
    return {
        "": letter,
        "that starts a word": rf"\b{letter}",
        "that ends a word": rf"{letter}\b",
    }[context]


def replay(sign, changes):
    for change in sorted(changes, key=lambda change: change.year):
        sign = re.sub(pattern(change.old, change.context), change.new, sign)
    return sign


def is_civil(change, originals, changes):
    street = " ".join(originals)
    before, after = replay(street, changes).split(), replay(street, changes + [change]).split()
    return not any(new != old and new in UNPRINTABLE for old, new in zip(before, after))


def masked(sign):
    return " ".join("*" * len(word) if word in UNPRINTABLE else word for word in sign.split())


def differences(shown, word):
    return sum(a != b for a, b in zip(shown, word))


def nearest(word, shown_words):
    shape = "".join("[AEIOU]" if letter in "AEIOU" else "[^AEIOU]" for letter in word)
    sources = [shown for shown in shown_words if re.fullmatch(shape, shown)]
    return min(sources, key=lambda shown: differences(shown, word))


class Duel:
    """All that there is to know about one duel, as far as it has been played."""

    def __init__(self, originals, windows, my_words, her_words, rival):
        self.originals = originals
        self.windows = windows
        self.rumors = sum(windows, [])
        self.my_words, self.her_words = my_words, her_words
        self.percent_worth_wagering = {"gentle": 60, "keen": 50}[rival]
        self.changes = []
        self.my_wagers = {}  # Each word, with the round of its wager.
        self.her_wagers = []
        self.distances = [self.distances_today()]  # At the start, and after each turn.

    def add(self, change):
        self.changes.append(change)
        self.distances.append(self.distances_today())

    def round(self):
        return len(self.changes) // 2 + 1

    def is_over(self):
        return len(self.changes) == 12

    def signs(self, *supposed):
        """Today's signs, or as they would be after some further changes."""
        return [replay(sign, [*self.changes, *supposed]) for sign in self.originals]

    def words_today(self):
        return " ".join(self.signs()).split()

    def distances_today(self):
        shown = self.words_today()
        return {word: differences(nearest(word, shown), word) for word in self.rumors}

    def source(self, word):
        """The word of today's signs that `You want` should name."""
        home = next(sign for sign, window in zip(self.signs(), self.windows) if word in window)
        return nearest(word, home.split() + self.words_today())

    def points(self, word):
        *earlier, latest = [distance[word] == 0 for distance in self.distances]
        return sum(earlier) + latest * (3 if self.is_over() else 1)

    def room(self, year):
        return 3 - sum(change.year == year for change in self.changes)

    def watched(self):
        return [self.changes[-1].old, self.changes[-1].new] if self.changes else []

    def objections(self, change):
        """A phrase from the refusal for each rule that the change breaks."""
        old, new = change.old, change.new
        found = [f"watching {letter} " for letter in (old, new) if letter in self.watched()]
        if old == new:
            found.append("same letter")
        if (old in "AEIOU") != (new in "AEIOU"):
            found.append("only trade with vowels")
        if self.room(change.year) == 0:
            found.append("era is full")
        return found

    def may_suggest(self, change):
        """Whether Dr. Quill or a hint may choose this change."""
        return not self.objections(change) and is_civil(change, self.originals, self.changes)

    def progress(self):
        """For each turn, how many letters nearer it brought each rumor."""
        pairs = zip(self.distances, self.distances[1:])
        return [{word: old[word] - new[word] for word in self.rumors} for old, new in pairs]

    def suspicions(self):
        odds = {-1: 1, 0: 3, 1: 24, 2: 72}
        steps = self.progress()[0::2]
        weights, total = dict.fromkeys(self.rumors, 0), 0
        for shops in itertools.combinations(self.windows, 3):
            for hand in itertools.product(*shops):
                gains = [sum(step[word] for word in hand) for step in steps]
                weight = math.prod(odds[max(-1, min(gain, 2))] for gain in gains)
                total += weight
                for word in hand:
                    weights[word] += weight
        return {word: 100 * weight // total for word, weight in weights.items()}

    def clues(self):
        lines = []
        for number, step in enumerate(self.progress()[1::2], 1):
            nearer = [word for word in self.rumors if step[word] > 0 and word not in self.my_words]
            marked = [word + " (too late)" * self.is_closed(word) for word in nearer]
            lines.append(f"Round {number}: {', '.join(marked) or 'nothing'}")
        return lines or ["Dr. Quill has left no clues yet."]

    def is_closed(self, word):
        return any(distance[word] == 0 for distance in self.distances)

    def take_my_wager(self, word):
        for applies, refusal in [
            (word not in self.rumors, "Name one word from the shop windows."),
            (word in self.my_words, f"{word} is one of your own words."),
            (word in self.my_wagers, f"You have already wagered on {word}."),
            (word in self.rumors and self.is_closed(word), f"Too late: {word} has been on a sign."),
            (len(self.my_wagers) == 3, "You have made all 3 of your wagers."),
            (self.round() in self.my_wagers.values(), "You have already wagered this round."),
        ]:
            if applies:
                return refusal
        self.my_wagers[word] = self.round()
        return f"Your wager on {word} is sealed."

    def take_her_wager(self, percents):
        for word in sorted(self.rumors, key=lambda word: -percents[word]):
            if word not in self.her_words + self.her_wagers and not self.is_closed(word):
                if percents[word] >= self.percent_worth_wagering and len(self.her_wagers) < 3:
                    self.her_wagers.append(word)
                return
