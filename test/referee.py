"""Reads what the program printed, and checks each street, score, refusal, clue and wager in it.

`check_duel` takes a whole duel, and each of the other checks takes one reply or a part of one.
"""
import re

from model import YEARS, Change, Duel, masked, replay

SIGN = re.compile(r"\| +([A-Z]+(?: [A-Z]+)*) +\|")
WINDOW = re.compile(r"\|_+ ([a-z ]+) _+\|")
CHANGE = re.compile(
    r"(You|Dr\. Quill) visited the \w+ era, in (\d+)\..*\n"
    r"Suddenly every (\w) (.*?) ?becomes (\w)\."
)
WANTS = re.compile(r"^You want .*", re.M)


def originals_of(output):
    return SIGN.findall(output.partition("Round 1 of 6")[0])


def windows_of(output):
    return [window.upper().split() for window in WINDOW.findall(output)[:6]]


def changes_in(output):
    return [
        Change(who, int(year), old, context, new)
        for who, year, old, context, new in CHANGE.findall(output)
    ]


def as_change(move):
    """The change that the player leaves by typing this move."""
    era, old, _, new, *place = move.split()
    context = re.sub(r"at (\w+)", r"that \1s a word", " ".join(place))
    return Change("You", YEARS[era], old, context, new)


def check_duel(lines, output, rival, originals):
    """Checks a whole duel's output, and returns what each traveler's words earned."""
    try:
        # The hands are read from the ending, since her wagers can't be followed without hers.
        hands = [re.findall(r"[A-Z]+", hand) for hand in re.findall(r"wanted (.*):", output)]
        duel = Duel(originals, windows_of(output), *hands, rival)
        opening, *replies = output.split("Your move?\n")
        check_street(opening, duel)
        for line, reply in zip(lines, replies):
            check_reply(line, reply, duel)
        assert duel.is_over()
    except AssertionError:
        print(output)
        raise
    return [sum(duel.points(word) for word in hand) for hand in hands]


def check_reply(line, reply, duel):
    """Checks the reply to one typed line, and brings the duel up to date."""
    if line.startswith("wager"):
        word = line.removeprefix("wager").strip().upper()
        assert reply == duel.take_my_wager(word) + "\n"
    elif line == "clues\n":
        assert reply.splitlines() == duel.clues()
    elif line == "street\n":
        check_street(reply, duel)
    elif line == "history\n":
        check_history(reply, duel)
    elif line == "hint\n":
        assert duel.may_suggest(as_change(reply.removeprefix("The fern whispers: ")))
    else:
        mine = as_change(line.removeprefix("try "))
        if reasons := duel.objections(mine):
            assert reply.count("\n") == 1 and any(reason in reply for reason in reasons)
        elif line.startswith("try "):
            assert changes_in(reply) == [mine]
            assert SIGN.findall(reply) == duel.signs(mine)
        else:
            check_round(mine, reply, duel)


def check_round(mine, reply, duel):
    """Checks the reply to an allowed move: that change, her suspicions, and her change."""
    played, hers = changes_in(reply)
    assert played == mine and hers.who == "Dr. Quill"
    assert SIGN.findall(reply) == duel.signs(mine) + duel.signs(mine, hers)
    duel.add(mine)

    percents = duel.suspicions()
    for word, said in re.findall(r"(\w+) \((\d+)%", reply):
        assert percents[word] == int(said)
    duel.take_her_wager(percents)
    assert duel.may_suggest(hers)
    duel.add(hers)

    if duel.is_over():
        check_ending(reply, duel)
    else:
        check_briefing(reply, duel)


def check_street(reply, duel):
    assert SIGN.findall(reply) == duel.signs()
    check_briefing(reply, duel)


def check_briefing(reply, duel):
    status, wants, *reminder, rooms = reply.split("\n\n")[-1].splitlines()
    points = sum(duel.points(word) for word in duel.my_words)
    noun = "point" if points == 1 else "points"
    assert status == f"Round {duel.round()} of 6. You have {points} {noun}."

    assert WANTS.findall(reply) == [wants]
    standings = re.findall(r"(\w+) \((.*?)\)", wants)
    assert [word for word, _ in standings] == duel.my_words
    for word, standing in standings:
        source = duel.source(word)
        assert standing == ("it's up!" if source == word else f"from {source}")

    assert reminder == ([f"Your wagers: {', '.join(duel.my_wagers)}."] if duel.my_wagers else [])
    spaces = ", ".join(f"{era.title()} {duel.room(year)}" for era, year in YEARS.items())
    warning = f" Watched: {' and '.join(duel.watched())}." if duel.changes else ""
    assert rooms == f"Room, oldest first: {spaces}.{warning}"


def check_history(reply, duel):
    chapters = reply.strip().split("\n\n")
    assert len(chapters) == len(YEARS)
    for chapter, (era, year) in zip(chapters, YEARS.items()):
        story, signs = chapter.split("The era ends with:")
        assert story.startswith(f"{era.title()} era, {year}\n")
        told = re.findall(r"  (.*): every (\w) (.*?) ?becomes (\w)", story)
        left_here = [change for change in duel.changes if change.year == year]
        assert [Change(who, year, *what) for who, *what in told] == left_here

        so_far = [change for change in duel.changes if change.year <= year]
        expected = [masked(replay(sign, so_far)) for sign in duel.originals]
        assert re.findall(r"[\w*]+(?: [\w*]+)*", signs) == expected


def check_ending(reply, duel):
    assert not WANTS.search(reply)
    my_hand, her_hand, my_wagers, her_wagers, in_all, verdict = reply.splitlines()[-6:]
    mine = check_hand(my_hand, "You", duel.my_words, duel)
    hers = check_hand(her_hand, "Dr. Quill", duel.her_words, duel)
    mine += check_wagers(my_wagers, "You", duel.my_wagers, duel.her_words)
    hers += check_wagers(her_wagers, "Dr. Quill", duel.her_wagers, duel.my_words)
    assert in_all == f"In all: you {mine}, Dr. Quill {hers}."
    assert ("You win" if mine > hers else "Quill wins" if hers > mine else "a draw") in verdict


def check_hand(line, name, hand, duel):
    """Checks the line that reveals a hand, and returns what the hand earned."""
    score = sum(duel.points(word) for word in hand)
    earned = ", ".join(f"{word} ({duel.points(word)})" for word in hand)
    assert line.startswith(f"{name} wanted {earned}: {score} point")
    return score


def check_wagers(line, name, wagers, opponents_words):
    """Checks the line that settles a traveler's wagers, and returns what they earned."""
    payoffs = {word: 2 if word in opponents_words else -2 for word in wagers}
    settled = ", ".join(f"{word} ({payoff:+})" for word, payoff in payoffs.items())
    assert line == name + (f" wagered on {settled}." if settled else " made no wagers.")
    return sum(payoffs.values())
