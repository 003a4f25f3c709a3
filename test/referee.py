#!/usr/bin/env python3
"""Plays matches against the built program, $PROGRAM, and referees each from its printed lines.

The rules here are written from README.md, and share nothing with the program.
"""
import os
import random
import re
import signal
import subprocess
from collections import Counter

NAMES = ["You", "Ama", "Kofi", "Esi"]
DECK = Counter({rank: 4 for rank in range(1, 14)})
GROUPS = [[rank] * size for rank in range(1, 14) for size in range(1, 5)]
GROUPS += [list(range(low, high + 1)) for low in range(1, 14) for high in range(low + 2, 14)]
# Finds who moved, the cards that they played, if any, and the line that follows.
MOVE = re.compile(r"^(\w+) (?:plays? ([\d -]*\d)|pass|can't beat|ha\w+ nothing).*\n(?=(.*))", re.M)


def read_cards(text):
    if "-" in text:
        low, high = map(int, text.split("-"))
        return list(range(low, high + 1))
    return [int(word) for word in text.split()]


def legal_plays(hand, top, sky):
    def beats(group):
        same_shape = (len(group), len(set(group))) == (len(top), len(set(top)))
        return same_shape and group[-1] > top[-1]

    held = [group for group in GROUPS if all(hand[rank] >= group.count(rank) for rank in group)]
    return [group for group in held if group[-1] <= sky and (not top or beats(group))]


def play_match(seed, deals):
    """Answers each prompt at random, often illegally, and returns all that was printed."""
    rng = random.Random(seed)
    command = [os.environ["PROGRAM"], "--seed", str(seed), "--deals", str(deals)]
    program = subprocess.Popen(command, stdin=subprocess.PIPE, stdout=subprocess.PIPE, text=True)
    lines = []
    for line in program.stdout:
        lines.append(line)
        if line.startswith("  Your hand:"):
            hand = Counter(read_cards(re.sub(r"Your hand:|~~.*~~", "", line)))
            choices = legal_plays(hand, None, sky=13) + [["pass"], ["hint"], rng.choice(GROUPS)]
        if line.startswith(("Your lead.", "Beat ")):
            print(*rng.choice(choices), file=program.stdin, flush=True)
    assert program.wait() == 0
    return "".join(lines)


def referee_deal(text, turn, totals):
    """Rebuilds the hands from what was played and what was left, and replays the deal."""
    moves = MOVE.findall(text)
    rows = re.findall(r"^  (\w+) +([-+]?\d+) +([-+]?\d+)  (.*)$", text, re.M)
    assert [row[0] for row in rows] == NAMES
    hands = [Counter(read_cards(row[3].replace("out", ""))) for row in rows]
    for name, cards, _ in moves:
        hands[NAMES.index(name)].update(read_cards(cards))
    assert sum(hands, Counter()) == DECK
    assert all(sum(hand.values()) == 13 for hand in hands)

    sky, top, passes = 7, None, 0
    for name, cards, next_line in moves:
        assert all(hands) and name == NAMES[turn]
        group, legal = read_cards(cards), legal_plays(hands[turn], top, sky)
        assert group in legal if group else top or not legal
        whole_hand = sorted(hands[turn].elements())
        if name != "You" and whole_hand in legal:
            assert group == whole_hand
        hands[turn] -= Counter(group)
        if not hands[turn]:
            continue

        passes = 0 if group else passes + 1
        is_strike = bool(group) and group[-1] == sky
        is_round_won = bool(top) and passes == 3
        assert next_line.startswith("^^ THUMP!") == is_strike
        assert next_line.startswith(f"-- {NAMES[(turn + 1) % 4]} win") == is_round_won
        if is_strike:
            sky, top = sky + 1, None
            assert next_line.endswith(f"rises to {sky}." if sky <= 13 else "beyond every card.")
        else:
            top, turn = None if is_round_won else group or top, (turn + 1) % 4

    assert not hands[turn]
    left = [sum(hand.values()) for hand in hands]
    for seat, (_, change, total, _) in enumerate(rows):
        assert int(change) == (sum(left) if seat == turn else -left[seat])
        totals[seat] += int(change)
        assert int(total) == totals[seat]


def referee_match(seed, deals):
    output = play_match(seed, deals)
    texts, totals = output.split("===== Deal ")[1:], [0] * 4
    assert len(texts) == deals
    for index, text in enumerate(texts):
        try:
            referee_deal(text, index % 4, totals)
        except AssertionError:
            print(f"seed {seed}, deal {text}")
            raise

    winners = [name for name, total in zip(NAMES, totals) if total == max(totals)]
    assert re.findall("|".join(NAMES), output.splitlines()[-1]) == winners


signal.alarm(120)  # A prompt that's never flushed, or a deal that's stuck, would hang the test.
for seed in range(60):
    referee_match(seed, deals=4)
referee_match(seed=-1, deals=300)
