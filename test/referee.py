#!/usr/bin/env python3
"""Plays matches against the built program, $PROGRAM, and referees each from its printed lines.

The rules here are written from README.md, and share nothing with the program.
"""
import functools
import os
import random
import re
import signal
import subprocess
from collections import Counter
from dataclasses import dataclass, replace

NAMES = ["You", "Ama", "Kofi", "Esi"]
STRENGTHS = ["gentle", "steady", "sharp"]
DECK = Counter({rank: 4 for rank in range(1, 14)})
GROUPS = [[rank] * size for rank in range(1, 14) for size in range(1, 5)]
GROUPS += [list(range(low, high + 1)) for low in range(1, 14) for high in range(low + 2, 14)]
# Finds a move's line, who moved, and the cards that they played, if any.
MOVE = re.compile(r"^((\w+) (?:plays? ([\d -]*\d)|pass|can't beat|ha\w+ nothing).*)\n", re.M)
# Finds a question, the line that was typed at it, and the reply.
QUESTION = re.compile(r"^((?:Your lead|Beat ).*)\n> (.*)\n((?:(?!Your lead|Beat ).*\n)*)", re.M)
# Matches a whole hint, and finds the sure win that it shows, or else the move that it suggests.
HINT = re.compile(
    r"  Your groups:(?: \[[\d -]+\])+\n  A (?:sure win: (.*)|rival would (?:play )?(.*))\.\n"
)
seen = Counter()  # Counts the rare cases, to show that the matches reached them.


@dataclass(frozen=True)
class Options:
    """A match's command line. An empty `rivals` or `scores` is left out of it."""

    seed: int
    deals: int
    rivals: str = ""
    scores: str = ""

    def __str__(self):
        rivals = f" --rivals {self.rivals}" if self.rivals else ""
        scores = f" --scores {self.scores}" if self.scores else ""
        return f"--deals {self.deals} --seed {self.seed}{rivals}{scores}"

    def first_totals(self):
        return [int(points) for points in (self.scores or "0,0,0,0").split(",")]

    def first_strengths(self):
        named = (self.rivals or "steady").replace("matched", "gentle").split(",")
        return dict(zip(NAMES[1:], named * 3))


def read_cards(text):
    if "-" in text:
        low, high = map(int, text.split("-"))
        return list(range(low, high + 1))
    return [int(word) for word in text.split()]


def write_cards(group):
    return f"{group[0]}-{group[-1]}" if group[0] != group[-1] else " ".join(map(str, group))


def signed(points):
    return f"{points:+}" if points else "0"


def standings(totals):
    ranked = sorted(zip(NAMES, totals), key=lambda entry: -entry[1])
    entries = [f"{name} {signed(total)}" for name, total in ranked]
    return f"Scores: {', '.join(entries)}.\n"


def does(seat, verb):
    return f"{NAMES[seat]} {verb}{'s' if seat else ''}"


def verdict(totals):
    *others, last = [seat for seat, total in enumerate(totals) if total == max(totals)]
    if others:
        return f"{', '.join(NAMES[seat] for seat in others)} and {NAMES[last]} share the match."
    return f"{does(last, 'win')} the match!"


def replay_advice(options):
    return f"To play these cards again, use {options}.\n"


def carry_advice(totals):
    if not any(totals):
        return ""
    if max(map(abs, totals)) > 9999:
        seen["leaving with scores that are too large"] += 1
        return "These scores are too large to carry over.\n"
    return f"To carry these scores over, use --scores {','.join(map(str, totals))}.\n"


def rematched(strengths, winner):
    def moved(name):
        step = 1 if winner == "You" else -1 if winner == name else 0
        return STRENGTHS[min(max(STRENGTHS.index(strengths[name]) + step, 0), 2)]

    return {name: moved(name) for name in strengths}


def same_shape(a, b):
    return (len(a), len(set(a))) == (len(b), len(set(b)))


def legal_plays(hand, top, sky):
    def beats(group):
        return same_shape(group, top) and group[-1] > top[-1]

    held = [group for group in GROUPS if all(hand[rank] >= group.count(rank) for rank in group)]
    return [group for group in held if group[-1] <= sky and (not top or beats(group))]


def lowness(group):
    return group[-1], -len(group), group[0] != group[-1]


def best_sure_win(hands, seat, top, sky):
    """Returns the plays of this seat's best sure win, or None."""
    others = hands[:seat] + hands[seat + 1 :]
    hidden, longest = sum(others, Counter()), max(sum(hand.values()) for hand in others)

    @functools.cache
    def is_certain(group, sky):
        return group[-1] == sky or len(group) > longest or not legal_plays(hidden, group, sky)

    @functools.cache
    def search(ranks, top, sky):
        hand, wins = Counter(ranks), []
        for group in legal_plays(hand, top, sky):
            rest = tuple(sorted((hand - Counter(group)).elements()))
            if not rest:
                return [group]
            next_sky = sky + (group[-1] == sky)
            if is_certain(tuple(group), sky) and (more := search(rest, (), next_sky)):
                wins.append([group] + more)
        return min(wins, key=lambda win: (len(win), list(map(lowness, win))), default=None)

    return search(tuple(sorted(hands[seat].elements())), tuple(top or ()), sky)


@functools.cache
def best_splits(ranks):
    """Returns every split into the fewest groups, with the fewest lone cards on a tie."""
    if not ranks:
        return [[]]
    hand, splits = Counter(ranks), []
    for group in legal_plays(hand, None, sky=13):
        if group[0] == ranks[0]:
            rest = tuple(sorted((hand - Counter(group)).elements()))
            splits += [[group] + more for more in best_splits(rest)]
    costs = [(len(split), sum(len(group) == 1 for group in split)) for split in splits]
    return [split for split, cost in zip(splits, costs) if cost == min(costs)]


def gentle_moves(ranks, legal, top):
    """Returns a gentle rival's move for each split that it may have taken. A pass is []."""
    last_resort = [ranks[0]] if legal and not top else []
    return [
        min((group for group in split if group in legal), key=lowness, default=last_resort)
        for split in best_splits(tuple(ranks))
    ]


def pass_line(seat, top, can_play):
    if not top:
        return f"{NAMES[seat]} {'has' if seat else 'have'} nothing in reach to lead."
    if seat:
        return f"{NAMES[seat]} passes."
    return "You pass." if can_play else "You can't beat that, and pass."


def refusal(typed, hand, top, sky):
    """Returns the reason that's due for a move that isn't legal."""
    if typed == "pass":
        return "You have the lead and a card in reach, so you can't pass."
    group = read_cards(typed)
    if Counter(group) - hand:
        return "You don't hold those cards."
    if group[-1] > sky:
        return f"That would overshoot the sky, which is at {sky}."
    if same_shape(group, top):
        return f"That's no taller than {write_cards(top)}."
    if top[0] != top[-1]:
        return f"This round needs a run of {len(top)}."
    return f"This round needs a {['lone card', 'pair', 'set of 3', 'set of 4'][len(top) - 1]}."


class Deal:
    """The referee's own copy of a deal. A move is a list of ranks, and a pass is []."""

    def __init__(self, hands, leader):
        self.hands, self.turn = [hand.copy() for hand in hands], leader
        self.sky, self.top, self.top_name, self.passes = 7, None, None, 0

    def is_over(self):
        return not all(self.hands)

    def legal(self):
        return legal_plays(self.hands[self.turn], self.top, self.sky)

    def sure_win(self):
        return best_sure_win(self.hands, self.turn, self.top, self.sky)

    def play(self, group):
        """Makes a play, and returns the line that's due for it and any news that follows."""
        action = f"{does(self.turn, 'play')} {write_cards(group)}"
        self.hands[self.turn] -= Counter(group)
        if self.is_over():
            return f"{action} and {'goes' if self.turn else 'go'} out!", ""
        if group[-1] == self.sky:
            self.sky, self.top = self.sky + 1, None
            rise = f"rises to {self.sky}" if self.sky <= 13 else "flees beyond every card"
            return f"{action}.", f"^^ THUMP! {does(self.turn, 'strike')} the sky, and it {rise}.\n"
        self.top, self.top_name, self.passes = group, NAMES[self.turn], 0
        self.turn = (self.turn + 1) % 4
        return f"{action}.", ""

    def pass_turn(self, can_play):
        """Passes, and returns the line that's due for it and any news that follows."""
        line = pass_line(self.turn, self.top, can_play)
        self.turn, self.passes = (self.turn + 1) % 4, self.passes + 1
        if self.top and self.passes == 3:
            self.top = None
            return line, f"-- {does(self.turn, 'win')} the round.\n"
        return line, ""


def play_match(options, rng, leave_in_deal=None, farewell=""):
    """Answers each prompt at random, often illegally, and returns all that was printed or typed.

    At the first prompt of the deal `leave_in_deal`, it types the farewell and ends the input.
    """
    command = [os.environ["PROGRAM"], *str(options).split()]
    program = subprocess.Popen(command, stdin=subprocess.PIPE, stdout=subprocess.PIPE, text=True)
    lines, deal = [], 0
    for line in program.stdout:
        lines.append(line)
        if line.startswith("===== Deal "):
            deal += 1
        if line.startswith("  Your hand:"):
            hand = Counter(read_cards(re.sub(r"Your hand:|~~.*~~", "", line)))
            groups = legal_plays(hand, None, sky=13) + [rng.choice(GROUPS)]
            choices = [write_cards(group) for group in groups] + ["pass", "hint", "count", "score"]
        is_question = line.startswith(("Your lead.", "Beat "))
        if is_question and deal == leave_in_deal:
            program.stdin.write(farewell)
            program.stdin.close()
        elif is_question:
            typed = rng.choice(choices)
            lines.append(f"> {typed}\n")
            print(typed, file=program.stdin, flush=True)
    assert program.wait() == 0
    return "".join(lines)


def referee_questions(text, deal, totals):
    """Checks all that the player was shown in a turn, and returns the cards that they chose."""
    hands, top, sky = deal.hands, deal.top, deal.sky
    sizes = [f"{name} {sum(hand.values())}" for name, hand in zip(NAMES[1:], hands[1:])]
    ranks = sorted(hands[0].elements())
    below = " ".join(str(rank) for rank in ranks if rank <= sky)
    above = " ".join(str(rank) for rank in ranks if rank > sky)
    drawn = f"{below}  ~~ sky {sky if sky <= 13 else 'far away'} ~~  {above}".strip()
    assert QUESTION.sub("", text) == f"\n  Cards left: {', '.join(sizes)}\n  Your hand:  {drawn}\n"

    plays = {write_cards(group): group for group in deal.legal()}
    moves = {**plays, "pass": []} if top else plays
    questions = QUESTION.findall(text)
    for question, _, _ in questions:
        if top:
            shown = re.fullmatch(rf"Beat {deal.top_name}'s (.*) with (.*), or pass\.", question)
            assert read_cards(shown[1]) == top
            assert sorted(re.split(", | or ", shown[2])) == sorted(plays)
        else:
            assert question == "Your lead. Play any set or run in reach."

    for _, typed, reply in questions[:-1]:
        assert reply and typed not in moves
        if typed == "score":
            assert reply == standings(totals)
        elif typed == "count":
            counts = read_cards(reply.split("Rivals hold:")[1])
            assert counts == [sum(hand[rank] for hand in hands[1:]) for rank in DECK]
        elif typed == "hint":
            groups = [read_cards(group) for group in re.findall(r"\[(.*?)\]", reply)]
            assert all(group in GROUPS for group in groups) and sorted(sum(groups, [])) == ranks
            shown_win, suggestion = HINT.fullmatch(reply).groups()
            if win := deal.sure_win():
                assert shown_win == ", then ".join(map(write_cards, win))
                seen["hint of a sure win in several plays"] += len(win) > 1
            else:
                assert suggestion in moves
        else:
            assert reply == refusal(typed, hands[0], top, sky) + "\n"

    _, typed, reply = questions[-1]
    assert typed in moves and not reply
    seen[f"asked to {'follow' if top else 'lead'} under sky {sky}"] += 1
    return moves[typed]


def referee_rival(deal, legal, strength, group):
    """Checks a rival's move, and returns whether that rival is now bound to win."""
    whole_hand = sorted(deal.hands[deal.turn].elements())
    if whole_hand in legal:
        assert group == whole_hand
    if strength == "gentle":
        assert group in gentle_moves(whole_hand, legal, deal.top)
    if strength == "sharp" and (win := deal.sure_win()):
        assert group == win[0]
        seen["sharp rival's sure win in several plays"] += len(win) > 1
        return True
    return False


def referee_moves(text, deal, strengths, totals):
    """Replays the printed moves to the end of the deal, and returns the text after the last."""
    news = f"The sky hangs at 7. {does(deal.turn, 'lead')}.\n"  # What's due before the next turn.
    sure_winners = set()
    *lead_ups, ending = MOVE.split(text)[:: MOVE.groups + 1]  # The text around the moves.
    for (line, name, cards), lead_up in zip(MOVE.findall(text), lead_ups):
        assert not deal.is_over() and name == NAMES[deal.turn]
        group, legal = read_cards(cards), deal.legal()
        assert group in legal if group else deal.top or not legal

        assert lead_up.startswith(news)
        shown = lead_up.removeprefix(news)
        if name == "You" and legal:
            assert group == referee_questions(shown, deal, totals)
        else:
            assert not shown
        if name != "You" and referee_rival(deal, legal, strengths[name], group):
            sure_winners.add(name)

        due_line, news = deal.play(group) if group else deal.pass_turn(can_play=bool(legal))
        assert line == due_line

    assert deal.is_over() and sure_winners <= {NAMES[deal.turn]}
    return ending


def dealt_hands(text):
    """Rebuilds the hands from what was played and what the table says was left."""
    rows = re.findall(r"^  (\w+) +[-+]?\d+ +[-+]?\d+  (.*)$", text, re.M)
    assert [name for name, _ in rows] == NAMES
    hands = [Counter(read_cards(left.replace("out", ""))) for _, left in rows]
    for _, name, cards in MOVE.findall(text):
        hands[NAMES.index(name)].update(read_cards(cards))
    assert sum(hands, Counter()) == DECK
    assert all(sum(hand.values()) == 13 for hand in hands)
    return hands


def settle(deal, totals):
    """Adds a finished deal's points to the totals, and returns the table that's due."""
    left = [sum(hand.values()) for hand in deal.hands]
    table = "         Deal  Match  Cards left\n"
    for seat, hand in enumerate(deal.hands):
        change = sum(left) if seat == deal.turn else -left[seat]
        totals[seat] += change
        held = " ".join(map(str, sorted(hand.elements()))) or "out"
        table += f"  {NAMES[seat]:5}{signed(change):>6} {signed(totals[seat]):>6}  {held}\n"
    return table


def referee_deal(text, leader, strengths, totals):
    """Returns the hands as they were dealt, and who won. Adds the deal's points to the totals."""
    dealt = dealt_hands(text)
    deal = Deal(dealt, leader)
    ending = referee_moves(text, deal, strengths, totals)
    table = settle(deal, totals)
    assert ending == f"\n{table}\n"
    return dealt, NAMES[deal.turn]


def referee_deals(options, texts):
    """Returns the cards of each of these finished deals, and the scores after them."""
    cards, totals, strengths = [], options.first_totals(), options.first_strengths()
    for index, text in enumerate(texts):
        try:
            heading = f"{index + 1} of {options.deals} =====\n"
            if options.rivals:
                heading += "Ama is {Ama}, Kofi is {Kofi} and Esi is {Esi}.\n".format(**strengths)
            assert text.startswith(heading)
            dealt, winner = referee_deal(text.removeprefix(heading), index % 4, strengths, totals)
            cards.append(dealt)
            if options.rivals == "matched":
                seen[f"matched deal with a {strengths['Ama']} Ama"] += 1
                strengths = rematched(strengths, winner)
        except Exception:
            print(f"{options}, deal {text}")
            raise
    return cards, totals


def referee_match(options):
    """Returns the cards of each deal."""
    output = play_match(options, random.Random(options.seed))
    *lines, last_line = output.splitlines(keepends=True)
    texts = "".join(lines).split("===== Deal ")[1:]
    assert len(texts) == options.deals
    cards, totals = referee_deals(options, texts)
    assert all(earlier != later for earlier, later in zip(cards, cards[1:]))

    assert last_line == f"{verdict(totals)} {replay_advice(options)}"
    return cards


def referee_rematch(options, cards, finished, farewell):
    """Plays the same seed with other moves, and leaves once some deals are finished."""
    rng = random.Random(f"again {options.seed}")
    output = play_match(options, rng, finished + 1, farewell)
    texts = output.split("===== Deal ")[1:]
    assert len(texts) == finished + 1
    cards_again, totals = referee_deals(options, texts[:finished])
    assert cards_again == cards[:finished], f"{options} dealt other cards"
    parting = f"You put down the pestle. {standings(totals)}{carry_advice(totals)}"
    assert output.endswith(parting + replay_advice(options)), texts[-1]
    seen["rematch deal after a win"] += sum(" and go out!" in text for text in texts[:-2])


def compare_with_fresh_match(options):
    """Types the same lines with and without carried scores. Only the scores may differ."""

    def without_scores(output):
        deals_played = output[output.index("===== Deal ") :].rsplit("\n", 2)[0]  # No verdict.
        no_standings = re.sub(r"^Scores: .*", "Scores:", deals_played, flags=re.M)
        return re.sub(r"^(  \w+ +[-+]\d+) +[-+]?\d+", r"\1", no_standings, flags=re.M)

    fresh = play_match(replace(options, scores=""), random.Random(options.seed))
    carried = play_match(options, random.Random(options.seed))
    welcome = fresh[: fresh.index("===== Deal ")]
    assert carried.startswith(f"{welcome}{standings(options.first_totals())}\n===== Deal 1 ")
    assert without_scores(carried) == without_scores(fresh), options


LONG_MATCH = Options(seed=-1, deals=300)


@functools.cache
def long_match_cards():
    """Referees the long match, and returns its cards, which no other option may change."""
    return referee_match(LONG_MATCH)


def check_short_matches():
    for seed in range(60):
        options, farewell = Options(seed, deals=4), ["quit\n", "q\n", ""][seed % 3]
        referee_rematch(options, referee_match(options), finished=seed % 4, farewell=farewell)


def check_long_match():
    referee_rematch(LONG_MATCH, long_match_cards(), finished=100, farewell="quit\n")


def check_strengths():
    """Deals the long match's cards to rivals of each strength."""
    cards = long_match_cards()
    for rivals in ["gentle", "sharp", "gentle,steady,sharp", "sharp,gentle,steady"]:
        referee_rematch(replace(LONG_MATCH, rivals=rivals), cards, finished=30, farewell="")
    assert referee_match(replace(LONG_MATCH, deals=100, rivals="matched")) == cards[:100]


def check_carried_scores():
    """Starts the long match from carried scores, with the player ahead, behind and level."""
    cards = long_match_cards()
    for scores in ["9999,-9999,9999,-9999", "-9999,9999,0,0", "+3,-14,+15,-4", "0,0,0,0"]:
        for rivals in ["", "matched", "gentle,steady,sharp"]:
            options = replace(LONG_MATCH, deals=6, rivals=rivals, scores=scores)
            assert referee_match(options) == cards[:6]
            compare_with_fresh_match(options)
        referee_rematch(replace(LONG_MATCH, scores=scores), cards, finished=7, farewell="quit\n")


def check_that_rare_cases_were_reached():
    assert seen["rematch deal after a win"] and seen["hint of a sure win in several plays"], seen
    assert seen["sharp rival's sure win in several plays"], seen
    assert seen["leaving with scores that are too large"], seen
    assert all(seen[f"matched deal with a {strength} Ama"] for strength in STRENGTHS), seen
    for sky in range(7, 15):
        assert seen[f"asked to lead under sky {sky}"], seen
        assert seen[f"asked to follow under sky {sky}"], seen


def main():
    signal.alarm(120)  # A prompt that's never flushed, or a deal that's stuck, would hang the test.
    check_short_matches()
    check_long_match()
    check_strengths()
    check_carried_scores()
    check_that_rare_cases_were_reached()


if __name__ == "__main__":
    main()
