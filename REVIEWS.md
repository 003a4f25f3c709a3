# Reviews

## 2027-01-07, at b20c55c
**No bug found.**

### For the owner to decide
All of these are deliberate, and were seen in the built program.
1. **Scores that don't add up to zero are refused.** `--scores 10,0,0,0` and `--scores 12,-3,-4,-4`
   exit with 2, though the ticket asks only for four whole numbers in range. So a paper tally with an
   old slip in it can't be carried over until it's been balanced. This is NOTES.md's open question.
2. **Quitting doesn't print the scores in the order that `--scores` takes.** It prints them best first,
   as in `Scores: Ama +12, You -3, Kofi -4, Esi -5.` Copied in that order, `--scores 12,-3,-4,-5` is
   accepted, and gives you Ama's lead. Only the names in the opening line show the slip. The advice
   under the scores is no help, since it repeats the starting scores, as the ticket asks. A line that
   says how to carry on would help someone who stops halfway.
3. **A score past 9999 or -9999 can't be carried on.** Play may reach one, but
   `--scores 10010,-9990,-10,-10` exits with 2. The ticket sets that limit.

### What was tried
- About 13,000 deals through test/referee.py's checks, with fresh seeds from the whole 64-bit range,
  every kind of `--rivals`, and random carried scores. In half of them the player followed the hint,
  and kept to the first sure win that it showed. All 2,210 sure wins won, and nine of those matches
  ended in a tie, with the right verdict. The slowest reply in that half took 5 ms.
- Options at and past their limits: signs, leading zeros, a first score that's negative, stray commas
  and spaces, other kinds of number, bytes that aren't UTF-8, and an option given twice.
- Odd lines: broken spans, huge numbers, CR LF, no last newline, and a line of 200 MB.
- A terminal with Ctrl-D, Ctrl-C and an arrow key, input that's closed or a folder, output that's
  full, and the program piped into itself.
- 20,000 deals against sharp rivals, from scores at the limits, which took 10 s.

### What's called proved
README.md called it proved that a match stops early only on quitting or the end or failure of the
input, and that refused moves cost nothing. The claims let a match stop with any error. In a scratch
copy where a mistyped line ended the match, all 115 claims were still proved, and so they were in one
where a refused move did. The tests caught both, and the real program asks again, as it should.

## 2027-01-07, at 11cf3b2
**No bug found.** This review looked where the one above didn't. Its three points still stand.

### For the owner to decide
Both follow from the rules as they're written.
1. **You can lose a deal before you've had a turn.** A rival who leads can strike again and again
   until it's out, and you pay 13 points without having been shown your hand. See deal 7 of
   `--deals 7 --seed 77 --rivals sharp`. It happened in 96 of 4,000 deals against sharp rivals, and
   in 12 against steady ones.
2. **Stopping and carrying the scores over can favor you.** You lead the first deal of each sitting, as
   the ticket asks. Against steady rivals, a deal's first leader won 36% of the time, and the others
   19% to 23%. So a tally is even only if each sitting has a multiple of four deals.

### What was tried
- The 16 cases in examples.jsonl and ticket.jsonl, on the built program. All give the right output and
  exit code.
- Older builds, given the same lines. In 300 matches, whole and cut short, the output is just what it
  was before `--scores`. In 133, without `hint` or `help`, it's just what it was before `--rivals`.
- 300 matches with no `--seed`, half of them left early. Each had its own seed, and the printed options
  replayed it exactly, even where they'd been given as `--scores=-07,+7,-0,0`.
- The seeds from -1000 to 999. None of their 8,000 deals repeats, no seat gets taller cards, and your
  hands from neighboring seeds are about as alike as any two.
- 76,000 deals with four ways of playing: following the hint, shedding the most cards, passing whenever
  allowed, and avoiding strikes. No deal took over 116 moves, and stalling doesn't pay. The strengths
  come in the right order: the hint wins 50% against gentle, 28% against steady and 25% against sharp.
- NOTES.md's rule that a rival never passes just because another player is about to go out. Its test
  only shrinks one hand, so a scratch caller moved cards between two hands, in 30,000 steady deals. In
  96 of them, some pass became a play once the short hand was given more cards. In those that were read,
  the other hand had become less likely to beat the play, which is a fair reason.
- About 4,000 moves respelled, with mixed and reversed spans, commas, tabs and capitals. Each made the
  same move. Near misses, such as `1 - 7`, `1,7`, `22`, `[1-7]` and `1-7, then 8`, play nothing.
- A terminal that's suspended, non-blocking or hung up, a resize signal, and Ctrl-D in the middle of a
  line. Play goes on, except after the hang-up, which exits with 1.
