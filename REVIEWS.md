# Reviews

## 2027-01-07, at b20c55c
**No bug found.**

### For the owner to decide
All of these are deliberate, and were seen in the built program.
1. **Scores that don't add up to zero are refused.** `--scores 10,0,0,0` and `--scores 12,-3,-4,-4`
   exit with 2, though the ticket asks only for four whole numbers in range. So a paper tally with an
   old slip in it can't be carried over until it's been balanced. This is NOTES.md's open question.
2. **Quitting doesn't print the scores in the order that `--scores` takes.** It prints them best first,
   as in `Scores: Ama +12, You -3, Kofi -4, Esi -5.` Copied in that order, `--scores 12,-3,-4,-5` is
   accepted, and gives you Ama's lead. Only the names in the opening line show the slip. The advice
   under the scores is no help, since it repeats the starting scores, as the ticket asks. A line that
   says how to carry on would help someone who stops halfway.
3. **A score past 9999 or -9999 can't be carried on.** Play may reach one, but
   `--scores 10010,-9990,-10,-10` exits with 2. The ticket sets that limit.

### What was tried
- About 13,000 deals through test/referee.py's checks, with fresh seeds from the whole 64-bit range,
  every kind of `--rivals`, and random carried scores. In half of them the player followed the hint,
  and kept to the first sure win that it showed. All 2,210 sure wins won, and nine of those matches
  ended in a tie, with the right verdict. The slowest reply in that half took 5 ms.
- Options at and past their limits: signs, leading zeros, a first score that's negative, stray commas
  and spaces, other kinds of number, bytes that aren't UTF-8, and an option given twice.
- Odd lines: broken spans, huge numbers, CR LF, no last newline, and a line of 200 MB.
- A terminal with Ctrl-D, Ctrl-C and an arrow key, input that's closed or a folder, output that's
  full, and the program piped into itself.
- 20,000 deals against sharp rivals, from scores at the limits, which took 10 s.

### What's called proved
README.md called it proved that a match stops early only on quitting or the end or failure of the
input, and that refused moves cost nothing. The claims let a match stop with any error. In a scratch
copy where a mistyped line ended the match, all 115 claims were still proved, and so they were in one
where a refused move did. The tests caught both, and the real program asks again, as it should.
