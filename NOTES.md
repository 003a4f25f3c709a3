# Notes

## Rules that must always hold
1. The sky never comes down during a deal, and no play is taller than it. A play that matches it
   raises it and wins the lead.
2. Every card is in exactly one place: one hand, or the pile.
3. At every strength, a rival keeps the same rules as you do, never sees another hand, and goes out
   when its whole hand is a legal play.
4. A deal never gets stuck, and a move that's refused costs you nothing.
5. A sure win is never wrong and never missed. However the hidden cards lie and whatever the others
   do, you win the deal if you follow the one that the hint shows, and a sharp rival that has one wins.
6. Neither the strengths nor the starting scores change which cards a seed deals. Nor do the starting
   scores change a rival's move or a hint.
7. Every match score that's shown is the one that its player started with, plus their points from the
   finished deals. Every point that one player wins is a point that another pays, so the scores add up
   to zero.
8. The value that you're told to use for carrying scores over is always accepted, and starts each
   player on the score that they had when you stopped.
9. No hint or move takes long enough to notice.

## Other rules that a player would notice
- Play goes You, Ama, Kofi, Esi.
- A rival's pass doesn't tell you whether it could have beaten the play.
- A rival never passes just because another player is about to go out.
- A line that isn't a legal move gets a reason, and the question again. An empty line isn't a pass.
- Cards can be typed in any order, with spaces or commas. `5-5` is refused, since it may mean a pair.
- `p` and `q` are short for `pass` and `quit`, and `rules` and `?` are the same as `help`.
- Finishing, quitting or the end of the input exits with 0, and prints the options that deal the match
  again: its number of deals, its seed, and then any `--rivals` and `--scores`, just as they were given.
- The words for `--rivals` are in lower case, with no spaces. Anything else exits with 2 before play.
- A number in `--scores` may have leading zeros, and `+0` and `-0` are zero.
- With `--scores`, even `0,0,0,0`, a blank line and the line that `score` prints follow the welcome.
