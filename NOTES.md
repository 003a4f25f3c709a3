# Notes

## Rules that must always hold
1. The sky never comes down during a deal, and a play that matches it raises it and wins the lead.
2. No play is taller than the sky.
3. Every card is in exactly one place: one hand, or the pile.
4. At every strength, a rival goes out when its whole hand is a legal play.
5. Rivals don't cheat: at every strength, they keep the same rules as I do, and never see another hand.
6. A deal never gets stuck, and a move that's refused costs me nothing.
7. Every point that one player wins is a point that another pays, so the scores add up to zero.
8. A sure win is never wrong and never missed. However the hidden cards lie and whatever the others
   do, I win the deal if I follow the one that the hint shows, and a sharp rival that has one wins.
9. Strengths never change which cards a seed deals.
10. No hint or move takes long enough to notice.
11. Every match score that's shown is the one that the player started with, plus their points from the
    finished deals.
12. The scores that I start from never change the cards, a rival's move or a hint.
13. The value that I'm told to use for carrying scores over is always accepted, and starts each player
    on the score that they had when I stopped.

## Other rules that a player would notice
- You lead the first deal, and play goes You, Ama, Kofi, Esi.
- When you have no legal play, you pass without being asked.
- A rival's pass doesn't tell you whether it could have beaten the play.
- A rival never passes just because another player is about to go out.
- A line that isn't a legal move gets a reason, and the question again. An empty line isn't a pass.
- Cards can be typed in any order, with spaces or commas. `5-5` is refused, since it may mean a pair.
- `p` and `q` are short for `pass` and `quit`, and `rules` and `?` are the same as `help`.
- Quitting, or the end of the input, prints the match scores without the unfinished deal, and exits
  with 0.
- Players who tie for the top score share the match.
- Nothing is saved between runs.
- Finishing, quitting or the end of the input prints the options that deal the match again: its
  number of deals, its seed, and then any `--rivals` and `--scores`, just as they were given.
- The words for `--rivals` are in lower case, with no spaces. Anything else exits with 2 before play.
- With `--scores`, even `0,0,0,0`, a blank line and the line that `score` prints follow the welcome.
- A number in `--scores` may have leading zeros, and `+0` and `-0` are zero.
