# Notes

## Open questions
SPEC.md is a short brief, so these are our readings of it. README.md has the rules that they lead to.
- **What is a play's height?** We take its top card, and not the sum of its cards, so that each lift
  of the sky changes which cards can end a round.
- **What happens when the tallest card strikes?** The sky still rises, to 14, where nothing reaches it.
  The remaining rounds of that deal end by passing. Among rivals, three deals in four get that far.
- **Is "for good" longer than a deal?** We take it to be one deal. Each deal starts with a low sky.
- **Do match scores outlast the program?** We keep them from deal to deal, and save nothing.
- **Should a rival take a sure win that needs several plays?** The brief asks only that it goes out in
  one, so it doesn't plan a chain of strikes. Leading with 7 to 13 under a sky of 11, it may play the 7,
  though 7-11, 12 and 13 would win. Among rivals, one misses such a win and then loses in about 9% of
  deals. A short search would find them all, and make the game harder.
- **Should the first lead be drawn?** It's always yours. Among rivals, a deal's first leader wins 36% of
  the time, so a match favors you unless its number of deals is a multiple of four.
- **Should quitting print the seed?** Only a finished match does, so one that you started without
  `--seed` and then left can't be dealt again.

## Rules that must always hold
1. The sky never comes down during a deal, and a play that matches it raises it and wins the lead.
2. No play is taller than the sky.
3. Every card is in exactly one place: one hand, or the pile.
4. A rival always goes out when its whole hand is a legal play.
5. Rivals don't cheat: they keep the same rules as I do, and never see another hand.
6. A deal never gets stuck, and a move that's refused costs me nothing.
7. Every point that one player wins is a point that another pays.

## Other rules that a player would notice
- You lead the first deal, and play goes You, Ama, Kofi, Esi.
- When you have no legal play, you pass without being asked.
- A rival's pass doesn't tell you whether it could have beaten the play.
- A rival never passes just because another player is about to go out.
- A line that isn't a legal move gets a reason, and the question again. An empty line isn't a pass.
- Cards can be typed in any order, with spaces or commas. `5-5` is refused, since it may mean a pair.
- `p` and `q` are short for `pass` and `quit`, and `rules` and `?` are the same as `help`.
- Quitting, or the end of the input, prints the scores of the finished deals and exits with 0.
- Players who tie for the top score share the match.
- A finished match prints the options that deal it again: its number of deals and its seed.
