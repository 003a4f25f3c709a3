PESTLE AND SKY

Long ago the sky hung low. A woman pounding fufu kept bumping it with her
pestle, and each time it moved a little further off, until it was far away.

Empty your hand before Ama, Kofi and Esi do. Type help for the rules.

===== Deal 1 of 1 =====
The sky hangs at 7. You lead.

  Cards left: Ama 13, Kofi 13, Esi 13
  Your hand:  1 2 2 3 4 4 5 6 7  ~~ sky 7 ~~  8 11 12 12
Your lead. Play any set or run in reach.
  The cards go from 1 to 13, with four of each. The first empty hand wins.
  Play a set (5, or 5 5, up to four) or a run of three or more (3 4 5, or 3-5).
  A play is as tall as its top card, and may never be taller than the sky.
  After the lead, play the same shape and size, only taller, or pass.
  When the other three pass in a row, you win the round and lead the next.
  Match the sky exactly to strike it: you lead at once, and it rises by one.
  Whoever goes out collects a point from the others for each card they hold.
  A sure win is a series of plays that empties a hand, and that nobody can stop.
  Start with --rivals to choose how well Ama, Kofi and Esi play:
    gentle   plays its lowest legal group, and doesn't count cards
    steady   counts cards and weighs each move (the default)
    sharp    plays as steady does, but never misses a sure win
    matched  starts gentle: all move up when you win, and one that wins moves down
  Besides cards, you can type:
    pass   sit out this turn
    hint   see your hand in groups, and a sure win or a steady rival's move
    count  see which cards the rivals hold between them
    score  see the match scores
    quit   stop playing
Your lead. Play any set or run in reach.
  Card:         1  2  3  4  5  6  7  8  9 10 11 12 13
  Rivals hold:  3  2  3  2  3  3  3  3  4  4  3  2  4
Your lead. Play any set or run in reach.
You play 1-7.
^^ THUMP! You strike the sky, and it rises to 8.

  Cards left: Ama 13, Kofi 13, Esi 13
  Your hand:  2 4 8  ~~ sky 8 ~~  11 12 12
Your lead. Play any set or run in reach.
  Card:         1  2  3  4  5  6  7  8  9 10 11 12 13
  Rivals hold:  3  2  3  2  3  3  3  3  4  4  3  2  4
Your lead. Play any set or run in reach.
Scores: You 0, Ama 0, Kofi 0, Esi 0.
Your lead. Play any set or run in reach.
You put down the pestle. Scores: You 0, Ama 0, Kofi 0, Esi 0.
To play these cards again, use --deals 1 --seed 3.
