PESTLE AND SKY

Long ago the sky hung low. A woman pounding fufu kept bumping it with her
pestle, and each time it moved a little further off, until it was far away.

Empty your hand before Ama, Kofi and Esi do. Type help for the rules.

Scores: You +9999, Kofi 0, Esi 0, Ama -9999.

===== Deal 1 of 1 =====
The sky hangs at 7. You lead.

  Cards left: Ama 13, Kofi 13, Esi 13
  Your hand:  1 2 3 4 5 6 7  ~~ sky 7 ~~  8 9 10 10 10 11
Your lead. Play any set or run in reach.
You play 1-7.
^^ THUMP! You strike the sky, and it rises to 8.

  Cards left: Ama 13, Kofi 13, Esi 13
  Your hand:  8  ~~ sky 8 ~~  9 10 10 10 11
Your lead. Play any set or run in reach.
You play 8.
^^ THUMP! You strike the sky, and it rises to 9.

  Cards left: Ama 13, Kofi 13, Esi 13
  Your hand:  9  ~~ sky 9 ~~  10 10 10 11
Your lead. Play any set or run in reach.
You play 9.
^^ THUMP! You strike the sky, and it rises to 10.

  Cards left: Ama 13, Kofi 13, Esi 13
  Your hand:  10 10 10  ~~ sky 10 ~~  11
Your lead. Play any set or run in reach.
You play 10 10 10.
^^ THUMP! You strike the sky, and it rises to 11.

  Cards left: Ama 13, Kofi 13, Esi 13
  Your hand:  11  ~~ sky 11 ~~
Your lead. Play any set or run in reach.
You play 11 and go out!

         Deal  Match  Cards left
  You     +39 +10038  out
  Ama     -13 -10012  1 2 3 4 5 5 6 8 9 11 12 12 13
  Kofi    -13    -13  1 2 3 4 4 6 7 8 9 12 12 13 13
  Esi     -13    -13  1 2 3 5 6 7 7 8 9 10 11 11 13

You win the match! To play these cards again, use --deals 1 --seed 66 --scores 9999,-9999,0,0.
