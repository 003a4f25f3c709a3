PESTLE AND SKY

Long ago the sky hung low. A woman pounding fufu kept bumping it with her
pestle, and each time it moved a little further off, until it was far away.

Empty your hand before Ama, Kofi and Esi do. Type help for the rules.

Scores: You +32, Ama -9, Kofi -10, Esi -13.

===== Deal 1 of 1 =====
The sky hangs at 7. You lead.

  Cards left: Ama 13, Kofi 13, Esi 13
  Your hand:  1 1 3 3 4 5 5 5 6 7  ~~ sky 7 ~~  8 10 13
Your lead. Play any set or run in reach.
Scores: You +32, Ama -9, Kofi -10, Esi -13.
Your lead. Play any set or run in reach.
You play 1 1.
Ama plays 7 7.
^^ THUMP! Ama strikes the sky, and it rises to 8.
Ama plays 4.
Kofi plays 8.
^^ THUMP! Kofi strikes the sky, and it rises to 9.
Kofi plays 3.
Esi plays 4.

  Cards left: Ama 10, Kofi 11, Esi 12
  Your hand:  3 3 4 5 5 5 6 7 8  ~~ sky 9 ~~  10 13
Beat Esi's 4 with 5, 6, 7 or 8, or pass.
You play 5.
Ama plays 9.
^^ THUMP! Ama strikes the sky, and it rises to 10.
Ama plays 1-5.
Kofi plays 6-10.
^^ THUMP! Kofi strikes the sky, and it rises to 11.
Kofi plays 6 6.
Esi plays 11 11.
^^ THUMP! Esi strikes the sky, and it rises to 12.
Esi plays 1.

  Cards left: Ama 4, Kofi 4, Esi 9
  Your hand:  3 3 4 5 5 6 7 8 10  ~~ sky 12 ~~  13
Beat Esi's 1 with 3, 4, 5, 6, 7, 8 or 10, or pass.
You play 3.
Ama plays 12.
^^ THUMP! Ama strikes the sky, and it rises to 13.
Ama plays 10-12 and goes out!

         Deal  Match  Cards left
  You      -9    +23  3 4 5 5 6 7 8 10 13
  Ama     +22    +13  out
  Kofi     -4    -14  9 11 12 13
  Esi      -9    -22  2 2 2 8 9 10 12 13 13

You win the match! To play these cards again, use --deals 1 --seed 43 --scores 32,-9,-10,-13.
