PESTLE AND SKY

Long ago the sky hung low. A woman pounding fufu kept bumping it with her
pestle, and each time it moved a little further off, until it was far away.

Empty your hand before Ama, Kofi and Esi do. Type help for the rules.

Scores: You +9961, Esi -1987, Kofi -2987, Ama -4987.

===== Deal 1 of 2 =====
The sky hangs at 7. You lead.

  Cards left: Ama 13, Kofi 13, Esi 13
  Your hand:  1 2 3 4 4 5 6 7 7  ~~ sky 7 ~~  8 8 9 10
Your lead. Play any set or run in reach.
You play 1-7.
^^ THUMP! You strike the sky, and it rises to 8.

  Cards left: Ama 13, Kofi 13, Esi 13
  Your hand:  4 7 8 8  ~~ sky 8 ~~  9 10
Your lead. Play any set or run in reach.
You play 8.
^^ THUMP! You strike the sky, and it rises to 9.

  Cards left: Ama 13, Kofi 13, Esi 13
  Your hand:  4 7 8 9  ~~ sky 9 ~~  10
Your lead. Play any set or run in reach.
You play 7-9.
^^ THUMP! You strike the sky, and it rises to 10.

  Cards left: Ama 13, Kofi 13, Esi 13
  Your hand:  4 10  ~~ sky 10 ~~
Your lead. Play any set or run in reach.
You play 10.
^^ THUMP! You strike the sky, and it rises to 11.

  Cards left: Ama 13, Kofi 13, Esi 13
  Your hand:  4  ~~ sky 11 ~~
Your lead. Play any set or run in reach.
You play 4 and go out!

         Deal  Match  Cards left
  You     +39 +10000  out
  Ama     -13  -5000  1 1 2 2 2 4 5 7 8 10 11 12 12
  Kofi    -13  -3000  3 4 5 5 6 6 6 7 11 12 13 13 13
  Esi     -13  -2000  1 3 3 8 9 9 9 10 10 11 11 12 13

===== Deal 2 of 2 =====
The sky hangs at 7. Ama leads.
Ama plays 1.
Kofi plays 6.
Esi plays 7.
^^ THUMP! Esi strikes the sky, and it rises to 8.
Esi plays 2.

  Cards left: Ama 12, Kofi 12, Esi 11
  Your hand:  1 3 3 4 4 4 6 7 8  ~~ sky 8 ~~  9 10 11 12
Beat Esi's 2 with 3, 4, 6, 7 or 8, or pass.
You put down the pestle. Scores: You +10000, Esi -2000, Kofi -3000, Ama -5000.
These scores are too large to carry over.
To play these cards again, use --deals 2 --seed 202 --scores 9961,-4987,-2987,-1987.
