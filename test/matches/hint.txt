PESTLE AND SKY

Long ago the sky hung low. A woman pounding fufu kept bumping it with her
pestle, and each time it moved a little further off, until it was far away.

Empty your hand before Ama, Kofi and Esi do. Type help for the rules.

===== Deal 1 of 1 =====
The sky hangs at 7. You lead.

  Cards left: Ama 13, Kofi 13, Esi 13
  Your hand:  1 2 2 3 4 5 7 7  ~~ sky 7 ~~  8 9 10 10 11
Your lead. Play any set or run in reach.
  Your groups: [2] [1-5] [7 7] [10] [8-11]
  A rival would play 2.
Your lead. Play any set or run in reach.
You play 2.
Ama plays 5.
Kofi plays 6.
Esi plays 7.
^^ THUMP! Esi strikes the sky, and it rises to 8.
Esi plays 8.
^^ THUMP! Esi strikes the sky, and it rises to 9.
Esi plays 4.

  Cards left: Ama 12, Kofi 12, Esi 10
  Your hand:  1 2 3 4 5 7 7 8 9  ~~ sky 9 ~~  10 10 11
Beat Esi's 4 with 5, 7, 8 or 9, or pass.
  Your groups: [1-5] [7 7] [10] [8-11]
  A rival would play 7.
Beat Esi's 4 with 5, 7, 8 or 9, or pass.
You play 7.
Ama plays 9.
^^ THUMP! Ama strikes the sky, and it rises to 10.
Ama plays 1-8.
Kofi passes.
Esi passes.
You can't beat that, and pass.
-- Ama wins the round.
Ama plays 9 9.
Kofi passes.
Esi passes.

  Cards left: Ama 1, Kofi 12, Esi 10
  Your hand:  1 2 3 4 5 7 8 9 10 10  ~~ sky 10 ~~  11
Beat Ama's 9 9 with 10 10, or pass.
  Your groups: [1-5] [10] [7-11]
  A sure win: 10 10, then 7-9, then 11, then 1-5.
Beat Ama's 9 9 with 10 10, or pass.
You play 10 10.
^^ THUMP! You strike the sky, and it rises to 11.

  Cards left: Ama 1, Kofi 12, Esi 10
  Your hand:  1 2 3 4 5 7 8 9 11  ~~ sky 11 ~~
Your lead. Play any set or run in reach.
  Your groups: [1-5] [7-9] [11]
  A sure win: 7-9, then 11, then 1-5.
Your lead. Play any set or run in reach.
You play 7-9.
Ama passes.
Kofi passes.
Esi passes.
-- You win the round.

  Cards left: Ama 1, Kofi 12, Esi 10
  Your hand:  1 2 3 4 5 11  ~~ sky 11 ~~
Your lead. Play any set or run in reach.
  Your groups: [1-5] [11]
  A sure win: 11, then 1-5.
Your lead. Play any set or run in reach.
You play 11.
^^ THUMP! You strike the sky, and it rises to 12.

  Cards left: Ama 1, Kofi 12, Esi 10
  Your hand:  1 2 3 4 5  ~~ sky 12 ~~
Your lead. Play any set or run in reach.
  Your groups: [1-5]
  A sure win: 1-5.
Your lead. Play any set or run in reach.
You play 1-5 and go out!

         Deal  Match  Cards left
  You     +23    +23  out
  Ama      -1     -1  13
  Kofi    -12    -12  1 1 3 5 6 8 10 11 12 12 12 13
  Esi     -10    -10  2 3 4 6 10 11 11 12 13 13

You win the match! To play these cards again, use --deals 1 --seed 209.
