PESTLE AND SKY

Long ago the sky hung low. A woman pounding fufu kept bumping it with her
pestle, and each time it moved a little further off, until it was far away.

Empty your hand before Ama, Kofi and Esi do. Type help for the rules.

===== Deal 1 of 2 =====
The sky hangs at 7. You lead.

  Cards left: Ama 13, Kofi 13, Esi 13
  Your hand:  1 2 3 3 5 5 6 6  ~~ sky 7 ~~  8 8 11 12 13
Your lead. Play any set or run in reach.
You play 3.
Ama plays 7.
^^ THUMP! Ama strikes the sky, and it rises to 8.
Ama plays 8.
^^ THUMP! Ama strikes the sky, and it rises to 9.
Ama plays 1-4.
Kofi plays 4-7.
Esi passes.
You can't beat that, and pass.
Ama passes.
-- Kofi wins the round.
Kofi plays 2.
Esi plays 9.
^^ THUMP! Esi strikes the sky, and it rises to 10.
Esi plays 1.

  Cards left: Ama 7, Kofi 8, Esi 11
  Your hand:  1 2 3 5 5 6 6 8 8  ~~ sky 10 ~~  11 12 13
Beat Esi's 1 with 2, 3, 5, 6 or 8, or pass.
You play 8.
Ama plays 10.
^^ THUMP! Ama strikes the sky, and it rises to 11.
Ama plays 11 11.
^^ THUMP! Ama strikes the sky, and it rises to 12.
Ama plays 7.
Kofi plays 12.
^^ THUMP! Kofi strikes the sky, and it rises to 13.
Kofi plays 4.
Esi plays 9.

  Cards left: Ama 3, Kofi 6, Esi 10
  Your hand:  1 2 3 5 5 6 6 8 11 12 13  ~~ sky 13 ~~
Beat Esi's 9 with 11, 12 or 13, or pass.
  Your groups: [1-3] [5 5] [6 6] [8] [11-13]
  A rival would pass.
Beat Esi's 9 with 11, 12 or 13, or pass.
You pass.
Ama plays 13.
^^ THUMP! Ama strikes the sky, and it flees beyond every card.
Ama plays 13 13 and goes out!

         Deal  Match  Cards left
  You     -11    -11  1 2 3 5 5 6 6 8 11 12 13
  Ama     +27    +27  out
  Kofi     -6     -6  7 8 9 10 12 12
  Esi     -10    -10  1 2 3 4 5 6 9 10 10 11

===== Deal 2 of 2 =====
The sky hangs at 7. Ama leads.
Ama plays 1.
Kofi plays 7.
^^ THUMP! Kofi strikes the sky, and it rises to 8.
Kofi plays 8.
^^ THUMP! Kofi strikes the sky, and it rises to 9.
Kofi plays 7-9.
^^ THUMP! Kofi strikes the sky, and it rises to 10.
Kofi plays 5 5 5.
Esi passes.
You can't beat that, and pass.
Ama passes.
-- Kofi wins the round.
Kofi plays 7-10.
^^ THUMP! Kofi strikes the sky, and it rises to 11.
Kofi plays 11 and goes out!

         Deal  Match  Cards left
  You     -13    -24  1 1 2 2 3 3 3 4 4 6 10 10 12
  Ama     -12    +15  4 6 6 7 9 9 11 11 12 13 13 13
  Kofi    +38    +32  out
  Esi     -13    -23  1 2 2 3 4 5 6 8 10 11 12 12 13

Kofi wins the match! To play these cards again, use --deals 2 --seed 248.
