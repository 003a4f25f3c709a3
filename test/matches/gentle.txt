PESTLE AND SKY

Long ago the sky hung low. A woman pounding fufu kept bumping it with her
pestle, and each time it moved a little further off, until it was far away.

Empty your hand before Ama, Kofi and Esi do. Type help for the rules.

===== Deal 1 of 1 =====
Ama is gentle, Kofi is gentle and Esi is gentle.
The sky hangs at 7. You lead.

  Cards left: Ama 13, Kofi 13, Esi 13
  Your hand:  1 3 3 4 4 5 6 6  ~~ sky 7 ~~  8 11 11 12 13
Your lead. Play any set or run in reach.
You play 1.
Ama passes.
Kofi plays 5.
Esi passes.

  Cards left: Ama 13, Kofi 12, Esi 13
  Your hand:  3 3 4 4 5 6 6  ~~ sky 7 ~~  8 11 11 12 13
Beat Kofi's 5 with 6, or pass.
You play 6.
Ama passes.
Kofi plays 7.
^^ THUMP! Kofi strikes the sky, and it rises to 8.
Kofi plays 2 2.
Esi plays 7 7.
You can't beat that, and pass.
Ama plays 8 8.
^^ THUMP! Ama strikes the sky, and it rises to 9.
Ama plays 4-6.
Kofi passes.
Esi plays 7-9.
^^ THUMP! Esi strikes the sky, and it rises to 10.
Esi plays 1.

  Cards left: Ama 8, Kofi 9, Esi 7
  Your hand:  3 3 4 4 5 6 8  ~~ sky 10 ~~  11 11 12 13
Beat Esi's 1 with 3, 4, 5, 6 or 8, or pass.
You play 3.
Ama passes.
Kofi plays 9.
Esi passes.
You can't beat that, and pass.
Ama passes.
-- Kofi wins the round.
Kofi plays 1-3.
Esi passes.

  Cards left: Ama 8, Kofi 5, Esi 7
  Your hand:  3 4 4 5 6 8  ~~ sky 10 ~~  11 11 12 13
Beat Kofi's 1-3 with 3-5 or 4-6, or pass.
You play 3-5.
Ama plays 4-6.
Kofi passes.
Esi passes.
You can't beat that, and pass.
-- Ama wins the round.
Ama plays 9.
Kofi passes.
Esi passes.
You can't beat that, and pass.
-- Ama wins the round.
Ama plays 10.
^^ THUMP! Ama strikes the sky, and it rises to 11.
Ama plays 11.
^^ THUMP! Ama strikes the sky, and it rises to 12.
Ama plays 12.
^^ THUMP! Ama strikes the sky, and it rises to 13.
Ama plays 13 and goes out!

         Deal  Match  Cards left
  You      -7     -7  4 6 8 11 11 12 13
  Ama     +19    +19  out
  Kofi     -5     -5  9 10 11 13 13
  Esi      -7     -7  1 2 3 10 10 12 12

Ama wins the match! To play these cards again, use --deals 1 --seed 236 --rivals gentle.
