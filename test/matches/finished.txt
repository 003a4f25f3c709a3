PESTLE AND SKY

Long ago the sky hung low. A woman pounding fufu kept bumping it with her
pestle, and each time it moved a little further off, until it was far away.

Empty your hand before Ama, Kofi and Esi do. Type help for the rules.

Scores: Ama +12, You -3, Kofi -4, Esi -5.

===== Deal 1 of 1 =====
The sky hangs at 7. You lead.

  Cards left: Ama 13, Kofi 13, Esi 13
  Your hand:  2 5 6 7 7  ~~ sky 7 ~~  8 8 9 11 12 13 13 13
Your lead. Play any set or run in reach.
You play 2.
Ama plays 7.
^^ THUMP! Ama strikes the sky, and it rises to 8.
Ama plays 3.
Kofi plays 4.
Esi plays 8.
^^ THUMP! Esi strikes the sky, and it rises to 9.
Esi plays 1 1.

  Cards left: Ama 11, Kofi 12, Esi 10
  Your hand:  5 6 7 7 8 8 9  ~~ sky 9 ~~  11 12 13 13 13
Beat Esi's 1 1 with 7 7 or 8 8, or pass.
You pass.
Ama passes.
Kofi plays 9 9.
^^ THUMP! Kofi strikes the sky, and it rises to 10.
Kofi plays 2.
Esi plays 6.

  Cards left: Ama 11, Kofi 9, Esi 9
  Your hand:  5 6 7 7 8 8 9  ~~ sky 10 ~~  11 12 13 13 13
Beat Esi's 6 with 7, 8 or 9, or pass.
You play 7.
Ama plays 10.
^^ THUMP! Ama strikes the sky, and it rises to 11.
Ama plays 1-4.
Kofi plays 6-9.
Esi passes.
You can't beat that, and pass.
Ama passes.
-- Kofi wins the round.
Kofi plays 10 10.
Esi passes.
You can't beat that, and pass.
Ama passes.
-- Kofi wins the round.
Kofi plays 11.
^^ THUMP! Kofi strikes the sky, and it rises to 12.
Kofi plays 12.
^^ THUMP! Kofi strikes the sky, and it rises to 13.
Kofi plays 10 and goes out!

         Deal  Match  Cards left
  You     -11    -14  5 6 7 8 8 9 11 12 13 13 13
  Ama      -6     +6  3 4 5 11 12 13
  Kofi    +26    +22  out
  Esi      -9    -14  1 2 3 4 5 5 6 11 12

Kofi wins the match! To play these cards again, use --deals 1 --seed 205 --scores -3,12,-4,-5.
