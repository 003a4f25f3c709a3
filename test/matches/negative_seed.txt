PESTLE AND SKY

Long ago the sky hung low. A woman pounding fufu kept bumping it with her
pestle, and each time it moved a little further off, until it was far away.

Empty your hand before Ama, Kofi and Esi do. Type help for the rules.

===== Deal 1 of 1 =====
The sky hangs at 7. You lead.

  Cards left: Ama 13, Kofi 13, Esi 13
  Your hand:  1 2 2 4 5 7  ~~ sky 7 ~~  9 9 10 10 12 12 13
Your lead. Play any set or run in reach.
You play 1.
Ama plays 3.
Kofi plays 6.
Esi plays 7.
^^ THUMP! Esi strikes the sky, and it rises to 8.
Esi plays 3.

  Cards left: Ama 12, Kofi 12, Esi 11
  Your hand:  2 2 4 5 7  ~~ sky 8 ~~  9 9 10 10 12 12 13
Beat Esi's 3 with 4, 5 or 7, or pass.
You play 4.
Ama plays 6.
Kofi plays 8.
^^ THUMP! Kofi strikes the sky, and it rises to 9.
Kofi plays 1 1 1.
Esi passes.
You can't beat that, and pass.
Ama passes.
-- Kofi wins the round.
Kofi plays 4-6.
Esi plays 7-9.
^^ THUMP! Esi strikes the sky, and it rises to 10.
Esi plays 2-5.
You can't beat that, and pass.
Ama plays 3-6.
Kofi passes.
Esi passes.
You can't beat that, and pass.
-- Ama wins the round.
Ama plays 2.
Kofi plays 8.
Esi plays 10.
^^ THUMP! Esi strikes the sky, and it rises to 11.
Esi plays 9-11 and goes out!

         Deal  Match  Cards left
  You     -11    -11  2 2 5 7 9 9 10 10 12 12 13
  Ama      -6     -6  7 11 11 12 13 13
  Kofi     -4     -4  8 11 12 13
  Esi     +21    +21  out

Esi wins the match! To play these cards again, use --deals 1 --seed -3.
