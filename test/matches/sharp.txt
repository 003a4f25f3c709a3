PESTLE AND SKY

Long ago the sky hung low. A woman pounding fufu kept bumping it with her
pestle, and each time it moved a little further off, until it was far away.

Empty your hand before Ama, Kofi and Esi do. Type help for the rules.

===== Deal 1 of 1 =====
Ama is sharp, Kofi is sharp and Esi is sharp.
The sky hangs at 7. You lead.

  Cards left: Ama 13, Kofi 13, Esi 13
  Your hand:  1 2 2 2 5 6 7  ~~ sky 7 ~~  8 11 11 12 13 13
Your lead. Play any set or run in reach.
You play 1.
Ama plays 7.
^^ THUMP! Ama strikes the sky, and it rises to 8.
Ama plays 1.
Kofi plays 3.
Esi plays 8.
^^ THUMP! Esi strikes the sky, and it rises to 9.
Esi plays 1.

  Cards left: Ama 11, Kofi 12, Esi 11
  Your hand:  2 2 2 5 6 7 8  ~~ sky 9 ~~  11 11 12 13 13
Beat Esi's 1 with 2, 5, 6, 7 or 8, or pass.
You play 5.
Ama plays 9.
^^ THUMP! Ama strikes the sky, and it rises to 10.
Ama plays 10.
^^ THUMP! Ama strikes the sky, and it rises to 11.
Ama plays 11.
^^ THUMP! Ama strikes the sky, and it rises to 12.
Ama plays 12 12.
^^ THUMP! Ama strikes the sky, and it rises to 13.
Ama plays 13.
^^ THUMP! Ama strikes the sky, and it flees beyond every card.
Ama plays 3-7 and goes out!

         Deal  Match  Cards left
  You     -11    -11  2 2 2 6 7 8 11 11 12 13 13
  Ama     +34    +34  out
  Kofi    -12    -12  3 4 5 6 6 7 8 9 9 10 10 13
  Esi     -11    -11  1 2 3 4 4 5 8 9 10 11 12

Ama wins the match! To play these cards again, use --deals 1 --seed 273 --rivals sharp.
