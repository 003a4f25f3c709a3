PESTLE AND SKY

Long ago the sky hung low. A woman pounding fufu kept bumping it with her
pestle, and each time it moved a little further off, until it was far away.

Empty your hand before Ama, Kofi and Esi do. Type help for the rules.

===== Deal 1 of 1 =====
The sky hangs at 7. You lead.

  Cards left: Ama 13, Kofi 13, Esi 13
  Your hand:  1 3 3 5 5 6 7  ~~ sky 7 ~~  8 8 9 10 11 12
Your lead. Play any set or run in reach.
You play 1.
Ama plays 2.
Kofi plays 7.
^^ THUMP! Kofi strikes the sky, and it rises to 8.
Kofi plays 4 4.
Esi plays 6 6.

  Cards left: Ama 12, Kofi 10, Esi 11
  Your hand:  3 3 5 5 6 7 8 8  ~~ sky 8 ~~  9 10 11 12
Beat Esi's 6 6 with 8 8, or pass.
This round needs a pair.
Beat Esi's 6 6 with 8 8, or pass.
That's no taller than 6 6.
Beat Esi's 6 6 with 8 8, or pass.
You don't hold those cards.
Beat Esi's 6 6 with 8 8, or pass.
You play 8 8.
^^ THUMP! You strike the sky, and it rises to 9.

  Cards left: Ama 12, Kofi 10, Esi 11
  Your hand:  3 3 5 5 6 7 9  ~~ sky 9 ~~  10 11 12
Your lead. Play any set or run in reach.
You play 3 3.
Ama plays 5 5.
Kofi passes.
Esi passes.
You can't beat that, and pass.
-- Ama wins the round.
Ama plays 1-3.
Kofi passes.
Esi plays 2-4.

  Cards left: Ama 7, Kofi 10, Esi 8
  Your hand:  5 5 6 7 9  ~~ sky 9 ~~  10 11 12
Beat Esi's 2-4 with 5-7, or pass.
This round needs a run of 3.
Beat Esi's 2-4 with 5-7, or pass.
That would overshoot the sky, which is at 9.
Beat Esi's 2-4 with 5-7, or pass.
You play 5-7.
Ama plays 7-9.
^^ THUMP! Ama strikes the sky, and it rises to 10.
Ama plays 10.
^^ THUMP! Ama strikes the sky, and it rises to 11.
Ama plays 11.
^^ THUMP! Ama strikes the sky, and it rises to 12.
Ama plays 12.
^^ THUMP! Ama strikes the sky, and it rises to 13.
Ama plays 13 and goes out!

         Deal  Match  Cards left
  You      -5     -5  5 9 10 11 12
  Ama     +23    +23  out
  Kofi    -10    -10  6 8 9 10 10 11 12 12 13 13
  Esi      -8     -8  1 1 2 4 7 9 11 13

Ama wins the match! To play these cards again, use --deals 1 --seed 27.
