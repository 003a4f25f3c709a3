PESTLE AND SKY

Long ago the sky hung low. A woman pounding fufu kept bumping it with her
pestle, and each time it moved a little further off, until it was far away.

Empty your hand before Ama, Kofi and Esi do. Type help for the rules.

Scores: Kofi +15, You +3, Esi -4, Ama -14.

===== Deal 1 of 1 =====
Ama is sharp, Kofi is sharp and Esi is sharp.
The sky hangs at 7. You lead.

  Cards left: Ama 13, Kofi 13, Esi 13
  Your hand:  1 1 1 2 3 4 6 6 7  ~~ sky 7 ~~  8 9 9 11
Your lead. Play any set or run in reach.
You play 1 1.
Ama plays 7 7.
^^ THUMP! Ama strikes the sky, and it rises to 8.
Ama plays 8 8.
^^ THUMP! Ama strikes the sky, and it rises to 9.
Ama plays 2-5.
Kofi plays 3-6.
Esi plays 4-7.

  Cards left: Ama 5, Kofi 9, Esi 9
  Your hand:  1 2 3 4 6 6 7 8 9 9  ~~ sky 9 ~~  11
Beat Esi's 4-7 with 6-9, or pass.
You play 6-9.
^^ THUMP! You strike the sky, and it rises to 10.

  Cards left: Ama 5, Kofi 9, Esi 9
  Your hand:  1 2 3 4 6 9  ~~ sky 10 ~~  11
Your lead. Play any set or run in reach.
You play 1-4.
Ama passes.
Kofi passes.
Esi passes.
-- You win the round.

  Cards left: Ama 5, Kofi 9, Esi 9
  Your hand:  6 9  ~~ sky 10 ~~  11
Your lead. Play any set or run in reach.
You play 6.
Ama plays 10.
^^ THUMP! Ama strikes the sky, and it rises to 11.
Ama plays 11 11.
^^ THUMP! Ama strikes the sky, and it rises to 12.
Ama plays 12 12 and goes out!

         Deal  Match  Cards left
  You      -2     +1  9 11
  Ama     +20     +6  out
  Kofi     -9     +6  2 2 8 9 10 11 12 12 13
  Esi      -9    -13  1 3 5 9 10 10 13 13 13

Ama and Kofi share the match. To play these cards again, use --deals 1 --seed 1390 --rivals sharp --scores +3,-14,+15,-4.
