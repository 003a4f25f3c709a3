PESTLE AND SKY

Long ago the sky hung low. A woman pounding fufu kept bumping it with her
pestle, and each time it moved a little further off, until it was far away.

Empty your hand before Ama, Kofi and Esi do. Type help for the rules.

===== Deal 1 of 3 =====
Ama is gentle, Kofi is gentle and Esi is gentle.
The sky hangs at 7. You lead.

  Cards left: Ama 13, Kofi 13, Esi 13
  Your hand:  1 2 3 4 4 5 5 6 7  ~~ sky 7 ~~  8 9 10 11
Your lead. Play any set or run in reach.
You play 4-7.
^^ THUMP! You strike the sky, and it rises to 8.

  Cards left: Ama 13, Kofi 13, Esi 13
  Your hand:  1 2 3 4 5 8  ~~ sky 8 ~~  9 10 11
Your lead. Play any set or run in reach.
You play 8.
^^ THUMP! You strike the sky, and it rises to 9.

  Cards left: Ama 13, Kofi 13, Esi 13
  Your hand:  1 2 3 4 5 9  ~~ sky 9 ~~  10 11
Your lead. Play any set or run in reach.
You play 9.
^^ THUMP! You strike the sky, and it rises to 10.

  Cards left: Ama 13, Kofi 13, Esi 13
  Your hand:  1 2 3 4 5 10  ~~ sky 10 ~~  11
Your lead. Play any set or run in reach.
You play 10.
^^ THUMP! You strike the sky, and it rises to 11.

  Cards left: Ama 13, Kofi 13, Esi 13
  Your hand:  1 2 3 4 5 11  ~~ sky 11 ~~
Your lead. Play any set or run in reach.
You play 11.
^^ THUMP! You strike the sky, and it rises to 12.

  Cards left: Ama 13, Kofi 13, Esi 13
  Your hand:  1 2 3 4 5  ~~ sky 12 ~~
Your lead. Play any set or run in reach.
You play 1-5 and go out!

         Deal  Match  Cards left
  You     +39    +39  out
  Ama     -13    -13  2 2 3 4 4 5 7 9 10 11 11 12 13
  Kofi    -13    -13  1 2 3 3 5 6 7 8 9 9 10 12 12
  Esi     -13    -13  1 1 6 6 7 8 8 10 11 12 13 13 13

===== Deal 2 of 3 =====
Ama is steady, Kofi is steady and Esi is steady.
The sky hangs at 7. Ama leads.
Ama plays 2 2.
Kofi plays 3 3.
Esi plays 5 5.

  Cards left: Ama 11, Kofi 11, Esi 11
  Your hand:  1 1 2 3 4 6 7 7  ~~ sky 7 ~~  9 10 12 13 13
Beat Esi's 5 5 with 7 7, or pass.
You play 7 7.
^^ THUMP! You strike the sky, and it rises to 8.

  Cards left: Ama 11, Kofi 11, Esi 11
  Your hand:  1 1 2 3 4 6  ~~ sky 8 ~~  9 10 12 13 13
Your lead. Play any set or run in reach.
You play 1.
Ama plays 8.
^^ THUMP! Ama strikes the sky, and it rises to 9.
Ama plays 4-9.
^^ THUMP! Ama strikes the sky, and it rises to 10.
Ama plays 10 10.
^^ THUMP! Ama strikes the sky, and it rises to 11.
Ama plays 11 11 and goes out!

         Deal  Match  Cards left
  You     -10    +29  1 2 3 4 6 9 10 12 13 13
  Ama     +32    +19  out
  Kofi    -11    -24  1 4 5 6 7 9 11 12 12 12 13
  Esi     -11    -24  1 2 3 4 6 8 8 9 10 11 13

===== Deal 3 of 3 =====
Ama is gentle, Kofi is steady and Esi is steady.
The sky hangs at 7. Kofi leads.
Kofi plays 1.
Esi plays 4.

  Cards left: Ama 13, Kofi 12, Esi 12
  Your hand:  1 1 2 4 6 7 7 7  ~~ sky 7 ~~  8 9 10 11 13
Beat Esi's 4 with 6 or 7, or pass.
You play 7.
^^ THUMP! You strike the sky, and it rises to 8.

  Cards left: Ama 13, Kofi 12, Esi 12
  Your hand:  1 1 2 4 6 7 7 8  ~~ sky 8 ~~  9 10 11 13
Your lead. Play any set or run in reach.
You play 1 1.
Ama plays 5 5.
Kofi passes.
Esi plays 8 8.
^^ THUMP! Esi strikes the sky, and it rises to 9.
Esi plays 4-6.

  Cards left: Ama 11, Kofi 12, Esi 7
  Your hand:  2 4 6 7 7 8 9  ~~ sky 9 ~~  10 11 13
Beat Esi's 4-6 with 6-8 or 7-9, or pass.
You play 6-8.
Ama passes.
Kofi passes.
Esi passes.
-- You win the round.

  Cards left: Ama 11, Kofi 12, Esi 7
  Your hand:  2 4 7 9  ~~ sky 9 ~~  10 11 13
Your lead. Play any set or run in reach.
You play 2.
Ama plays 7.
Kofi plays 9.
^^ THUMP! Kofi strikes the sky, and it rises to 10.
Kofi plays 2 2.
Esi passes.
You can't beat that, and pass.
Ama passes.
-- Kofi wins the round.
Kofi plays 8-10.
^^ THUMP! Kofi strikes the sky, and it rises to 11.
Kofi plays 6.
Esi plays 11.
^^ THUMP! Esi strikes the sky, and it rises to 12.
Esi plays 12 12 12 12.
^^ THUMP! Esi strikes the sky, and it rises to 13.
Esi plays 13.
^^ THUMP! Esi strikes the sky, and it flees beyond every card.
Esi plays 10 and goes out!

         Deal  Match  Cards left
  You      -6    +23  4 7 9 10 11 13
  Ama     -10     +9  1 2 3 3 3 3 9 10 11 11
  Kofi     -5    -29  4 5 6 13 13
  Esi     +21     -3  out

You win the match! To play these cards again, use --deals 3 --seed 105 --rivals matched.
