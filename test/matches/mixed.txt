PESTLE AND SKY

Long ago the sky hung low. A woman pounding fufu kept bumping it with her
pestle, and each time it moved a little further off, until it was far away.

Empty your hand before Ama, Kofi and Esi do. Type help for the rules.

===== Deal 1 of 2 =====
Ama is sharp, Kofi is gentle and Esi is steady.
The sky hangs at 7. You lead.

  Cards left: Ama 13, Kofi 13, Esi 13
  Your hand:  2 3 4 5 7  ~~ sky 7 ~~  9 9 10 10 12 13 13 13
Your lead. Play any set or run in reach.
You play 7.
^^ THUMP! You strike the sky, and it rises to 8.

  Cards left: Ama 13, Kofi 13, Esi 13
  Your hand:  2 3 4 5  ~~ sky 8 ~~  9 9 10 10 12 13 13 13
Your lead. Play any set or run in reach.
You play 2-5.
Ama plays 5-8.
^^ THUMP! Ama strikes the sky, and it rises to 9.
Ama plays 1-3.
Kofi plays 6-8.
Esi plays 7-9.
^^ THUMP! Esi strikes the sky, and it rises to 10.
Esi plays 2.

  Cards left: Ama 6, Kofi 10, Esi 9
  Your hand:  9 9 10 10  ~~ sky 10 ~~  12 13 13 13
Beat Esi's 2 with 9 or 10, or pass.
You play 10.
^^ THUMP! You strike the sky, and it rises to 11.

  Cards left: Ama 6, Kofi 10, Esi 9
  Your hand:  9 9 10  ~~ sky 11 ~~  12 13 13 13
Your lead. Play any set or run in reach.
You play 9 9.
Ama passes.
Kofi passes.
Esi plays 11 11.
^^ THUMP! Esi strikes the sky, and it rises to 12.
Esi plays 4 4.
You can't beat that, and pass.
Ama passes.
Kofi passes.
-- Esi wins the round.
Esi plays 5.

  Cards left: Ama 6, Kofi 10, Esi 4
  Your hand:  10 12  ~~ sky 12 ~~  13 13 13
Beat Esi's 5 with 10 or 12, or pass.
You play 12.
^^ THUMP! You strike the sky, and it rises to 13.

  Cards left: Ama 6, Kofi 10, Esi 4
  Your hand:  10 13 13 13  ~~ sky 13 ~~
Your lead. Play any set or run in reach.
You play 13 13 13.
^^ THUMP! You strike the sky, and it flees beyond every card.

  Cards left: Ama 6, Kofi 10, Esi 4
  Your hand:  10  ~~ sky far away ~~
Your lead. Play any set or run in reach.
You play 10 and go out!

         Deal  Match  Cards left
  You     +20    +20  out
  Ama      -6     -6  6 8 9 11 12 13
  Kofi    -10    -10  1 1 1 2 3 3 4 5 6 11
  Esi      -4     -4  10 10 12 12

===== Deal 2 of 2 =====
Ama is sharp, Kofi is gentle and Esi is steady.
The sky hangs at 7. Ama leads.
Ama plays 1 1.
Kofi plays 3 3.
Esi passes.

  Cards left: Ama 11, Kofi 11, Esi 13
  Your hand:  1 2 2 5 6 6  ~~ sky 7 ~~  9 10 10 11 11 13 13
Beat Kofi's 3 3 with 6 6, or pass.
You put down the pestle. Scores: You +20, Esi -4, Ama -6, Kofi -10.
To carry these scores over, use --scores 20,-6,-10,-4.
To play these cards again, use --deals 2 --seed 12 --rivals sharp,gentle,steady.
