PESTLE AND SKY

Long ago the sky hung low. A woman pounding fufu kept bumping it with her
pestle, and each time it moved a little further off, until it was far away.

Empty your hand before Ama, Kofi and Esi do. Type help for the rules.

Scores: Ama +20, Esi 0, You -7, Kofi -13.

===== Deal 1 of 3 =====
Ama is gentle, Kofi is gentle and Esi is gentle.
The sky hangs at 7. You lead.

  Cards left: Ama 13, Kofi 13, Esi 13
  Your hand:  1 2 3 4 5 6 7 7 7  ~~ sky 7 ~~  8 10 11 12
Your lead. Play any set or run in reach.
You play 7 7.
^^ THUMP! You strike the sky, and it rises to 8.

  Cards left: Ama 13, Kofi 13, Esi 13
  Your hand:  1 2 3 4 5 6 7 8  ~~ sky 8 ~~  10 11 12
Your lead. Play any set or run in reach.
You play 1-8.
^^ THUMP! You strike the sky, and it rises to 9.
You have nothing in reach to lead.
Ama plays 1 1.
Kofi plays 3 3.
Esi plays 8 8.
You can't beat that, and pass.
Ama passes.
Kofi passes.
-- Esi wins the round.
Esi plays 2.
You can't beat that, and pass.
Ama plays 9.
^^ THUMP! Ama strikes the sky, and it rises to 10.
Ama plays 2.
Kofi plays 5.
Esi plays 7.

  Cards left: Ama 9, Kofi 10, Esi 9
  Your hand:  10  ~~ sky 10 ~~  11 12
Beat Esi's 7 with 10, or pass.
You play 10.
^^ THUMP! You strike the sky, and it rises to 11.

  Cards left: Ama 9, Kofi 10, Esi 9
  Your hand:  11  ~~ sky 11 ~~  12
Your lead. Play any set or run in reach.
You play 11.
^^ THUMP! You strike the sky, and it rises to 12.

  Cards left: Ama 9, Kofi 10, Esi 9
  Your hand:  12  ~~ sky 12 ~~
Your lead. Play any set or run in reach.
You play 12 and go out!

         Deal  Match  Cards left
  You     +28    +21  out
  Ama      -9    +11  4 4 5 5 6 6 11 12 13
  Kofi    -10    -23  1 6 8 9 9 9 11 12 13 13
  Esi      -9     -9  2 3 4 10 10 10 11 12 13

===== Deal 2 of 3 =====
Ama is steady, Kofi is steady and Esi is steady.
The sky hangs at 7. Ama leads.
Ama plays 1 1.
Kofi plays 2 2.
Esi plays 7 7.
^^ THUMP! Esi strikes the sky, and it rises to 8.
Esi plays 2.

  Cards left: Ama 11, Kofi 11, Esi 10
  Your hand:  1 1 3 4 6 7 8  ~~ sky 8 ~~  10 10 11 11 12 13
Beat Esi's 2 with 3, 4, 6, 7 or 8, or pass.
Scores: You +21, Ama +11, Esi -9, Kofi -23.
Beat Esi's 2 with 3, 4, 6, 7 or 8, or pass.
You put down the pestle. Scores: You +21, Ama +11, Esi -9, Kofi -23.
To carry these scores over, use --scores 21,11,-23,-9.
To play these cards again, use --deals 3 --seed 37 --rivals matched --scores -7,20,-13,0.
