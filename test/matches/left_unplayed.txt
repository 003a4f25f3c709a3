PESTLE AND SKY

Long ago the sky hung low. A woman pounding fufu kept bumping it with her
pestle, and each time it moved a little further off, until it was far away.

Empty your hand before Ama, Kofi and Esi do. Type help for the rules.

Scores: Kofi +26, Ama -6, Esi -9, You -11.

===== Deal 1 of 3 =====
The sky hangs at 7. You lead.

  Cards left: Ama 13, Kofi 13, Esi 13
  Your hand:  1 2 2 3 4 4 5 6 7  ~~ sky 7 ~~  8 11 12 12
Your lead. Play any set or run in reach.
You put down the pestle. Scores: Kofi +26, Ama -6, Esi -9, You -11.
To carry these scores over, use --scores -11,-6,26,-9.
To play these cards again, use --deals 3 --seed 3 --scores -11,-6,26,-9.
