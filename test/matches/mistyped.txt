PESTLE AND SKY

Long ago the sky hung low. A woman pounding fufu kept bumping it with her
pestle, and each time it moved a little further off, until it was far away.

Empty your hand before Ama, Kofi and Esi do. Type help for the rules.

===== Deal 1 of 1 =====
The sky hangs at 7. You lead.

  Cards left: Ama 13, Kofi 13, Esi 13
  Your hand:  1 2 2 3 4 4 5 6 7  ~~ sky 7 ~~  8 11 12 12
Your lead. Play any set or run in reach.
That would overshoot the sky, which is at 7.
Your lead. Play any set or run in reach.
You don't hold those cards.
Your lead. Play any set or run in reach.
You have the lead and a card in reach, so you can't pass.
Your lead. Play any set or run in reach.
That's not a set (1 to 4 of a number) or a run (3 or more in a row).
Your lead. Play any set or run in reach.
Type cards, as in 5, 5 5 or 3-6, or type pass or help.
Your lead. Play any set or run in reach.
The cards go from 1 to 13.
Your lead. Play any set or run in reach.
Type cards, as in 5, 5 5 or 3-6, or type pass or help.
Your lead. Play any set or run in reach.
Type cards, as in 5, 5 5 or 3-6, or type pass or help.
Your lead. Play any set or run in reach.
You put down the pestle. Scores: You 0, Ama 0, Kofi 0, Esi 0.
To play these cards again, use --deals 1 --seed 3.
