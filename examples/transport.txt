Upper Valley Regional Transport Committee, 8 January 2027

Quorum: 5
Motions need a majority of votes cast.
Budget motions need two thirds of those present.

Present: Ana Ruiz (chair), Ben Okafor, Mei Chen, Dara O'Neill, Sam Patel and Ida Berg.
Absent: Tom Lee, Eva Novak.

1. Night buses

The officers reported on the autumn trial. Lee arrived at 7:10.
Okafor moved a budget motion that we spend £40,000 on a night bus from Millford to the hospital. Berg seconded.
Chen moved to amend by replacing "£40,000" with "£55,000 from reserves".
Patel moved to amend the amendment by replacing "reserves" with "parking income".
Vote: 5 for, 2 against.
The amendment, as amended, carried 4-3.
O'Neill moved to amend by adding "on Fridays only". The amendment was lost 2-5.
The motion carried: 5 for, 1 against, 1 abstention.

2. Station shelters

Berg and Patel left at 8:30.
Lee moved that the shelters be repainted by May. Carried 5-1.
