# Notes

## Open questions about the spec

1. **Should a claim on several boats be steered away from a boat that others need (marshalling)?** It isn't. It draws on its boats in proportion to what each can offer it. So one boat can have a surplus while a lower claim on another boat goes short.
2. **May a creditor who stepped behind make up its loss from another boat's surplus?** It may not, since the spec redistributes only the parties' own money. In examples/fleet.json the bank is left 70,000.00 short, while Breeze, which it has a mortgage on, has a surplus of 20,000.00.
3. **May an estate with no chain of agreements be paid an odd cent differently than under the single line for the fleet?** It may, since rule 10 can't hold otherwise. If two lines had claims of the same ranks, one could have the other's odd cents dealt again. A bank that hands 6,499.97 to equals of 1,000, 500 and 5,000 now always gives them 999.99, 500.00 and 4,999.98. An agreement between two others used to make that 1,000.00, 500.00 and 4,999.97.
4. **Are Unicode's usual rules for case and whitespace the right ones for creditors' names?** They're taken to be. So "Großwerft" clashes with "GROSSWERFT", and with "Grosswerft" too. But the Turkish "Işık" and "IŞIK" are two creditors, and so are names that differ by an invisible character that isn't whitespace, such as a zero-width space. An agreement still silently misses one of such a pair.

## Rules that must always hold

1. Costs, payouts and surplus equal each boat's price, to the cent.
2. No claim is paid more than it's owed, however many boats it's against.
3. A creditor who signed no agreement gets exactly what it would get if there were no agreements.
4. In the ordinary shares, a boat pays nothing to a lower claim, or as surplus, while a higher claim on it is short.
5. An agreement moves money only from the creditor who stepped behind to the one it stepped behind, and only on a boat that it covers.
6. Every circle of priorities is reported, with how it was settled.
7. Unless it's canceled in a ring, an agreement is carried out: the creditor who stepped behind keeps nothing on that boat while the other is still short. What the other has itself handed over doesn't count as short.
8. The "To pay" list has each creditor once, with the sum of its payouts.
9. If the ranking and the agreements leave a straight order on a boat, no claim there loses money while one that comes after it keeps any.
10. If a creditor that has stepped behind nobody steps behind one that has signed nothing else, only those two creditors' payouts change.
11. An estate is never settled if two claims' creditors aren't identical, but differ only in case, in whitespace at the ends or between words, or in how an accent was typed.

## Other rules

- Costs above a boat's price are paid up to the price. The rest is reported as unpaid, and no other boat pays it.
- A claim has one class and one date, and the ranking rules are the same for the whole fleet. So it can't rank differently on different boats.
- Claims of the same date, in a class that ranks by date, share pro rata.
- Among equals, a claim on several boats counts in full against each. If that offers it more than it's owed, it takes the same fraction of each offer, and the rest is offered again to the others.
- Odd cents go to the largest fractions. In a tie they go to the claim, or come from the boat, that's listed first.
- Each boat's offers, and each claim's handovers, are rounded to the cent by themselves.
- An agreement covers all the claims of both creditors, but acts only on boats where both have one. Money never changes boats.
- Agreements that form a ring on a boat, as when A steps behind B and B behind A, cancel each other there, and the report says so. A later agreement doesn't replace an earlier one.
- If A steps behind B, and B gives its share to C, A needn't refill B. It answers only for what the ordinary ranking left B short.
- A chain of agreements is worked from the back: a creditor hands over after everyone who stands behind it has, and passes on what it got from them.
- Creditors that step behind the same creditor, on any boats, are in the same line. Lines with a member in common are one.
- If a creditor has stepped behind a member of another line, its own line hands over completely before that one starts. Lines that would wait for each other, directly or through others, are one.
- An agreement counts toward the lines only where it acts: on a boat that it covers, where both parties have a claim, and where it isn't canceled in a ring.
- A line has a place for each of its claims on each boat where that claim stepped behind. They line up by rank, but none takes its place until all those in the same line that it stepped behind on that boat have theirs.
- So a chain sends a claim back only on its own boat. If A stepped behind B on one boat, B may pay C there while A keeps money on another.
- Money is handed over from the back of the line, and to the highest ranking claim first. Equals share pro rata, and hand over on all boats at once unless a chain has sent one back.
- A transfer is reported for each pair of claims that money moved between on a boat, and not for each pair of creditors.
- The transfers of lines that don't wait for each other may be mixed in the list. With no chain, it runs from the lowest ranking giver, and to the highest ranking claim first. Ties are listed a line at a time.
- If two agreements make the same promise on a boat, it counts once, under the one that's listed first.
- A circle is reported even if no money had to move. Passing only some of a group of equal claims counts as a circle.
- Ids, and the names of boats and classes, are compared exactly.
- For a creditor spelled two ways, the message names the first listed claim that clashes with an earlier one, and the first one that it clashes with. It's looked for after every other mistake.
- The whole estate is refused for an unknown field, class, boat or party, a blank or repeated name or id, a claim that names a boat twice or lacks a date that it needs, an empty list of boats in a claim or an agreement, a creditor who steps behind itself or is spelled two ways (rule 11), or prices that add up to more than 92,233,720,368,547,758.07.
