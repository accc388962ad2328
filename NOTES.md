# Notes

## Rules that must always hold

1. Costs, payouts and surplus equal each boat's price, to the cent.
2. No claim is paid more than it's owed, from all its boats and the pool together.
3. A creditor who signed no agreement gets exactly what it would get if there were no agreements, its dividends included.
4. In the ordinary shares, a boat pays nothing to a lower claim, or as surplus, while a higher claim on it is short.
5. An agreement moves money only from the creditor who stepped behind to the one it stepped behind, and only on a boat that it covers, or in the pool if it lists no boats.
6. Every circle of priorities is reported, on a boat or in the pool, with how it was settled.
7. Unless it's canceled in a ring, an agreement is carried out: the creditor who stepped behind keeps nothing on that boat, or in the pool, while the other is still short. The other's ordinary dividend counts as paid, and what it has itself handed over doesn't count as short.
8. The "To pay" list has each creditor once, with the sum of its payouts and dividends.
9. If the ranking and the agreements leave a straight order on a boat or in the pool, no claim there loses money while one that comes after it keeps any.
10. If a creditor that has stepped behind nobody steps behind one that has signed nothing else, only those two creditors' payouts and dividends change.
11. An estate is never settled if two claims' creditors aren't identical, but differ only in case, in whitespace at the ends or between words, or in how an accent was typed.
12. With a pool, nothing is returned to the owner while any claim or cost is unpaid.
13. The pool's costs, dividends and return equal the boats' surpluses, to the cent.
14. A minimum dividend changes no boat's ordinary shares or surplus, and no costs that a boat or the pool pays.
15. Claims of the same rank in the pool, with the same shortfall, are passed over together or not at all.
16. Listing the claims or boats in another order moves only odd cents, unless those take a dividend across the minimum, or decide whether a party to an agreement is in the pool. A claim that's short by a cent takes part in the pool's agreements like any other, since leaving it out would break rules 6 and 7.
17. Adding a claim for 0.00 changes nobody's payment.

## Other rules

These are the rules that neither SPEC.md nor README.md gives.

### Ordinary shares

- Costs above a boat's price are paid up to the price. The rest is reported as unpaid, and only a pool pays it.
- The ranking is the same for the whole fleet, so a claim can't rank differently on different boats. Claims of the same date, in a class that ranks by date, are equals.
- Equals share in rounds. First each boat offers all its money in proportion to the claims, and a claim on several boats counts in full against each. Every claim takes its offers at once, and one that's offered more than it lacks takes the same fraction of each. What's left on each boat is offered again to the claims still short, in the same proportions as at first. But in these later offers, a boat offers no claim more than it still lacks, and shares the difference among the others in the same way. This repeats while a boat has money and a short claim. So equals that are both left short get the same rate from a boat, odd cents apart.
- A claim on several boats isn't steered away from a boat that others need (marshalling). So one boat can have a surplus while a lower claim on another goes short. Only a pool pays that claim from it.
- Odd cents go to the largest fractions, on the boats and in the pool. In a tie they go to, or come from, the claim or boat that's listed first. They're dealt afresh in each round of offers, but only once for the ordinary dividends. Each line deals its own, even if another has claims of the same ranks. So a bank that hands 6,499.97 to equals of 1,000, 500 and 5,000 always gives them 999.99, 500.00 and 4,999.98.

### Agreements

- An agreement covers all the claims of both creditors, but acts only on boats where both have one, and in the pool if both have a short one. A claim for 0.00 doesn't count, here or in the rules below, though an agreement may name its creditor. If two agreements make the same promise on a boat, it counts once, under the one that's listed first.
- An agreement never moves money between boats, and a creditor who stepped behind never makes up its loss from a surplus, with or without a pool.
- Agreements that form a ring on a boat, as when A steps behind B and B behind A, cancel each other there, and the report says so. A later agreement doesn't replace an earlier one.
- A chain of agreements is worked from the back: a creditor hands over after everyone who stands behind it has, and passes on what it got from them. If A steps behind B, and B gives its share to C, A needn't refill B. It answers only for what the ordinary ranking left B short.
- Creditors that step behind the same creditor, on any boats, are in the same line, and lines with a member in common are one. If a creditor has stepped behind a member of another line, its own line hands over completely before that one starts. Lines that would wait for each other, directly or through others, are one too. An agreement counts toward all this only where it acts and isn't canceled in a ring.
- A line has a place for each of its claims on each boat where that claim stepped behind. They line up by rank, but none takes its place until all those in the same line that it stepped behind on that boat have theirs. So a chain sends a claim back only on its own boat: if A stepped behind B on one boat, B may pay C there while A keeps money on another.
- Money is handed over from the back of the line, and to the highest ranking claim first. Equals hand over on all boats at once, unless a chain has sent one back, and they share a handover in rounds, as they do a boat. Each giver's money on a boat takes the boat's place, and a claim counts for what it lacks when its turn begins.
- A transfer is reported for each pair of claims that money moved between on a boat, and not for each pair of creditors. The transfers of lines that don't wait for each other may be mixed in the list. With no chain, it runs from the lowest ranking giver, and to the highest ranking claim first. Ties are listed a line at a time. If the first round offers one of several equals more than it lacks, the transfers to those that it pays in full come first.
- A circle is reported even if no money had to move. The circles on a boat, or in the pool, are listed from the first to be paid to the last, by the usual ranks and the agreements. Passing only some of a group of equal claims counts as a circle.

### Mistakes in the estate

- The whole estate is refused for an unknown field, class, boat or party, a `pool` other than `by_rank` or `pro_rata` (even `null`), a `minimum_dividend` that isn't an amount (even `null`) or has no `pool` (even 0), a blank or repeated name or id, a claim that names a boat twice or lacks a date that it needs, an empty list of boats in a claim or an agreement, a creditor who steps behind itself or is spelled two ways (rule 11), or prices that add up to more than 92,233,720,368,547,758.07.
- Ids, and the names of boats and classes, are compared exactly. Creditors' names are compared by Unicode's usual rules for case and whitespace, so "Großwerft" clashes with "GROSSWERFT" and "Grosswerft". But the Turkish "Işık" and "IŞIK" are two creditors, and so are names that differ by an invisible character that isn't whitespace. A clash is looked for after every other mistake. Its message names the first listed claim that clashes with an earlier one, and the first one that it clashes with.

### With a pool

- If the pool is too small for the unpaid costs, they share it in proportion. They're listed in the estate's order, and `unpaid` is what the price left, before the pool paid any.
- A short claim counts once, however many boats it's against. In the pool, it's handed no more than it still lacks after the handovers on the boats.
- An agreement with no list of boats covers the pool, even if its parties share no boat. One that lists boats never does, but in the pool's circles its parties still count as having signed.
- The pool has its own lines, rings and circles, which change nothing on the boats. An agreement is idle only if it moved money neither on a boat nor in the pool.

### With a minimum dividend

- Each claim is judged against the minimum by itself, and only once. It's passed over even if its dividend would have been nothing, and 24.995 is under 25.
- `passed_over` compares the rounded dividends. So a claim that gets some of the rest is listed, unless it gets as much as it would have. Of two identical claims that would have had 0.01 and nothing, only the first is listed.
- In the pool's circles, a claim that's listed in `passed_over`, and that an agreement lets ahead, also comes after each lower claim that has an ordinary dividend and hasn't stepped behind it. That makes a circle only if the agreements lead round to it, so a minimum that lists nobody adds none. Two passed-over claims are both behind the lower ranks, so an agreement between them makes no circle with those. But one that gets some of the rest, and then loses money under an agreement, keeps its usual place (rule 9).
- If a circle that the usual ranks make has a member in common with one through a passed-over claim, they're reported as one.
