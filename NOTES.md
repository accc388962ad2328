# Notes

## Rules that must always hold

1. Costs, payouts and surplus equal each boat's price, to the cent.
2. No claim is paid more than it's owed, from all its boats and the pool together.
3. A creditor who signed no agreement gets exactly what it would get if there were no agreements, its dividends included.
4. In the ordinary shares, a boat pays nothing to a lower claim, or as surplus, while a higher claim on it is short.
5. An agreement moves money only from the creditor who stepped behind to the one it stepped behind, and only on a boat that it covers, or in the pool if it lists no boats.
6. Every circle of priorities is reported, on a boat or in the pool, with how it was settled.
7. Unless it's canceled in a ring, an agreement is carried out: the creditor who stepped behind keeps nothing on that boat, or in the pool, while the other is still short. The other's ordinary dividend counts as paid, and what it has itself handed over doesn't count as short.
8. The "To pay" list has each creditor once, with the sum of its payouts and dividends.
9. If the ranking and the agreements leave a straight order on a boat or in the pool, no claim there loses money while one that comes after it keeps any.
10. If a creditor that has stepped behind nobody steps behind one that has signed nothing else, only those two creditors' payouts and dividends change.
11. An estate is never settled if two claims' creditors aren't identical, but differ only in case, in whitespace at the ends or between words, or in how an accent was typed.
12. With a pool, nothing is returned to the owner while any claim or cost is unpaid.
13. The pool's costs, dividends and return equal the boats' surpluses, to the cent.
14. A minimum dividend changes no boat's ordinary shares or surplus, and no costs that a boat or the pool pays.
15. With no `minimum_dividend`, neither the report nor the JSON has any trace of one.
16. Listing the claims or boats in another order moves only odd cents, unless those take a dividend across the minimum, or decide whether a party to an agreement is in the pool. A claim that's short by a cent takes part in the pool's agreements like any other, since leaving it out would break rules 6 and 7.
17. Claims of the same rank in the pool, with the same shortfall, are passed over together or not at all.
18. Adding a claim for 0.00 changes nobody's payment.

## Other rules

- Costs above a boat's price are paid up to the price. The rest is reported as unpaid, and only a pool pays it.
- A claim has one class and one date, and the ranking rules are the same for the whole fleet. So it can't rank differently on different boats.
- Claims of the same date, in a class that ranks by date, share pro rata.
- Among equals, each boat offers all its money in proportion to the claims, and a claim on several boats counts in full against each. Every claim takes its offers at once. One that's offered more than it lacks takes the same fraction of each.
- What's left on each boat is offered again to the claims still short, in the same proportions as at first. But in these later offers, a boat offers no claim more than it still lacks, and shares the difference among the others in the same way. This repeats while a boat has money and a short claim.
- Equals share a handover by the same rule. Each giver's money on a boat takes the boat's place, and a claim counts for what it lacks when its turn begins.
- Equals that are both left short get the same rate from a boat, odd cents apart.
- A claim on several boats isn't steered away from a boat that others need (marshalling). So one boat can have a surplus while a lower claim on another goes short. Only a pool pays that claim from it.
- A creditor who stepped behind never makes up its loss from a surplus, with or without a pool.
- Odd cents go to the largest fractions. In a tie they go to the claim, or come from the boat, that's listed first.
- Each boat's offers, and each claim's handovers, are rounded to the cent by themselves, and afresh in each round. Ordinary shares on a lone boat, and ordinary dividends, are rounded only once.
- Each line deals its own odd cents, even if another has claims of the same ranks. A bank that hands 6,499.97 to equals of 1,000, 500 and 5,000 always gives them 999.99, 500.00 and 4,999.98.
- An agreement covers all the claims of both creditors, but acts only on boats where both have one, and in the pool if both have a short one. It never moves money between boats.
- A claim for 0.00 takes no part in any agreement, ring, line or circle, so the rules for those don't count it as a claim. It keeps its rank and its rows, and an agreement may still name its creditor.
- Agreements that form a ring on a boat, as when A steps behind B and B behind A, cancel each other there, and the report says so. A later agreement doesn't replace an earlier one.
- If A steps behind B, and B gives its share to C, A needn't refill B. It answers only for what the ordinary ranking left B short.
- A chain of agreements is worked from the back: a creditor hands over after everyone who stands behind it has, and passes on what it got from them.
- Creditors that step behind the same creditor, on any boats, are in the same line. Lines with a member in common are one.
- If a creditor has stepped behind a member of another line, its own line hands over completely before that one starts. Lines that would wait for each other, directly or through others, are one.
- An agreement counts toward the lines only where it acts: on a boat that it covers, where both parties have a claim, and where it isn't canceled in a ring.
- A line has a place for each of its claims on each boat where that claim stepped behind. They line up by rank, but none takes its place until all those in the same line that it stepped behind on that boat have theirs.
- So a chain sends a claim back only on its own boat. If A stepped behind B on one boat, B may pay C there while A keeps money on another.
- Money is handed over from the back of the line, and to the highest ranking claim first. Equals share pro rata, and hand over on all boats at once unless a chain has sent one back.
- A transfer is reported for each pair of claims that money moved between on a boat, and not for each pair of creditors.
- The transfers of lines that don't wait for each other may be mixed in the list. With no chain, it runs from the lowest ranking giver, and to the highest ranking claim first. Ties are listed a line at a time.
- If two agreements make the same promise on a boat, it counts once, under the one that's listed first.
- A circle is reported even if no money had to move. Passing only some of a group of equal claims counts as a circle.
- Ids, and the names of boats and classes, are compared exactly.
- Creditors' names are compared by Unicode's usual rules for case and whitespace. So "Großwerft" clashes with "GROSSWERFT" and "Grosswerft". But the Turkish "Işık" and "IŞIK" are two creditors, and so are names that differ by an invisible character that isn't whitespace.
- For a creditor spelled two ways, the message names the first listed claim that clashes with an earlier one, and the first one that it clashes with. It's looked for after every other mistake.
- The whole estate is refused for an unknown field, class, boat or party, a `pool` other than `by_rank` or `pro_rata` (even `null`), a `minimum_dividend` that isn't an amount (even `null`) or has no `pool` (even 0), a blank or repeated name or id, a claim that names a boat twice or lacks a date that it needs, an empty list of boats in a claim or an agreement, a creditor who steps behind itself or is spelled two ways (rule 11), or prices that add up to more than 92,233,720,368,547,758.07.

### With a pool

- The boats' surpluses pay the costs that the prices didn't cover, in proportion if there's too little. Then they pay an ordinary dividend on each claim that its ordinary shares left short, whichever boats it's against. The rest is returned to the owner.
- A short claim counts once, for its shortfall. It has its usual rank under `by_rank`, and rank 1 under `pro_rata`. Odd cents go to the largest fractions, and in a tie to the boat or claim that's listed first.
- Agreements are carried out on the boats first, where a claim is handed no more than it's short after its ordinary dividend. Then they're carried out in the pool, as on a single boat that has only the short claims, where a claim is handed no more than it's still short.
- An agreement with no list of boats covers the pool, even if its parties share no boat. One that lists boats never does, but in the pool's circles its parties still count as having signed.
- The pool has its own lines, rings and circles, which change nothing on the boats. An agreement is idle only if it moved money neither on a boat nor in the pool.
- The pool's costs list only the boats whose price left some unpaid, in the estate's order. `unpaid` is what the price left, before the pool paid any.
- The pool's transfers and circles have a boat's fields, apart from `boat`.

### With a minimum dividend

- A short claim is passed over if its exact dividend with no minimum, before any rounding, would be less than the minimum, even if that's nothing or its whole shortfall. So 24.995 is under 25. Each claim is judged by itself, and only once.
- The pool is then divided again among the other short claims. The passed-over claims get nothing, unless all the others are paid in full. Then they share the rest by the usual rules, even in amounts under the minimum (rule 12).
- A passed-over claim is still short, keeps its rank and its row, and can be handed money on a boat or in the pool. Whatever an agreement leaves a claim is paid, however little.
- `passed_over` lists the passed-over claims whose ordinary dividend is less than it would be with no minimum. So one that gets some of the rest is listed, unless it gets as much as it would have. This compares the rounded dividends, so of two identical claims that would have had 0.01 and nothing, only the first is listed.
- In the pool's circles, a claim that's listed in `passed_over`, and that an agreement lets ahead, also comes after each lower claim that has an ordinary dividend and hasn't stepped behind it. That link has the reason `passed_over`. It makes a circle only if the agreements lead round to it. So a minimum that lists nobody adds no circle.
- Two passed-over claims are both behind the lower ranks, so an agreement between them makes no circle with those. But one that gets some of the rest, and then loses money under an agreement, keeps its usual place (rule 9).
- The circles that the usual ranks make are all still reported. If one has a member in common with a circle through a passed-over claim, they're reported as one.
