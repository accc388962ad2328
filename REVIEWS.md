# Reviews

## 2027-01-09, a second review, at 2b55535

**One bug found.** This review looked where the one below didn't.

### Bug: the order in which equal claims are listed can move thousands

```json
{
  "classes": [{"name": "liens"}],
  "boats": [{"name": "A", "price": 100000}, {"name": "B", "price": 200000}, {"name": "C", "price": 400000}],
  "claims": [
    {"id": "bank", "creditor": "Bank", "class": "liens", "amount": 100000, "boats": ["A", "B"]},
    {"id": "yard", "creditor": "Yard", "class": "liens", "amount": 100000, "boats": ["A"]},
    {"id": "fuel", "creditor": "Fuel", "class": "liens", "amount": 100000, "boats": ["A"]},
    {"id": "dock", "creditor": "Dock", "class": "liens", "amount": 100000, "boats": ["B", "C"]},
    {"id": "fund", "creditor": "Fund", "class": "liens", "amount": 100000, "boats": ["B", "C"]}
  ]
}
```

**What the program did.** It pays Bank, Dock and Fund in full in any order, and gives no warning.

| Bank's claim is listed | Yard and Fuel each get | The surpluses add up to |
|-|-|-|
| first, as above | 33,333.33 | 333,333.34 |
| last | 40,909.09 | 318,181.82 |

**The right answer** is the same in every order, to within odd cents. The claims rank equally, and the only money that NOTES.md lets their order decide is a tied odd cent. Here it decides whether 15,151.52 goes to two unpaid creditors or to the owner. By NOTES.md's rule for claims on several boats, worked in exact fractions, Yard and Fuel get 40,909.09 each. The program gives them that in 36 of the 120 orders. README.md's Limits say that an odd cent can pay a claim in full, but only as cents that add up over many claims or boats.

The same estate shows it in other ways, with Bank listed first and then last:

- **Between creditors.** A lower claim of 100,000 against B gets 83,333.34 or 68,181.82.
- **With a `pro_rata` pool,** and a lower claim of 1,000,000 against A, Yard gets 52,941.18 or 57,723.58.
- **In handovers.** If a higher claim of 700,000 against all three boats steps behind all five, it keeps 333,333.34 or 318,181.82.

It's rare. Of 200,000 small random estates in round amounts, 18 changed a claim's payment by more than 1.00 when their claims were reversed.

### What was tried

- 100,000 random estates against a separate model in exact fractions, written from NOTES.md, which has the lines and the handovers too. Each payout and dividend was within 0.03 in all but 12. Those 12 still differed with no agreements and no pool, and led to the bug and to case 1 below.
- 60,000 estates were changed in one way and compared: a claim split in two, a separate fleet added, one more agreement, and amounts up to the largest. Some had boats named "pool", "fleet" or "Costs". None panicked, and only the added agreement gave a surprise (case 3).
- Every Unicode 14 character in a creditor's name, and 16,669 pairs that differ in case or in how an accent was typed. Only the Turkish "ı" that NOTES.md names got through. Also line separators and direction marks in names, amounts with huge exponents or 400 digits, values of the wrong type, and deep nesting.
- From a new project, writing an `Estate` and a `Settlement` as JSON and reading them back.
- Large estates: 3,000 claims on 200 boats that fetch almost exactly what's owed, 50,000 overlapping claims, a bank behind each of 5,000 guests and the reverse, and 2,000 agreements that each list 500 boats. The last was the slowest, at 3 seconds and 0.9 GB.

### For the owner to decide

Each of these was run, and follows NOTES.md as written.

1. **A boat that fetches a little more can pay its creditor much less.** Three equals claim 100,000 each: a bank against A and B, a yard against A, and a dock against B and C. B sells for 100,000, and C for 900,000. If A sells for 99,999, the yard gets 65,453.77. If A sells for 100,001, it gets 50,000.75, and the owner has the difference. Should equals share in a way that has no such jump?
2. **A creditor who stepped behind on every boat can keep money while the other is short.** A and B sell for 100 each, and a bank's 200 against both takes it all. It steps behind a fund that has 100 against both, and a lower 100 against B. The fund gets 150 and the bank keeps 50 on A, though A could have paid the fund's first claim and B its second.
3. **An agreement can cost the creditor that it lets ahead.** A sells for 2,000, and B for 1,000. A bank's 10,000 and a fund's 1,000 rank equally against both. Then come the fund's 8,000 against B, a yard's 7,000 against B, and the yard's 10,000 against both. The bank steps behind the yard, and the yard behind the fund, which gets 1,909.09. If the bank also steps behind the fund, the fund gets 1,666.67.

## 2027-01-09, at d279545

**No bug found.** The first five cases under "For the owner to decide" matter most.

### What was tried

- About 150,000 random estates went through the built command. They had several boats, chains, rings, pools and minimums. A separate checker, written from NOTES.md, worked out the ordinary dividends, `passed_over`, the circles and the canceled agreements, and checked rules 7, 9 and 10. Some estates were also shuffled, given an agreement twice, or had their "To pay" list read back. No rule was broken. Shuffling moved more than odd cents only as in case 1 below.
- The amounts in the ticket's cases 1 to 7, and its refusals of no `pool` and of 0.001.
- Odd and huge amounts, odd dates, repeated fields, other encodings, input that's cut short or doubled, the program's own output as input, control characters in names, and 29 pairs of similar names. Also a link, a pipe, a folder, a full disk, and README.md's library example from a new project.
- Large estates: 2,000 claims against each of 300 boats, 100,000 dates, 20,000 agreements to or from one creditor, and 300 claims behind 1,000 creditors. Each took under a second.

### For the owner to decide

Each of these was run, and follows the ticket or NOTES.md as written. Unless a case says otherwise, the claims are against one boat, and rank in the order given. Where there's a pool, that boat sold for nothing.

1. **With a minimum, an odd cent can decide between identical claims.** 300 guests claim 500 each from a `pro_rata` pool, with a minimum of 25. The odd cents go to those listed first, and lift only them to the minimum. Should equal claims be passed over together, say by judging the dividend before it's rounded?

   | Pool | What the guests get |
   |-|-|
   | 7,497.00 | 24.99 each |
   | 7,497.01 | 500.00 for the first listed, and 23.40 or 23.41 for the other 299 |
   | 7,498.50 | 49.99 for the first 150, and nothing for the other 150 |
   | 7,500.00 | 25.00 each |

2. **Tiny dividends are still sent, with no notice** (NOTES.md, question 1). A `by_rank` pool of 1,000 with a minimum of 25 pays a bank's 991, and then 0.03 to each of 300 equal guests who claim 100. `passed_over` is empty. The ticket gives them 0.00, and rule 12 forbids returning the 9.00. In question 1's own example, the report says "Passed over as less than 25.00: guest." and then lists 10.00 to pay it.
3. **Under `by_rank`, a minimum can hand a whole higher class's money to a lower one.** 100 crew claim 20 each, ahead of a bank's 5,000, with a minimum of 25. A pool of 2,024.99 pays all the crew in full. One of 2,025.00 pays them nothing, and the bank gets it all. The ticket's case 2 asks for this on a small scale.
4. **A creditor who stepped behind can pay for a lower rank's gain** (question 2). A `by_rank` pool of 1,000 has a bank's 500, a guest's 20 and a yard's 1,000, and the bank steps behind the guest. They get 500, 20 and 480 with no minimum, and 480, 20 and 500 with one of 25. No circle is reported.
5. **A name that looks the same can escape an agreement, with no warning.** A boat of 100 has claims of 50 by "O'Neil Marine", 50 by "O’Neil Marine" (a curly apostrophe) and 100 by a fund that the first steps behind. The fund gets 50 and not 100. The same happens with a zero-width space, where "To pay" shows what looks like one name twice, and with "Işık" and "IŞIK".
6. **With no pool, the owner can get a surplus while a creditor is short.** A and B sell for 100 each. A bank claims 100 against both, and a yard 100 against A. The yard gets 50, and the owner 50. If the bank steps behind the yard, the bank is the one left with 50, and the owner still gets 50.
7. **A creditor that's owed nothing can close a ring.** A boat of 100 has a bank's 100, a fund's 100 and a dock's 0. The bank steps behind the fund, the fund behind the dock, and the dock behind the bank. All three agreements are canceled, and the bank keeps the 100.
8. **These limits in README.md are as it says:**
   - A pool takes the yard in the middle of a chain from 20,000 to nothing.
   - An agreement between two others changes who in a line pays first. With a boat of 100, a bank's 50, a yard's 50, a fund's 30 and a dock's 10, the dock's agreement takes the bank from 40 to 10.
   - Odd cents add up over boats. 300 guests who claim 500 each against 50 boats of 151.50 get 25.50 (the first 150) or 25.00, and not 25.25 each.
   - 2,000 claims behind 2,000 need much memory. Here it was 2.2 GB and 4 seconds, for a report of 150 MB.
