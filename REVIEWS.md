# Reviews

## 2027-01-09, at d279545

**No bug found.** The first five cases under "For the owner to decide" matter most.

### What was tried

- About 150,000 random estates went through the built command. They had several boats, chains, rings, pools and minimums. A separate checker, written from NOTES.md, worked out the ordinary dividends, `passed_over`, the circles and the canceled agreements, and checked rules 7, 9 and 10. Some estates were also shuffled, given an agreement twice, or had their "To pay" list read back. No rule was broken. Shuffling moved more than odd cents only as in case 1 below.
- The amounts in the ticket's cases 1 to 7, and its refusals of no `pool` and of 0.001.
- Odd and huge amounts, odd dates, repeated fields, other encodings, input that's cut short or doubled, the program's own output as input, control characters in names, and 29 pairs of similar names. Also a link, a pipe, a folder, a full disk, and README.md's library example from a new project.
- Large estates: 2,000 claims against each of 300 boats, 100,000 dates, 20,000 agreements to or from one creditor, and 300 claims behind 1,000 creditors. Each took under a second.

### For the owner to decide

Each of these was run, and follows the ticket or NOTES.md as written. Unless a case says otherwise, the claims are against one boat, and rank in the order given. Where there's a pool, that boat sold for nothing.

1. **With a minimum, an odd cent can decide between identical claims.** 300 guests claim 500 each from a `pro_rata` pool, with a minimum of 25. The odd cents go to those listed first, and lift only them to the minimum. Should equal claims be passed over together, say by judging the dividend before it's rounded?

   | Pool | What the guests get |
   |-|-|
   | 7,497.00 | 24.99 each |
   | 7,497.01 | 500.00 for the first listed, and 23.40 or 23.41 for the other 299 |
   | 7,498.50 | 49.99 for the first 150, and nothing for the other 150 |
   | 7,500.00 | 25.00 each |

2. **Tiny dividends are still sent, with no notice** (NOTES.md, question 1). A `by_rank` pool of 1,000 with a minimum of 25 pays a bank's 991, and then 0.03 to each of 300 equal guests who claim 100. `passed_over` is empty. The ticket gives them 0.00, and rule 12 forbids returning the 9.00. In question 1's own example, the report says "Passed over as less than 25.00: guest." and then lists 10.00 to pay it.
3. **Under `by_rank`, a minimum can hand a whole higher class's money to a lower one.** 100 crew claim 20 each, ahead of a bank's 5,000, with a minimum of 25. A pool of 2,024.99 pays all the crew in full. One of 2,025.00 pays them nothing, and the bank gets it all. The ticket's case 2 asks for this on a small scale.
4. **A creditor who stepped behind can pay for a lower rank's gain** (question 2). A `by_rank` pool of 1,000 has a bank's 500, a guest's 20 and a yard's 1,000, and the bank steps behind the guest. They get 500, 20 and 480 with no minimum, and 480, 20 and 500 with one of 25. No circle is reported.
5. **A name that looks the same can escape an agreement, with no warning.** A boat of 100 has claims of 50 by "O'Neil Marine", 50 by "O’Neil Marine" (a curly apostrophe) and 100 by a fund that the first steps behind. The fund gets 50 and not 100. The same happens with a zero-width space, where "To pay" shows what looks like one name twice, and with "Işık" and "IŞIK".
6. **With no pool, the owner can get a surplus while a creditor is short.** A and B sell for 100 each. A bank claims 100 against both, and a yard 100 against A. The yard gets 50, and the owner 50. If the bank steps behind the yard, the bank is the one left with 50, and the owner still gets 50.
7. **A creditor that's owed nothing can close a ring.** A boat of 100 has a bank's 100, a fund's 100 and a dock's 0. The bank steps behind the fund, the fund behind the dock, and the dock behind the bank. All three agreements are canceled, and the bank keeps the 100.
8. **These limits in README.md are as it says:**
   - A pool takes the yard in the middle of a chain from 20,000 to nothing.
   - An agreement between two others changes who in a line pays first. With a boat of 100, a bank's 50, a yard's 50, a fund's 30 and a dock's 10, the dock's agreement takes the bank from 40 to 10.
   - Odd cents add up over boats. 300 guests who claim 500 each against 50 boats of 151.50 get 25.50 (the first 150) or 25.00, and not 25.25 each.
   - 2,000 claims behind 2,000 need much memory. Here it was 2.2 GB and 4 seconds, for a report of 150 MB.
