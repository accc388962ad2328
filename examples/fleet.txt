Aurora, sold for 200,000.00
  Rank  Claim           Creditor        Ordinary       Paid
        Costs                                     10,000.00
     3  skipper         Ines Costa     30,000.00  30,000.00
     4  fleet-mortgage  Harbour Bank  120,000.00  50,000.00
     5  refit           Quay Yard      40,000.00  40,000.00
     6  bridge-loan     Tide Capital        0.00  70,000.00
        Surplus                                        0.00

  Under deed-1, fleet-mortgage hands 70,000.00 to bridge-loan.

  These priorities run in a circle:
    fleet-mortgage ranks ahead of refit.
    refit ranks ahead of bridge-loan.
    bridge-loan goes ahead of fleet-mortgage under deed-1.
  Each claim was given its ordinary share, and only the parties' money was moved:
    fleet-mortgage goes from 120,000.00 to 50,000.00 under deed-1.
    refit stays at 40,000.00, since its creditor signed no agreement.
    bridge-loan goes from 0.00 to 70,000.00 under deed-1.

Breeze, sold for 110,000.00
  Rank  Claim           Creditor       Ordinary       Paid
        Costs                                     5,000.00
     1  refloat         Deep Divers   10,000.00  10,000.00
     2  tow             Cape Tugs     15,000.00  15,000.00
     4  fleet-mortgage  Harbour Bank  60,000.00  60,000.00
        Surplus                                  20,000.00

Claims
  Claim           Creditor            Owed        Paid     Unpaid
  tow             Cape Tugs      15,000.00   15,000.00       0.00
  refloat         Deep Divers    10,000.00   10,000.00       0.00
  skipper         Ines Costa     30,000.00   30,000.00       0.00
  fleet-mortgage  Harbour Bank  180,000.00  110,000.00  70,000.00
  refit           Quay Yard      55,000.00   40,000.00  15,000.00
  bridge-loan     Tide Capital   70,000.00   70,000.00       0.00

To pay
  Cape Tugs      15,000.00
  Deep Divers    10,000.00
  Ines Costa     30,000.00
  Harbour Bank  110,000.00
  Quay Yard      40,000.00
  Tide Capital   70,000.00
