Aurora, sold for 1,000.00
  Rank  Claim        Creditor      Ordinary      Paid
        Costs                                1,000.00
     1  mortgage     Harbour Bank      0.00      0.00
     2  refit        Quay Yard         0.00      0.00
     3  overdraft    Tide Capital      0.00      0.00
        To the pool                              0.00
  The price left 3,000.00 of the costs unpaid.

  These priorities run in a circle:
    mortgage ranks ahead of refit.
    refit ranks ahead of overdraft.
    overdraft goes ahead of mortgage under deed-1.
  Each claim was given its ordinary share, and only the parties' money was moved:
    mortgage stays at 0.00, since no agreement moved money to or from it.
    refit stays at 0.00, since its creditor signed no agreement.
    overdraft stays at 0.00, since no agreement moved money to or from it.

Breeze, sold for 83,000.00
  Rank  Claim        Creditor       Ordinary       Paid
        Costs                                      0.00
     3  bridge-loan  Tide Capital  25,000.00  25,000.00
        To the pool                           58,000.00

Pool of 58,000.00
  Rank  Claim                  Creditor          Short   Ordinary       Paid
        Costs of Aurora                       3,000.00              3,000.00
     1  mortgage               Harbour Bank  50,000.00  50,000.00  30,000.00
     2  refit                  Quay Yard     40,000.00   5,000.00   5,000.00
     3  overdraft              Tide Capital  20,000.00       0.00  20,000.00
        Returned to the owner                                           0.00

  Under deed-1, mortgage hands 20,000.00 to overdraft.

  These priorities run in a circle:
    mortgage ranks ahead of refit.
    refit ranks ahead of overdraft.
    overdraft goes ahead of mortgage under deed-1.
  Each claim was given its ordinary dividend, and only the parties' money was moved:
    mortgage goes from 50,000.00 to 30,000.00 under deed-1.
    refit stays at 5,000.00, since its creditor signed no agreement.
    overdraft goes from 0.00 to 20,000.00 under deed-1.

Claims
  Claim        Creditor           Owed       Paid     Unpaid
  mortgage     Harbour Bank  50,000.00  30,000.00  20,000.00
  refit        Quay Yard     40,000.00   5,000.00  35,000.00
  bridge-loan  Tide Capital  25,000.00  25,000.00       0.00
  overdraft    Tide Capital  20,000.00  20,000.00       0.00

To pay
  Harbour Bank  30,000.00
  Quay Yard      5,000.00
  Tide Capital  45,000.00
