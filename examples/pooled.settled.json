{
  "boats": [
    {
      "name": "Aurora",
      "price": 1000.00,
      "costs": 1000.00,
      "unpaid_costs": 3000.00,
      "surplus": 0.00
    },
    {
      "name": "Breeze",
      "price": 83000.00,
      "costs": 0.00,
      "unpaid_costs": 0.00,
      "surplus": 58000.00
    }
  ],
  "claims": [
    {
      "id": "mortgage",
      "creditor": "Harbour Bank",
      "amount": 50000.00,
      "paid": 30000.00,
      "unpaid": 20000.00
    },
    {
      "id": "refit",
      "creditor": "Quay Yard",
      "amount": 40000.00,
      "paid": 5000.00,
      "unpaid": 35000.00
    },
    {
      "id": "bridge-loan",
      "creditor": "Tide Capital",
      "amount": 25000.00,
      "paid": 25000.00,
      "unpaid": 0.00
    },
    {
      "id": "overdraft",
      "creditor": "Tide Capital",
      "amount": 20000.00,
      "paid": 20000.00,
      "unpaid": 0.00
    }
  ],
  "payouts": [
    {
      "boat": "Aurora",
      "claim_id": "mortgage",
      "creditor": "Harbour Bank",
      "rank": 1,
      "ordinary": 0.00,
      "paid": 0.00
    },
    {
      "boat": "Aurora",
      "claim_id": "refit",
      "creditor": "Quay Yard",
      "rank": 2,
      "ordinary": 0.00,
      "paid": 0.00
    },
    {
      "boat": "Aurora",
      "claim_id": "overdraft",
      "creditor": "Tide Capital",
      "rank": 3,
      "ordinary": 0.00,
      "paid": 0.00
    },
    {
      "boat": "Breeze",
      "claim_id": "bridge-loan",
      "creditor": "Tide Capital",
      "rank": 3,
      "ordinary": 25000.00,
      "paid": 25000.00
    }
  ],
  "transfers": [],
  "circles": [
    {
      "boat": "Aurora",
      "links": [
        {
          "ahead": "mortgage",
          "behind": "refit",
          "reason": "higher_rank"
        },
        {
          "ahead": "refit",
          "behind": "overdraft",
          "reason": "higher_rank"
        },
        {
          "ahead": "overdraft",
          "behind": "mortgage",
          "reason": {
            "agreement": "deed-1"
          }
        }
      ],
      "canceled": [],
      "members": [
        {
          "claim_id": "mortgage",
          "has_signed": true,
          "ordinary": 0.00,
          "paid": 0.00,
          "moved_by": []
        },
        {
          "claim_id": "refit",
          "has_signed": false,
          "ordinary": 0.00,
          "paid": 0.00,
          "moved_by": []
        },
        {
          "claim_id": "overdraft",
          "has_signed": true,
          "ordinary": 0.00,
          "paid": 0.00,
          "moved_by": []
        }
      ]
    }
  ],
  "idle_agreements": [],
  "pool": {
    "total": 58000.00,
    "costs": [
      {
        "boat": "Aurora",
        "unpaid": 3000.00,
        "paid": 3000.00
      }
    ],
    "dividends": [
      {
        "claim_id": "mortgage",
        "creditor": "Harbour Bank",
        "rank": 1,
        "short": 50000.00,
        "ordinary": 50000.00,
        "paid": 30000.00
      },
      {
        "claim_id": "refit",
        "creditor": "Quay Yard",
        "rank": 2,
        "short": 40000.00,
        "ordinary": 5000.00,
        "paid": 5000.00
      },
      {
        "claim_id": "overdraft",
        "creditor": "Tide Capital",
        "rank": 3,
        "short": 20000.00,
        "ordinary": 0.00,
        "paid": 20000.00
      }
    ],
    "transfers": [
      {
        "agreement": "deed-1",
        "from_claim": "mortgage",
        "to_claim": "overdraft",
        "amount": 20000.00
      }
    ],
    "circles": [
      {
        "links": [
          {
            "ahead": "mortgage",
            "behind": "refit",
            "reason": "higher_rank"
          },
          {
            "ahead": "refit",
            "behind": "overdraft",
            "reason": "higher_rank"
          },
          {
            "ahead": "overdraft",
            "behind": "mortgage",
            "reason": {
              "agreement": "deed-1"
            }
          }
        ],
        "canceled": [],
        "members": [
          {
            "claim_id": "mortgage",
            "has_signed": true,
            "ordinary": 50000.00,
            "paid": 30000.00,
            "moved_by": [
              "deed-1"
            ]
          },
          {
            "claim_id": "refit",
            "has_signed": false,
            "ordinary": 5000.00,
            "paid": 5000.00,
            "moved_by": []
          },
          {
            "claim_id": "overdraft",
            "has_signed": true,
            "ordinary": 0.00,
            "paid": 20000.00,
            "moved_by": [
              "deed-1"
            ]
          }
        ]
      }
    ],
    "returned": 0.00
  }
}
