{
  "boats": [
    {
      "name": "Aurora",
      "price": 200000.00,
      "costs": 10000.00,
      "unpaid_costs": 0.00,
      "surplus": 0.00
    },
    {
      "name": "Breeze",
      "price": 110000.00,
      "costs": 5000.00,
      "unpaid_costs": 0.00,
      "surplus": 20000.00
    }
  ],
  "claims": [
    {
      "id": "tow",
      "creditor": "Cape Tugs",
      "amount": 15000.00,
      "paid": 15000.00,
      "unpaid": 0.00
    },
    {
      "id": "refloat",
      "creditor": "Deep Divers",
      "amount": 10000.00,
      "paid": 10000.00,
      "unpaid": 0.00
    },
    {
      "id": "skipper",
      "creditor": "Ines Costa",
      "amount": 30000.00,
      "paid": 30000.00,
      "unpaid": 0.00
    },
    {
      "id": "fleet-mortgage",
      "creditor": "Harbour Bank",
      "amount": 180000.00,
      "paid": 110000.00,
      "unpaid": 70000.00
    },
    {
      "id": "refit",
      "creditor": "Quay Yard",
      "amount": 55000.00,
      "paid": 40000.00,
      "unpaid": 15000.00
    },
    {
      "id": "bridge-loan",
      "creditor": "Tide Capital",
      "amount": 70000.00,
      "paid": 70000.00,
      "unpaid": 0.00
    }
  ],
  "payouts": [
    {
      "boat": "Aurora",
      "claim_id": "skipper",
      "creditor": "Ines Costa",
      "rank": 3,
      "ordinary": 30000.00,
      "paid": 30000.00
    },
    {
      "boat": "Aurora",
      "claim_id": "fleet-mortgage",
      "creditor": "Harbour Bank",
      "rank": 4,
      "ordinary": 120000.00,
      "paid": 50000.00
    },
    {
      "boat": "Aurora",
      "claim_id": "refit",
      "creditor": "Quay Yard",
      "rank": 5,
      "ordinary": 40000.00,
      "paid": 40000.00
    },
    {
      "boat": "Aurora",
      "claim_id": "bridge-loan",
      "creditor": "Tide Capital",
      "rank": 6,
      "ordinary": 0.00,
      "paid": 70000.00
    },
    {
      "boat": "Breeze",
      "claim_id": "refloat",
      "creditor": "Deep Divers",
      "rank": 1,
      "ordinary": 10000.00,
      "paid": 10000.00
    },
    {
      "boat": "Breeze",
      "claim_id": "tow",
      "creditor": "Cape Tugs",
      "rank": 2,
      "ordinary": 15000.00,
      "paid": 15000.00
    },
    {
      "boat": "Breeze",
      "claim_id": "fleet-mortgage",
      "creditor": "Harbour Bank",
      "rank": 4,
      "ordinary": 60000.00,
      "paid": 60000.00
    }
  ],
  "transfers": [
    {
      "boat": "Aurora",
      "agreement": "deed-1",
      "from_claim": "fleet-mortgage",
      "to_claim": "bridge-loan",
      "amount": 70000.00
    }
  ],
  "circles": [
    {
      "boat": "Aurora",
      "links": [
        {
          "ahead": "fleet-mortgage",
          "behind": "refit",
          "reason": "higher_rank"
        },
        {
          "ahead": "refit",
          "behind": "bridge-loan",
          "reason": "higher_rank"
        },
        {
          "ahead": "bridge-loan",
          "behind": "fleet-mortgage",
          "reason": {
            "agreement": "deed-1"
          }
        }
      ],
      "canceled": [],
      "members": [
        {
          "claim_id": "fleet-mortgage",
          "has_signed": true,
          "ordinary": 120000.00,
          "paid": 50000.00,
          "moved_by": [
            "deed-1"
          ]
        },
        {
          "claim_id": "refit",
          "has_signed": false,
          "ordinary": 40000.00,
          "paid": 40000.00,
          "moved_by": []
        },
        {
          "claim_id": "bridge-loan",
          "has_signed": true,
          "ordinary": 0.00,
          "paid": 70000.00,
          "moved_by": [
            "deed-1"
          ]
        }
      ]
    }
  ],
  "idle_agreements": []
}
