[
  {
    "number": 1,
    "date": "2026-07-01",
    "additions": [{ "gift": "G1", "amount": 6 }, { "gift": "G2", "amount": 25 }],
    "rejected": [{ "gift": "G1", "on": "2026-08-01" }]
  },
  {
    "number": 2,
    "date": "2026-09-01",
    "repayments": [{ "gift": "G2", "amount": 25 }],
    "withdrawn": "2026-09-02"
  }
]
