[
  {
    "number": 1,
    "date": "2026-04-30",
    "additions": [
      { "gift": "G3", "amount": 25 },
      { "gift": "G4", "amount": 15 },
      { "gift": "G5", "amount": 125 }
    ]
  }
]
