{
  "scheme": {
    "year_ends": { "month": 4, "day": 5 },
    "years_to_claim": 4,
    "periods": [
      {
        "from": "2019-04-06",
        "tax_percent": 20,
        "benefit_bands": [{ "above": 0, "percent": 25 }, { "above": 100, "base": 25, "percent": 5 }],
        "yearly_benefit_limit": 2500
      }
    ]
  },
  "gifts": [
    { "id": "G1", "donor": "Ann", "date": "2022-08-14", "amount": 80 },
    { "id": "G2", "donor": "Bryn", "date": "2022-12-24", "amount": 200 },
    { "id": "G3", "donor": "Cora", "date": "2025-06-01", "amount": 100 },
    { "id": "G4", "donor": "Dev", "date": "2025-09-10", "amount": 60 },
    { "id": "G5", "donor": "Cora", "date": "2026-02-01", "amount": 500 },
    { "id": "G6", "donor": "Ann", "date": "2026-11-30", "amount": 25.50 }
  ],
  "declarations": [
    { "donor": "Ann", "signed": "2026-11-30", "covers_from": "2022-04-06" },
    { "donor": "Cora", "signed": "2025-06-01", "covers_from": "2025-06-01" },
    { "donor": "Dev", "signed": "2025-09-10", "covers_from": "2025-09-10" }
  ],
  "cancellations": [{ "donor": "Dev", "received": "2026-07-01", "applies_from": "2025-09-10" }],
  "refunds": [{ "gift": "G5", "amount": 100 }],
  "benefits": [{ "gift": "G3", "amount": 45, "note": "ticket to the crew's dinner" }]
}
