{
  "scheme": {
    "year_ends": { "month": 4, "day": 5 },
    "years_to_claim": 4,
    "periods": [
      {
        "from": "2019-04-06",
        "tax_percent": 20,
        "benefit_bands": [{ "above": 0, "percent": 25 }, { "above": 100, "base": 25, "percent": 5 }],
        "yearly_benefit_limit": 2500
      }
    ]
  },
  "gifts": [
    { "id": "G1", "donor": "Sia\u0302n\u200b\tRees", "date": "2026-05-01", "amount": 25.5 },
    { "id": "G2", "donor": "Siân Rees", "date": "2026-05-02", "amount": 100 },
    { "id": "G3", "donor": "Siân Rees", "date": "2026-06-01", "amount": 40 }
  ],
  "declarations": [
    {
      "donor": "\ufeffSiân\u00a0Rees",
      "signed": "2026-04-06",
      "covers_from": "2026-04-06",
      "covers_to": "2026-05-31"
    }
  ],
  "disallowed": [{ "gift": "G2" }]
}
