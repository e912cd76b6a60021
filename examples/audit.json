{
  "title": "Red Range mine, January to September 2025",
  "agreement": {
    "land": ["ML 101"],
    "rates": {"iron ore": [{"from_price": 0, "percent": 5}]},
    "deductions": {},
    "minimum_payment": 2000
  },
  "benchmarks": {"iron ore": {"2025-07": 100}},
  "recoup_months": 6,
  "statements": [
    {
      "from": "2025-01", "to": "2025-03", "due": "2025-04-30", "company_royalty": 2000,
      "sales": [{
        "id": "S-1", "month": "2025-01", "product": "iron ore", "is_related": false, "price": 100,
        "sources": [{"area": "ML 101", "quantity": 100}],
        "reported": {"quantity": 100, "percent": 5}
      }],
      "costs": []
    },
    {
      "from": "2025-04", "to": "2025-06", "due": "2025-07-30", "company_royalty": 2000,
      "company_recouped": 1000,
      "sales": [{
        "id": "S-1", "month": "2025-04", "product": "iron ore", "is_related": false, "price": 100,
        "sources": [{"area": "ML 101", "quantity": 600}],
        "reported": {"quantity": 600, "percent": 5}
      }],
      "costs": []
    },
    {
      "from": "2025-07", "to": "2025-09", "due": "2025-10-30", "company_royalty": 2500,
      "company_recouped": 500, "minimum_payment": 2500,
      "sales": [{
        "id": "S-1", "month": "2025-07", "product": "iron ore", "is_related": true, "price": 60,
        "sources": [{"area": "ML 101", "quantity": 1000}],
        "reported": {"quantity": 1000, "percent": 5}
      }],
      "costs": []
    }
  ],
  "payments": [
    {"date": "2025-04-30", "amount": 2000},
    {"date": "2025-07-30", "amount": 2000},
    {"date": "2025-10-30", "amount": 2500},
    {"date": "2026-01-11", "amount": 1040}
  ],
  "interest": [{"from": "2025-01-01", "percent": 10}, {"from": "2026-07-01", "percent": 12}],
  "as_at": "2026-10-30"
}
