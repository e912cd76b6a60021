{
  "title": "Red Range mine, July to September 2026",
  "company_royalty": 227062.50,
  "agreement": {
    "land": ["ML 101", "ML 102"],
    "rates": {
      "iron ore": [
        {"from_price": 0, "percent": 2},
        {"from_price": 100, "percent": 2.5},
        {"from_price": 120, "percent": 3}
      ]
    },
    "deductions": {
      "rail": {"max_percent_of_value": 5},
      "port": {"max_amount": 400000}
    },
    "overall_cap": {"max_percent_of_value": 10},
    "minimum_payment": 150000
  },
  "other_land": ["ML 207"],
  "benchmarks": {"iron ore": {"2026-07": 108, "2026-08": 125}},
  "sales": [
    {
      "id": "S-1", "month": "2026-07", "product": "iron ore", "is_related": false, "price": 110,
      "sources": [{"area": "ML 101", "quantity": 50000}],
      "reported": {"quantity": 50000, "percent": 2.5}
    },
    {
      "id": "S-2", "month": "2026-08", "product": "iron ore", "is_related": true, "price": 90,
      "sources": [{"area": "ML 102", "quantity": 40000}],
      "reported": {"quantity": 40000, "percent": 2}
    },
    {
      "id": "S-3", "month": "2026-09", "product": "iron ore", "is_related": false, "price": 100,
      "sources": [{"area": "ML 101", "quantity": 30000}, {"area": "ML 207", "quantity": 45000}],
      "reported": {"quantity": 20000, "percent": 2.5}
    }
  ],
  "costs": [
    {"category": "rail", "claimed": 800000},
    {"category": "port", "claimed": 400000, "whole_mine_cost": 400000},
    {"category": "marketing fee", "claimed": 187500}
  ]
}
