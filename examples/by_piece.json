{
  "currency": "EUR",
  "max_kg": 32,
  "fares": { "light": [], "saver": [15], "economy": [23], "business": [32, 32] },
  "memberships": { "gold": [20] },
  "oversize": { "over_cm": 158, "fee": 100 },
  "pricing": {
    "by_piece": { "extra_fees": [60, 90, 150], "extra_kg": 23, "heavy_fee": 75 }
  }
}
