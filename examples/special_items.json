{
  "currency": "EUR",
  "max_kg": 32,
  "fares": { "infant": [], "light": [], "saver": [15], "economy": [23], "business": [32, 32] },
  "memberships": { "gold": [20] },
  "oversize": { "over_cm": 158, "fee": 100 },
  "pricing": {
    "by_weight": { "fee_per_kg": 12.50, "pooling_fares": ["economy", "business"] }
  },
  "special_items": {
    "skis": { "fee": 50, "over_cm": 300, "free_memberships": ["gold"] },
    "stroller": { "over_cm": 200, "free_fares": ["infant"] },
    "wheelchair": { "fee": 0, "over_cm": 300 }
  }
}
