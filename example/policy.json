{
  "period": {"first": "2026-01-01", "last": "2026-12-31"},
  "estimated_premium": 9000,
  "classes": {
    "rope": {"name": "Route inspection on ropes", "rate": 18.5, "minimum": 1500},
    "office": {"name": "Clerical work", "rate": 0.35}
  },
  "credits": [{"name": "Safety program credit", "percent": 5}],
  "size_discount": [{"over": 10000, "percent": 9.1}],
  "minimum": 500
}
