{
  "top_up": 1.00,
  "cost_per_gb": 0.50,
  "bundles": [{"gb": 10, "price": 30.00}],
  "groups": [
    {"name": "Light", "customers": 300, "values": [{"up_to_gb": 3, "per_gb": 2.00}]},
    {"name": "Heavy", "customers": 100, "values": [{"up_to_gb": 10, "per_gb": 3.00}]}
  ]
}
