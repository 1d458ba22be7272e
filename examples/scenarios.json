{
  "top_up": 0.50,
  "cost_per_gb": 0.30,
  "cost_per_bundle": 0.40,
  "bundles": [
    {"gb": 2, "price": 7.00},
    {"gb": 20, "price": 26.00}
  ],
  "rivals": [
    {"name": "Zip", "gb": 6, "price": 12.00},
    {"name": "Orbit", "gb": 30, "price": 30.00}
  ],
  "groups": [
    {"name": "Texters", "customers": 40000,
     "values": [{"up_to_gb": 2, "per_gb": 3.60}, {"up_to_gb": 4, "per_gb": 0.50}]},
    {"name": "Students", "customers": 25000,
     "values": [{"up_to_gb": 3, "per_gb": 2.50}, {"up_to_gb": 10, "per_gb": 1.60}]},
    {"name": "Commuters", "customers": 18000,
     "values": [{"up_to_gb": 2, "per_gb": 5.00}, {"up_to_gb": 8, "per_gb": 1.20}]},
    {"name": "Streamers", "customers": 9000,
     "values": [{"up_to_gb": 10, "per_gb": 2.80}, {"up_to_gb": 20, "per_gb": 1.20}]},
    {"name": "Spare phones", "customers": 12000,
     "values": [{"up_to_gb": 1, "per_gb": 2.00}]}
  ],
  "scenarios": [
    {"name": "Tight budgets", "chance": 25, "values_percent": 95},
    {"name": "Price war", "chance": 15,
     "rivals": [{"name": "Zip", "gb": 6, "price": 11.00}, {"name": "Orbit", "gb": 30, "price": 29.00}]}
  ]
}
