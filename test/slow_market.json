{"top_up": 0.50, "cost_per_gb": 0.20,
 "bundles": [{"gb": 3, "price": 4.50}, {"gb": 4, "price": 5.50}, {"gb": 5, "price": 6.00},
             {"gb": 15, "price": 12.00}, {"gb": 25, "price": 17.00}, {"gb": 30, "price": 19.00},
             {"gb": 35, "price": 20.50}, {"gb": 40, "price": 22.50}, {"gb": 50, "price": 26.00},
             {"gb": 60, "price": 29.00}, {"gb": 100, "price": 39.50}],
 "groups": [
  {"name": "A", "customers": 40000, "values": [
    {"up_to_gb": 2, "per_gb": 4.90}, {"up_to_gb": 5, "per_gb": 1.30}, {"up_to_gb": 15, "per_gb": 0.50}]},
  {"name": "B", "customers": 20000, "values": [
    {"up_to_gb": 1, "per_gb": 2.60}, {"up_to_gb": 10, "per_gb": 2.00}, {"up_to_gb": 20, "per_gb": 1.50}]},
  {"name": "C", "customers": 20000, "values": [
    {"up_to_gb": 2, "per_gb": 2.20}, {"up_to_gb": 3, "per_gb": 1.20}, {"up_to_gb": 100, "per_gb": 0.60}]},
  {"name": "D", "customers": 20000, "values": [
    {"up_to_gb": 1, "per_gb": 5.90}, {"up_to_gb": 50, "per_gb": 2.80}, {"up_to_gb": 100, "per_gb": 0.50}]},
  {"name": "E", "customers": 20000, "values": [
    {"up_to_gb": 50, "per_gb": 4.20}, {"up_to_gb": 100, "per_gb": 1.00}]},
  {"name": "F", "customers": 100000, "values": [
    {"up_to_gb": 3, "per_gb": 2.50}, {"up_to_gb": 20, "per_gb": 0.60}]},
  {"name": "G", "customers": 2000, "values": [
    {"up_to_gb": 3, "per_gb": 4.00}, {"up_to_gb": 20, "per_gb": 3.00}, {"up_to_gb": 30, "per_gb": 0.80}]}],
 "scenarios": [{"name": "Low", "chance": 30, "values_percent": 90},
               {"name": "High", "chance": 20, "values_percent": 120}]}
