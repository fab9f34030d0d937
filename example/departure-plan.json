{
  "fuel_kg": {"WING": 1500, "CENTER": 0},
  "stops": [
    {"name": "FRA", "steps": [
      {"action": "load", "container": "PARTS", "position": "42"},
      {"action": "load", "container": "PAINT", "position": "41"},
      {"action": "load", "container": "BLEACH", "position": "12"},
      {"action": "fuel", "fuel_kg": {"WING": 8000, "CENTER": 2000}}
    ]}
  ]
}
